// Whether the sauce's tables were measured as far as a balance goes. The rise table goes by the
// temperature of boiling water, and the heat transfer table by the sauce's.
//
// Each function here is proved to agree with the `_spec` of the same name, which is what claims
// use. The two are written separately on purpose, so that one slip can't change both.
import ./balance { Balance }
import ./plant as plants { Plant, reaches }
import ./sauce_table { SauceTable }

// If one vessel is beyond a table, that spoils the figures of them all.
pub fn is_within_tables(plant: Plant, balance: Balance) -> Bool {
  claim result == is_within_tables_spec(plant, balance)

  balance.stages.all(stage => {
    plant.sauce.boiling_point_rise_c.covers_temperature(stage.vapor_temperature)
      and plant.sauce.heat_transfer_w_m2_k.covers_temperature(stage.sauce_temperature())
  })
}

pub spec fn is_within_tables_spec(plant: Plant, balance: Balance) -> Bool {
  every stage in balance.stages {
    plant.sauce.boiling_point_rise_c.covers_temperature(stage.vapor_temperature)
      and plant.sauce.heat_transfer_w_m2_k.covers_temperature(stage.vapor_temperature + stage.rise)
  }
}

// Whether some vessel is hotter than a short table reaches. A table is short if it stops below the
// scorching temperature. Beyond any other, the sauce is known to scorch.
pub fn is_beyond_short_table(plant: Plant, balance: Balance) -> Bool {
  claim result == is_beyond_short_table_spec(plant, balance)

  sauce = plant.sauce
  balance.stages.any(stage => {
    stops_too_soon(plant, sauce.boiling_point_rise_c, stage.vapor_temperature)
      or stops_too_soon(plant, sauce.heat_transfer_w_m2_k, stage.sauce_temperature())
  })
}

pub spec fn is_beyond_short_table_spec(plant: Plant, balance: Balance) -> Bool {
  sauce = plant.sauce
  any stage in balance.stages {
    stops_too_soon_spec(plant, sauce.boiling_point_rise_c, stage.vapor_temperature)
      or stops_too_soon_spec(
        plant,
        sauce.heat_transfer_w_m2_k,
        stage.vapor_temperature + stage.rise,
      )
  }
}

// Whether one table is short, and stops below this temperature as well.
fn stops_too_soon(plant: Plant, measured: SauceTable, temperature: F64) -> Bool {
  claim result == stops_too_soon_spec(plant, measured, temperature)

  highest = measured.temperatures_c.last() else return false
  not (plant.sauce.scorching_c <= highest or temperature <= highest)
}

spec fn stops_too_soon_spec(plant: Plant, measured: SauceTable, temperature: F64) -> Bool {
  not reaches(measured, plant.sauce.scorching_c) and not reaches(measured, temperature)
}
