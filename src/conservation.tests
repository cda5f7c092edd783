// Audits the balances of random plants against the laws that they have to obey. This adds up the
// heat in each whole stream, where the solver works with differences.
import random
import ./balance as balances { Balance, Stage }
import ./orders { Order }
import ./plant as plants { Plant }
import ./samples { random_order, random_plant, random_stepped_plant }
import ./verdict
import ./water

fn is_close(a: F64, b: F64, scale: F64) -> Bool { (a - b).abs() <= 1e-7 * scale }

// These are in kJ/h, above liquid at 0 °C.
fn heat_in_water(flow: F64, temperature: F64) -> F64 { flow * 4.19 * temperature }

fn heat_in_vapor(flow: F64, condenses_at: F64, superheat: F64) -> F64 {
  heat_in_water(flow, condenses_at) + flow * (water.latent_heat(condenses_at) + 1.884 * superheat)
}

fn heat_in_sauce(plant: Plant, flow: F64, brix: F64, temperature: F64) -> F64 {
  solids = flow * brix / 100.0
  heat_in_water(flow - solids, temperature)
    + solids * plant.sauce.solids_specific_heat_kj_kg_k * temperature
}

fn audit(plant: Plant, order: Order, balance: Balance) {
  feed = plant.feed
  heat_scale = feed.rate_kg_h * 2300.0
  boiler = Stage { vapor: balance.steam, vapor_temperature: balance.steam_temperature }
  var flow: F64 = feed.rate_kg_h, brix: F64 = feed.brix, temperature: F64 = feed.temperature_c

  for vessel in order.vessels {
    stage = balance.stages[vessel]
    heater = if vessel == 0 { boiler } else { balance.stages[vessel - 1] }
    boils_at = stage.vapor_temperature
      + plant.sauce.boiling_point_rise_c.at(stage.brix, stage.vapor_temperature)

    expect is_close(stage.sauce_temperature(), boils_at, 1.0)
    expect stage.inflow == flow and 0.0 < stage.outflow() < flow
    expect is_close(flow, stage.outflow() + stage.vapor, feed.rate_kg_h)
    expect is_close(flow * brix, stage.outflow() * stage.brix, flow * brix)

    given = heat_in_vapor(heater.vapor, heater.vapor_temperature, heater.rise)
      - heat_in_water(heater.vapor, heater.vapor_temperature)
    taken = heat_in_sauce(plant, stage.outflow(), stage.brix, boils_at)
      + heat_in_vapor(stage.vapor, stage.vapor_temperature, stage.rise)
      - heat_in_sauce(plant, flow, brix, temperature)
    watts_passed = plant.sauce.heat_transfer_w_m2_k.at(stage.brix, boils_at)
      * plant.vessels[vessel].area_m2 * (heater.vapor_temperature - boils_at)

    expect heater.vapor_temperature > boils_at
    expect is_close(given, taken, heat_scale)
    expect is_close(given, watts_passed * 3.6, heat_scale)
    expect is_close(given, stage.duty * 3600.0, heat_scale)

    flow = stage.outflow()
    brix = stage.brix
    temperature = boils_at
  }

  expect is_close(brix, plant.target_brix, 100.0)
  expect balance.total_rise() >= plant.least_total_rise() - 1e-7
  expect balance.stages[balance.stages.size - 1].vapor_temperature == plant.condenser_c
}

test "every random plant is solved, and every usable balance adds up" {
  (is_stepped, plant_count) = each((false, 10_000), (true, 40_000))
  var usable_count = 0
  for seed in 0..plant_count {
    var rng = random.new(u64(seed))
    plant = if is_stepped {
      random_stepped_plant(edit rng, 3 + seed % 3)
    } else {
      random_plant(edit rng, 1 + seed % 7)
    }

    order = random_order(edit rng, plant.vessels.size)
    match verdict.try_order(plant, order) {
      :usable(balance) => {
        audit(plant, order, balance)
        usable_count += 1
      }
      :rejected(reason) => expect reason != :unsolved
    }
  }

  expect usable_count > 4000
}
