// Checks that a balance adds up, before anyone is offered it.
//
// The solver bounds its equations to keep them tame, and measures its errors against the water to
// remove. So at extremes it can settle on a balance that's wrong. This works from the finished
// figures alone, and shares none of the solver's equations.
import ./balance { Balance, Stage }
import ./orders { Order }
import ./plant as plants { Plant }
import ./water

// A share of the solids or of the heat, or else a number of °C.
const tolerance = 1e-6

// In kJ/kg. Errors in heat are measured against what it would take to boil the whole feed.
const typical_latent_heat = 2300.0

// Sauce on its way into or out of a vessel.
type Stream { flow: F64, brix: F64, temperature: F64 }

// Whether no water, solids or heat appear or vanish along this order, each vessel's area passes its
// heat, and the sauce ends at the target thickness. A NaN anywhere makes it false.
pub fn adds_up(plant: Plant, order: Order, balance: Balance) -> Bool {
  require order.vessels.size == balance.stages.size == plant.vessels.size, plant.vessels.size > 0

  claim if result {
    every stage in balance.stages { has_sauce(stage) }
  }

  feed = plant.feed
  var sauce = Stream { flow: feed.rate_kg_h, brix: feed.brix, temperature: feed.temperature_c }
  for step, vessel in order.vessels {
    invariant sauce.flow > 0.0
    invariant every done in 0..step { has_sauce(balance.stages[order.vessels[done]]) }

    if not vessel_adds_up(plant, balance, vessel, sauce) { return false }
    sauce = leaving(balance, vessel)
  }

  is_near(sauce.brix, plant.target_brix, plant.target_brix)
    and balance.stages[balance.stages.size - 1].vapor_temperature == plant.condenser_c
}

// Some sauce enters the vessel, and some leaves it.
pub spec fn has_sauce(stage: Stage) -> Bool {
  stage.inflow > 0.0 and stage.inflow - stage.vapor > 0.0
}

fn vessel_adds_up(plant: Plant, balance: Balance, vessel: Int, entering: Stream) -> Bool {
  stage = balance.stages[vessel]
  out = leaving(balance, vessel)
  solids = plant.feed.rate_kg_h * plant.feed.brix / 100.0
  rise = plant.sauce.boiling_point_rise_c.at(out.brix, stage.vapor_temperature)

  // These are in kJ/h.
  given = heat_given(balance, vessel)
  in_vapor = stage.vapor * water.liquid_specific_heat * stage.vapor_temperature
    + heat_released(stage.vapor, stage.vapor_temperature, stage.rise)
  taken = heat_in(plant, out) + in_vapor - heat_in(plant, entering)
  all_heat = plant.feed.rate_kg_h * typical_latent_heat

  watts_per_degree =
    plant.sauce.heat_transfer_w_m2_k.at(out.brix, out.temperature) * plant.vessels[vessel].area_m2
  difference = balance.heating_temperature(vessel) - out.temperature

  stage.inflow == entering.flow
    and out.flow > 0.0
    and is_near(out.flow * out.brix / 100.0, solids, solids)
    and is_near(stage.rise, rise, 1.0)
    and is_near(taken, given, all_heat)
    and is_near(stage.duty * 3600.0, given, all_heat)
    and is_near(given / 3.6 / watts_per_degree, difference, 1.0)
}

fn leaving(balance: Balance, vessel: Int) -> Stream {
  stage = balance.stages[vessel]
  Stream { flow: stage.outflow(), brix: stage.brix, temperature: stage.sauce_temperature() }
}

// What the steam, or the previous vessel's vapor, gives to a vessel.
fn heat_given(balance: Balance, vessel: Int) -> F64 {
  if vessel == 0 {
    return heat_released(balance.steam, balance.steam_temperature, 0.0)
  }

  heater = balance.stages[vessel - 1]
  heat_released(heater.vapor, heater.vapor_temperature, heater.rise)
}

fn heat_released(flow: F64, condenses_at: F64, superheat: F64) -> F64 {
  flow * (water.latent_heat(condenses_at) + water.vapor_specific_heat * superheat)
}

fn heat_in(plant: Plant, sauce: Stream) -> F64 {
  share = sauce.brix / 100.0
  specific_heat =
    share * plant.sauce.solids_specific_heat_kj_kg_k + (1.0 - share) * water.liquid_specific_heat
  sauce.flow * specific_heat * sauce.temperature
}

fn is_near(value: F64, expected: F64, scale: F64) -> Bool {
  (value - expected).abs() / scale <= tolerance
}
