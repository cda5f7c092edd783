// Solves the temperatures and flows of one order. Flows are in kg/h, and temperatures in °C.
//
// The unknowns are the vapor that each vessel makes, and the temperature at which it condenses,
// which for the last vessel is the condenser's. The vapors have to add up to the water to remove.
// Each vessel after the first has to need just the heat that the previous one's vapor brings, and
// its surface has to pass that heat. The steam is then whatever the first vessel needs.
import random
import ./newton
import ./orders { Order }
import ./plant as plants { Plant }
import ./water

// What happens in one vessel.
pub data Stage {
  inflow: F64 = 0.0,
  vapor: F64 = 0.0,
  brix: F64 = 0.0,               // of the sauce in the vessel, and as it leaves
  vapor_temperature: F64 = 0.0,  // where water boils at the vessel's pressure
  rise: F64 = 0.0,               // how much hotter than that the sauce boils
  duty: F64 = 0.0,               // the heat that the sauce takes in, in kW
  conductance: F64 = 0.0,        // of the heating surface, in kW/K
}

pub fn Stage.outflow(self) -> F64 { @inflow - @vapor }
pub fn Stage.sauce_temperature(self) -> F64 { @vapor_temperature + @rise }
pub fn Stage.pressure(self) -> F64 { water.boiling_pressure(@vapor_temperature) }

// A solution of the equations, which the plant may not be able to run. The stages are in the order
// of the vapor chain.
pub data Balance { steam: F64, steam_temperature: F64, stages: List<Stage> }

pub fn Balance.total_rise(self) -> F64 { @stages.sum(stage => stage.rise) }

// The temperature at which the steam or vapor that heats a vessel condenses.
pub fn Balance.heating_temperature(self, vessel: Int) -> F64 {
  if vessel == 0 { @steam_temperature } else { @stages[vessel - 1].vapor_temperature }
}

// There's a stage for each vessel. The feed enters the order's first one, and all that leaves each
// one enters the next.
pub spec fn follows(plant: Plant, order: Order, stages: [Stage]) -> Bool {
  stages.size == plant.vessels.size == order.vessels.size
    and every step in 0..order.vessels.size { is_fed_in_turn(plant, order, stages, step) }
}

spec fn is_fed_in_turn(plant: Plant, order: Order, stages: [Stage], step: Int) -> Bool {
  stages.get(order.vessels.get(step) else -1) is some(stage)
    and identical(stage.inflow, arriving(plant, order, stages, step))
}

spec fn arriving(plant: Plant, order: Order, stages: [Stage], step: Int) -> F64 {
  if order.vessels.get(step - 1) is some(vessel) and stages.get(vessel) is some(previous) {
    previous.inflow - previous.vapor
  } else {
    plant.feed.rate_kg_h
  }
}

const seconds_per_hour = 3600.0
const retries = 50
const typical_difference = 100.0  // between the steam and the condenser

// These bring the unknowns and the errors near 1.
const typical_temperature = 100.0
const typical_latent_heat = 2300.0

// Returns none if the search finds no solution.
pub fn solve(plant: Plant, order: Order) -> Balance? {
  require order.vessels.size == plant.vessels.size > 0

  claim if result is some(balance) { follows(plant, order, balance.stages) }

  if solve_from(plant, order, even_guess(plant)) is some(found) { return found }

  // Once in a long while the search stalls at a corner, so try again from scattered guesses. The
  // seed is fixed, so that every run gives the same answer.
  var rng = random.new(0)
  for _ in 0..retries {
    if solve_from(plant, order, likely_guess(plant, edit rng)) is some(found) { return found }

    // The balance of an order that can't be run may be far from any likely one.
    wild = List.filled_by(2 * plant.vessels.size - 1, _ => 2.0 * rng.float())
    if solve_from(plant, order, wild) is some(found) { return found }
  }

  none
}

// The steam is throttled, so the supply only decides whether a balance can be run. Hotter steam
// never changes an order's balance, even where the equations have several solutions.
pub proof fn supply_is_ignored(plant: Plant, order: Order, supply: plants.Celsius) {
  require order.vessels.size == plant.vessels.size > 0

  claim identical(solve(Plant { ..plant, steam_supply_c: supply }, order), solve(plant, order))
}

fn solve_from(plant: Plant, order: Order, take guess: List<F64>) -> Balance? {
  require order.vessels.size == plant.vessels.size

  claim if result is some(balance) { follows(plant, order, balance.stages) }

  var stages = List.filled(plant.vessels.size, Stage {})
  solution = try newton.solve(guess, (unknowns, edit errors) => {
    follow_sauce(plant, order, unknowns, edit stages)
    measure_errors(plant, stages, edit errors)
  })

  follow_sauce(plant, order, solution, edit stages)
  steam_temperature = stages[0].heating_temperature_for(stages[0].duty)
  steam = stages[0].duty * seconds_per_hour / latent_heat(steam_temperature)
  Balance { steam, steam_temperature, stages }
}

// The unknowns are each vessel's share of the water, and then all but the last vapor temperature.
// This shares out the water and a typical temperature difference evenly.
fn even_guess(plant: Plant) -> List<F64> {
  count = plant.vessels.size
  drop = typical_difference / F64(count)
  temperatures = List.filled_by(
    count - 1,
    vessel => (plant.condenser_c + drop * F64(count - 1 - vessel)) / typical_temperature,
  )

  List.filled(count, 1.0 / F64(count)) + temperatures
}

// A random guess whose shares add up to all of the water, and whose temperatures fall toward the
// condenser's.
fn likely_guess(plant: Plant, edit rng: random.Rng) -> List<F64> {
  weights = List.filled_by(plant.vessels.size, _ => rng.float())
  difference = rng.float() * (water.hottest - plant.condenser_c)
  temperatures = List.filled_by(
    plant.vessels.size - 1,
    _ => (plant.condenser_c + difference * rng.float()) / typical_temperature,
  )

  weights.map(weight => weight / weights.sum()) + temperatures.sorted().reversed()
}

// Works out every stage from the unknowns, by following the sauce from the feed to the product.
fn follow_sauce(plant: Plant, order: Order, unknowns: [F64], edit stages: [Stage]) {
  claim if stages.size == plant.vessels.size == order.vessels.size { follows(plant, order, stages) }

  sauce = plant.sauce
  solids = plant.solids()
  var inflow: F64 = plant.feed.rate_kg_h, inlet_temperature: F64 = plant.feed.temperature_c
  for step, vessel in order.vessels {
    invariant every done in 0..step { is_fed_in_turn(plant, order, stages, done) }
    invariant identical(inflow, arriving(plant, order, stages, step))

    vapor = unknowns[vessel] * plant.water_to_remove()
    vapor_temperature = if vessel == stages.size - 1 {
      plant.condenser_c
    } else {
      unknowns[stages.size + vessel] * typical_temperature
    }

    brix = brix_of(plant, inflow - vapor)
    rise = sauce.boiling_point_rise_c.at(brix, vapor_temperature)
    temperature = vapor_temperature + rise

    heat_capacity =
      solids * sauce.solids_specific_heat_kj_kg_k + (inflow - solids) * water.liquid_specific_heat
    warming = heat_capacity * (temperature - inlet_temperature)
    boiling = vapor * (condensing_heat(vapor_temperature, rise) - water.liquid_specific_heat * rise)
    duty = (warming + boiling) / seconds_per_hour

    coefficient = sauce.heat_transfer_w_m2_k.at(brix, temperature)
    conductance = coefficient * plant.vessels[vessel].area_m2 / 1000.0

    stages[vessel] = Stage { inflow, vapor, brix, vapor_temperature, rise, duty, conductance }
    inflow -= vapor
    inlet_temperature = temperature
  }
}

fn measure_errors(plant: Plant, stages: [Stage], edit errors: [F64]) {
  errors[0] = stages.sum(stage => stage.vapor) / plant.water_to_remove() - 1.0

  typical_duty = plant.water_to_remove() * typical_latent_heat / seconds_per_hour
  for vessel in 1..stages.size {
    heater = stages[vessel - 1]
    supplied =
      heater.vapor * condensing_heat(heater.vapor_temperature, heater.rise) / seconds_per_hour
    errors[2 * vessel - 1] = (supplied - stages[vessel].duty) / typical_duty

    // The cap gives a hopeless order a solution too, in which it needs more than any steam supply.
    needed = min(stages[vessel].heating_temperature_for(supplied), water.hottest)
    errors[2 * vessel] = (heater.vapor_temperature - needed) / typical_temperature
  }
}

// The kJ that a kilogram of vapor gives up as it loses its superheat and condenses.
fn condensing_heat(vapor_temperature: F64, rise: F64) -> F64 {
  latent_heat(vapor_temperature) + water.vapor_specific_heat * rise
}

// The bounds in the functions below keep the equations tame for wild guesses and impossible orders.
// They only take effect if a flow is negative or a temperature is past the steam supply's range, so
// they never change a balance that the plant can run.

fn Stage.heating_temperature_for(self, duty: F64) -> F64 {
  @sauce_temperature() + max(duty, 0.0) / @conductance
}

fn brix_of(plant: Plant, flow: F64) -> F64 {
  100.0 * plant.solids() / min(max(flow, plant.product()), plant.feed.rate_kg_h)
}

fn latent_heat(temperature: F64) -> F64 {
  water.latent_heat(temperature.clamp(water.coldest, water.hottest))
}
