// Plants that the tests of several modules share.
import random { Rng }
import ./orders { Order }
import ./plant as plants { Feed, Plant, Sauce, Vessel }
import ./sauce_table { Row, SauceTable }

pub const kicap_file: Str = embed "../examples/kicap.json"

pub fn kicap() -> Plant { plants.parse(kicap_file) }

// The example, with a feed that's only thickened a little.
pub fn barely_thickened(feed_c: F64, target_brix: F64) -> Plant {
  var plant = kicap()
  plant.feed.temperature_c = feed_c
  plant.target_brix = target_brix
  plant
}

pub fn order_of(vessels: [Int]) -> Order {
  var order = Order.forward(vessels.size)
  while order.vessels != vessels {
    if not order.advance() { panic("that isn't an order") }
  }

  order
}

// A table without temperatures, from pairs of a thickness and a value.
pub fn by_brix(points: [(F64, F64)]) -> SauceTable {
  SauceTable { rows: points.map(((brix, value)) => Row { brix, values: [value] }) }
}

// A table that's straight in temperature, as if it had only been measured from `low` to `high`.
pub fn measured_between(whole: SauceTable, low: F64, high: F64) -> SauceTable {
  SauceTable {
    temperatures_c: [low, high],
    rows: whole.rows.map(row => Row {
      brix: row.brix,
      values: [whole.at(row.brix, low), whole.at(row.brix, high)],
    }),
  }
}

// A table with one more column, whose values are `factor` times those of the one before.
pub fn with_column(measured: SauceTable, temperature: F64, factor: F64) -> SauceTable {
  last = measured.temperatures_c.size - 1
  SauceTable {
    temperatures_c: measured.temperatures_c + [temperature],
    rows: measured.rows.map(row => Row { ..row, values: row.values + [row.values[last] * factor] }),
  }
}

// Heat transfer that jumps from `low` to `high` over the 5 °C above `temperature`, and halves by
// 80 °Brix. Such a step can stall the solver, or give an order more than one balance.
pub fn stepped_transfer(temperature: F64, low: F64, high: F64) -> SauceTable {
  values: List<F64> = [low, low, high, high]
  SauceTable {
    temperatures_c: [0.0, temperature, temperature + 5.0, 200.0],
    rows: [Row { brix: 0.0, values }, Row { brix: 80.0, values: values.map(value => value / 2.0) }],
  }
}

pub fn vessels_of(areas: [F64]) -> List<Vessel> {
  List.filled_by(areas.size, at => Vessel { name: "V{at + 1}", area_m2: areas[at] })
}

pub fn between(edit rng: Rng, low: F64, high: F64) -> F64 { low + (high - low) * rng.float() }

pub fn random_order(edit rng: Rng, vessel_count: Size) -> Order {
  var vessels = List.filled_by(vessel_count, vessel => vessel)
  rng.shuffle(edit vessels)
  order_of(vessels)
}

// A valid plant, which may be anything from roomy to hopeless.
pub fn random_plant(edit rng: Rng, vessel_count: Size) -> Plant {
  feed = Feed {
    rate_kg_h: 10.0.pow(between(edit rng, 1.0, 5.0)),
    brix: between(edit rng, 1.0, 40.0),
    temperature_c: between(edit rng, 0.0, 130.0),
  }

  typical_area = feed.rate_kg_h * 10.0.pow(between(edit rng, -3.0, -0.5))
  condenser_c = between(edit rng, 20.0, 80.0)
  Plant {
    feed,
    target_brix: between(edit rng, feed.brix + 0.1, 85.0),
    steam_supply_c: between(edit rng, condenser_c + 1.0, 200.0),
    condenser_c,
    vessels: vessels_of(
      List.filled_by(vessel_count, _ => typical_area * between(edit rng, 0.3, 3.0))
    ),
    sauce: random_sauce(edit rng),
  }
}

// A plant that's hard to solve. Its heat transfer has a step, and much of its heat only warms the
// sauce, so that the flows depend strongly on the temperatures.
pub fn random_stepped_plant(edit rng: Rng, vessel_count: Size) -> Plant {
  var plant = random_plant(edit rng, vessel_count)
  plant.feed.temperature_c = between(edit rng, 10.0, 40.0)
  plant.target_brix = plant.feed.brix * between(edit rng, 1.1, 2.0)
  for edit vessel in plant.vessels {
    vessel.area_m2 = plant.feed.rate_kg_h * between(edit rng, 0.001, 0.012)
  }

  plant.sauce.heat_transfer_w_m2_k = stepped_transfer(
    between(edit rng, 50.0, 130.0),
    between(edit rng, 200.0, 600.0),
    between(edit rng, 2000.0, 3000.0),
  )

  plant
}

// As it thickens, this sauce boils hotter and passes heat worse, by uneven steps.
fn random_sauce(edit rng: Rng) -> Sauce {
  var rises = List<Row>(), coefficients = List<Row>()
  var rise = 0.0, coefficient = between(edit rng, 1000.0, 3000.0)
  for brix in [0.0, 15.0, 30.0, 45.0, 60.0, 75.0, 90.0] {
    rises.push(Row { brix, values: [rise, rise * 1.5] })
    coefficients.push(Row {
      brix,
      values: [coefficient, coefficient * between(edit rng, 1.0, 3.0)],
    })

    rise += between(edit rng, 0.0, 1.0 + brix / 8.0)
    coefficient *= between(edit rng, 0.3, 1.0)
  }

  Sauce {
    scorching_c: between(edit rng, 70.0, 180.0),
    solids_specific_heat_kj_kg_k: between(edit rng, 0.8, 2.5),
    boiling_point_rise_c: SauceTable { temperatures_c: [0.0, 200.0], rows: rises },
    heat_transfer_w_m2_k: SauceTable { temperatures_c: [0.0, 200.0], rows: coefficients },
  }
}
