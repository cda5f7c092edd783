import random
import ./plant { Feed, Sauce }
import ./samples { between, by_brix, kicap, random_order, random_plant, vessels_of }

fn is_near(value: F64, expected: F64, share: F64) -> Bool { (value / expected - 1.0).abs() < share }

test "one vessel matches a calculation by hand" {
  var plant = kicap()
  plant.vessels = vessels_of([100.0])
  balance = solve(plant, Order.forward(1)) else panic("there's a solution")

  // At 60 °Brix the sauce boils at 45 + 7.15 °C, and the surface passes 604.625 W/(m²·K).
  // Heat in the vapor: 3500 × (4.19 × 45 + 2394.0 + 1.884 × 7.15) = 9,086,072 kJ/h.
  // Heat in the product: (900 × 1.84 + 600 × 4.19) × 52.15 = 217,466 kJ/h.
  // Heat in the feed: (900 × 1.84 + 4100 × 4.19) × 30 = 565,050 kJ/h.
  // So the steam brings 2427.36 kW, at 52.15 + 40.15 °C, where its latent heat is 2276.6 kJ/kg.
  expect is_near(balance.stages[0].sauce_temperature(), 52.15, 1e-9)
  expect is_near(balance.stages[0].duty, 2427.36, 3e-4)
  expect is_near(balance.steam_temperature, 92.30, 3e-4)
  expect is_near(balance.steam, 3838.4, 3e-4)
}

// After the triple-effect sugar evaporator that Geankoplis sizes in Transport Processes and Unit
// Operations. That's worked by trial and error, so it's only good to about a percent.
test "three vessels match a textbook's design" {
  plant = Plant {
    feed: Feed { rate_kg_h: 22_680.0, brix: 10.0, temperature_c: 26.7 },
    target_brix: 50.0,
    steam_supply_c: 150.0,
    condenser_c: 51.67,
    vessels: vessels_of([105.0, 105.0, 105.0]),
    sauce: Sauce {
      scorching_c: 150.0,
      boiling_point_rise_c: by_brix([(10.0, 0.24), (20.0, 0.6), (30.0, 1.09), (50.0, 2.45)]),
      heat_transfer_w_m2_k: by_brix([
        (10.0, 3123.0),
        (15.0, 3123.0),
        (18.0, 1987.0),
        (25.0, 1987.0),
        (50.0, 1136.0),
      ]),
    },
  }

  balance = solve(plant, Order.forward(3)) else panic("there's a solution")
  expect is_near(balance.steam, 8960.0, 0.01)
  expect is_near(balance.steam_temperature, 121.1, 0.01)
  for vessel, vapor in [5675.0, 6053.0, 6416.0] {
    expect is_near(balance.stages[vessel].vapor, vapor, 0.01)
  }
}

test "a search that stalls is tried again from elsewhere" {
  var rng = random.new(1_004_870)
  var plant = random_plant(edit rng, 5)
  plant.steam_supply_c = plant.condenser_c + between(edit rng, 0.1, 10.0)
  order = random_order(edit rng, 5)
  expect solve_from(plant, order, even_guess(plant)) is none
  expect solve(plant, order) is not none
}
