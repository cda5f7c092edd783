import random
import ./samples {
  barely_thickened, between, by_brix, kicap, measured_between, order_of, random_order, random_plant,
  vessels_of, with_column,
}
import ./water
import ./sauce_table { SauceTable }

// The example, with a sauce that can stand the forward order.
fn hardy_kicap() -> Plant {
  var plant = kicap()
  plant.sauce.scorching_c = 100.0
  plant
}

// The example's job, with a sauce that boils like water and never scorches.
fn watery_kicap(areas: [F64]) -> Plant {
  var plant = kicap()
  plant.vessels = vessels_of(areas)
  plant.sauce.scorching_c = 300.0
  plant.sauce.boiling_point_rise_c = by_brix([(0.0, 0.0), (100.0, 0.0)])
  plant.sauce.heat_transfer_w_m2_k = by_brix([(0.0, 2000.0), (100.0, 2000.0)])
  plant
}

fn forward(plant: Plant) -> Verdict { try_order(plant, Order.forward(plant.vessels.size)) }

fn usable_balance(plant: Plant) -> Balance {
  :usable(balance) = forward(plant) else panic("the order was rejected")
  balance
}

test "the sauce may reach its scorching temperature, but not exceed it" {
  var plant = hardy_kicap()
  hottest = usable_balance(plant).stages[0].sauce_temperature()
  plant.sauce.scorching_c = hottest
  expect forward(plant) is :usable(_)
  plant.sauce.scorching_c = hottest - 0.001
  expect forward(plant) == :rejected(:scorches(0, 99.3))
}

test "the feed can scorch too" {
  var plant = hardy_kicap()
  plant.feed.temperature_c = 100.0
  expect forward(plant) is :usable(_)
  plant.feed.temperature_c = 100.1
  expect forward(plant) == :rejected(:feed_scorches)
}

test "rises that just equal the available difference use it up" {
  var plant = hardy_kicap()
  plant.sauce.boiling_point_rise_c = by_brix([(0.0, 10.0), (100.0, 10.0)])
  plant.steam_supply_c = 75.1
  expect forward(plant) == :rejected(:hotter_steam_scorches)
  plant.steam_supply_c = 75.0
  expect forward(plant) == :rejected(:rises_use_up_difference(30.0))
  plant.sauce.scorching_c = 20.0
  expect forward(plant) == :rejected(:rises_use_up_difference(30.0))
}

// Forward, the rises are 11.3 °C, or 11.5 with the slow feed. The other order's are 11.7 and 11.6.
test "rises that use up the difference at only one of the two feed rates aren't blamed" {
  (vessels, in_between, below) = each(([0, 1, 2], 56.4, 56.2), ([0, 2, 1], 56.65, 56.5))
  var plant = hardy_kicap()
  plant.steam_supply_c = in_between
  expect try_order(plant, order_of(vessels)) is :rejected(:steam_too_cool(some(_)))
  plant.steam_supply_c = below
  expect try_order(plant, order_of(vessels)) is :rejected(:rises_use_up_difference(some(_)))
}

// A thousandth of this feed rate rounds to zero.
test "if the slow feed has no balance, the rises are judged by the file's rate" {
  var plant = kicap()
  plant.vessels = vessels_of([40.0])
  plant.feed.rate_kg_h = 1e-321
  plant.steam_supply_c = 50.0
  balance = balances.solve(plant, Order.forward(1)) else panic("there's a solution")
  expect slow_balance(plant, Order.forward(1)) is none
  expect forward(plant) == :rejected(:rises_use_up_difference(balance.total_rise()))
}

// Each supply is just enough for the slow feed. A huge plant has no balance at its full feed.
test "the rises are never blamed for an order that runs at a thousandth of the feed" {
  (is_huge, plant_count) = each((false, 3000), (true, 100))
  var slow_count = 0, unsolved_count = 0
  for seed in 0..plant_count {
    var rng = random.new(u64(seed))
    var plant = random_plant(edit rng, 1 + seed % 4)
    if is_huge {
      for edit vessel in plant.vessels {
        vessel.area_m2 = vessel.area_m2 / plant.feed.rate_kg_h * 1e305
      }

      plant.feed.rate_kg_h = 1e307
    }

    order = random_order(edit rng, plant.vessels.size)
    var slow = copy plant
    slow.feed.rate_kg_h /= 1000.0
    :usable(balance) = try_order(slow, order) else continue
    slow.steam_supply_c = balance.steam_temperature
    plant.steam_supply_c = balance.steam_temperature
    expect try_order(slow, order) is :usable(_)

    outcome = try_order(plant, order)
    expect outcome is not :rejected(:rises_use_up_difference(_))
    slow_count += 1
    if outcome == :rejected(:unsolved) { unsolved_count += 1 }
  }

  expect slow_count > plant_count / 2 and (unsolved_count > 20) == is_huge
}

test "the steam that's said to be needed is enough" {
  var plant = hardy_kicap()
  plant.steam_supply_c = 80.0
  :rejected(:steam_too_cool(some(needed))) = forward(plant) else panic("80 °C is too cool")
  plant.steam_supply_c = needed + 0.001
  expect forward(plant) is :usable(_)
}

test "an order that's sent for hotter steam runs on it" {
  var sent_count = 0
  for seed in 0..5000 {
    var rng = random.new(u64(seed))
    var plant = random_plant(edit rng, 1 + seed % 4)
    order = random_order(edit rng, plant.vessels.size)
    :rejected(:steam_too_cool(named)) = try_order(plant, order) else continue
    sent_count += 1

    // These tables reach as far as a supply can, so only steam that's hotter still has no name.
    plant.steam_supply_c = named else water.hottest
    if named is none {
      expect try_order(plant, order) == :rejected(:steam_too_cool(none))
      balance = balances.solve(plant, order) else panic("it had a balance")
      expect balance.stages.all(
        stage => stage.vapor > 0.0 and stage.sauce_temperature() <= plant.sauce.scorching_c
      )
    } else {
      expect try_order(plant, order) is :usable(_)
    }
  }

  expect sent_count > 100
}

test "hotter steam isn't suggested for an order that would then scorch" {
  var plant = kicap()
  plant.steam_supply_c = 107.0
  expect forward(plant) == :rejected(:hotter_steam_scorches)
}

test "scorching is the reason however far beyond the tables the balance is" {
  var plant = hardy_kicap()
  plant.feed.rate_kg_h = each(12_000.0, 1e6)
  expect forward(plant) == :rejected(:hotter_steam_scorches)
}

// The sauce would stay within the table, which ends at 130 °C, but the steam would be at 134.5 °C.
test "steam that's beyond a table is named only if that table reaches scorching" {
  var plant = kicap()
  plant.feed.rate_kg_h = 7500.0
  if each(false, true) {  // Make the rise table the one that ends there.
    edit sauce = plant.sauce
    sauce.boiling_point_rise_c = measured_between(sauce.boiling_point_rise_c, 40.0, 130.0)
    sauce.heat_transfer_w_m2_k = with_column(sauce.heat_transfer_w_m2_k, 200.0, 1.0)
  }

  plant.sauce.scorching_c = 130.0
  expect forward(plant) == :rejected(:steam_too_cool(134.5))
  plant.sauce.scorching_c = 130.1
  expect forward(plant) == :rejected(:steam_too_cool(none))
}

// At 99.3 °C, the sauce in the first vessel boils 1.7 °C hotter than water does.
test "the rise table has to reach the water's temperature, and the other the sauce's" {
  (rise_end, transfer_end, figure) =
    each((97.7, 99.3, some(99.3)), (97.5, 130.0, none), (130.0, 99.1, none))
  var plant = kicap()
  edit sauce = plant.sauce
  sauce.boiling_point_rise_c = measured_between(sauce.boiling_point_rise_c, 45.0, rise_end)
  sauce.heat_transfer_w_m2_k = measured_between(sauce.heat_transfer_w_m2_k, 45.0, transfer_end)
  expect forward(plant) == :rejected(:scorches(0, figure))
}

test "a table is only blamed if it stops below both a vessel and the scorching temperature" {
  (rise_end, transfer_end, scorching_c, reason) = each(
    (97.7, 99.3, 100.0, Rejection.steam_too_cool(none)),
    (97.5, 130.0, 100.0, Rejection.beyond_tables),
    (130.0, 99.1, 100.0, Rejection.beyond_tables),
    (95.0, 95.0, 95.0, Rejection.hotter_steam_scorches),
    (94.9, 95.0, 95.0, Rejection.beyond_tables),
    (95.0, 94.9, 95.0, Rejection.beyond_tables),
    (97.7, 98.0, 98.0, Rejection.hotter_steam_scorches),  // It's only beyond the longer table.
  )

  var plant = kicap()
  plant.steam_supply_c = 90.0
  edit sauce = plant.sauce
  sauce.scorching_c = scorching_c
  sauce.boiling_point_rise_c = measured_between(sauce.boiling_point_rise_c, 45.0, rise_end)
  sauce.heat_transfer_w_m2_k = measured_between(sauce.heat_transfer_w_m2_k, 45.0, transfer_end)
  expect forward(plant) == :rejected(reason)
}

// A short table as it might turn out if it were measured on, as far as the scorching temperature.
fn measured_further(short: SauceTable, scorching_c: F64, factor: F64) -> SauceTable {
  if short.covers_temperature(scorching_c) {
    short
  } else {
    with_column(short, scorching_c, factor)
  }
}

// Either table may be short, or both or neither.
test "advice on hotter steam stands, whatever is found when a short table is measured further" {
  var sent_count = 0, put_off_count = 0
  for seed in 0..10_000 {
    var rng = random.new(u64(seed))
    var plant = random_plant(edit rng, 1 + seed % 4)
    order = random_order(edit rng, plant.vessels.size)
    plant.steam_supply_c = plant.condenser_c + between(edit rng, 1.0, 60.0)
    rise_end = plant.steam_supply_c + between(edit rng, 0.0, 60.0)
    transfer_end = plant.steam_supply_c + between(edit rng, 0.0, 60.0)
    rises = measured_between(plant.sauce.boiling_point_rise_c, 0.0, rise_end)
    transfer = measured_between(plant.sauce.heat_transfer_w_m2_k, 0.0, transfer_end)
    plant.sauce.boiling_point_rise_c = rises
    plant.sauce.heat_transfer_w_m2_k = transfer

    :rejected(advice) = try_order(plant, order) else continue
    match advice {
      :steam_too_cool(_) => {
        sent_count += 1
        balance = balances.solve(plant, order) else panic("it had a balance")
        expect balance.stages.all(
          stage => stage.vapor_temperature <= rise_end and stage.sauce_temperature() <= transfer_end
        )
      }
      :hotter_steam_scorches => put_off_count += 1
      else => continue
    }

    edit sauce = plant.sauce
    sauce.boiling_point_rise_c =
      measured_further(rises, sauce.scorching_c, between(edit rng, 0.7, 1.4))
    sauce.heat_transfer_w_m2_k =
      measured_further(transfer, sauce.scorching_c, between(edit rng, 0.7, 1.4))
    expect try_order(plant, order) is :rejected(reason) and cause_of(reason) == cause_of(advice)
  }

  expect sent_count > 500 and put_off_count > 100
}

test "a large cold feed into the last vessel doesn't come to the boil" {
  var plant = hardy_kicap()
  plant.feed.temperature_c = 5.0
  plant.target_brix = 19.0
  expect try_order(plant, order_of([2, 1, 0])) == :rejected(:does_not_boil(2))
}

test "a hot feed can flash past the target with no steam" {
  var plant = hardy_kicap()
  plant.vessels = vessels_of([40.0])
  plant.feed.temperature_c = 90.0
  plant.target_brix = 18.5
  expect forward(plant) == :rejected(:flashes_past_target)
}

test "flashing comes before hotter steam, but after a scorching feed" {
  var plant = barely_thickened(90.0, 18.5)
  plant.vessels = vessels_of([40.0, 1.0])
  plant.steam_supply_c = each(50.0, 120.0)
  balance = balances.solve(plant, Order.forward(2)) else panic("there's a solution")
  expect balance.steam_temperature > 50.0
  expect forward(plant) == :rejected(:flashes_past_target)
  plant.sauce.scorching_c = 89.0
  expect forward(plant) == :rejected(:feed_scorches)
}

test "a vessel off the boil comes before scorching, however hot the steam that's needed" {
  var plant = kicap()
  plant.feed = plants.Feed { rate_kg_h: 50_000.0, brix: 18.0, temperature_c: 5.0 }
  plant.target_brix = 19.0
  plant.sauce.scorching_c = 80.0
  order = order_of([2, 1, 0])
  balance = balances.solve(plant, order) else panic("there's a solution")
  expect balance.steam_temperature > 120.0 and balance.stages[0].sauce_temperature() > 80.0
  expect try_order(plant, order) == :rejected(:does_not_boil(2))

  // It comes before a short table too.
  plant.steam_supply_c = 70.0
  plant.sauce.heat_transfer_w_m2_k = measured_between(plant.sauce.heat_transfer_w_m2_k, 40.0, 70.0)
  expect try_order(plant, order) == :rejected(:does_not_boil(2))
}

// The heat that the feed gives up and the heat that boiling takes are both infinite.
test "steam that can't be computed isn't blamed on flashing or on the supply" {
  var plant = kicap()
  plant.vessels = vessels_of([40.0])
  plant.feed = plants.Feed { rate_kg_h: 1e308, brix: 18.0, temperature_c: 90.0 }
  expect forward(plant) == :rejected(:unsolved)
}

test "numbers too large to compute with are reported as unsolved" {
  var plant = hardy_kicap()
  plant.feed.rate_kg_h = 1e308
  expect forward(plant) == :rejected(:unsolved)
}

test "a scorching feed is the reason even if there's no balance" {
  var plant = hardy_kicap()
  plant.feed.rate_kg_h = 1e308
  plant.feed.temperature_c = 100.1
  expect forward(plant) == :rejected(:feed_scorches)
}

// The solver caps a heating temperature at 200 °C, which here is also the supply's. It used to
// offer this order, with over 1,000 kW passing through 0.1 m².
test "a balance whose surface can't pass its heat isn't offered" {
  var plant = watery_kicap([1e20, 0.1])
  plant.steam_supply_c = 200.0
  expect try_order(plant, order_of([1, 0])) == :rejected(:unsolved)
}

// The product is lost in the rounding of the other flows. It used to be offered at the wrong °Brix.
test "a balance that misses the target isn't offered" {
  var plant = watery_kicap([40.0, 40.0])
  plant.feed.brix = each(1e-15, 1e-320)
  expect try_order(plant, order_of([1, 0])) == :rejected(:unsolved)
}

test "a very thin feed, or a very large vessel, can still be used" {
  (brix, area) = each((0.0001, 40.0), (18.0, 1e9))
  var plant = watery_kicap([area, 40.0])
  plant.feed.brix = brix
  expect try_order(plant, order_of([1, 0])) is :usable(_)
}
