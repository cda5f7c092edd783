import random
import ./samples {
  barely_thickened, between, kicap, order_of, random_order, random_plant, random_stepped_plant,
}

test "the example's orders are limited by the steam supply, or by scorching" {
  (order, rate_kg_h, limit, one_step_faster) = each(
    (order_of([2, 1, 0]), 6510.0, Limit.steam_supply, Rejection.steam_too_cool(120.1)),
    (order_of([0, 1, 2]), 4457.0, Limit.scorching(0), Rejection.scorches(0, 95.1)),
  )

  most = most_feed(kicap(), order) else panic("it has a most feed")
  expect most.run.rate_kg_h == rate_kg_h and most.limited_by == limit
  expect verdict_at(kicap(), order, rate_kg_h + 1.0) == :rejected(one_step_faster)
}

test "an order that's off the boil at the file's rate can have a faster most feed" {
  plant = barely_thickened(10.0, 20.0)
  expect verdict.try_order(plant, order_of([2, 0, 1])) is :rejected(:does_not_boil(_))
  expect most_feed(plant, order_of([2, 0, 1]))?.run.rate_kg_h == 42_892.0
  expect most_feed(plant, order_of([2, 1, 0])) is none
}

// This order's limit is 6,510 kg/h.
test "the search reaches ten doublings up and ten halvings down, and no further" {
  order = order_of([2, 1, 0])
  expect most_feed(kicap().fed_at(6.35), order) is some(most)
    and most.run.rate_kg_h == 6502.4
    and most.limited_by == :end_of_search
  expect most_feed(kicap().fed_at(6.36), order)?.limited_by == :steam_supply
  expect most_feed(kicap().fed_at(6510.0 * 1024.0), order)?.run.rate_kg_h == 6510.0
  expect most_feed(kicap().fed_at(6510.0 * 1024.0 + 0.5), order) is none
}

test "a most feed can be a single step" {
  var plant = kicap().fed_at(each(1e-9, 0.01, 5.0))
  for edit vessel in plant.vessels { vessel.area_m2 *= 2e-6 }
  expect most_feed(plant, order_of([2, 1, 0]))?.run.rate_kg_h == 0.01
}

// Some are hard to solve, some start far from their limits, and some barely thicken the sauce.
fn case_for(seed: Int) -> (Plant, Order) {
  var rng = random.new(u64(seed))
  var plant = if seed % 3 == 0 {
    random_stepped_plant(edit rng, 2 + seed % 4)
  } else {
    random_plant(edit rng, 1 + seed % 4)
  }

  if seed % 5 == 0 {
    plant.feed.rate_kg_h *= 10.0.pow(between(edit rng, -4.0, 2.0))
  }

  if seed % 7 == 0 {
    plant.target_brix = plant.feed.brix * between(edit rng, 1.01, 1.2)
  }

  (plant, random_order(edit rng, plant.vessels.size))
}

fn verdict_at(take plant: Plant, order: Order, rate_kg_h: F64) -> Verdict {
  plant.feed.rate_kg_h = rate_kg_h
  verdict.try_order(plant, order)
}

// This works from the rules' own words, and doesn't use the module `rates`.
test "the most feed of a random order meets each of its rules" {
  var limited_count = 0, unlimited_count = 0, rejected_count = 0
  for seed in 0..1500 {
    (plant, order) = case_for(seed)
    per_kg_h = if plant.feed.rate_kg_h < 100.0 { 100.0 } else { 1.0 }
    start = (plant.feed.rate_kg_h * per_kg_h).ceil()
    trials = List.filled_by(21, at => (start * 2.0.powi(at - 10)).ceil() / per_kg_h)
    running = trials.filter(rate => verdict_at(plant, order, rate) is :usable(_))
    most = most_feed(plant, order) else {
      expect running.is_empty()
      rejected_count += 1
      continue
    }

    steps = (most.run.rate_kg_h * per_kg_h).round()
    expect most.run.rate_kg_h == steps / per_kg_h
    expect verdict_at(plant, order, most.run.rate_kg_h) == :usable(most.run.balance)
    expect running.all(rate => rate <= most.run.rate_kg_h)
    expect (most.limited_by == :end_of_search) == running.has(trials[20])
    if most.limited_by != :end_of_search {
      expect verdict_at(plant, order, (steps + 1.0) / per_kg_h) is :rejected(reason)
        and limit_of(reason) == most.limited_by
      limited_count += 1
    } else {
      expect most.run.rate_kg_h == trials[20]
      unlimited_count += 1
    }
  }

  expect limited_count > 500 and unlimited_count > 10 and rejected_count > 100
}

fn is_flashing_or_off_the_boil(plant: Plant, order: Order, rate_kg_h: Int) -> Bool {
  verdict_at(plant, order, F64(rate_kg_h)) is :rejected(:flashes_past_target | :does_not_boil(_))
}

// The rate at which an order stops flashing or comes to the boil, if it's slow to do so.
fn first_boiling_rate(plant: Plant, order: Order) -> Int? {
  var slow = 200, fast = 200
  while is_flashing_or_off_the_boil(plant, order, fast) {
    if fast > 1_000_000 { return none }
    slow = fast
    fast *= 2
  }

  if slow == fast { return none }
  while fast - slow > 1 {
    middle = (slow + fast) / 2
    if is_flashing_or_off_the_boil(plant, order, middle) { slow = middle } else { fast = middle }
  }

  fast
}

// The supply, the scorching temperature or both are lowered to just what the order needs at the
// slowest rate at which it runs. That mostly leaves it a range of a single step.
test "an order's range is found however narrow it is, and wherever the search starts" {
  var flashing_count = 0, off_the_boil_count = 0
  for seed in 0..2000 {
    var rng = random.new(u64(seed))
    var plant = random_plant(edit rng, 2 + seed % 3)
    plant.target_brix = plant.feed.brix * between(edit rng, 1.02, 1.2)
    order = random_order(edit rng, plant.vessels.size)
    slowest = F64(first_boiling_rate(plant, order) else continue)
    :usable(balance) = verdict_at(plant, order, slowest) else continue

    lowered = rng.below(3)
    if lowered != 0 { plant.steam_supply_c = balance.steam_temperature }
    if lowered != 1 {
      plant.sauce.scorching_c = max(balance.stages[0].sauce_temperature(), plant.feed.temperature_c)
    }

    plant.feed.rate_kg_h = max(slowest * 10.0.pow(between(edit rng, -2.0, 0.7)), 100.0)
    most = most_feed(plant, order) else panic("seed {seed} runs at {slowest} kg/h")
    expect most.run.rate_kg_h >= slowest
      and verdict_at(plant, order, most.run.rate_kg_h) is :usable(_)
    expect verdict_at(plant, order, most.run.rate_kg_h + 1.0) is :rejected(reason)
      and limit_of(reason) == most.limited_by

    if most.run.rate_kg_h > slowest { continue }
    if verdict_at(plant, order, slowest - 1.0) is :rejected(:flashes_past_target) {
      flashing_count += 1
    } else {
      off_the_boil_count += 1
    }
  }

  expect flashing_count > 20 and off_the_boil_count > 20
}

test "a hotter supply never lowers a most feed" {
  var raised_count = 0
  for seed in 0..600 {
    (plant, order) = case_for(seed)
    most = most_feed(plant, order) else continue
    hotter = most_feed(Plant { ..plant, steam_supply_c: 200.0 }, order)
    expect hotter is some(found) and found.run.rate_kg_h >= most.run.rate_kg_h
    if hotter?.run.rate_kg_h != most.run.rate_kg_h { raised_count += 1 }
  }

  expect raised_count > 50
}
