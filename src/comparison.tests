import random
import ./balance { Balance }
import ./samples { kicap, random_plant, stepped_transfer, vessels_of }

test "the example's cold feed is best sent backward, and two orders scorch it" {
  found = compare(kicap(), 24)
  expect found.ranked.map(entry => entry.run().order.vessels)
    == [[2, 1, 0], [2, 0, 1], [1, 2, 0], [0, 2, 1]]
  expect found.rejected.map(entry => entry.order.vessels) == [[0, 1, 2], [1, 0, 2]]
  expect found.rejection_counts == Map.of_pairs([(Cause.scorching, 2)])
}

test "a hot feed is best sent to the hot end" {
  var plant = kicap()
  plant.sauce.scorching_c = 120.0
  plant.feed.temperature_c = 100.0
  expect compare(plant, 1).ranked[0].run().order.vessels[0] == 0
}

// That order has a second balance, which scorches.
test "the best order isn't lost to a hotter steam supply" {
  var plant = kicap()
  plant.feed.brix = 30.0
  plant.target_brix = 35.0
  plant.vessels = vessels_of([40.0, 15.0, 5.0])
  plant.sauce.scorching_c = 110.0
  plant.sauce.heat_transfer_w_m2_k = stepped_transfer(60.0, 200.0, 3000.0)
  plant.steam_supply_c = each(120.0, 150.0, 180.0)
  best = compare(plant, 1).ranked[0].run()
  expect (best.order.vessels, best.balance.steam.to_fixed(1)) == ([1, 0, 2], "465.8")
}

test "the best order is found though the first search for it stalls" {
  var plant = kicap()
  plant.target_brix = 38.0
  plant.steam_supply_c = 150.0
  plant.vessels = vessels_of([40.0, 30.0, 15.0, 40.0])
  plant.sauce.scorching_c = 120.0
  plant.sauce.heat_transfer_w_m2_k = stepped_transfer(100.0, 600.0, 2000.0)
  best = compare(plant, 1).ranked[0].run()
  expect (best.order.vessels, best.balance.steam.to_fixed(1)) == ([1, 0, 3, 2], "1221.0")
}

test "a short list is the start of the whole one, and every order is counted" {
  var rng = random.new(u64(each(0..40)))
  plant = random_plant(edit rng, 4)
  goal = each(Goal.all)
  whole = compare(plant, Int.max_value(), goal)
  listed = whole.ranked.map(entry => entry.run().order.vessels)
    + whole.rejected.map(entry => entry.order.vessels)
  expect listed.size == 24 and Set.of(listed).size == 24
  expect (whole.usable_count, whole.rejected_count()) == (whole.ranked.size, whole.rejected.size)

  for limit in [1, 2, 5] {
    short = compare(plant, limit, goal)
    expect short.ranked == whole.ranked.first_items(limit)
    expect short.rejected == whole.rejected.first_items(limit)
    expect short.usable_count == whole.usable_count
    expect short.rejection_counts == whole.rejection_counts
  }
}

test "by most feed, the orders that scorch at the file's rate are ranked too" {
  found = compare(kicap(), 24, :most_feed)
  expect found.ranked.map(entry => entry.run().order.vessels)
    == [[2, 1, 0], [1, 2, 0], [2, 0, 1], [0, 2, 1], [1, 0, 2], [0, 1, 2]]
  expect found.ranked.map(entry => F64(entry.run().rate_kg_h))
    == [6510.0, 6342.0, 5369.0, 5307.0, 4914.0, 4457.0]
}

test "an order with no most feed has the reason at the starting rate" {
  var plant = kicap().fed_at(1e-9)
  plant.vessels = vessels_of([8e-12])
  expect compare(plant, 1).rejected[0].reason is :steam_too_cool(some(_))
  expect compare(plant, 1, :most_feed).rejected[0].reason == :steam_too_cool(none)
}

fn usable_trial(goal: Goal, order: Order, rate_kg_h: Positive, steam: F64) -> Trial {
  balance = Balance { steam, steam_temperature: 100.0, stages: [] }
  run = Run { order, rate_kg_h, balance }
  match goal {
    :least_steam => :usable(:at_file_rate(run))
    :most_feed => :usable(:at_most_feed(MostFeed { run, limited_by: :end_of_search }))
  }
}

test "a tie in most feed goes to less steam, and then to the order that was tried first" {
  limit = each(1..=24)
  var found = Comparison { goal: :most_feed }, order = Order.forward(4)
  var best_first = List.filled(4, List<Order>())
  for at in 0..24 {
    (rate_kg_h, steam, place) = [(1.0, 2.0, 3), (2.0, 4.0, 1), (1.0, 1.0, 2), (2.0, 3.0, 0)][at % 4]
    best_first[place].push(order)
    found.record(usable_trial(found.goal, order, rate_kg_h, steam), limit)
    _ = order.advance()
  }

  keep_best(edit found.ranked, limit)
  expect found.ranked.map(entry => entry.run().order)
    == best_first.flat_map(tied => tied).first_items(limit)
}

// With a short list, the ties are sorted and cut several times along the way.
test "orders that tie in steam use stay in the order that they were tried" {
  limit = each(1..=24)
  var found = Comparison {}, order = Order.forward(4)
  var best = List<Order>(), others = List<Order>()
  for at in 0..24 {
    steam = if at % 3 == 1 { 1.0 } else { 2.0 }
    if steam == 1.0 { best.push(order) } else { others.push(order) }
    found.record(usable_trial(found.goal, order, 5000.0, steam), limit)
    _ = order.advance()
  }

  keep_best(edit found.ranked, limit)
  expect found.ranked.map(entry => entry.run().order) == (best + others).first_items(limit)
}
