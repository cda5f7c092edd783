import random
import ./samples { kicap, random_plant, stepped_transfer, vessels_of }

test "the example's cold feed is best sent backward, and two orders scorch it" {
  found = compare(kicap(), 24)
  expect found.ranked.map(entry => entry.order.vessels)
    == [[2, 1, 0], [2, 0, 1], [1, 2, 0], [0, 2, 1]]
  expect found.rejected.map(entry => entry.order.vessels) == [[0, 1, 2], [1, 0, 2]]
  expect found.rejection_counts == Map.of_pairs([(Cause.scorching, 2)])
}

test "a hot feed is best sent to the hot end" {
  var plant = kicap()
  plant.sauce.scorching_c = 120.0
  plant.feed.temperature_c = 100.0
  expect compare(plant, 1).ranked[0].order.vessels[0] == 0
}

// That order has a second balance, which scorches.
test "the best order isn't lost to a hotter steam supply" {
  var plant = kicap()
  plant.feed.brix = 30.0
  plant.target_brix = 35.0
  plant.vessels = vessels_of([40.0, 15.0, 5.0])
  plant.sauce.scorching_c = 110.0
  plant.sauce.heat_transfer_w_m2_k = stepped_transfer(60.0, 200.0, 3000.0)
  plant.steam_supply_c = each(120.0, 150.0, 180.0)
  best = compare(plant, 1).ranked[0]
  expect (best.order.vessels, best.balance.steam.to_fixed(1)) == ([1, 0, 2], "465.8")
}

test "the best order is found though the first search for it stalls" {
  var plant = kicap()
  plant.target_brix = 38.0
  plant.steam_supply_c = 150.0
  plant.vessels = vessels_of([40.0, 30.0, 15.0, 40.0])
  plant.sauce.scorching_c = 120.0
  plant.sauce.heat_transfer_w_m2_k = stepped_transfer(100.0, 600.0, 2000.0)
  best = compare(plant, 1).ranked[0]
  expect (best.order.vessels, best.balance.steam.to_fixed(1)) == ([1, 0, 3, 2], "1221.0")
}

test "a short list is the start of the whole one, and every order is counted" {
  var rng = random.new(u64(each(0..40)))
  plant = random_plant(edit rng, 4)
  whole = compare(plant, Int.max_value())
  listed = whole.ranked.map(entry => entry.order.vessels)
    + whole.rejected.map(entry => entry.order.vessels)
  expect listed.size == 24 and Set.of(listed).size == 24
  expect (whole.usable_count, whole.rejected_count()) == (whole.ranked.size, whole.rejected.size)

  for limit in [1, 2, 5] {
    short = compare(plant, limit)
    expect short.ranked == whole.ranked.first_items(limit)
    expect short.rejected == whole.rejected.first_items(limit)
    expect short.usable_count == whole.usable_count
    expect short.rejection_counts == whole.rejection_counts
  }
}

// With a short list, the ties are sorted and cut several times along the way.
test "orders that tie in steam use stay in the order that they were tried" {
  limit = each(1..=24)
  var found = Comparison {}, order = Order.forward(4)
  var best = List<Order>(), others = List<Order>()
  for at in 0..24 {
    steam = if at % 3 == 1 { 1.0 } else { 2.0 }
    if steam == 1.0 { best.push(order) } else { others.push(order) }
    found.record(order, :usable(Balance { steam, steam_temperature: 100.0, stages: [] }), limit)
    _ = order.advance()
  }

  keep_best(edit found.ranked, limit)
  expect found.ranked.map(entry => entry.order) == (best + others).first_items(limit)
}
