import ./balance as balances
import ./samples { by_brix, kicap, order_of }

fn solved(order: Order) -> Balance {
  balances.solve(kicap(), order) else panic("it has a solution")
}

test "a balance adds up for its own order, and for no other" {
  routes = [[0, 1, 2], [0, 2, 1], [1, 0, 2], [1, 2, 0], [2, 0, 1], [2, 1, 0]]
  (own, checked) = (order_of(routes[each(0..6)]), order_of(routes[each(0..6)]))
  expect adds_up(kicap(), checked, solved(own)) == (checked == own)
}

test "a balance with any one figure wrong doesn't add up" {
  order = order_of([1, 2, 0])
  var balance = solved(order)
  factor = each(1.0001, 0.9999, F64.infinity(), F64.infinity() * 0.0)
  vessel = each(0..3)
  match each(0..8) {
    0 => balance.steam *= factor
    1 => balance.steam_temperature *= factor
    2 => balance.stages[vessel].inflow *= factor
    3 => balance.stages[vessel].vapor *= factor
    4 => balance.stages[vessel].brix *= factor
    5 => balance.stages[vessel].vapor_temperature *= factor
    6 => balance.stages[vessel].rise *= factor
    else => balance.stages[vessel].duty *= factor
  }

  expect not adds_up(kicap(), order, balance)
}

// Each change is to something that just one part of the check reads.
test "a balance doesn't add up for a plant that's slightly different" {
  var plant = kicap()
  match each(0..6) {
    0 => plant.target_brix = 60.001
    1 => plant.condenser_c = 45.001
    2 => plant.feed.brix = 18.001
    3 => plant.feed.temperature_c = 30.01
    4 => plant.vessels[each(0..3)].area_m2 += 0.001
    else => plant.sauce.boiling_point_rise_c = by_brix([(0.0, 0.0), (60.0, 7.15)])
  }

  order = order_of([1, 2, 0])
  expect not adds_up(plant, order, solved(order))
}
