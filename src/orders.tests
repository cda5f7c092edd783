fn all_orders(vessel_count: Size) -> List<List<Int>> {
  var order = Order.forward(vessel_count)
  var found: List<List<Int>> = [order.vessels]
  while order.advance() { found.push(order.vessels) }
  found
}

expect all_orders(1) == [[0]]
expect all_orders(3) == [[0, 1, 2], [0, 2, 1], [1, 0, 2], [1, 2, 0], [2, 0, 1], [2, 1, 0]]

test "every order comes up once, and visits each vessel once" {
  vessel_count = each(1..9)
  found = all_orders(vessel_count)
  expect found.size == [1, 1, 2, 6, 24, 120, 720, 5040, 40_320][vessel_count]
  expect Set.of(found).size == found.size

  every_vessel = List.filled_by(vessel_count, vessel => vessel)
  expect found.all(vessels => vessels.sorted() == every_vessel)
}
