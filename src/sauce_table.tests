fn parse(source: Str) -> SauceTable { json.decode_strict<SauceTable>(source) }

test "a table by thickness alone is read between its rows" {
  rises =
    parse(`{"rows":[{"brix":10,"values":[1]},{"brix":30,"values":[2]},{"brix":40,"values":[6]}]}`)

  (brix, rise) = each((0.0, 1.0), (10.0, 1.0), (15.0, 1.25), (30.0, 2.0), (35.0, 4.0), (90.0, 6.0))
  expect rises.at(brix, 70.0) == rise
  expect rises.covers_brix(10.0) and rises.covers_brix(40.0) and rises.covers_temperature(500.0)
  expect not rises.covers_brix(9.9) and not rises.covers_brix(40.1)
}

test "a table with temperatures is read between its columns too" {
  grid = parse(
    `{"temperatures_c":[50,90],"rows":[{"brix":0,"values":[8,16]},{"brix":40,"values":[0,4]}]}`
  )

  expect grid.at(0.0, 60.0) == 10.0
  expect grid.at(40.0, 90.0) == 4.0
  expect grid.at(10.0, 70.0) == 9.5
  expect grid.covers_temperature(50.0) and grid.covers_temperature(90.0)
  expect not grid.covers_temperature(49.0) and not grid.covers_temperature(91.0)
}

test "the least value in a range may be inside it or on its edge" {
  dip = parse("""
    \{"temperatures_c": [0, 50, 100], "rows": [
      \{"brix": 0, "values": [9, 9, 9]},
      \{"brix": 20, "values": [9, 1, 9]},
      \{"brix": 40, "values": [9, 9, 0]}]}
    """)

  expect dip.least(10.0, 30.0, 25.0, 75.0) == 1.0
  expect dip.least(0.0, 10.0, 25.0, 75.0) == 5.0
  expect dip.least(10.0, 30.0, 0.0, 25.0) == 5.0
  expect dip.least(40.0, 40.0, 0.0, 100.0) == 0.0
}

test "a table that's short, out of order or ragged is refused" {
  source = each(
    `{"rows":[]}`,
    `{"rows":[{"brix":5,"values":[1]}]}`,
    `{"rows":[{"brix":5,"values":[1]},{"brix":5,"values":[2]}]}`,
    `{"rows":[{"brix":5,"values":[1]},{"brix":101,"values":[2]}]}`,
    `{"rows":[{"brix":5,"values":[1]},{"brix":6,"values":[]}]}`,
    `{"temperatures_c":[1,2],"rows":[{"brix":5,"values":[1,1]},{"brix":6,"values":[2]}]}`,
    `{"temperatures_c":[2,2],"rows":[{"brix":5,"values":[1,1]},{"brix":6,"values":[2,2]}]}`,
  )

  expect parse(source) fails json.Error { .. }
}
