import ./samples { barely_thickened, kicap }

fn ranked_by_most_feed(plant: Plant) -> List<Ranked> {
  comparison.compare(plant, 24, :most_feed).ranked
}

test "with no margin, an order runs as it was ranked" {
  for entry in ranked_by_most_feed(kicap()) {
    expect run_of(kicap(), entry, none) == :usable(entry)
  }
}

test "with a margin, an order is solved again at the slower rate" {
  :usable(run) = run_of(kicap(), ranked_by_most_feed(kicap())[0], 10) else panic("it runs there")
  expect run.order.vessels == [2, 1, 0] and run.rate_kg_h == 5859.0
  expect run.balance.steam.to_fixed(1) == "1679.8"
}

test "a margin can take a vessel off the boil" {
  plant = barely_thickened(10.0, 20.0)
  entry = ranked_by_most_feed(plant)[4]
  expect entry.order.vessels == [2, 0, 1] and entry.rate_kg_h == 42_892.0
  expect run_of(plant, entry, 10) is :usable(_)
  expect run_of(plant, entry, 50) == :rejected(21_446.0, :does_not_boil(2))
}
