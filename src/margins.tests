import ./comparison
import ./runs { Rejected }
import ./samples { barely_thickened, kicap }

fn ranked_by_most_feed(plant: Plant) -> List<Run> {
  comparison.compare(plant, 24, :most_feed).ranked.map(entry => entry.run())
}

test "with no margin, an order runs as it was ranked" {
  for entry in ranked_by_most_feed(kicap()) { expect apply(kicap(), entry, none) == :usable(entry) }
}

test "with a margin, an order is solved again at the slower rate" {
  :usable(run) = apply(kicap(), ranked_by_most_feed(kicap())[0], 10) else panic("it runs there")
  expect run.order.vessels == [2, 1, 0] and run.rate_kg_h == 5859.0
  expect run.balance.steam.to_fixed(1) == "1679.8"
}

test "a margin can take a vessel off the boil" {
  plant = barely_thickened(10.0, 20.0)
  entry = ranked_by_most_feed(plant)[4]
  expect entry.order.vessels == [2, 0, 1] and entry.rate_kg_h == 42_892.0
  expect apply(plant, entry, 10) is :usable(_)
  expect apply(plant, entry, 50)
    == :rejected(Rejected { order: entry.order, rate_kg_h: 21_446.0, reason: :does_not_boil(2) })
}

test "a margin is taken off, and the rest is rounded down to a step, but never to nothing" {
  (file_rate, most, margin, run_at) = each(
    (5000.0, 6510.0, 10, 5859.0),
    (5000.0, 6342.0, 10, 5707.0),
    (5000.0, 90.0, 30, 63.0),
    (5000.0, 2.0, 1, 1.0),
    (5000.0, 1.0, 50, 1.0),
    (1e7, 10_240_000_000.0, 1, 10_137_600_000.0),
    (50.0, 6342.09, 50, 3171.04),
    (50.0, 1.1, 10, 0.99),
    (50.0, 0.01, 1, 0.01),
  )

  expect less_margin(kicap().fed_at(file_rate), most, margin) == run_at
}

test "the whole margin is taken off, and less than a step more" {
  (file_rate, per_kg_h) = each((50.0, 100.0), (5000.0, 1.0))
  plant = kicap().fed_at(file_rate)
  first = each(2, 10_238_000)
  for most in first..first + 2000 {
    for margin in 1..=50 {
      run_at = less_margin(plant, F64(most) / per_kg_h, margin)
      steps = (run_at * per_kg_h).round().to_int() else panic("it's a small number")
      expect run_at == F64(steps) / per_kg_h
      expect margin * most <= 100 * (most - steps) < margin * most + 100
    }
  }
}
