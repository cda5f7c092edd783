import json
import ./samples { kicap }

test "the starting rate is the file's, rounded up to a step" {
  (rate_kg_h, steps, start) = each(
    (5000.0, 5000, 5000.0),
    (4999.5, 5000, 5000.0),
    (100.0, 100, 100.0),
    (100.01, 101, 101.0),
    (99.999, 10_000, 100.0),
    (1.1, 110, 1.1),
    (1.1000000000000003, 111, 1.11),
    (1e-321, 1, 0.01),
    (1e7, 10_000_000, 1e7),
  )

  plant = kicap().fed_at(rate_kg_h)
  expect starting(plant) == steps and in_kg_h(plant, steps) == start
}

test "a rate that's on a step starts there, and the next float up starts one step faster" {
  var plant = kicap()
  for steps in 1..10_000 {
    plant.feed.rate_kg_h = json.decode<F64>("{steps / 100}.{(steps % 100).zero_pad(2)}")
    expect starting(plant) == steps
    plant.feed.rate_kg_h = F64.from_bits(plant.feed.rate_kg_h.bits() + 1)
    expect starting(plant) == steps + 1
  }
}

test "a printed rate is read back as the very same number" {
  plant = kicap().fed_at(50.0)
  for steps in 1..=10_240_000 by 97 {
    expect json.decode<F64>(in_kg_h(plant, steps).to_fixed(3)) == in_kg_h(plant, steps)
  }
}

test "the trial rates are halved and doubled ten times, and rounded up" {
  expect trials(5000) == [
    5, 10, 20, 40, 79, 157, 313, 625, 1250, 2500, 5000, 10_000, 20_000, 40_000, 80_000, 160_000,
    320_000, 640_000, 1_280_000, 2_560_000, 5_120_000,
  ]

  expect trials(3)[..12] == [1, 1, 1, 1, 1, 1, 1, 1, 1, 2, 3, 6]
}
