// The feed rates that the search for an order's most feed may try. They're counted in whole steps,
// so that each is exactly the number that a plant file gives if its printed figure is typed in.
import ./plant as plants { InvalidPlant, Plant, Positive }

// The fastest feed that a search may start from, in kg/h.
pub const max_start = 10_000_000.0

pub type Steps = Int where it >= 1

// The starting rate is halved this many times, and doubled as many, to make the trial rates.
const doublings = 10
const max_growth = 2.pow(doublings)

// The place of the fastest trial rate in their list.
pub const last_trial = 2 * doublings

// No search goes beyond the fastest start, doubled every time. That start is in steps of 1 kg/h. A
// bench-sized plant has finer steps, but starts from far fewer of them.
const max_start_steps = 10_000_000
pub const max_steps = max_start_steps * max_growth
const max_trial_kg_h = max_start * F64(max_growth)

pub fn check_start(plant: Plant) {
  claim succeeds == (plant.feed.rate_kg_h <= 10_000_000.0)

  if plant.feed.rate_kg_h > max_start {
    fail InvalidPlant { message: `"feed.rate_kg_h": must be at most 10,000,000 with --capacity` }
  }
}

fn steps_per_kg_h(plant: Plant) -> F64 {
  if plant.is_bench_sized() { 100.0 } else { 1.0 }
}

// Dividing by 100 gives the float that's nearest to the decimal, and multiplying by 0.01 doesn't.
pub fn in_kg_h(plant: Plant, steps: Steps) -> Positive { F64(steps) / steps_per_kg_h(plant) }

pub proof fn more_steps_are_no_slower(plant: Plant, fewer: Steps, more: Steps) {
  claim if fewer <= more { in_kg_h(plant, fewer) <= in_kg_h(plant, more) }
}

// Floats can tell every step from the next, as far as any search goes.
pub proof fn more_steps_are_faster(plant: Plant, fewer: Steps, more: Steps) {
  claim if fewer < more <= max_steps { in_kg_h(plant, fewer) < in_kg_h(plant, more) }
}

// The file's rate, rounded up to a step.
pub fn starting(plant: Plant) -> Steps {
  require plant.feed.rate_kg_h <= max_start

  claim in_kg_h(plant, result) >= plant.feed.rate_kg_h
  claim result == 1 or in_kg_h(plant, result - 1) < plant.feed.rate_kg_h

  in_steps(plant, plant.feed.rate_kg_h)
}

// Rounds up, if the rate isn't on a step.
pub fn in_steps(plant: Plant, rate_kg_h: Positive) -> Steps {
  require rate_kg_h <= max_trial_kg_h

  claim in_kg_h(plant, result) >= rate_kg_h
  claim result == 1 or in_kg_h(plant, result - 1) < rate_kg_h

  // `ceil` would take 1.1 kg/h to 111 steps, since 1.1 * 100.0 is a little over 110.
  below = (rate_kg_h * steps_per_kg_h(plant)).to_int() else panic("the rate is limited")
  var steps: Steps = max(below, 1)
  while in_kg_h(plant, steps) < rate_kg_h { steps += 1 }
  steps
}

pub fn starting_kg_h(plant: Plant) -> Positive { in_kg_h(plant, starting(plant)) }

// The starting rate, and that rate halved or doubled up to ten times, from slowest to fastest.
pub fn trials(start: Steps) -> List<Steps> {
  // These spell out ten halvings, the start and ten doublings, so they check `doublings` too.
  claim result.size == 21 and result[10] == start
  claim every at in 0..10 { result[at] == result[at + 1].ceil_div(2) }
  claim every at in 10..20 { result[at + 1] == 2 * result[at] }
  claim every faster in 0..21 {
    every slower in 0..faster { result[slower] <= result[faster] }
  }

  var rates: List<Steps> = [start]
  for _ in 0..doublings {
    rates.insert(0, rates[0].ceil_div(2))
    rates.push(rates[rates.size - 1] * 2)
  }

  rates
}

pub proof fn trials_are_within_max_steps(plant: Plant) {
  require plant.feed.rate_kg_h <= max_start

  claim trials(starting(plant))[last_trial] <= max_steps
}
