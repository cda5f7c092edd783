// The feed rates that the search for an order's most feed may try. They're counted in whole steps,
// so that each is exactly the number that a plant file gives if its printed figure is typed in.
import ./plant as plants { InvalidPlant, Plant, Positive }

// The fastest feed that a search may start from, in kg/h.
pub const max_start = 10_000_000.0

pub type Steps = Int where it >= 1

// How far to stay below a most feed, in percent.
pub type Margin = Int where 1 <= it <= 50, "must be from 1 to 50"

const doublings = 10
const max_trial = max_start * 2.0.powi(doublings)

pub fn check_start(plant: Plant) {
  claim succeeds == (plant.feed.rate_kg_h <= 10_000_000.0)

  if plant.feed.rate_kg_h > max_start {
    fail InvalidPlant { message: `"feed.rate_kg_h": must be at most 10,000,000 with --capacity` }
  }
}

fn steps_per_kg_h(plant: Plant) -> F64 {
  if plant.is_bench_sized() { 100.0 } else { 1.0 }
}

// Dividing by 100 gives the float that's nearest to the decimal, and multiplying by 0.01 doesn't.
pub fn in_kg_h(plant: Plant, steps: Steps) -> Positive { F64(steps) / steps_per_kg_h(plant) }

pub proof fn more_steps_are_no_slower(plant: Plant, fewer: Steps, more: Steps) {
  claim if fewer <= more { in_kg_h(plant, fewer) <= in_kg_h(plant, more) }
}

// Floats can tell every step from the next, as far as any search goes.
proof fn more_steps_are_faster(plant: Plant, fewer: Steps, more: Steps) {
  claim if fewer < more <= 10_240_000_000 { in_kg_h(plant, fewer) < in_kg_h(plant, more) }
}

// The file's rate, rounded up to a step.
pub fn starting(plant: Plant) -> Steps {
  require plant.feed.rate_kg_h <= max_start

  claim in_kg_h(plant, result) >= plant.feed.rate_kg_h
  claim result == 1 or in_kg_h(plant, result - 1) < plant.feed.rate_kg_h

  in_steps(plant, plant.feed.rate_kg_h)
}

// Rounds up, if the rate isn't on a step.
fn in_steps(plant: Plant, rate_kg_h: Positive) -> Steps {
  require rate_kg_h <= max_trial

  claim in_kg_h(plant, result) >= rate_kg_h
  claim result == 1 or in_kg_h(plant, result - 1) < rate_kg_h

  // `ceil` would take 1.1 kg/h to 111 steps, since 1.1 * 100.0 is a little over 110.
  below = (rate_kg_h * steps_per_kg_h(plant)).to_int() else panic("the rate is limited")
  var steps: Steps = max(below, 1)
  while in_kg_h(plant, steps) < rate_kg_h { steps += 1 }
  steps
}

pub fn starting_kg_h(plant: Plant) -> Positive { in_kg_h(plant, starting(plant)) }

// The starting rate, and that rate halved or doubled up to ten times, from slowest to fastest.
pub fn trials(start: Steps) -> List<Steps> {
  claim result.size == 21 and result[10] == start
  claim every at in 0..10 { result[at] == result[at + 1].ceil_div(2) }
  claim every at in 10..20 { result[at + 1] == 2 * result[at] }
  claim every faster in 0..21 {
    every slower in 0..faster { result[slower] <= result[faster] }
  }

  var rates: List<Steps> = [start]
  for _ in 0..doublings {
    rates.insert(0, rates[0].ceil_div(2))
    rates.push(rates[rates.size - 1] * 2)
  }

  rates
}

// A most feed less the margin, rounded down to a step, and at least one step. It's worked out in
// whole steps, since floats would take 30% off 90 steps and leave a little under 63.
pub fn less_margin(plant: Plant, most_kg_h: Positive, margin: Margin) -> Positive {
  // It's the fastest step that leaves the whole margin, or else a single step.
  claim every most in 1..=10_240_000_000 {
    if in_kg_h(plant, most) == most_kg_h {
      any steps: Steps {
        result == in_kg_h(plant, steps)
          and (steps == 1 or 100 * (most - steps) >= margin * most)
          and 100 * (most - (steps + 1)) < margin * most
      }
    }
  }

  whole = in_steps(plant, most_kg_h)
  prove every most in 1..=10_240_000_000 {
    if in_kg_h(plant, most) == most_kg_h { most == whole }
  } by {
    more_steps_are_faster(plant, whole, most)
    if whole > 1 { more_steps_are_no_slower(plant, most, whole - 1) }
  }

  in_kg_h(plant, max(whole * (100 - margin) / 100, 1))
}
