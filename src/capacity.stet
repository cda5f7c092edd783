// Searches for the most feed that an order can take.
import ./orders { Order }
import ./plant as plants { Plant, Positive }
import ./rates { Steps, last_trial }
import ./verdict { Rejection, Verdict }

// The order is limited by its rejection one step faster. That's none at the end of the search.
pub data MostFeed { rate_kg_h: Positive, limited_by: Rejection? }

// A rejection as "Limited by" names it, without the figures that change from one rate to the next.
pub type Limit =
  | steam_supply
  | scorching(vessel: Int)
  | steam_and_scorching
  | off_the_boil(vessel: Int)
  | flashing
  | rises
  | no_balance
  | scorching_feed

pub table limit_of(reason: Rejection) -> Limit {
  :steam_too_cool(_) or :beyond_tables => :steam_supply
  :scorches(vessel, _)                 => :scorching(vessel)
  :hotter_steam_scorches               => :steam_and_scorching
  :does_not_boil(vessel)               => :off_the_boil(vessel)
  :flashes_past_target                 => :flashing
  :rises_use_up_difference(_)          => :rises
  :unsolved                            => :no_balance
  :feed_scorches                       => :scorching_feed
}

spec fn runs_at(plant: Plant, order: Order, steps: Steps) -> Bool {
  order.vessels.size == plant.vessels.size > 0
    and try_at(plant, order, steps) returns _
    and try_at(plant, order, steps) is :usable(_)
}

// The order runs at this rate, and from `slower` to `faster`, no limit is met on both sides of it.
spec fn runs_between_limits(
  plant: Plant,
  order: Order,
  slower: Steps,
  steps: Steps,
  faster: Steps,
) -> Bool {
  order.vessels.size == plant.vessels.size > 0
    and slower < steps < faster
    and limit_at(plant, order, steps) is none
    and every below in slower..steps {
      every above in steps + 1..=faster {
        if limit_at(plant, order, below) is some(limit) { limit_at(plant, order, above) != limit }
      }
    }
}

// Returns none if no rate is found at which the order runs.
pub fn most_feed(plant: Plant, order: Order) -> MostFeed? {
  require order.vessels.size == plant.vessels.size > 0, plant.feed.rate_kg_h <= rates.max_start

  spec tried = rates.trials(rates.starting(plant))
  claim rates.trials(rates.starting(plant)) returns _  // So that callers can use the claims below.

  // An order has a most feed if it runs at some trial rate. It's no less than any of those.
  claim every steps in tried {
    if runs_at(plant, order, steps) {
      result is some(most) and most.rate_kg_h >= rates.in_kg_h(plant, steps)
    }
  }

  // However narrow its range, an order isn't missed if it runs between two trial rates, and is
  // flashing or off the boil at the slower one, unless it meets the same limit on both sides.
  claim every at in 0..last_trial {
    every steps: Steps {
      if limit_at(plant, order, tried[at]) is some(:flashing | :off_the_boil(_))
          and runs_between_limits(plant, order, tried[at], steps, tried[at + 1]) {
        result is not none
      }
    }
  }

  // A most feed is on a step, and no faster than the highest trial rate.
  claim if result is some(most) {
    any steps in 1..=tried[last_trial] { most.rate_kg_h == rates.in_kg_h(plant, steps) }
  }

  // The order runs at its most feed.
  claim if result is some(most) {
    verdict.try_order(plant.fed_at(most.rate_kg_h), order) is :usable(_)
  }

  // One step faster it's rejected for the reason given, unless this is the highest trial rate.
  claim if result is some(most) {
    if most.limited_by is some(reason) {
      any steps: Steps {
        steps < tried[last_trial]
          and most.rate_kg_h == rates.in_kg_h(plant, steps)
          and identical(try_at(plant, order, steps + 1), :rejected(reason))
      }
    } else {
      most.rate_kg_h == rates.in_kg_h(plant, tried[last_trial])
    }
  }

  // The report has no name for this limit, since the feed is just as hot at any rate.
  claim result?.limited_by is not some(:feed_scorches)

  trials = rates.trials(rates.starting(plant))
  (fastest, found) = try find_running(plant, order, trials)
  var running = found
  prove every steps in trials {
    if steps <= running { rates.in_kg_h(plant, steps) <= rates.in_kg_h(plant, running) }
  } by {
    rates.more_steps_are_no_slower(plant, steps, running)
  }

  var failing = trials.get(fastest + 1)
    else return MostFeed { rate_kg_h: rates.in_kg_h(plant, running), limited_by: none }

  while failing - running > 1 {
    invariant found <= running < failing <= trials[fastest + 1]
    invariant verdict.try_order(plant.fed_at(rates.in_kg_h(plant, running)), order) is :usable(_)

    middle = running + (failing - running) / 2
    if try_at(plant, order, middle) is :usable(_) { running = middle } else { failing = middle }
  }

  prove every steps in trials {
    if steps <= running { rates.in_kg_h(plant, steps) <= rates.in_kg_h(plant, running) }
  } by {
    rates.more_steps_are_no_slower(plant, steps, running)
  }

  :rejected(reason) =
    try_at(plant, order, failing) else panic("it was rejected at this rate before")
  MostFeed { rate_kg_h: rates.in_kg_h(plant, running), limited_by: reason }
}

// A rate at which an order doesn't run.
type Miss { steps: Steps, limit: Limit }

// Returns the place of a trial rate, and a rate from there to the next at which the order runs. A
// slower feed doesn't always run, so this works down from the fastest.
fn find_running(plant: Plant, order: Order, trials: [Steps]) -> (Int, Steps)? {
  require order.vessels.size == plant.vessels.size > 0

  claim if result is none {
    every steps in trials { limit_at(plant, order, steps) is not none }
  }

  claim if result is some((at, steps)) {
    0 <= at < trials.size
      and (steps == trials[at] or (at + 1 < trials.size and trials[at] < steps < trials[at + 1]))
      and runs_at(plant, order, steps)
      and every later in at + 1..trials.size { limit_at(plant, order, trials[later]) is not none }
  }

  claim every at in 0..trials.size - 1 {
    every steps: Steps {
      if limit_at(plant, order, trials[at]) is some(:flashing | :off_the_boil(_))
          and runs_between_limits(plant, order, trials[at], steps, trials[at + 1]) {
        result is not none
      }
    }
  }

  var misses = List<Miss>()
  for at, steps in reverse trials {
    invariant every later in at..trials.size {
      misses[later - at].steps == trials[later]
        and limit_at(plant, order, trials[later]) == misses[later - at].limit
    }

    limit = limit_at(plant, order, steps) else return (at, steps)
    misses.insert(0, Miss { steps, limit })
  }

  // A faster feed can cure these two limits, and then meet another before the next trial rate.
  for at in reverse 0..misses.size - 1 {
    if misses[at].limit is :flashing | :off_the_boil(_)
        and running_between(plant, order, misses[at], misses[at + 1]) is some(steps) {
      return (at, steps)
    }
  }

  none
}

// Closes in on each rate at which the limit changes, since the order may run there. A third limit
// in the middle doesn't tell which side a range is on, so both are searched, the faster one first.
fn running_between(plant: Plant, order: Order, slower: Miss, faster: Miss) -> Steps? {
  require order.vessels.size == plant.vessels.size > 0
  proved require limit_at(plant, order, slower.steps) == slower.limit
  proved require limit_at(plant, order, faster.steps) == faster.limit

  claim if result is some(found) {
    slower.steps < found < faster.steps and runs_at(plant, order, found)
  }

  claim every hidden: Steps {
    if runs_between_limits(plant, order, slower.steps, hidden, faster.steps) { result is not none }
  }

  if slower.limit == faster.limit or faster.steps - slower.steps <= 1 { return none }

  steps = slower.steps + (faster.steps - slower.steps) / 2
  limit = limit_at(plant, order, steps) else return steps
  middle = Miss { steps, limit }
  running_between(plant, order, middle, faster) else running_between(plant, order, slower, middle)
}

// Returns none if the order runs at this rate.
fn limit_at(plant: Plant, order: Order, steps: Steps) -> Limit? {
  require order.vessels.size == plant.vessels.size > 0

  claim (result is none) == runs_at(plant, order, steps)

  if try_at(plant, order, steps) is :rejected(reason) { limit_of(reason) } else { none }
}

// What the ordinary report would say of the order, with only the feed rate changed.
pub fn try_at(plant: Plant, order: Order, steps: Steps) -> Verdict {
  require order.vessels.size == plant.vessels.size > 0

  claim identical(result, verdict.try_order(plant.fed_at(rates.in_kg_h(plant, steps)), order))

  verdict.try_order(plant.fed_at(rates.in_kg_h(plant, steps)), order)
}
