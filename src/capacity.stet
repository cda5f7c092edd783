// Searches for the most feed that an order can take.
import ./orders { Order }
import ./plant as plants { Plant, Positive }
import ./rates { Steps, last_trial }
import ./runs { Run }
import ./verdict { Rejection, Verdict }

// An order at the fastest rate that was found for it.
pub data MostFeed { run: Run, limited_by: Limit }

// Why an order takes no more feed, as "Limited by" names it. Apart from the end of the search, it's
// a rejection without the figures that change from one rate to the next.
pub type Limit =
  | rises
  | scorching_feed
  | flashing
  | off_the_boil(vessel: Int)
  | steam_supply
  | steam_and_scorching
  | scorching(vessel: Int)
  | no_balance
  | end_of_search

pub table limit_of(reason: Rejection) -> Limit {
  :rises_use_up_difference(_) => :rises
  :feed_scorches              => :scorching_feed
  :flashes_past_target        => :flashing
  :does_not_boil(vessel)      => :off_the_boil(vessel)
  :beyond_tables              => :steam_supply
  :hotter_steam_scorches      => :steam_and_scorching
  :scorches(vessel, _)        => :scorching(vessel)
  :steam_too_cool(_)          => :steam_supply
  :unsolved                   => :no_balance
}

spec fn runs_at(plant: Plant, order: Order, steps: Steps) -> Bool {
  order.vessels.size == plant.vessels.size > 0
    and try_at(plant, order, steps) returns _
    and try_at(plant, order, steps) is :usable(_)
}

// The order runs at this rate, and from `slower` to `faster`, no limit is met on both sides of it.
spec fn runs_between_limits(
  plant: Plant,
  order: Order,
  slower: Steps,
  steps: Steps,
  faster: Steps,
) -> Bool {
  order.vessels.size == plant.vessels.size > 0
    and slower < steps < faster
    and limit_at(plant, order, steps) is none
    and every below in slower..steps {
      every above in steps + 1..=faster {
        if limit_at(plant, order, below) is some(limit) { limit_at(plant, order, above) != limit }
      }
    }
}

// Finds a rate at which the order runs, at a trial rate or else between two, and then closes in on
// the top of that range. Returns none if it finds no such rate.
pub fn most_feed(plant: Plant, order: Order) -> MostFeed? {
  require order.vessels.size == plant.vessels.size > 0, plant.feed.rate_kg_h <= rates.max_start

  spec tried = rates.trials(rates.starting(plant))
  claim rates.trials(rates.starting(plant)) returns _  // So that callers can use the claims below.

  // An order has a most feed if it runs at some trial rate. It's no less than any of those.
  claim every steps in tried {
    if runs_at(plant, order, steps) {
      result is some(most) and most.run.rate_kg_h >= rates.in_kg_h(plant, steps)
    }
  }

  // However narrow its range, an order isn't missed if it runs between two trial rates, and is
  // flashing or off the boil at the slower one, unless it meets the same limit on both sides.
  claim every at in 0..last_trial {
    every steps: Steps {
      if limit_at(plant, order, tried[at]) is some(:flashing | :off_the_boil(_))
          and runs_between_limits(plant, order, tried[at], steps, tried[at + 1]) {
        result is not none
      }
    }
  }

  // A most feed is on a step, and no faster than the highest trial rate.
  claim if result is some(most) {
    any steps in 1..=tried[last_trial] { most.run.rate_kg_h == rates.in_kg_h(plant, steps) }
  }

  // The order runs at its most feed, with just the balance that's given.
  claim if result is some(most) {
    most.run.order == order
      and identical(
        verdict.try_order(plant.fed_at(most.run.rate_kg_h), order),
        :usable(most.run.balance),
      )
  }

  // One step faster it's rejected for the limit given, unless this is the highest trial rate.
  claim if result is some(most) {
    if most.limited_by == :end_of_search {
      most.run.rate_kg_h == rates.in_kg_h(plant, tried[last_trial])
    } else {
      any steps: Steps {
        steps < tried[last_trial]
          and most.run.rate_kg_h == rates.in_kg_h(plant, steps)
          and try_at(plant, order, steps + 1) is :rejected(reason)
          and limit_of(reason) == most.limited_by
      }
    }
  }

  // The feed is just as hot at any rate, so if it scorches there's no most feed to limit.
  claim result?.limited_by is not some(:scorching_feed)

  trials = rates.trials(rates.starting(plant))
  bracket = match scan_trials(plant, order, trials) {
    :found(found) => found
    :all_missed(misses) => try search_between_trials(plant, order, misses)
  }

  Bracket { running, failing } = close_in(plant, order, bracket)
  prove every steps in trials {
    if steps <= running { rates.in_kg_h(plant, steps) <= rates.in_kg_h(plant, running) }
  } by {
    rates.more_steps_are_no_slower(plant, steps, running)
  }

  prove runs_at(plant, order, running)  // So the panic below can't happen.
  :usable(run) = runs.outcome_of(plant.fed_at(rates.in_kg_h(plant, running)), order)
    else panic("it ran at this rate before")
  MostFeed { run, limited_by: failing?.limit else :end_of_search }
}

// A rate at which an order doesn't run.
type Miss { steps: Steps, limit: Limit }

// A rate at which an order runs, and a faster one at which it doesn't. There's no faster one at the
// end of the search.
type Bracket { running: Steps, failing: Miss? }

// The misses are in the order of the trial rates.
type Scan = found(Bracket) | all_missed(List<Miss>)

spec fn is_true_miss(plant: Plant, order: Order, miss: Miss) -> Bool {
  order.vessels.size == plant.vessels.size > 0 and limit_at(plant, order, miss.steps) == miss.limit
}

spec fn is_true_bracket(plant: Plant, order: Order, bracket: Bracket) -> Bool {
  runs_at(plant, order, bracket.running)
    and if bracket.failing is some(miss) {
      bracket.running < miss.steps and is_true_miss(plant, order, miss)
    } else {
      true
    }
}

// Looks for the fastest trial rate at which the order runs. A slower feed doesn't always run, so
// this works down from the top.
fn scan_trials(plant: Plant, order: Order, trials: [Steps]) -> Scan {
  require order.vessels.size == plant.vessels.size > 0
  proved require every at in 1..trials.size { trials[at - 1] <= trials[at] }

  claim match result {
    :found(bracket) => is_true_bracket(plant, order, bracket) and any at in 0..trials.size {
      bracket.running == trials[at]
        and bracket.failing?.steps == trials.get(at + 1)
        and every later in at + 1..trials.size { limit_at(plant, order, trials[later]) is not none }
    }
    :all_missed(misses) => misses.size == trials.size and every at in 0..trials.size {
      misses[at].steps == trials[at] and is_true_miss(plant, order, misses[at])
    }
  }

  var misses = List<Miss>()
  for at, steps in reverse trials {
    invariant every later in at..trials.size {
      misses[later - at].steps == trials[later]
        and limit_at(plant, order, trials[later]) == misses[later - at].limit
    }

    limit = limit_at(plant, order, steps)
      else return :found(Bracket { running: steps, failing: misses.first() })
    misses.insert(0, Miss { steps, limit })
  }

  :all_missed(misses)
}

// For an order that runs at no trial rate. A faster feed can cure flashing or a vessel off the
// boil, and then meet another limit before the next trial rate. The faster gaps are searched first.
fn search_between_trials(plant: Plant, order: Order, misses: [Miss]) -> Bracket? {
  require order.vessels.size == plant.vessels.size > 0
  proved require every miss in misses { is_true_miss(plant, order, miss) }

  claim if result is some(bracket) {
    is_true_bracket(plant, order, bracket) and bracket.failing is some(miss) and misses.has(miss)
  }

  claim every at in 0..misses.size - 1 {
    every steps: Steps {
      if misses[at].limit is :flashing | :off_the_boil(_)
          and runs_between_limits(plant, order, misses[at].steps, steps, misses[at + 1].steps) {
        result is not none
      }
    }
  }

  for at in reverse 0..misses.size - 1 {
    if misses[at].limit is :flashing | :off_the_boil(_)
        and running_between(plant, order, misses[at], misses[at + 1]) is some(running) {
      return Bracket { running, failing: misses[at + 1] }
    }
  }

  none
}

// Closes in on each rate at which the limit changes, since the order may run there. A third limit
// in the middle doesn't tell which side a range is on, so both are searched, the faster one first.
fn running_between(plant: Plant, order: Order, slower: Miss, faster: Miss) -> Steps? {
  require order.vessels.size == plant.vessels.size > 0
  proved require is_true_miss(plant, order, slower) and is_true_miss(plant, order, faster)

  claim if result is some(found) {
    slower.steps < found < faster.steps and runs_at(plant, order, found)
  }

  claim every hidden: Steps {
    if runs_between_limits(plant, order, slower.steps, hidden, faster.steps) { result is not none }
  }

  if slower.limit == faster.limit or faster.steps - slower.steps <= 1 { return none }

  steps = slower.steps + (faster.steps - slower.steps) / 2
  limit = limit_at(plant, order, steps) else return steps
  middle = Miss { steps, limit }
  running_between(plant, order, middle, faster) else running_between(plant, order, slower, middle)
}

// Halves a bracket until its two rates are one step apart.
fn close_in(plant: Plant, order: Order, wide: Bracket) -> Bracket {
  require order.vessels.size == plant.vessels.size > 0
  proved require is_true_bracket(plant, order, wide)

  claim is_true_bracket(plant, order, result) and result.running >= wide.running
  claim if wide.failing is some(first) {
    result.failing is some(last) and result.running + 1 == last.steps <= first.steps
  } else {
    result == wide
  }

  var running = wide.running
  var failing = wide.failing else return wide
  while failing.steps - running > 1 {
    // The two rates are a bracket all along, even if there are several ranges between them.
    invariant runs_at(plant, order, running) and is_true_miss(plant, order, failing)

    steps = running + (failing.steps - running) / 2
    if limit_at(plant, order, steps) is some(limit) {
      failing = Miss { steps, limit }
    } else {
      running = steps
    }
  }

  Bracket { running, failing }
}

// Returns none if the order runs at this rate.
fn limit_at(plant: Plant, order: Order, steps: Steps) -> Limit? {
  require order.vessels.size == plant.vessels.size > 0

  claim (result is none) == runs_at(plant, order, steps)

  if try_at(plant, order, steps) is :rejected(reason) { limit_of(reason) } else { none }
}

// What the ordinary report would say of the order, with only the feed rate changed.
pub fn try_at(plant: Plant, order: Order, steps: Steps) -> Verdict {
  require order.vessels.size == plant.vessels.size > 0

  claim identical(result, verdict.try_order(plant.fed_at(rates.in_kg_h(plant, steps)), order))

  verdict.try_order(plant.fed_at(rates.in_kg_h(plant, steps)), order)
}
