// Works out how a ranked order runs once a safety margin is taken off its most feed. This comes
// after the ranking, so a margin can't change that.
import ./capacity
import ./orders { Order }
import ./plant as plants { Plant, Positive }
import ./rates { Steps, in_kg_h, max_steps }
import ./runs { Outcome, Run }
import ./verdict

// How far to stay below a most feed, in percent.
pub type Margin = Int where 1 <= it <= 50, "must be from 1 to 50"

// A ranked order at its rate to run at. A slower feed doesn't always run, so it may be rejected
// there. With no margin, it runs just as it was ranked.
pub fn apply(plant: Plant, ranked: Run, margin: Margin?) -> Outcome<Run> {
  require ranked.order.vessels.size == plant.vessels.size > 0

  claim if margin is none { identical(result, :usable(ranked)) }

  // With a margin, it's just what the ordinary report would say of the order at the slower rate.
  claim if margin is some(percent) {
    slower = less_margin(plant, ranked.rate_kg_h, percent)
    runs.records(
      result,
      ranked.order,
      slower,
      verdict.try_order(plant.fed_at(slower), ranked.order),
    )
  }

  // A margin never leads to figures that scorch the sauce, or that the plant can't run.
  claim if margin is not none and result is :usable(run) { runs.can_run(plant, run) }

  percent = margin else return :usable(ranked)
  runs.outcome_of(plant.fed_at(less_margin(plant, ranked.rate_kg_h, percent)), ranked.order)
}

// A most feed less the margin, rounded down to a step, and at least one step. It's worked out in
// whole steps, since floats would take 30% off 90 steps and leave a little under 63.
pub fn less_margin(plant: Plant, most_kg_h: Positive, margin: Margin) -> Positive {
  // It's the fastest step that leaves the whole margin, or else a single step.
  claim every most in 1..=max_steps {
    if in_kg_h(plant, most) == most_kg_h {
      any steps: Steps {
        result == in_kg_h(plant, steps)
          and (steps == 1 or 100 * (most - steps) >= margin * most)
          and 100 * (most - (steps + 1)) < margin * most
      }
    }
  }

  whole = rates.in_steps(plant, most_kg_h)
  prove every most in 1..=max_steps {
    if in_kg_h(plant, most) == most_kg_h { most == whole }
  } by {
    rates.more_steps_are_faster(plant, whole, most)
    if whole > 1 { rates.more_steps_are_no_slower(plant, most, whole - 1) }
  }

  in_kg_h(plant, max(whole * (100 - margin) / 100, 1))
}

// Whatever most feed the search finds, the rate to run at leaves the whole margin below it, unless
// it's a single step.
pub proof fn whole_margin_is_kept(plant: Plant, order: Order, margin: Margin) {
  require order.vessels.size == plant.vessels.size > 0, plant.feed.rate_kg_h <= rates.max_start

  claim if capacity.most_feed(plant, order) returns some(found) {
    if less_margin(plant, found.run.rate_kg_h, margin) returns run_at {
      any most: Steps {
        found.run.rate_kg_h == in_kg_h(plant, most) and any steps: Steps {
          run_at == in_kg_h(plant, steps) and (steps == 1 or 100 * (most - steps) >= margin * most)
        }
      }
    }
  }

  // The search goes no further than the steps that `less_margin` is proved for.
  rates.trials_are_within_max_steps(plant)
}
