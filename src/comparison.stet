// Tries every order, and ranks those that the plant can run.
part proofs/comparison

import ./capacity { MostFeed }
import ./orders { Order, precedes }
import ./plant as plants { Plant, Positive }
import ./rates
import ./runs { Outcome, Rejected, Run, can_run }
import ./verdict { Cause, Verdict }

// What the orders are ranked by.
pub type Goal = least_steam | most_feed

// A usable order, as it's ranked for one goal or the other.
pub type Ranked = at_file_rate(Run) | at_most_feed(MostFeed)

pub fn Ranked.run(self) -> read Run {
  match self {
    :at_file_rate(run) => run
    :at_most_feed(most) => most.run
  }
}

pub type Trial = Outcome<Ranked>

// The counts are of all the orders, though the lists may hold only the first few.
pub data Comparison {
  goal: Goal = :least_steam,
  ranked: List<Ranked> = [],
  rejected: List<Rejected> = [],
  usable_count: Int = 0,
  rejection_counts: Map<Cause, Int> = Map(),
  trials: ProofOnly<List<Trial>> = proof_only([]),  // every order that was tried, in turn
}

pub fn Comparison.rejected_count(self) -> Int { @rejection_counts.values().sum() }

// Keeps the best `limit` usable orders and the first `limit` rejected ones. Ten vessels have
// millions of orders, so the rest are dropped along the way.
pub fn compare(plant: Plant, limit: Int, goal: Goal = :least_steam) -> Comparison {
  require plant.vessels.size > 0, limit > 0
  require if goal == :most_feed { plant.feed.rate_kg_h <= rates.max_start }

  claim result.goal == goal

  // Every order of the plant's vessels is tried exactly once, and nothing else is.
  claim has_every_order(plant, result.trials)
  claim every trial in result.trials { identical(trial, judge(plant, order_of(trial), goal)) }

  claim counts_all(result) and result.trials.size > 0

  // An order is rejected for its rises if they use up the difference, and only then.
  claim every trial in result.trials {
    is_rejected_for(trial, :rises)
      == verdict.rises_use_up_difference(plant.fed_at(rate_of(trial)), order_of(trial))
  }

  claim every entry in result.ranked { can_run(plant, entry.run()) }

  claim is_best_first(result.ranked)

  // The ordinary ranking is all at the file's rate, and so goes by steam alone.
  claim if goal == :least_steam {
    is_by_steam(result.ranked)
      and every trial in result.trials { rate_of(trial) == plant.feed.rate_kg_h }
  }

  // A ranking by most feed has each order's most feed, with its limit.
  claim if goal == :most_feed {
    every entry in result.ranked { entry is :at_most_feed(_) }
  }

  // The ranking is as long as it may be, and has usable orders, each once and with its own balance.
  claim result.ranked.size == min(result.usable_count, limit)
  claim is_from_trials(result.ranked, result.trials)

  // A usable order that's left out is no better than any that's shown.
  claim leaves_out_no_better(result.ranked, result.trials)

  // The rejected orders that are listed are the first that were tried, each with its own reason.
  claim lists_first_rejected(result, limit)

  var found = Comparison { goal }
  var order = Order.forward(plant.vessels.size)
  loop {
    invariant found.goal == goal and order.vessels.size == plant.vessels.size
    invariant every other: Order {
      if other.vessels.size == plant.vessels.size {
        times_tried(found.trials, other)
          == if precedes(other.vessels, order.vessels) { 1 } else { 0 }
      }
    }

    invariant every trial in found.trials { order_of(trial).vessels.size == plant.vessels.size }
    invariant every trial in found.trials { identical(trial, judge(plant, order_of(trial), goal)) }
    invariant every trial in found.trials {
      is_rejected_for(trial, :rises)
        == verdict.rises_use_up_difference(plant.fed_at(rate_of(trial)), order_of(trial))
    }

    invariant if goal == :least_steam {
      every trial in found.trials { rate_of(trial) == plant.feed.rate_kg_h }
    }

    invariant if goal == :least_steam {
      every entry in found.ranked { entry.run().rate_kg_h == plant.feed.rate_kg_h }
    }

    invariant counts_all(found)
    invariant every entry in found.ranked { can_run(plant, entry.run()) }

    invariant min(found.usable_count, limit) <= found.ranked.size <= found.usable_count
    invariant is_from_trials(found.ranked, found.trials)
    invariant has_contenders(found.ranked, found.trials, limit)
    invariant lists_first_rejected(found, limit)

    prove times_tried(found.trials, order) == 0
    found.record(judge(plant, order, goal), limit)
    if not order.advance() { break }
  }

  keep_best(edit found.ranked, limit)
  proof contenders_are_best(found.ranked, found.trials, limit)
  found
}

// Tries an order at the file's rate, or else at its most feed. If it has no most feed, its reason
// is the one at the starting rate.
pub fn judge(plant: Plant, order: Order, goal: Goal) -> Trial {
  require order.vessels.size == plant.vessels.size > 0
  require if goal == :most_feed { plant.feed.rate_kg_h <= rates.max_start }

  claim order_of(result) == order
  claim identical(verdict_of(result), verdict.try_order(plant.fed_at(rate_of(result)), order))
  claim if result is :usable(entry) { can_run(plant, entry.run()) }

  claim if goal == :least_steam {
    result is not :usable(:at_most_feed(_))
      and rate_of(result) == plant.feed.rate_kg_h
      and identical(verdict_of(result), verdict.try_order(plant, order))
  }

  claim if goal == :most_feed {
    if capacity.most_feed(plant, order) is some(most) {
      identical(result, :usable(:at_most_feed(most)))
    } else {
      result is :rejected(entry) and entry.rate_kg_h == rates.starting_kg_h(plant)
    }
  }

  if goal == :least_steam { return judge_as_fed(plant, order) }
  if capacity.most_feed(plant, order) is some(most) { return :usable(:at_most_feed(most)) }

  start = rates.starting(plant)
  prove rates.trials(start).has(start)  // So the order doesn't run there.
  prove capacity.try_at(plant, order, start) is :rejected(_)
  judge_as_fed(plant.fed_at(rates.in_kg_h(plant, start)), order)
}

fn judge_as_fed(plant: Plant, order: Order) -> Trial {
  require order.vessels.size == plant.vessels.size > 0

  match runs.outcome_of(plant, order) {
    :usable(run) => :usable(:at_file_rate(run))
    :rejected(entry) => :rejected(entry)
  }
}

// With an order's most feed in the file, the ordinary comparison finds it usable, with the very
// same balance.
pub proof fn most_feed_can_be_used(plant: Plant, order: Order) {
  require order.vessels.size == plant.vessels.size > 0, plant.feed.rate_kg_h <= rates.max_start

  claim if judge(plant, order, :most_feed) returns :usable(most) {
    judge(plant.fed_at(most.run().rate_kg_h), order, :least_steam) is :usable(same)
      and identical(same.run().balance, most.run().balance)
  }
}

// An order that runs at the starting rate is never rejected, or given less feed than that.
pub proof fn starting_rate_is_never_lost(plant: Plant, order: Order) {
  require order.vessels.size == plant.vessels.size > 0, plant.feed.rate_kg_h <= rates.max_start

  spec start = rates.starting(plant)
  claim if judge(plant, order, :most_feed) returns most {
    if capacity.try_at(plant, order, start) is :usable(_) {
      most is :usable(entry)
        and entry.run().rate_kg_h >= rates.in_kg_h(plant, start) >= plant.feed.rate_kg_h
    }
  }
}

spec fn order_of(trial: Trial) -> Order {
  match trial {
    :usable(entry) => entry.run().order
    :rejected(entry) => entry.order
  }
}

spec fn rate_of(trial: Trial) -> Positive {
  match trial {
    :usable(entry) => entry.run().rate_kg_h
    :rejected(entry) => entry.rate_kg_h
  }
}

spec fn verdict_of(trial: Trial) -> Verdict {
  match trial {
    :usable(entry) => :usable(entry.run().balance)
    :rejected(entry) => :rejected(entry.reason)
  }
}

pub spec fn has_every_order(plant: Plant, trials: [Trial]) -> Bool {
  trials.all(trial => order_of(trial).vessels.size == plant.vessels.size) and every order: Order {
    if order.vessels.size == plant.vessels.size { times_tried(trials, order) == 1 }
  }
}

spec fn times_tried(trials: [Trial], order: Order) -> Int {
  trials.count(trial => order_of(trial).vessels == order.vessels)
}

// Each trial is counted once, as usable or under the cause of its rejection.
pub spec fn counts_all(found: Comparison) -> Bool {
  found.usable_count == found.trials.count(trial => trial is :usable(_))
    and found.usable_count + found.rejection_counts.values().sum() == found.trials.size
    and every cause: Cause {
      (found.rejection_counts.get(cause) else 0)
        == found.trials.count(trial => is_rejected_for(trial, cause))
    }
}

pub spec fn is_rejected_for(trial: Trial, cause: Cause) -> Bool {
  trial is :rejected(entry) and verdict.cause_of(entry.reason) == cause
}

// No order is above one that uses less steam.
spec fn is_by_steam(ranked: [Ranked]) -> Bool {
  every lower in 0..ranked.size {
    every upper in 0..lower {
      not (ranked[lower].run().balance.steam < ranked[upper].run().balance.steam)
    }
  }
}

// The order takes more feed than this, or just as much on no more steam.
spec fn is_as_good(entry: Ranked, rate_kg_h: F64, steam: F64) -> Bool {
  entry.run().rate_kg_h > rate_kg_h
    or (entry.run().rate_kg_h == rate_kg_h and entry.run().balance.steam <= steam)
}

spec fn is_best_first(ranked: [Ranked]) -> Bool {
  every lower in 0..ranked.size {
    every upper in 0..lower {
      is_as_good(ranked[upper], ranked[lower].run().rate_kg_h, ranked[lower].run().balance.steam)
    }
  }
}

spec fn is_entry_for(entry: Ranked, trial: Trial) -> Bool {
  trial is :usable(tried) and identical(entry, tried)
}

pub spec fn is_from_trials(ranked: [Ranked], trials: [Trial]) -> Bool {
  ranked.all_distinct(entry => entry.run().order) and every entry in ranked {
    any trial in trials { is_entry_for(entry, trial) }
  }
}

pub spec fn leaves_out_no_better(ranked: [Ranked], trials: [Trial]) -> Bool {
  every trial in trials {
    if trial is :usable(tried) {
      ranked.any(entry => is_entry_for(entry, trial))
        or ranked.all(entry => is_as_good(entry, tried.run().rate_kg_h, tried.run().balance.steam))
    }
  }
}

pub spec fn lists_first_rejected(found: Comparison, limit: Int) -> Bool {
  rejected = found.trials.filter(trial => trial is :rejected(_))
  found.rejected.size == min(rejected.size, limit) and every at, entry in found.rejected {
    rejected[at] is :rejected(tried) and identical(entry, tried)
  }
}

fn Comparison.record(edit self, take trial: Trial, limit: Int) {
  require limit > 0
  proved require every entry in @ranked { entry.run().balance.steam > 0.0 }
  proved require if trial is :usable(entry) { entry.run().balance.steam > 0.0 }

  claim identical(@trials, old @trials + [old trial])
  claim @goal == old @goal
  claim every entry in @ranked {
    (old @ranked).any(earlier => identical(entry, earlier)) or is_entry_for(entry, old trial)
  }

  claim if counts_all(old self) { counts_all(self) }
  claim if lists_first_rejected(old self, limit) { lists_first_rejected(self, limit) }
  claim if is_from_trials(old @ranked, old @trials)
      and times_tried(old @trials, order_of(old trial)) == 0 {
    is_from_trials(@ranked, @trials)
  }

  claim if has_contenders(old @ranked, old @trials, limit) {
    has_contenders(@ranked, @trials, limit)
  }

  @trials = proof_only(@trials + [trial])
  match take trial {
    :usable(entry) => {
      @usable_count += 1
      @ranked.push(entry)
      if @ranked.size / 2 >= limit { keep_best(edit @ranked, limit) }
    }
    :rejected(entry) => {
      @rejection_counts.get_or_insert(verdict.cause_of(entry.reason), 0) += 1
      if @rejected.size < limit { @rejected.push(entry) }
    }
  }
}

// More feed is better, and then less steam. The sort is stable, so orders that tie stay as they
// were tried.
fn keep_best(edit ranked: List<Ranked>, limit: Int) {
  require limit > 0
  proved require every entry in ranked { entry.run().balance.steam > 0.0 }  // So none is a NaN.

  claim is_best_first(ranked)
  claim ranked.size == min(old ranked.size, limit)
  claim if (old ranked).all_distinct(entry => entry.run().order) {
    ranked.all_distinct(entry => entry.run().order)
  }

  claim every rate: F64 {
    every steam: F64 {
      if is_outranked(rate, steam, old ranked, limit) { is_outranked(rate, steam, ranked, limit) }
    }
  }

  claim every earlier in old ranked {
    ranked.any(entry => identical(entry, earlier))
      or is_outranked(earlier.run().rate_kg_h, earlier.run().balance.steam, ranked, limit)
  }

  claim every entry in ranked {
    any earlier in old ranked { identical(entry, earlier) }
  }

  ranked.sort_by(entry => (-entry.run().rate_kg_h, entry.run().balance.steam))
  prove every rate: F64 {
    every steam: F64 {
      if is_outranked(rate, steam, old ranked, limit) {
        is_outranked(rate, steam, ranked[..limit], limit)
      }
    }
  } by {
    best_come_first(ranked, rate, steam, limit)
  }

  prove every at in limit..ranked.size {
    is_outranked(ranked[at].run().rate_kg_h, ranked[at].run().balance.steam, ranked[..limit], limit)
  }

  ranked.truncate(limit)
}
