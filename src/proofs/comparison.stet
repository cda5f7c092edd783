// Why dropping orders along the way never loses one of the best.
part of comparison

// At least `limit` of these orders use no more steam than this.
spec fn is_outranked(steam: F64, ranked: [Ranked], limit: Int) -> Bool {
  ranked.count(entry => entry.balance.steam <= steam) >= limit
}

// Every usable order so far is still in the list, unless it's outranked.
spec fn has_contenders(ranked: [Ranked], trials: [Trial], limit: Int) -> Bool {
  every trial in trials {
    if trial.outcome is :usable(balance) {
      ranked.any(entry => is_entry_for(entry, trial)) or is_outranked(balance.steam, ranked, limit)
    }
  }
}

proof fn best_come_first(ranked: [Ranked], steam: F64, limit: Int) {
  require limit > 0, is_by_steam(ranked), every entry in ranked { not entry.balance.steam.is_nan() }

  claim if is_outranked(steam, ranked, limit) {
    limit <= ranked.size and is_outranked(steam, ranked[..limit], limit)
  }
}

proof fn contenders_are_best(ranked: [Ranked], trials: [Trial], limit: Int) {
  require ranked.size <= limit, has_contenders(ranked, trials, limit)

  claim leaves_out_no_better(ranked, trials)
}
