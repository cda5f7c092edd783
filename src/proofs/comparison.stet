// Why dropping orders along the way never loses one of the best.
part of comparison

// At least `limit` of these orders are as good as one with this feed and steam.
spec fn is_outranked(rate: F64, steam: F64, ranked: [Ranked], limit: Int) -> Bool {
  ranked.count(entry => is_as_good(entry, rate, steam)) >= limit
}

// Every usable order so far is still in the list, unless it's outranked.
spec fn has_contenders(ranked: [Ranked], trials: [Trial], limit: Int) -> Bool {
  every trial in trials {
    if trial is :usable(tried) {
      ranked.any(entry => is_entry_for(entry, trial))
        or is_outranked(tried.run().rate_kg_h, tried.run().balance.steam, ranked, limit)
    }
  }
}

proof fn best_come_first(ranked: [Ranked], rate: F64, steam: F64, limit: Int) {
  require limit > 0, is_best_first(ranked)

  claim if is_outranked(rate, steam, ranked, limit) {
    limit <= ranked.size and is_outranked(rate, steam, ranked[..limit], limit)
  }
}

proof fn contenders_are_best(ranked: [Ranked], trials: [Trial], limit: Int) {
  require ranked.size <= limit, has_contenders(ranked, trials, limit)

  claim leaves_out_no_better(ranked, trials)
}
