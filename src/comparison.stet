// Tries every order, and ranks those that the plant can run.
import ./balance { Balance }
import ./orders { Order }
import ./plant as plants { Plant }
import ./verdict { Cause, Rejection, is_usable }

pub data Ranked { order: Order, balance: Balance }
pub data Rejected { order: Order, reason: Rejection }

// The counts are of all the orders, though the lists may hold only the first few.
pub data Comparison {
  ranked: List<Ranked>,
  rejected: List<Rejected>,
  usable_count: Int,
  rejection_counts: Map<Cause, Int>,
}

pub fn Comparison.rejected_count(self) -> Int { @rejection_counts.values().sum() }

// Keeps the best `limit` usable orders and the first `limit` rejected ones. Ten vessels have
// millions of orders, so the rest are dropped along the way.
pub fn compare(plant: Plant, limit: Int) -> Comparison {
  require plant.vessels.size > 0, limit > 0

  claim every entry in result.ranked { is_usable(plant, entry.order, entry.balance) }
  claim is_by_steam(result.ranked)

  var ranked = List<Ranked>(), rejected = List<Rejected>()
  var usable_count = 0, rejection_counts = Map<Cause, Int>()
  var order = Order.forward(plant.vessels.size)
  loop {
    invariant every entry in ranked { is_usable(plant, entry.order, entry.balance) }

    match verdict.try_order(plant, order) {
      :usable(found) => {
        usable_count += 1
        ranked.push(Ranked { order, balance: found })
        if ranked.size / 2 >= limit { keep_best(edit ranked, limit) }
      }
      :rejected(reason) => {
        rejection_counts.increment(verdict.cause_of(reason))
        if rejected.size < limit { rejected.push(Rejected { order, reason }) }
      }
    }

    if not order.advance() { break }
  }

  keep_best(edit ranked, limit)
  Comparison { ranked, rejected, usable_count, rejection_counts }
}

// No order is above one that uses less steam.
spec fn is_by_steam(ranked: [Ranked]) -> Bool {
  every lower in 0..ranked.size {
    every upper in 0..lower {
      not (ranked[lower].balance.steam < ranked[upper].balance.steam)
    }
  }
}

// The sort is stable, so orders that tie stay as they were tried.
fn keep_best(edit ranked: List<Ranked>, limit: Int) {
  ranked.sort_by(entry => entry.balance.steam)
  ranked.truncate(limit)
}
