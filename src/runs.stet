// What comes of an order at one feed rate. The ranking, the search for a most feed and the margin
// all give their results in these terms.
import ./balance { Balance }
import ./orders { Order }
import ./plant as plants { Plant, Positive }
import ./verdict { Rejection, Verdict }

// An order at a feed rate at which the plant can run it.
pub data Run { order: Order, rate_kg_h: Positive, balance: Balance }

// An order at a feed rate at which it can't.
pub data Rejected { order: Order, rate_kg_h: Positive, reason: Rejection }

pub type Outcome<T> = usable(T) | rejected(Rejected)

// Tries an order at the plant's own feed rate.
pub fn outcome_of(plant: Plant, order: Order) -> Outcome<Run> {
  require order.vessels.size == plant.vessels.size > 0

  claim records(result, order, plant.feed.rate_kg_h, verdict.try_order(plant, order))

  rate_kg_h = plant.feed.rate_kg_h
  match verdict.try_order(plant, order) {
    :usable(balance) => :usable(Run { order, rate_kg_h, balance })
    :rejected(reason) => :rejected(Rejected { order, rate_kg_h, reason })
  }
}

// The outcome is for this order and rate, and has this verdict's very balance or reason.
pub spec fn records(outcome: Outcome<Run>, order: Order, rate_kg_h: F64, given: Verdict) -> Bool {
  match outcome {
    :usable(run) =>
      run.order == order and run.rate_kg_h == rate_kg_h and identical(given, :usable(run.balance))
    :rejected(entry) => entry.order == order
      and entry.rate_kg_h == rate_kg_h
      and identical(given, :rejected(entry.reason))
  }
}

// At its own feed rate, the run is all that the sauce maker relies on.
pub spec fn can_run(plant: Plant, run: Run) -> Bool {
  verdict.is_usable(plant.fed_at(run.rate_kg_h), run.order, run.balance)
}
