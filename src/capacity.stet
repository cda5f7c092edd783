// Searches for the most feed that an order can take.
import ./orders { Order }
import ./plant as plants { Plant, Positive }
import ./rates { Steps }
import ./verdict { Rejection, Verdict }

// The order is limited by its rejection one step faster. That's none at the end of the search.
pub data MostFeed { rate_kg_h: Positive, limited_by: Rejection? }

// Returns none if the order runs at no trial rate.
pub fn most_feed(plant: Plant, order: Order) -> MostFeed? {
  require order.vessels.size == plant.vessels.size > 0, plant.feed.rate_kg_h <= rates.max_start

  // A slower feed doesn't always run, so this works down from the fastest.
  trials = rates.trials(rates.starting(plant))
  fastest = try trials.find_last_where(steps => try_at(plant, order, steps) is :usable(_))
  var running = trials[fastest]
  var failing = trials.get(fastest + 1)
    else return MostFeed { rate_kg_h: rates.in_kg_h(plant, running), limited_by: none }

  while failing - running > 1 {
    middle = running + (failing - running) / 2
    if try_at(plant, order, middle) is :usable(_) { running = middle } else { failing = middle }
  }

  :rejected(reason) =
    try_at(plant, order, failing) else panic("it was rejected at this rate before")
  MostFeed { rate_kg_h: rates.in_kg_h(plant, running), limited_by: reason }
}

// What the ordinary report would say of the order, with only the feed rate changed.
fn try_at(plant: Plant, order: Order, steps: Steps) -> Verdict {
  require order.vessels.size == plant.vessels.size > 0

  verdict.try_order(plant.fed_at(rates.in_kg_h(plant, steps)), order)
}
