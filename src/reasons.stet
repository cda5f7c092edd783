// What's true of an order whenever `try_order` gives it a certain reason, in the order of
// `Rejection`.
part of verdict

// The rises are never blamed for an order that runs at a thousandth of the feed. For an order with
// no balance that rests on the least rises in the table, so it's left to a test.
pub proof fn overload_is_not_blamed_on_rises(
  plant: Plant,
  order: Order,
  slow_rate: plants.Positive,
) {
  require order.vessels.size == plant.vessels.size > 0, slow_rate == plant.feed.rate_kg_h / 1000.0

  spec slow = Plant { ..plant, feed: plants.Feed { ..plant.feed, rate_kg_h: slow_rate } }
  claim if try_order(slow, order) is :usable(_) and balances.solve(plant, order) is not none {
    try_order(plant, order) is not :rejected(:rises_use_up_difference(_))
  }
}

// Flashing is blamed just when the balance needs no steam. Only the rises and a scorching feed come
// first.
pub proof fn flashing_needs_no_steam(plant: Plant, order: Order) {
  require order.vessels.size == plant.vessels.size > 0

  claim (try_order(plant, order) is :rejected(:flashes_past_target))
    == (balances.solve(plant, order) is some(balance)
      and balance.steam <= 0.0
      and plant.feed.temperature_c <= plant.sauce.scorching_c
      and not rises_use_up_difference(plant, order))
}

// Nobody is told that a vessel is off the boil unless it is, or if the balance needs no steam.
pub proof fn vessel_off_the_boil_makes_no_vapor(plant: Plant, order: Order) {
  require order.vessels.size == plant.vessels.size > 0

  claim if try_order(plant, order) is :rejected(:does_not_boil(vessel)) {
    balances.solve(plant, order) is some(balance)
      and not (balance.steam <= 0.0)
      and balance.stages.get(vessel) is some(stage)
      and not (stage.vapor > 0.0)
  }
}

// The tables are only blamed if the supply isn't enough, and a vessel is beyond a short one.
pub proof fn blamed_table_is_short(plant: Plant, order: Order) {
  require order.vessels.size == plant.vessels.size > 0

  claim if try_order(plant, order) is :rejected(:beyond_tables) {
    balances.solve(plant, order) is some(balance)
      and is_beyond_short_table_spec(plant, balance)
      and not (balance.steam_temperature <= plant.steam_supply_c
        and balance.total_rise() < plant.steam_supply_c - plant.condenser_c)
  }
}

// Nobody is put off hotter steam by a guess, from beyond a short table, that it would scorch.
pub proof fn warning_against_hotter_steam_is_no_guess(plant: Plant, order: Order) {
  require order.vessels.size == plant.vessels.size > 0

  claim if try_order(plant, order) is :rejected(:hotter_steam_scorches) {
    balances.solve(plant, order) is some(balance) and not is_beyond_short_table_spec(plant, balance)
  }
}

// No scorching temperature is given from beyond either table.
pub proof fn scorching_figure_is_within_tables(plant: Plant, order: Order) {
  require order.vessels.size == plant.vessels.size > 0

  claim if try_order(plant, order) is :rejected(:scorches(_, some(_))) {
    balances.solve(plant, order) is some(balance) and is_within_tables_spec(plant, balance)
  }
}

// Nobody is simply sent for hotter steam unless that's all that the order lacks.
pub proof fn hotter_steam_is_all_it_lacks(plant: Plant, order: Order) {
  require order.vessels.size == plant.vessels.size > 0

  claim if try_order(plant, order) is :rejected(reason) and cause_of(reason) == :cool_steam {
    balances.solve(plant, order) is some(balance)
      and never_scorches(plant, balance)
      and boils_by_steam(balance)
  }
}

// Nobody is simply sent for hotter steam if a vessel is beyond either table, short or not. A file
// with a rise below 0 is refused, but it isn't proved that none is interpolated.
pub proof fn advice_for_hotter_steam_is_no_guess(plant: Plant, order: Order) {
  require order.vessels.size == plant.vessels.size > 0

  claim if try_order(plant, order) is :rejected(reason) and cause_of(reason) == :cool_steam {
    balances.solve(plant, order) is some(balance) and every stage in balance.stages {
      reaches(plant.sauce.heat_transfer_w_m2_k, stage.vapor_temperature + stage.rise)
        and (reaches(plant.sauce.boiling_point_rise_c, stage.vapor_temperature) or stage.rise < 0.0)
    }
  }
}

// The steam that's needed is named just when the file would be accepted with that as its supply.
pub proof fn named_steam_would_be_accepted(plant: Plant, order: Order) {
  require order.vessels.size == plant.vessels.size > 0

  claim if try_order(plant, order) is :rejected(:steam_too_cool(named)) {
    balances.solve(plant, order) is some(balance) and {
      needed = rounded_up(balance.steam_temperature)
      identical(named, if plant.allows_supply(needed) { some(needed) } else { none })
    }
  }
}

// Nobody is left wondering about an order whose feed already scorches.
pub proof fn scorching_feed_is_never_unsolved(plant: Plant, order: Order) {
  require order.vessels.size == plant.vessels.size > 0

  claim if try_order(plant, order) is :rejected(:unsolved) {
    plant.feed.temperature_c <= plant.sauce.scorching_c
  }
}
