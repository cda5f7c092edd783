// Decides whether the plant can run an order, and if it can't, why not.
part reasons

import ./audit
import ./balance as balances { Balance }
import ./orders { Order }
import ./plant as plants { Plant, reaches }
import ./table_reach {
  is_beyond_short_table, is_beyond_short_table_spec, is_within_tables, is_within_tables_spec,
}

// Why an order isn't ranked. It gets the first of these that applies. None of them holds a flow, so
// none can be printed for such an order. The temperatures of the sauce and the steam are rounded
// up, as they're printed.
pub type Rejection =
  | rises_use_up_difference(total_rise: F64?)
  | feed_scorches
  | flashes_past_target
  | does_not_boil(vessel: Int)
  | beyond_tables          // It needs hotter steam, and it isn't known whether that would work.
  | hotter_steam_scorches  // It needs hotter steam, which would scorch the sauce.
  | scorches(vessel: Int, temperature: F64?)
  | steam_too_cool(needed: F64?)  // Hotter steam is all that it needs.
  | unsolved                      // It has no balance that can be trusted.

// The kinds of rejection, in the order that the report counts them.
pub type Cause = rises | scorching | cool_steam | beyond_tables | no_boiling | flashing | unsolved

pub table cause_of(reason: Rejection) -> Cause {
  :rises_use_up_difference(_) => :rises
  :feed_scorches              => :scorching
  :flashes_past_target        => :flashing
  :does_not_boil(_)           => :no_boiling
  :beyond_tables              => :beyond_tables
  :hotter_steam_scorches      => :scorching
  :scorches(_, _)             => :scorching
  :steam_too_cool(_)          => :cool_steam
  :unsolved                   => :unsolved
}

pub type Verdict = usable(Balance) | rejected(Rejection)

// What the sauce maker relies on in any balance that they're offered for an order.
pub spec fn is_usable(plant: Plant, order: Order, balance: Balance) -> Bool {
  balances.follows(plant, order, balance.stages)
    and is_within_limits(plant, balance)
    and every stage in balance.stages { audit.has_sauce(stage) }
}

spec fn is_within_limits(plant: Plant, balance: Balance) -> Bool {
  never_scorches(plant, balance)
    and balance.total_rise() < plant.steam_supply_c - plant.condenser_c
    and balance.steam_temperature <= plant.steam_supply_c
    and boils_by_steam(balance)
}

spec fn boils_by_steam(balance: Balance) -> Bool {
  balance.steam > 0.0 and every stage in balance.stages { stage.vapor > 0.0 }
}

// A balance that leaves out a working vessel doesn't pass.
spec fn never_scorches(plant: Plant, balance: Balance) -> Bool {
  plant.feed.temperature_c <= plant.sauce.scorching_c and every vessel in 0..plant.vessels.size {
    balance.stages.get(vessel) is some(stage)
      and stage.vapor_temperature + stage.rise <= plant.sauce.scorching_c
  }
}

// Whether the rises leave nothing of the difference between the steam supply and the condenser, in
// the order's balance and in any that the slow feed has. If the order has no balance, they're the
// least that the table allows.
pub spec fn rises_use_up_difference(plant: Plant, order: Order) -> Bool {
  if not (order.vessels.size == plant.vessels.size > 0) { return false }

  available = plant.steam_supply_c - plant.condenser_c
  balance = balances.solve(plant, order) else return not (plant.least_total_rise() < available)
  not (balance.stages.sum(stage => stage.rise) < available)
    and not (slow_balance(plant, order) is some(slow)
      and slow.stages.sum(stage => stage.rise) < available)
}

// These claims are the ones that callers rely on. Those on each reason are in reasons.stet.
pub fn try_order(plant: Plant, order: Order) -> Verdict {
  require plant.vessels.size > 0

  // The sauce visits each of the plant's vessels exactly once, in every order that's tried.
  proved require is_permutation(order.vessels, range_list(0, plant.vessels.size))

  claim if result is :usable(balance) { is_usable(plant, order, balance) }

  // No balance is offered unless it has passed the audit, for this order.
  claim if result is :usable(balance) { audit.adds_up(plant, order, balance) }

  // The balance that's offered is the one that was solved for this order.
  claim if result is :usable(balance) { identical(balances.solve(plant, order), some(balance)) }

  // An order is offered if its balance is within the limits and passes the audit, and only then.
  claim (result is :usable(_))
    == (balances.solve(plant, order) is some(balance)
      and is_within_limits(plant, balance)
      and audit.adds_up(plant, order, balance))

  // If the rises use up the difference, that's the reason given, and no flows go with it.
  claim (result is :rejected(:rises_use_up_difference(_))) == rises_use_up_difference(plant, order)

  solution = balances.solve(plant, order) else return :rejected(rejection_without_balance(plant))
  if rejection(plant, order, solution) is some(reason) { return :rejected(reason) }
  if audit.adds_up(plant, order, solution) { :usable(solution) } else { :rejected(:unsolved) }
}

// A hotter supply never costs an order, or changes its figures.
pub proof fn hotter_supply_keeps_order(plant: Plant, order: Order, hotter: plants.Celsius) {
  require order.vessels.size == plant.vessels.size > 0, hotter >= plant.steam_supply_c

  claim if try_order(plant, order) is :usable(balance) {
    try_order(Plant { ..plant, steam_supply_c: hotter }, order) is :usable(same)
      and identical(same, balance)
  }

  balances.supply_is_ignored(plant, order, hotter)
  spec other = Plant { ..plant, steam_supply_c: hotter }
  prove plant.steam_supply_c - plant.condenser_c <= hotter - plant.condenser_c
  if try_order(plant, order) is :usable(balance) {
    prove identical(balances.solve(other, order), some(balance))
    prove is_within_limits(other, balance)
    prove audit.adds_up(other, order, balance)
  }
}

// What the plant file alone can tell about an order.
fn rejection_without_balance(plant: Plant) -> Rejection {
  if not (plant.least_total_rise() < plant.available_difference()) {
    return :rises_use_up_difference(none)
  }

  if is_scorching(plant, plant.feed.temperature_c) { :feed_scorches } else { :unsolved }
}

// Returns the first reason that applies, in the order of `Rejection`. Each test is written so that
// a NaN is rejected.
fn rejection(plant: Plant, order: Order, balance: Balance) -> Rejection? {
  require order.vessels.size == balance.stages.size == plant.vessels.size, plant.vessels.size > 0

  claim (result is none) == is_within_limits(plant, balance)

  // An overload takes the sauce to temperatures whose rises a slower feed wouldn't meet.
  is_difference_left = balance.total_rise() < plant.available_difference()
  if not is_difference_left {
    total = (slow_balance(plant, order) else balance).total_rise()
    if not (total < plant.available_difference()) { return :rises_use_up_difference(total) }
  }

  if is_scorching(plant, plant.feed.temperature_c) { return :feed_scorches }

  // A feed that flashes off too much can leave another vessel with less than nothing to boil.
  if balance.steam <= 0.0 { return :flashes_past_target }
  if balance.stages.find_where(stage => not (stage.vapor > 0.0)) is some(vessel) {
    return :does_not_boil(vessel)
  }

  // Its heats were too large to compute with, so none of the reasons below can be judged.
  if balance.steam.is_nan() { return :unsolved }

  is_steam_enough = is_difference_left and balance.steam_temperature <= plant.steam_supply_c
  if not is_steam_enough and is_beyond_short_table(plant, balance) { return :beyond_tables }

  // This comes before `steam_too_cool`, so that nobody is sent for steam that would burn the sauce.
  scorched = balance.stages.find_where(stage => is_scorching(plant, stage.sauce_temperature()))
  if scorched is some(vessel) {
    if not is_steam_enough { return :hotter_steam_scorches }

    reached = rounded_up(balance.stages[vessel].sauce_temperature())
    return :scorches(vessel, if is_within_tables(plant, balance) { reached } else { none })
  }

  if is_steam_enough { return none }

  needed = rounded_up(balance.steam_temperature)
  :steam_too_cool(if plant.allows_supply(needed) { needed } else { none })
}

// The order's balance at a thousandth of the feed rate, if it has one.
fn slow_balance(plant: Plant, order: Order) -> Balance? {
  require order.vessels.size == plant.vessels.size > 0

  rate_kg_h = try plants.Positive.of(plant.feed.rate_kg_h / 1000.0)
  balances.solve(plant.fed_at(rate_kg_h), order)
}

fn is_scorching(plant: Plant, temperature: F64) -> Bool {
  not (temperature <= plant.sauce.scorching_c)
}

// For a temperature that's over a limit, so that it never seems to be within it.
fn rounded_up(temperature: F64) -> F64 { (temperature * 10.0).ceil() / 10.0 }
