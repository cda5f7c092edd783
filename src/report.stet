// Puts a comparison into words and tables.
part ranking, proofs/report

import unicode { Align }
import ./capacity { Limit }
import ./comparison { Comparison, Goal, Ranked }
import ./margins { Margin }
import ./orders { Order }
import ./plant as plants { Plant }
import ./pumps { Pump }
import ./rates
import ./runs { Outcome, Run }
import ./verdict { Cause, Rejection }

pub const rises_announcement = "Boiling point rises use up the available temperature difference of "

// A ranked order as the report lists it. Its figures are the outcome's, at any rate to run at.
type Listed { rank: Int, ranked: read Ranked, outcome: Outcome<Run> }

// A brief report leaves out the balance of each ranked order.
pub fn write(
  plant: Plant,
  found: Comparison,
  is_brief: Bool = false,
  margin: Margin? = none,
) -> Text {
  require margin is none or found.goal == :most_feed
  require every entry in found.ranked { entry.run().order.vessels.size == plant.vessels.size > 0 }

  spec expected = listing(plant, found, margin)

  // It has the summary and the ranking. Unless it's brief, it has the sheet of each ranked order
  // that runs with the margin, as they all do with none.
  claim result.contains(summary(plant, found))
  claim if not found.ranked.is_empty() { result.contains(ranking(plant, found, margin, expected)) }
  claim every at, entry in found.ranked {
    if not is_brief and margins.apply(plant, entry.run(), margin) is :usable(run) {
      result.contains(balance_sheet(plant, found.goal, at + 1, run))
    }
  }

  // If a listed order doesn't run with the margin, the report says why.
  claim if unusable_with_margin(plant, expected) is some(section) { result.contains(section) }

  // Pumps are only named for the ranking, and for the sheets of ranked orders.
  claim never uses pump_place except [ranking, balance_sheet]
  claim before balance_sheet(_, _, rank, entry) {
    found.ranked.get(rank - 1) is some(ranked)
      and margins.apply(plant, ranked.run(), margin) is :usable(run)
      and identical(entry, run)
  }

  // If the rises use up the difference in every order, the report says so.
  claim if is_all_rises(found) { result.contains(rises_announcement) }

  // The rejected orders are printed. With none ranked, no flow is, but for a search's starting
  // rate.
  claim if not found.rejected.is_empty() { result.contains(rejections(plant, found)) }
  claim before rate(_, amount) {
    not found.ranked.is_empty()
      or (found.goal == :most_feed and identical(amount, rates.starting_kg_h(plant)))
  }

  listed = listing(plant, found, margin)
  var sections: List<Text> = [summary(plant, found)]
  if not listed.is_empty() { sections.push(ranking(plant, found, margin, listed)) }
  if unusable_with_margin(plant, listed) is some(section) { sections.push(section) }
  if not found.rejected.is_empty() { sections.push(rejections(plant, found)) }
  if not is_brief {
    for at, entry in listed {
      invariant every done in 0..at {
        if listed[done].outcome is :usable(run) {
          sections.has(balance_sheet(plant, found.goal, done + 1, run))
        }
      }

      if entry.outcome is :usable(run) {
        sections.push(balance_sheet(plant, found.goal, entry.rank, run))
      }
    }
  }

  proof joined_has_each(sections.map(section => section.bytes), "\n")
  sections.join("\n")
}

// A margin takes a solve for each order, so it's applied here, once for the whole report.
fn listing(plant: Plant, found: Comparison, margin: Margin?) -> List<Listed> {
  require every entry in found.ranked { entry.run().order.vessels.size == plant.vessels.size > 0 }

  claim result.size == found.ranked.size
  claim every at, ranked in found.ranked {
    result[at].rank == at + 1
      and identical(result[at].ranked, ranked)
      and identical(result[at].outcome, margins.apply(plant, ranked.run(), margin))
  }

  var listed = List<Listed>()
  for at, ranked in found.ranked {
    listed.push(Listed {
      rank: at + 1,
      ranked,
      outcome: margins.apply(plant, ranked.run(), margin),
    })
  }

  listed
}

// From the plant to the page: if the rises use up the difference in every order, the report on it
// says so, and has no ranking or sheet.
pub proof fn used_up_rises_are_announced(plant: Plant, limit: Int, is_brief: Bool) {
  require plant.vessels.size > 0, limit > 0
  require every order: Order {
    if order.vessels.size == plant.vessels.size { verdict.rises_use_up_difference(plant, order) }
  }

  claim if comparison.compare(plant, limit) returns found {
    if write(plant, found, is_brief) returns text {
      text.contains(rises_announcement) and found.ranked.is_empty()
    }
  }

  if comparison.compare(plant, limit) returns found {
    prove found.trials.all(trial => comparison.is_rejected_for(trial, :rises))
    prove found.trials.count(trial => trial is :usable(_)) == 0
  }
}

spec fn is_all_rises(found: Comparison) -> Bool {
  found.usable_count == 0
    and found.rejection_counts.get(:rises) is some(count)
    and count == found.rejection_counts.values().sum()
}

fn summary(plant: Plant, found: Comparison) -> Text {
  claim if is_all_rises(found) { result.contains(rises_announcement) }

  chain = route(plant, Order.forward(plant.vessels.size).vessels)
  tried = found.usable_count + found.rejected_count()
  var text = "Vapor chain: steam → {chain} → condenser\n"
  text.add("Tried {tried.with_noun("order", "orders")}: {found.usable_count.with_commas()} usable")
  if found.goal == :most_feed { text.add(" at some feed rate") }
  for cause in Cause.all {
    if found.rejection_counts.get(cause) is some(count) {
      text.add(", {count.with_commas()} {describe(cause)}")
    }
  }

  text.add(".\n")
  if found.rejection_counts.get(:rises) == tried {
    text.add(rises_announcement)
    text.add("{plant.available_difference().to_fixed(1)} °C, so there are no flows to give.\n")
  } else if found.usable_count == 0 {
    text.add("No usable order was found, so there are no flows to give.\n")
  }

  text
}

table describe(cause: Cause) -> Str {
  :rises         => "with no temperature difference left"
  :scorching     => "scorching the sauce"
  :cool_steam    => "needing hotter steam"
  :beyond_tables => "beyond the tables"
  :no_boiling    => "leaving a vessel off the boil"
  :flashing      => "flashing past the target"
  :unsolved      => "unsolved"
}

// Says why, for each listed order that doesn't run at its rate to run at. Returns none if they all
// do.
fn unusable_with_margin(plant: Plant, listed: [Listed]) -> Text? {
  claim (result is none) == every entry in listed { entry.outcome is :usable(_) }

  var rows = List<List<Text>>()
  for entry in listed {
    if entry.outcome is :rejected(slower) {
      why = "at {rate(plant, slower.rate_kg_h)} kg/h, {explain(plant, slower.reason)}"
      rows.push([route(plant, slower.order.vessels), why])
    }
  }

  if rows.is_empty() { return none }
  "Not usable with this margin\n" + unicode.format_table(rows, [])
}

fn rejections(plant: Plant, found: Comparison) -> Text {
  // Each listed order has a row, in turn, with its own reason.
  claim any unicode.format_table(rows, _) returned table_text {
    result.contains(table_text)
      and rows.size == found.rejected.size
      and every at, entry in found.rejected {
        rows[at].size == 2
          and rows[at][0] == route(plant, entry.order.vessels)
          and rows[at][1] == explain(plant, entry.reason)
      }
  }

  var rows = List<List<Text>>()
  for entry in found.rejected {
    rows.push([route(plant, entry.order.vessels), explain(plant, entry.reason)])
  }

  title: Text = match found.goal {
    :least_steam => "Rejected"
    :most_feed => {
      start = rate(plant, rates.starting_kg_h(plant))
      "Rejected at every rate tried, with the reasons at {start} kg/h"
    }
  }

  "{title}\n" + unicode.format_table(rows, []) + left_out(found.rejected_count() - rows.size)
}

fn explain(plant: Plant, reason: Rejection) -> Text {
  claim if reason is :rises_use_up_difference(total) {
    result.starts_with(
      if total is none { "boiling point rises use up " } else { "boiling point rises of " }
    )
  }

  available = "the available {plant.available_difference().to_fixed(1)} °C"
  scorching = "and scorches above {plant.sauce.scorching_c} °C"
  supply = "the supply's {plant.steam_supply_c} °C"
  match reason {
    :rises_use_up_difference(some(total)) =>
      "boiling point rises of {total.to_fixed(1)} °C use up {available}"
    :rises_use_up_difference(none) => "boiling point rises use up {available}"
    :feed_scorches => "the sauce is fed at {plant.feed.temperature_c} °C, {scorching}"
    :flashes_past_target => "the feed's own heat boils off too much, even with no steam"
    :does_not_boil(vessel) => "the sauce wouldn't come to the boil in {plant.vessels[vessel].name}"
    :beyond_tables =>
      "it needs steam above {supply}, and the tables stop too soon to tell if that would work"
    :hotter_steam_scorches => "it needs steam above {supply}, which would scorch the sauce"
    :scorches(vessel, some(reached)) =>
      "the sauce reaches {reached.to_fixed(1)} °C in {plant.vessels[vessel].name}, {scorching}"
    :scorches(vessel, none) => "the sauce gets too hot in {plant.vessels[vessel].name}, {scorching}"
    :steam_too_cool(some(needed)) => "it needs steam at {needed.to_fixed(1)} °C, above {supply}"
    :steam_too_cool(none) => "it needs steam above {supply}"
    :unsolved => "the solver found no balance, so it isn't known whether this order works"
  }
}

// Shows each vessel in the order that the sauce visits them, and then the pumps.
fn balance_sheet(plant: Plant, goal: Goal, rank: Int, run: Run) -> Text {
  // It ends with a line for each pump that's needed, and names no other.
  claim result.ends_with(pump_lines(plant, run))
  claim never uses pump_place except [pump_lines]

  var rows: List<List<Text>> = [
    ["Vessel", "Heated at", "Sauce at", "Pressure", "Rise", "In", "Vapor", "Out", "Out", "Duty"],
    ["", "°C", "°C", "kPa abs", "°C", "kg/h", "kg/h", "kg/h", "°Brix", "kW"],
  ]

  stages = run.balance.stages
  for vessel in run.order.vessels {
    stage = stages[vessel]
    rows.push([
      plant.vessels[vessel].name,
      run.balance.heating_temperature(vessel).to_fixed(1),
      stage.sauce_temperature().to_fixed(1),
      stage.pressure().to_fixed(1),
      stage.rise.to_fixed(1),
      rate(plant, stage.inflow),
      rate(plant, stage.vapor),
      rate(plant, stage.outflow()),
      stage.brix.to_fixed(1),
      rate(plant, stage.duty),
    ])
  }

  var text = "Rank {rank}: {route(plant, run.order.vessels)}, "
  if goal == :most_feed { text.add("fed {rate(plant, run.rate_kg_h)} kg/h, ") }
  text.add("with {rate(plant, run.balance.steam)} kg/h of steam\n")
  text.add(unicode.format_table(rows, [Align.left] + List.filled(rows[0].size - 1, Align.right)))
  text + pump_lines(plant, run)
}

fn pump_lines(plant: Plant, run: Run) -> Text {
  claim result == pumps.extra_pumps(run.order, run.balance.stages)
    .flat_map(pump => pump_line(plant, run, pump).bytes)

  var text = ""
  for pump in pumps.extra_pumps(run.order, run.balance.stages) {
    text.add(pump_line(plant, run, pump))
  }

  text
}

fn pump_line(plant: Plant, run: Run, pump: Pump) -> Text {
  claim result.starts_with(
    "Extra pump: {plant.vessels[pump.from].name} → {plant.vessels[pump.to].name}, "
  )

  stages = run.balance.stages
  lift = stages[pump.to].pressure() - stages[pump.from].pressure()
  "Extra pump: {pump_place(plant, pump)}, against {lift.to_fixed(1)} kPa\n"
}

fn left_out(count: Int) -> Text {
  if count == 0 {
    ""
  } else {
    "… and {count.with_commas()} more, which a larger --top shows.\n"
  }
}

fn route(plant: Plant, vessels: [Int]) -> Text {
  vessels.map(vessel => plant.vessels[vessel].name).join(" → ")
}

fn pump_place(plant: Plant, pump: Pump) -> Text {
  claim result == "{plant.vessels[pump.from].name} → {plant.vessels[pump.to].name}"

  route(plant, [pump.from, pump.to])
}

// For kg/h or kW.
fn rate(plant: Plant, amount: F64) -> Text {
  amount.to_fixed(if plant.is_bench_sized() { 3 } else { 1 })
}
