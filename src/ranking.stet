// The report's table of ranked orders.
part of report

// Which forms of the table have a column.
type Presence = always | with_capacity | with_margin

// The columns, from left to right. `cell` says what goes under each.
table Column    | heading: Str    | unit: Str | align: Align | presence: Presence {
  rank          | "Rank"          | ""        | :right       | :always
  order         | "Sauce order"   | ""        | :left        | :always
  most_feed     | "Most feed"     | "kg/h"    | :right       | :with_capacity
  run_at        | "Run at"        | "kg/h"    | :right       | :with_margin
  product       | "Product"       | "kg/h"    | :right       | :with_capacity
  steam         | "Steam"         | "kg/h"    | :right       | :always
  steam_at      | "Steam at"      | "°C"      | :right       | :always
  economy       | "Economy"       | "kg/kg"   | :right       | :always
  hottest_sauce | "Hottest sauce" | "°C"      | :right       | :always
  limited_by    | "Limited by"    | ""        | :left        | :with_capacity
  extra_pumps   | "Extra pumps"   | ""        | :left        | :always
}

fn columns_for(goal: Goal, margin: Margin?) -> List<Column> {
  // This is the layout that readers know, written without the table above.
  claim result
    == [Column.rank, :order]
      + (if goal == :most_feed { [Column.most_feed] } else { [] })
      + (if margin is not none { [Column.run_at] } else { [] })
      + (if goal == :most_feed { [Column.product] } else { [] })
      + [Column.steam, :steam_at, :economy, :hottest_sauce]
      + (if goal == :most_feed { [Column.limited_by] } else { [] })
      + [Column.extra_pumps]

  Column.all.filter(column => match column.presence {
    :always => true
    :with_capacity => goal == :most_feed
    :with_margin => margin is not none
  })
}

// The figures are at the rate that the order runs at, but the file's rate sets their decimal
// places.
fn cell(plant: Plant, entry: Listed, column: Column) -> Text {
  // Whatever the margin, it has the order's own rank, and any most feed and limit.
  claim if column == :rank { result == "{entry.rank}" }
  claim if column == :order { result == route(plant, entry.ranked.run().order.vessels) }
  claim if entry.ranked is :at_most_feed(most) {
    (column != :most_feed or result == rate(plant, most.run.rate_kg_h))
      and (column != :limited_by or result == name_limit(plant, most.limited_by))
  }

  // It has the order's own steam and pumps, at any rate to run at.
  claim if entry.outcome is :usable(run) {
    match column {
      :run_at => result == rate(plant, run.rate_kg_h)
      :steam => result == rate(plant, run.balance.steam)
      :extra_pumps => result == pump_list(plant, pumps.extra_pumps(run.order, run.balance.stages))
      else => true
    }
  }

  // Nobody is given a rate at which the order doesn't run, or any figure for it.
  claim if entry.outcome is :rejected(_) {
    match column {
      :rank | :order | :most_feed | :limited_by => true
      :run_at => result == "none"
      else => result == "-"
    }
  }

  match (column, entry.outcome) {
    (:rank, _) => "{entry.rank}"
    (:order, _) => route(plant, entry.ranked.run().order.vessels)
    (:most_feed, _) => rate(plant, entry.ranked.run().rate_kg_h)
    (:limited_by, _) => if entry.ranked is :at_most_feed(most) {
      name_limit(plant, most.limited_by)
    } else {
      "-"
    }
    (:run_at, :rejected(_)) => "none"
    (_, :rejected(_)) => "-"
    (:run_at, :usable(run)) => rate(plant, run.rate_kg_h)
    (:product, :usable(run)) => rate(plant, plant.fed_at(run.rate_kg_h).product())
    (:steam, :usable(run)) => rate(plant, run.balance.steam)
    (:steam_at, :usable(run)) => run.balance.steam_temperature.to_fixed(1)
    (:economy, :usable(run)) => economy(plant, run).to_fixed(2)
    (:hottest_sauce, :usable(run)) => hottest_sauce(plant, run).to_fixed(1)
    (:extra_pumps, :usable(run)) =>
      pump_list(plant, pumps.extra_pumps(run.order, run.balance.stages))
  }
}

fn ranking(plant: Plant, found: Comparison, margin: Margin?, listed: [Listed]) -> Text {
  spec shown = columns_for(found.goal, margin)

  // Below the headings and the units, each listed order has a row, in turn.
  claim any unicode.format_table(rows, _) returned table_text {
    result.contains(table_text)
      and rows.size == 2 + listed.size
      and every at, entry in listed { rows[2 + at] == ranking_row(plant, entry, shown) }
  }

  columns = columns_for(found.goal, margin)
  var rows: List<List<Text>> = [
    columns.map(column => "{column.heading}"),
    columns.map(column => "{column.unit}"),
  ]

  for at, entry in listed {
    invariant rows.size == 2 + at
    invariant every done in 0..at { rows[2 + done] == ranking_row(plant, listed[done], shown) }

    rows.push(ranking_row(plant, entry, columns))
  }

  "{ranking_title(found.goal, margin)}\n"
    + unicode.format_table(rows, columns.map(column => column.align))
    + left_out(found.usable_count - listed.size)
}

fn ranking_title(goal: Goal, margin: Margin?) -> Text {
  match (goal, margin) {
    (:least_steam, _) => "Ranked by steam use"
    (:most_feed, none) => "Ranked by most feed"
    (:most_feed, some(percent)) => "Ranked by most feed, with a margin of {percent}%"
  }
}

fn ranking_row(plant: Plant, entry: Listed, columns: [Column]) -> List<Text> {
  claim result.size == columns.size
  claim every at, column in columns { result[at] == cell(plant, entry, column) }

  columns.map(column => cell(plant, entry, column))
}

fn name_limit(plant: Plant, limit: Limit) -> Text {
  match limit {
    :rises => "rises"
    :scorching_feed => "scorching feed"
    :flashing => "flashing"
    :off_the_boil(vessel) => "{plant.vessels[vessel].name} off the boil"
    :steam_supply => "steam supply"
    :steam_and_scorching => "steam and scorching"
    :scorching(vessel) => "scorching in {plant.vessels[vessel].name}"
    :no_balance => "no balance"
    :end_of_search => "end of search"
  }
}

fn pump_list(plant: Plant, needed: [Pump]) -> Text {
  claim every pump in needed { result.contains(pump_place(plant, pump)) }

  places = needed.map(pump => pump_place(plant, pump))
  if places.is_empty() { "none" } else { places.join(", ") }
}

fn hottest_sauce(plant: Plant, run: Run) -> F64 {
  var hottest: F64 = plant.feed.temperature_c
  for stage in run.balance.stages { hottest = max(hottest, stage.sauce_temperature()) }
  hottest
}

// The water that's boiled off for each kilogram of steam.
fn economy(plant: Plant, run: Run) -> F64 {
  plant.fed_at(run.rate_kg_h).water_to_remove() / run.balance.steam
}
