// Reads back the reports of random plants, and checks every figure that's printed.
import json
import random
import ./balance as balances
import ./page/plain_report {
  arrangements, kinds, names_of, plain_entry, plain_ranking, plain_rate_to_run_at, plain_reason,
  reason_for,
}
import ./page/reader { read_line, section }
import ./page/sheet_audit { audit_sheet }
import ./page/spans { read_figure }
import ./samples {
  barely_thickened, between, by_brix, kicap, measured_between, order_of, random_order, random_plant,
  stepped_transfer, vessels_of,
}

// Some of these are bench-sized, and so are printed with more places. A few have six vessels.
fn plant_for(seed: Int) -> Plant {
  var rng = random.new(u64(seed))
  random_plant(edit rng, if seed % 100 == 0 { 6 } else { 1 + seed % 4 })
}

// A third of these barely thicken a cold feed, in the narrow range where one order only boils in
// its first vessel if it's fed fast.
fn margin_plant_for(seed: Int) -> Plant {
  if seed % 3 != 0 { return plant_for(seed) }

  var rng = random.new(u64(seed))
  var plant = barely_thickened(10.0, between(edit rng, 19.98, 20.05))
  plant.vessels = vessels_of([40.0, 45.0, 35.0])
  plant
}

// A plant with room to spare but for its rises, which some orders can afford and others can't.
fn marginal_plant_for(seed: Int) -> Plant {
  var plant = plant_for(seed)
  for edit vessel in plant.vessels { vessel.area_m2 *= 1000.0 }
  forward = balances.solve(plant, Order.forward(plant.vessels.size)) else panic("it has a solution")
  plant.steam_supply_c = plant.condenser_c + forward.total_rise()
  plant
}

// The ordinary report on a plant, after a printed rate has been typed into its file.
fn report_at(take plant: Plant, rate_kg_h: Str) -> Text {
  plant.feed.rate_kg_h = json.decode<F64>(rate_kg_h)
  write(plant, comparison.compare(plant, 24))
}

// Checks a row of a ranking by most feed, and its sheet, against the ordinary report at the rate
// that their figures are for.
fn expect_as_in_ordinary(
  plant: Plant,
  row: [Text],
  sheet: [List<Text>],
  rate_kg_h: Str,
  ordinary: Str,
) {
  (rank, order) = (row[0], row[1])
  [product, steam, steam_at, economy, hottest, _, pump_places] =
    row.last_items(7) else panic("a row has seven cells from its product on")
  expect sheet[0][0] == "Rank {rank}: {order}, fed {rate_kg_h} kg/h, with {steam} kg/h of steam"
  expect read_figure(product).meets(read_line(sheet[2 + plant.vessels.size]).outflow)

  fed = plant.fed_at(json.decode<F64>(rate_kg_h))
  audit_sheet(fed, sheet)

  same = section(ordinary, "Ranked by steam use").first_where(cells => cells.get(1) == order)
    else panic("{order} isn't usable at {rate_kg_h}")
  expect same[3..] == [steam_at, economy, hottest, pump_places]
  expect read_figure(same[2]).meets(read_figure(steam))

  has_same_places = (plant.feed.rate_kg_h < 100.0) == (fed.feed.rate_kg_h < 100.0)
  if has_same_places {
    expect same[2] == steam and section(ordinary, "Rank {same[0]}: ")[1..] == sheet[1..]
  }
}

fn announces_rises(plant: Plant) -> Bool {
  report = write(plant, comparison.compare(plant, 24))
  report.contains("Boiling point rises use up the available temperature difference")
    and not report.contains("kg/h")
}

test "each figure is printed beside its own order and vessel" {
  var sheet_count = 0
  for seed in 0..400 {
    plant = plant_for(seed)
    limit = [24, 3, 1][seed % 3]
    report = write(plant, comparison.compare(plant, limit))
    expected = plain_ranking(plant)
    shown = expected.first_items(limit)

    ranking_rows = section(report, "Ranked by steam use")
    for at, (vessels, balance) in shown {
      (row, sheet) = plain_entry(plant, at + 1, vessels, balance)
      expect ranking_rows[3 + at] == row
      expect section(report, "Rank {at + 1}: ") == sheet
      sheet_count += 1
    }

    more = expected.size - shown.size
    if not shown.is_empty() {
      expect ranking_rows[3 + shown.size..].map(cells => cells.join(" ")).join("\n")
        == if more == 0 { "" } else { "… and {more} more, which a larger --top shows." }
    }

    tried = [1, 1, 2, 6, 24, 120, 720][plant.vessels.size].with_noun("order", "orders")
    expect report.contains("Tried {tried}: {expected.size} usable")
    expect report.count("kg/h of steam") == shown.size
    expect report.contains("kg/h") == not shown.is_empty()
  }

  expect sheet_count > 500
}

test "a printed most feed runs with the same figures, and one step faster meets its limit" {
  var sheet_count = 0, kinds_seen = Set<Text>()
  for seed in 1..300 {
    plant = plant_for(seed)
    if plant.vessels.size > 4 { continue }  // Only 24 orders are listed.

    is_bench_sized = plant.feed.rate_kg_h < 100.0
    report = write(plant, comparison.compare(plant, 24, :most_feed))
    for rank in 1..=report.count("kg/h of steam") {
      row = section(report, "Ranked by most feed")[2 + rank]
      [_, order, most, _, _, _, _, _, limit, _] = row else panic("a row has ten cells")
      sheet = section(report, "Rank {rank}: ")
      expect row[0] == "{rank}"
      expect_as_in_ordinary(plant, row, sheet, most, report_at(plant, most))
      sheet_count += 1

      kinds_seen.add(limit.trim_chars(ascii_set("V1234")))
      if limit == "end of search" { continue }

      faster = (json.decode<F64>(most) + if is_bench_sized { 0.01 } else { 1.0 }).to_fixed(2)
      reason = section(report_at(plant, faster), "Rejected").first_where(cells => cells[0] == order)
        else panic("{order} is usable at {faster}")
      expect reason[1].contains(reason_for(limit))
      expect reason[1].contains("would scorch") == (limit == "steam and scorching")
    }
  }

  expect sheet_count > 1000 and kinds_seen.size >= 4
}

test "with a margin, each order keeps its place, and is as the ordinary report has it at its rate" {
  var sheet_count = 0, unusable_count = 0
  for seed in 1..300 {
    plant = margin_plant_for(seed)
    if plant.vessels.size > 4 { continue }  // Only 24 orders are listed.

    margin = 1 + seed * 7 % 50
    found = comparison.compare(plant, 24, :most_feed)
    (plain, report) = (write(plant, found), write(plant, found, margin: margin))
    expect section(report, "Vapor chain") == section(plain, "Vapor chain")
    expect section(report, "Rejected") == section(plain, "Rejected")

    plain_rows = section(plain, "Ranked by most feed")
    rows = section(report, "Ranked by most feed, with a margin of {margin}%")
    expect rows.size == plain_rows.size

    var unusable = List<List<Text>>()
    for rank in 1..=found.ranked.size {
      (row, plain_row) = (rows[2 + rank], plain_rows[2 + rank])
      expect row[..3] == plain_row[..3] and row[9] == plain_row[8]

      [_, order, most, run_at, _, _, _, _, _, limit, _] = row else panic("a row has eleven cells")
      slower = plain_rate_to_run_at(plant, most, margin)
      ordinary = report_at(plant, slower)
      sheet = section(report, "Rank {rank}: ")
      if section(ordinary, "Rejected").first_where(cells => cells[0] == order) is some(rejected) {
        expect row[3..] == ["none", "-", "-", "-", "-", "-", limit, "-"] and sheet.is_empty()
        unusable.push([order, "at {slower} kg/h, {rejected[1]}"])
        continue
      }

      expect row[0] == "{rank}" and run_at == slower
      expect_as_in_ordinary(plant, row, sheet, run_at, ordinary)
      sheet_count += 1
    }

    unusable_count += unusable.size
    if not unusable.is_empty() { unusable.insert(0, ["Not usable with this margin"]) }
    expect section(report, "Not usable") == unusable
  }

  expect sheet_count > 1000 and unusable_count > 10
}

test "each limit has its short name" {
  (reason, name) = each(
    (Rejection.steam_too_cool(none), "steam supply"),
    (Rejection.beyond_tables, "steam supply"),
    (Rejection.scorches(2, none), "scorching in C"),
    (Rejection.hotter_steam_scorches, "steam and scorching"),
    (Rejection.does_not_boil(1), "B off the boil"),
    (Rejection.flashes_past_target, "flashing"),
    (Rejection.rises_use_up_difference(80.0), "rises"),
    (Rejection.unsolved, "no balance"),
  )

  expect name_limit(kicap(), capacity.limit_of(reason)) == name
}

test "each rejected order is counted under its own reason, and listed with it" {
  var kinds_seen = Set<Int>(), partly_used_up = 0
  for seed in 0..1000 {
    plant = if seed % 5 == 1 { marginal_plant_for(seed) } else { plant_for(seed) }
    report = write(plant, comparison.compare(plant, 5), is_brief: true)
    rows = section(report, "Rejected")
    all_orders = arrangements(List.filled_by(plant.vessels.size, vessel => vessel))

    var counts = List.filled(kinds.size, 0)
    for vessels in all_orders {
      :rejected(reason) = verdict.try_order(plant, order_of(vessels)) else continue
      (kind, words) = plain_reason(reason)
      counts[kind] += 1
      kinds_seen.add(kind)
      if counts.sum() <= 5 {
        expect rows[counts.sum()][0] == names_of(vessels) and rows[counts.sum()][1].contains(words)
      }
    }

    var counted = ": {all_orders.size - counts.sum()} usable"
    for kind, count in counts {
      if count > 0 { counted.add(", {count} {kinds[kind]}") }
    }

    expect report.lines()[1].ends_with("{counted}.")
    if counts.sum() > 5 {
      expect rows[6][0].starts_with("… and {counts.sum() - 5} more")
    }

    expect report.contains("Boiling point rises use up") == (counts[0] == all_orders.size)
    if counts[0] > 0 and counts.sum() < all_orders.size { partly_used_up += 1 }
  }

  expect kinds_seen.size == kinds.size and partly_used_up > 10
}

// One table is as short as the plant file allows, and the other is long.
test "no sauce temperature is printed from beyond either table" {
  is_rise_table_short = each(true, false)
  var printed_count = 0, beyond_count = 0
  for seed in 0..3000 {
    var rng = random.new(u64(seed))
    var plant = random_plant(edit rng, 2 + seed % 3)
    end = max(min(plant.steam_supply_c, plant.sauce.scorching_c), plant.condenser_c)
    edit short = if is_rise_table_short {
      plant.sauce.boiling_point_rise_c
    } else {
      plant.sauce.heat_transfer_w_m2_k
    }

    short = measured_between(short, 0.0, end)

    order = random_order(edit rng, plant.vessels.size)
    balance = balances.solve(plant, order) else panic("these plants can all be solved")
    is_beyond = balance.stages.any(stage => {
      stage.vapor_temperature + (if is_rise_table_short { 0.0 } else { stage.rise }) > end
    })

    is_printed = match verdict.try_order(plant, order) {
      :usable(_) => true
      :rejected(reason) => explain(plant, reason).contains("the sauce reaches")
    }

    expect not (is_printed and is_beyond)
    if is_printed { printed_count += 1 }
    if is_beyond { beyond_count += 1 }
  }

  expect printed_count > 500 and beyond_count > 500
}

test "the printed figures add up, to within their rounding" {
  var sheet_count = 0
  for seed in 400..800 {
    plant = plant_for(seed)
    report = write(plant, comparison.compare(plant, 24))
    for rank in 1..=report.count("kg/h of steam") {
      audit_sheet(plant, section(report, "Rank {rank}: "))
      sheet_count += 1
    }
  }

  expect sheet_count > 1000
}

// Here the rises are too much even for the thinnest and coolest sauce, which takes no solver to
// see. So it has to hold for plants that the solver can't cope with too.
test "a plant whose rises are hopeless is told so, however it's built" {
  set_time_limit(120s)
  kind = each(0..4)
  plant_count = if kind < 2 { 1000 } else { 40 }  // A search that fails takes far longer.
  for seed in 0..plant_count {
    var rng = random.new(u64(seed))
    var plant = random_plant(edit rng, 1 + seed % 4)
    least_rise = plant.sauce.boiling_point_rise_c.at(plant.feed.brix, 0.0)
    plant.steam_supply_c =
      plant.condenser_c + between(edit rng, 0.01, 0.99) * least_rise * F64(plant.vessels.size)

    huge = 10.0.pow(between(edit rng, 2.0, 308.0))
    match kind {
      1 => plant.sauce.heat_transfer_w_m2_k =
        stepped_transfer(between(edit rng, 50.0, 130.0), 200.0, 3000.0)
      2 => plant.sauce.boiling_point_rise_c = by_brix([(0.0, huge + 100.0), (100.0, huge + 100.0)])
      3 => plant.feed.rate_kg_h = huge
      else => {}
    }

    expect announces_rises(plant)
  }
}

test "used-up rises are announced for a plant that's hard to solve" {
  var plant = kicap()
  plant.feed = plants.Feed { rate_kg_h: 5000.0, brix: 20.0, temperature_c: 20.0 }
  plant.target_brix = 30.0
  plant.steam_supply_c = 48.0
  plant.vessels = vessels_of([20.0, 20.0, 20.0, 20.0])
  plant.sauce.heat_transfer_w_m2_k = stepped_transfer(95.0, 200.0, 3000.0)
  expect announces_rises(plant)
}

test "rises too large to compute with are announced" {
  var plant = kicap()
  plant.sauce.boiling_point_rise_c = by_brix([(0.0, 1e300), (100.0, 1e300)])
  expect announces_rises(plant)
  expect write(plant, comparison.compare(plant, 1))
    .contains("A → B → C  boiling point rises use up the available 75.0 °C\n")
}
