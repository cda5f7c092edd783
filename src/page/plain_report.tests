// A slow, plain model of what the report should say. It uses nothing from the modules that rank the
// orders, take off a margin or write the report.
import /src/balance { Balance }
import /src/plant { Plant }
import /src/samples { order_of }
import /src/verdict { Rejection }
import /src/water

// Every order of some vessels, in dictionary order. This doesn't use `Order.advance`.
pub fn arrangements(vessels: [Int]) -> List<List<Int>> {
  if vessels.is_empty() { return [[]] }

  var found = List<List<Int>>()
  for first in vessels {
    for rest in arrangements(vessels.filter(vessel => vessel != first)) {
      found.push([first] + rest)
    }
  }

  found
}

pub fn plain_ranking(plant: Plant) -> List<(List<Int>, Balance)> {
  var usable = List<(List<Int>, Balance)>()
  for vessels in arrangements(List.filled_by(plant.vessels.size, vessel => vessel)) {
    if verdict.try_order(plant, order_of(vessels)) is :usable(balance) {
      usable.push((vessels, balance))
    }
  }

  usable.sorted_by(entry => entry.1.steam)
}

pub fn names_of(vessels: [Int]) -> Text { vessels.map(vessel => "V{vessel + 1}").join(" → ") }

// An order's row in the ranking, and the cells of its sheet.
pub fn plain_entry(
  plant: Plant,
  rank: Int,
  vessels: [Int],
  balance: Balance,
) -> (List<Text>, List<List<Text>>) {
  places = if plant.feed.rate_kg_h < 100.0 { 3 } else { 1 }
  stages = balance.stages
  condensing = [balance.steam_temperature] + stages.map(stage => stage.vapor_temperature)
  boiling = stages.map(stage => stage.vapor_temperature + stage.rise)
  pressures = stages.map(stage => water.boiling_pressure(stage.vapor_temperature))
  steam = balance.steam.to_fixed(places)

  var sheet: List<List<Text>> = [
    ["Rank {rank}: {names_of(vessels)}, with {steam} kg/h of steam"],
    ["Vessel", "Heated at", "Sauce at", "Pressure", "Rise", "In", "Vapor", "Out", "Out", "Duty"],
    ["°C", "°C", "kPa abs", "°C", "kg/h", "kg/h", "kg/h", "°Brix", "kW"],
  ]

  for vessel in vessels {
    stage = stages[vessel]
    conditions = [condensing[vessel], boiling[vessel], pressures[vessel], stage.rise]
    flows = [stage.inflow, stage.vapor, stage.inflow - stage.vapor]
    sheet.push(
      [names_of([vessel])]
        + conditions.map(figure => figure.to_fixed(1))
        + flows.map(figure => figure.to_fixed(places))
        + [stage.brix.to_fixed(1), stage.duty.to_fixed(places)]
    )
  }

  // Pressure falls along the vapor chain, so just the moves back toward the steam need a pump.
  var moves = List<Text>()
  for step in 1..vessels.size {
    (from, to) = (vessels[step - 1], vessels[step])
    if to < from {
      lift = (pressures[to] - pressures[from]).to_fixed(1)
      moves.push(names_of([from, to]))
      sheet.push(["Extra pump: {names_of([from, to])}, against {lift} kPa"])
    }
  }

  hottest = (boiling + [F64(plant.feed.temperature_c)]).max() else panic("there's a feed")
  row: List<Text> = [
    "{rank}",
    names_of(vessels),
    steam,
    balance.steam_temperature.to_fixed(1),
    (stages.sum(stage => stage.vapor) / balance.steam).to_fixed(2),
    hottest.to_fixed(1),
    if moves.is_empty() { "none" } else { moves.join(", ") },
  ]

  (row, sheet)
}

// This takes the margin off the printed most feed, as the sauce maker did by hand.
pub fn plain_rate_to_run_at(plant: Plant, most: Str, margin: Int) -> Text {
  digits = most.replace(".", "").to_int() else panic("{most} isn't a number")
  steps = max((digits / 10 * 100 - digits / 10 * margin) / 100, 1)
  if plant.feed.rate_kg_h < 100.0 {
    "{steps / 100}.{(steps % 100).zero_pad(2)}0"
  } else {
    "{steps}.0"
  }
}

// The summary's words for each kind of rejection, in the order that it lists them.
pub const kinds: List<Text> = [
  "with no temperature difference left",
  "scorching the sauce",
  "needing hotter steam",
  "leaving a vessel off the boil",
  "flashing past the target",
]

// A rejection's place in `kinds`, and something that its line has to say.
pub fn plain_reason(reason: Rejection) -> (Int, Text) {
  match reason {
    :rises_use_up_difference(some(total)) => (0, "rises of {total.to_fixed(1)} °C use up")
    :feed_scorches => (1, "is fed at")
    :scorches(vessel, some(_)) => (1, "°C in {names_of([vessel])}, and scorches")
    :scorches(vessel, none) => (1, "too hot in {names_of([vessel])}, and scorches")
    :hotter_steam_scorches => (1, "which would scorch the sauce")
    :steam_too_cool(some(_)) => (2, "needs steam at")
    :steam_too_cool(none) => (2, "needs steam above")
    :does_not_boil(vessel) => (3, "to the boil in {names_of([vessel])}")
    :flashes_past_target => (4, "boils off too much")
    :beyond_tables => panic("these plants have no short table")
    :unsolved | :rises_use_up_difference(none) => panic("these plants can all be solved")
  }
}

// Words that the ordinary report's reason has to have, for each kind of limit in these plants.
pub fn reason_for(limit: Str) -> Text {
  if limit.strip_prefix("scorching in ") is some(vessel) { return " in {vessel}, and scorches" }
  if limit.strip_suffix(" off the boil") is some(vessel) { return "to the boil in {vessel}" }
  match limit {
    "steam supply" => "it needs steam a"
    "steam and scorching" => "which would scorch the sauce"
    else => panic("none of these plants is limited by {limit}")
  }
}
