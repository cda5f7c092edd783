// What the ordinary report says of the orders that it rejects.
import json
import server/scenarios { CommandResult, run_command }
import /src/plant { Plant }
import /src/samples { barely_thickened, kicap, kicap_file, measured_between, with_column }
import /src/sauce_table { Row, SauceTable }
import ./tool { run_briefly, with_tool }

const too_soon_to_tell: Text =
  "it needs steam above the supply's 70 °C, and the tables stop too soon to tell if that would work"

const flashes: Text = "the feed's own heat boils off too much, even with no steam"

// The result for the example's vessels if no order is usable. The reasons are in the orders' turn.
fn all_rejected(counts: Str, reasons: [Text]) -> CommandResult {
  var stdout = """
    Vapor chain: steam → A → B → C → condenser
    Tried 6 orders: 0 usable, {counts}.
    No usable order was found, so there are no flows to give.

    Rejected

    """

  for at, order in ["A → B → C", "A → C → B", "B → A → C", "B → C → A", "C → A → B", "C → B → A"] {
    stdout.add("{order}  {reasons[at]}\n")
  }

  CommandResult { exit_code: 1, stdout }
}

// The example with too cool a supply, and rises that were only measured that far.
fn kicap_with_short_rises() -> Plant {
  var plant = kicap().fed_at(5350.0)
  plant.steam_supply_c = 70.0
  plant.sauce.boiling_point_rise_c = measured_between(plant.sauce.boiling_point_rise_c, 40.0, 70.0)
  plant
}

test "steam that's hotter than the tables is named, if they reach scorching" with scenarios {
  var plant = kicap()
  plant.feed.rate_kg_h = 7500.0
  plant.sauce.scorching_c = 125.0
  reasons = ["134.5", "125.7", "129.8", "130.0", "125.1", "128.3"].map(
    needed => "it needs steam at {needed} °C, above the supply's 120 °C"
  )

  with_tool(() => {
    expect run_briefly(plant) == all_rejected("6 needing hotter steam", reasons)
  })
}

// B → C → A needs about 129.95 °C, which is within this table until it's rounded up.
test "no steam temperature is named that would get the file refused" with scenarios {
  var plant = kicap()
  plant.feed.rate_kg_h = 7500.0
  plant.sauce.scorching_c = 140.0
  plant.sauce.heat_transfer_w_m2_k.temperatures_c[1] = 129.99
  with_tool(() => {
    expect run_briefly(plant).stdout
      .contains("B → C → A  it needs steam above the supply's 120 °C\n")
  })
}

test "a sauce that's hotter than the rise table reaches gets no figure" with scenarios {
  var plant = kicap()
  plant.feed.rate_kg_h = 9000.0
  plant.steam_supply_c = 170.0
  plant.sauce.boiling_point_rise_c = measured_between(plant.sauce.boiling_point_rise_c, 40.0, 100.0)
  too_hot = "gets too hot"
  reasons = [too_hot, too_hot, too_hot, "reaches 97.3 °C", too_hot, "reaches 99.5 °C"].map(
    words => "the sauce {words} in A, and scorches above 95 °C"
  )

  with_tool(() => {
    expect run_briefly(plant) == all_rejected("6 scorching the sauce", reasons)
  })
}

test "an overloaded plant is told that hotter steam would scorch the sauce" with scenarios {
  var plant = kicap()
  plant.feed.rate_kg_h = 12_000.0
  reason: Text = "it needs steam above the supply's 120 °C, which would scorch the sauce"
  with_tool(() => {
    expect run_briefly(plant) == all_rejected("6 scorching the sauce", List.filled(6, reason))
  })
}

test "if a vessel is beyond a short table, hotter steam is said to be a guess" with scenarios {
  with_tool(() => {
    expect run_briefly(kicap_with_short_rises())
      == all_rejected("6 beyond the tables", List.filled(6, too_soon_to_tell))
  })
}

test "with the table measured further, it's told if hotter steam would work" with scenarios {
  var plant = kicap_with_short_rises()
  plant.sauce.boiling_point_rise_c = with_column(plant.sauce.boiling_point_rise_c, 130.0, 1.4)
  var reasons: List<Text> =
    List.filled(6, "it needs steam above the supply's 70 °C, which would scorch the sauce")
  reasons[3] = "it needs steam at 111.4 °C, above the supply's 70 °C"
  reasons[5] = "it needs steam at 110.3 °C, above the supply's 70 °C"
  with_tool(() => {
    expect run_briefly(plant)
      == all_rejected("4 scorching the sauce, 2 needing hotter steam", reasons)
  })
}

// Every order's steam is above 70 °C, but only the first one's sauce is.
test "steam that's beyond a short table doesn't count" with scenarios {
  var plant = kicap().fed_at(1500.0)
  plant.steam_supply_c = 70.0
  plant.sauce.heat_transfer_w_m2_k = measured_between(plant.sauce.heat_transfer_w_m2_k, 40.0, 70.0)
  var reasons: List<Text> = List.filled(6, "it needs steam above the supply's 70 °C")
  reasons[0] = too_soon_to_tell
  with_tool(() => {
    expect run_briefly(plant)
      == all_rejected("5 needing hotter steam, 1 beyond the tables", reasons)
  })
}

test "a vessel off the boil is the reason, though the steam is too cool as well" with scenarios {
  var plant = barely_thickened(5.0, 19.0)
  plant.steam_supply_c = 52.0
  reasons = ["54.4", "54.5"].map(
    needed => "it needs steam at {needed} °C, above the supply's 52 °C"
  ) + ["B", "B", "C", "C"].map(vessel => "the sauce wouldn't come to the boil in {vessel}")

  with_tool(() => {
    expect run_briefly(plant)
      == all_rejected("2 needing hotter steam, 4 leaving a vessel off the boil", reasons)
  })
}

// These rises grow with temperature, and this feed rate would take the sauce far above the supply.
test "the rises aren't blamed for an overload" with scenarios {
  var plant = kicap()
  plant.feed.rate_kg_h = 12_000.0
  plant.steam_supply_c = 65.0
  plant.sauce.boiling_point_rise_c = SauceTable {
    temperatures_c: [40.0, 200.0],
    rows: [Row { brix: 10.0, values: [1.0, 4.0] }, Row { brix: 70.0, values: [9.0, 20.0] }],
  }

  plant.sauce.heat_transfer_w_m2_k.temperatures_c = [40.0, 200.0]
  reason: Text = "it needs steam above the supply's 65 °C, which would scorch the sauce"
  with_tool(() => {
    expect run_briefly(plant) == all_rejected("6 scorching the sauce", List.filled(6, reason))
    plant.feed.rate_kg_h = 300.0
    expect run_briefly(plant).stdout.contains("Tried 6 orders: 6 usable.")
  })
}

test "the rises that are printed are those at a thousandth of the feed" with scenarios {
  stdout = """
    Vapor chain: steam → A → B → C → condenser
    Tried 6 orders: 0 usable, 6 with no temperature difference left.
    Boiling point rises use up the available temperature difference of 10.0 °C, so there are no flows to give.

    Rejected
    A → B → C  boiling point rises of 11.5 °C use up the available 10.0 °C
    A → C → B  boiling point rises of 11.6 °C use up the available 10.0 °C
    B → A → C  boiling point rises of 11.6 °C use up the available 10.0 °C
    B → C → A  boiling point rises of 11.3 °C use up the available 10.0 °C
    C → A → B  boiling point rises of 11.4 °C use up the available 10.0 °C
    C → B → A  boiling point rises of 11.4 °C use up the available 10.0 °C

    """

  with_tool(() => {
    expect run_command("- --brief", input: kicap_file.replace(": 120", ": 55"))
      == CommandResult { exit_code: 1, stdout }
  })
}

test "rises that use up the difference are announced, with no flows" with scenarios {
  stdout = """
    Vapor chain: steam → A → B → C → condenser
    Tried 6 orders: 0 usable, 6 with no temperature difference left.
    Boiling point rises use up the available temperature difference of 9.0 °C, so there are no flows to give.

    Rejected
    A → B → C  boiling point rises of 11.5 °C use up the available 9.0 °C
    A → C → B  boiling point rises of 11.6 °C use up the available 9.0 °C
    … and 4 more, which a larger --top shows.

    """

  with_tool(() => {
    expect run_command("- --top 2", input: kicap_file.replace(": 120", ": 54"))
      == CommandResult { exit_code: 1, stdout }
  })
}

test "rises that use up the difference in only some orders are counted" with scenarios {
  with_tool(() => {
    run = run_command("- --top 1", input: kicap_file.replace(": 120", ": 56.5"))
    expect run.exit_code == 1
    expect run.stdout.contains("2 with no temperature difference left, 1 scorching the sauce, 3 ")
    expect run.stdout.contains("No usable order") and not run.stdout.contains("kg/h")
  })
}

test "each other rejection is explained, and small flows get more places" with scenarios {
  (from, to, line) = each(
    (`"temperature_c": 30`, `"temperature_c": 96`, "is fed at 96 °C, and scorches above 95 °C"),
    (": 120", ": 107", "B → C → A  it needs steam at 108.0 °C, above the supply's 107 °C"),
    ("5000", "50000", "A → B → C  it needs steam above the supply's 120 °C, which would scorch"),
    (": 60", ": 18.1", "C → B → A  the sauce wouldn't come to the boil in C"),
    ("5000", "1e308", "A → B → C  the solver found no balance"),
    ("5000", "5", " 5.000 "),
  )

  with_tool(() => {
    expect run_command("-", input: kicap_file.replace(from, to)).stdout.contains(line)
  })
}

test "a feed that flashes past the target is explained" with scenarios {
  var plant = barely_thickened(90.0, 18.5)
  plant.vessels.truncate(1)
  stdout = """
    Vapor chain: steam → A → condenser
    Tried 1 order: 0 usable, 1 flashing past the target.
    No usable order was found, so there are no flows to give.

    Rejected
    A  the feed's own heat boils off too much, even with no steam

    """

  with_tool(() => {
    expect run_command("-", input: json.encode(plant)) == CommandResult { exit_code: 1, stdout }
  })
}

test "flashing is the reason, though a vessel is off the boil as well" with scenarios {
  with_tool(() => {
    expect run_briefly(barely_thickened(95.0, 19.0))
      == all_rejected("6 flashing past the target", List.filled(6, flashes))
  })
}

test "with a hot feed, an order that needs some steam is still off the boil" with scenarios {
  reasons = List.filled(4, flashes)
    + ["A", "B"].map(vessel => "the sauce wouldn't come to the boil in {vessel}")

  with_tool(() => {
    expect run_briefly(barely_thickened(80.0, 19.0))
      == all_rejected("2 leaving a vessel off the boil, 4 flashing past the target", reasons)
  })
}

test "orders of one plant can each have their own reason" with scenarios {
  stdout = """
    Vapor chain: steam → A → B → C → condenser
    Tried 6 orders: 0 usable, 2 with no temperature difference left, 1 scorching the sauce, 3 needing hotter steam.
    No usable order was found, so there are no flows to give.

    Rejected
    A → B → C  it needs steam above the supply's 56.5 °C, which would scorch the sauce
    A → C → B  boiling point rises of 11.6 °C use up the available 11.5 °C
    B → A → C  boiling point rises of 11.6 °C use up the available 11.5 °C
    B → C → A  it needs steam at 108.0 °C, above the supply's 56.5 °C
    C → A → B  it needs steam at 104.9 °C, above the supply's 56.5 °C
    C → B → A  it needs steam at 107.0 °C, above the supply's 56.5 °C

    """

  with_tool(() => {
    expect run_command("-", input: kicap_file.replace(": 120", ": 56.5"))
      == CommandResult { exit_code: 1, stdout }
  })
}
