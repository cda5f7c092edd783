// These tests run the real main on a simulated machine.
import json
import server/scenarios { CommandResult, run_command }
import ./samples { barely_thickened, kicap, kicap_file, measured_between, with_column }
import ./sauce_table { Row, SauceTable }

const kicap_report: Str = embed "../examples/kicap.txt"

fn with_tool(scene: fn()) {
  scenarios.run(main, autostart: false, files: [("kicap.json", kicap_file)], scene)
}

fn refused(message: Str) -> CommandResult {
  CommandResult { exit_code: 2, stderr: "evaporate: {message}\n" }
}

fn run_briefly(plant: plants.Plant) -> CommandResult {
  run_command("- --brief", input: json.encode(plant))
}

// The result for the example's vessels if no order is usable. The reasons are in the orders' turn.
fn all_rejected(counts: Str, reasons: [Text]) -> CommandResult {
  var stdout = """
    Vapor chain: steam → A → B → C → condenser
    Tried 6 orders: 0 usable, {counts}.
    No usable order was found, so there are no flows to give.

    Rejected

    """

  for at, order in ["A → B → C", "A → C → B", "B → A → C", "B → C → A", "C → A → B", "C → B → A"] {
    stdout.add("{order}  {reasons[at]}\n")
  }

  CommandResult { exit_code: 1, stdout }
}

test "the example is reported on, from a file or standard input" with scenarios {
  with_tool(() => {
    expect run_command("kicap.json") == CommandResult { stdout: kicap_report }
    expect run_command("-", input: kicap_file) == CommandResult { stdout: kicap_report }
  })
}

test "a brief report stops before the balances" with scenarios {
  (stdout, _) = kicap_report.cut_text("\nRank 1: ")
  with_tool(() => {
    expect run_command("kicap.json --brief") == CommandResult { stdout }
  })
}

test "boiler steam gives the same report, though it's hotter than the tables reach" with scenarios {
  with_tool(() => {
    expect run_command("-", input: kicap_file.replace(": 120", ": 170"))
      == CommandResult { stdout: kicap_report }
  })
}

test "a table that ends below both the supply and scorching is refused" with scenarios {
  var plant = kicap()
  plant.steam_supply_c = 170.0
  plant.sauce.scorching_c = 140.0
  with_tool(() => {
    expect run_briefly(plant) == refused("heat_transfer_w_m2_k must cover 45 to 140 °C")
  })
}

test "steam that's hotter than the tables is named, if they reach scorching" with scenarios {
  var plant = kicap()
  plant.feed.rate_kg_h = 7500.0
  plant.sauce.scorching_c = 125.0
  reasons = ["134.5", "125.7", "129.8", "130.0", "125.1", "128.3"].map(
    needed => "it needs steam at {needed} °C, above the supply's 120 °C"
  )

  with_tool(() => {
    expect run_briefly(plant) == all_rejected("6 needing hotter steam", reasons)
  })
}

// B → C → A needs about 129.95 °C, which is within this table until it's rounded up.
test "no steam temperature is named that would get the file refused" with scenarios {
  var plant = kicap()
  plant.feed.rate_kg_h = 7500.0
  plant.sauce.scorching_c = 140.0
  plant.sauce.heat_transfer_w_m2_k.temperatures_c[1] = 129.99
  with_tool(() => {
    expect run_briefly(plant).stdout
      .contains("B → C → A  it needs steam above the supply's 120 °C\n")
  })
}

test "a sauce that's hotter than the rise table reaches gets no figure" with scenarios {
  var plant = kicap()
  plant.feed.rate_kg_h = 9000.0
  plant.steam_supply_c = 170.0
  plant.sauce.boiling_point_rise_c = measured_between(plant.sauce.boiling_point_rise_c, 40.0, 100.0)
  too_hot = "gets too hot"
  reasons = [too_hot, too_hot, too_hot, "reaches 97.3 °C", too_hot, "reaches 99.5 °C"].map(
    words => "the sauce {words} in A, and scorches above 95 °C"
  )

  with_tool(() => {
    expect run_briefly(plant) == all_rejected("6 scorching the sauce", reasons)
  })
}

test "an overloaded plant is told that hotter steam would scorch the sauce" with scenarios {
  var plant = kicap()
  plant.feed.rate_kg_h = 12_000.0
  reason: Text = "it needs steam above the supply's 120 °C, which would scorch the sauce"
  with_tool(() => {
    expect run_briefly(plant) == all_rejected("6 scorching the sauce", List.filled(6, reason))
  })
}

// The example with too cool a supply, and rises that were only measured that far.
fn kicap_with_short_rises() -> plants.Plant {
  var plant = kicap().fed_at(5350.0)
  plant.steam_supply_c = 70.0
  plant.sauce.boiling_point_rise_c = measured_between(plant.sauce.boiling_point_rise_c, 40.0, 70.0)
  plant
}

const too_soon_to_tell: Text =
  "it needs steam above the supply's 70 °C, and the tables stop too soon to tell if that would work"

test "if a vessel is beyond a short table, hotter steam is said to be a guess" with scenarios {
  with_tool(() => {
    expect run_briefly(kicap_with_short_rises())
      == all_rejected("6 beyond the tables", List.filled(6, too_soon_to_tell))
  })
}

test "with the table measured further, it's told if hotter steam would work" with scenarios {
  var plant = kicap_with_short_rises()
  plant.sauce.boiling_point_rise_c = with_column(plant.sauce.boiling_point_rise_c, 130.0, 1.4)
  var reasons: List<Text> =
    List.filled(6, "it needs steam above the supply's 70 °C, which would scorch the sauce")
  reasons[3] = "it needs steam at 111.4 °C, above the supply's 70 °C"
  reasons[5] = "it needs steam at 110.3 °C, above the supply's 70 °C"
  with_tool(() => {
    expect run_briefly(plant)
      == all_rejected("4 scorching the sauce, 2 needing hotter steam", reasons)
  })
}

// Every order's steam is above 70 °C, but only the first one's sauce is.
test "steam that's beyond a short table doesn't count" with scenarios {
  var plant = kicap().fed_at(1500.0)
  plant.steam_supply_c = 70.0
  plant.sauce.heat_transfer_w_m2_k = measured_between(plant.sauce.heat_transfer_w_m2_k, 40.0, 70.0)
  var reasons: List<Text> = List.filled(6, "it needs steam above the supply's 70 °C")
  reasons[0] = too_soon_to_tell
  with_tool(() => {
    expect run_briefly(plant)
      == all_rejected("5 needing hotter steam, 1 beyond the tables", reasons)
  })
}

test "a vessel off the boil is the reason, though the steam is too cool as well" with scenarios {
  var plant = barely_thickened(5.0, 19.0)
  plant.steam_supply_c = 52.0
  reasons = ["54.4", "54.5"].map(
    needed => "it needs steam at {needed} °C, above the supply's 52 °C"
  ) + ["B", "B", "C", "C"].map(vessel => "the sauce wouldn't come to the boil in {vessel}")

  with_tool(() => {
    expect run_briefly(plant)
      == all_rejected("2 needing hotter steam, 4 leaving a vessel off the boil", reasons)
  })
}

// These rises grow with temperature, and this feed rate would take the sauce far above the supply.
test "the rises aren't blamed for an overload" with scenarios {
  var plant = kicap()
  plant.feed.rate_kg_h = 12_000.0
  plant.steam_supply_c = 65.0
  plant.sauce.boiling_point_rise_c = SauceTable {
    temperatures_c: [40.0, 200.0],
    rows: [Row { brix: 10.0, values: [1.0, 4.0] }, Row { brix: 70.0, values: [9.0, 20.0] }],
  }

  plant.sauce.heat_transfer_w_m2_k.temperatures_c = [40.0, 200.0]
  reason: Text = "it needs steam above the supply's 65 °C, which would scorch the sauce"
  with_tool(() => {
    expect run_briefly(plant) == all_rejected("6 scorching the sauce", List.filled(6, reason))
    plant.feed.rate_kg_h = 300.0
    expect run_briefly(plant).stdout.contains("Tried 6 orders: 6 usable.")
  })
}

test "the rises that are printed are those at a thousandth of the feed" with scenarios {
  stdout = """
    Vapor chain: steam → A → B → C → condenser
    Tried 6 orders: 0 usable, 6 with no temperature difference left.
    Boiling point rises use up the available temperature difference of 10.0 °C, so there are no flows to give.

    Rejected
    A → B → C  boiling point rises of 11.5 °C use up the available 10.0 °C
    A → C → B  boiling point rises of 11.6 °C use up the available 10.0 °C
    B → A → C  boiling point rises of 11.6 °C use up the available 10.0 °C
    B → C → A  boiling point rises of 11.3 °C use up the available 10.0 °C
    C → A → B  boiling point rises of 11.4 °C use up the available 10.0 °C
    C → B → A  boiling point rises of 11.4 °C use up the available 10.0 °C

    """

  with_tool(() => {
    expect run_command("- --brief", input: kicap_file.replace(": 120", ": 55"))
      == CommandResult { exit_code: 1, stdout }
  })
}

test "rises that use up the difference are announced, with no flows" with scenarios {
  stdout = """
    Vapor chain: steam → A → B → C → condenser
    Tried 6 orders: 0 usable, 6 with no temperature difference left.
    Boiling point rises use up the available temperature difference of 9.0 °C, so there are no flows to give.

    Rejected
    A → B → C  boiling point rises of 11.5 °C use up the available 9.0 °C
    A → C → B  boiling point rises of 11.6 °C use up the available 9.0 °C
    … and 4 more, which a larger --top shows.

    """

  with_tool(() => {
    expect run_command("- --top 2", input: kicap_file.replace(": 120", ": 54"))
      == CommandResult { exit_code: 1, stdout }
  })
}

test "rises that use up the difference in only some orders are counted" with scenarios {
  with_tool(() => {
    run = run_command("- --top 1", input: kicap_file.replace(": 120", ": 56.5"))
    expect run.exit_code == 1
    expect run.stdout.contains("2 with no temperature difference left, 1 scorching the sauce, 3 ")
    expect run.stdout.contains("No usable order") and not run.stdout.contains("kg/h")
  })
}

test "each other rejection is explained, and small flows get more places" with scenarios {
  (from, to, line) = each(
    (`"temperature_c": 30`, `"temperature_c": 96`, "is fed at 96 °C, and scorches above 95 °C"),
    (": 120", ": 107", "B → C → A  it needs steam at 108.0 °C, above the supply's 107 °C"),
    ("5000", "50000", "A → B → C  it needs steam above the supply's 120 °C, which would scorch"),
    (": 60", ": 18.1", "C → B → A  the sauce wouldn't come to the boil in C"),
    ("5000", "1e308", "A → B → C  the solver found no balance"),
    ("5000", "5", " 5.000 "),
  )

  with_tool(() => {
    expect run_command("-", input: kicap_file.replace(from, to)).stdout.contains(line)
  })
}

test "a feed that flashes past the target is explained" with scenarios {
  var plant = barely_thickened(90.0, 18.5)
  plant.vessels.truncate(1)
  stdout = """
    Vapor chain: steam → A → condenser
    Tried 1 order: 0 usable, 1 flashing past the target.
    No usable order was found, so there are no flows to give.

    Rejected
    A  the feed's own heat boils off too much, even with no steam

    """

  with_tool(() => {
    expect run_command("-", input: json.encode(plant)) == CommandResult { exit_code: 1, stdout }
  })
}

const flashes: Text = "the feed's own heat boils off too much, even with no steam"

test "flashing is the reason, though a vessel is off the boil as well" with scenarios {
  with_tool(() => {
    expect run_briefly(barely_thickened(95.0, 19.0))
      == all_rejected("6 flashing past the target", List.filled(6, flashes))
  })
}

test "with a hot feed, an order that needs some steam is still off the boil" with scenarios {
  reasons = List.filled(4, flashes)
    + ["A", "B"].map(vessel => "the sauce wouldn't come to the boil in {vessel}")

  with_tool(() => {
    expect run_briefly(barely_thickened(80.0, 19.0))
      == all_rejected("2 leaving a vessel off the boil, 4 flashing past the target", reasons)
  })
}

test "bad input is explained" with scenarios {
  with_tool(() => {
    expect run_command("x") == refused(`"x": no such file or folder`)
    expect run_command("-", input: kicap_file.replace("5000", "-5"))
      == refused(`"feed.rate_kg_h": must be above 0`)
    expect run_command("kicap.json --top 0").exit_code == 2
    expect run_command("").exit_code == 2
  })
}

test "a damaged file is refused or reported on" (position: u16, new_byte: u8?) {
  var source = copy kicap_file.bytes
  at = Int(position) % source.size
  if new_byte is some(byte) { source[at] = byte } else { source.truncate(at) }
  plant = plants.parse(source) catch e {
    expect not e.message.is_blank()
    return
  }

  expect report.write(plant, comparison.compare(plant, 24)).starts_with("Vapor chain")

  rates.check_start(plant) catch _ { return }
  expect report.write(plant, comparison.compare(plant, 24, :most_feed)).starts_with("Vapor chain")
}

fn run_capacity(plant: plants.Plant, flags: Str) -> CommandResult {
  run_command("- --capacity {flags}", input: json.encode(plant))
}

test "--capacity gives each order's most feed, and what limits it" with scenarios {
  stdout = """
    Vapor chain: steam → A → B → C → condenser
    Tried 6 orders: 6 usable at some feed rate.

    Ranked by most feed
    Rank  Sauce order  Most feed  Product   Steam  Steam at  Economy  Hottest sauce  Limited by      Extra pumps
                            kg/h     kg/h    kg/h        °C    kg/kg             °C
       1  C → B → A       6510.0   1953.0  1894.2     120.0     2.41           88.4  steam supply    C → B, B → A
       2  B → C → A       6342.0   1902.6  1982.6     120.0     2.24           86.2  steam supply    C → A
       3  C → A → B       5369.0   1610.7  1599.5     108.0     2.35           95.0  scorching in A  C → A
       4  A → C → B       5307.0   1592.1  1823.2     107.9     2.04           95.0  scorching in A  C → B
       5  B → A → C       4914.0   1474.2  1495.1     107.6     2.30           95.0  scorching in A  B → A
       6  A → B → C       4457.0   1337.1  1480.7     105.5     2.11           95.0  scorching in A  none

    """

  with_tool(() => {
    expect run_command("kicap.json --capacity --brief") == CommandResult { stdout }
  })
}

test "each sheet is at its order's most feed" with scenarios {
  var plant = kicap().fed_at(9000.0)
  plant.target_brix = 62.0
  stdout = """
    Vapor chain: steam → A → B → C → condenser
    Tried 6 orders: 6 usable at some feed rate.

    Ranked by most feed
    Rank  Sauce order  Most feed  Product   Steam  Steam at  Economy  Hottest sauce  Limited by    Extra pumps
                            kg/h     kg/h    kg/h        °C    kg/kg             °C
       1  C → B → A       6114.0   1775.0  1793.0     120.0     2.42           87.6  steam supply  C → B, B → A
       2  B → C → A       5943.0   1725.4  1868.9     120.0     2.26           85.5  steam supply  C → A
    … and 4 more, which a larger --top shows.

    Rank 1: C → B → A, fed 6114.0 kg/h, with 1793.0 kg/h of steam
    Vessel  Heated at  Sauce at  Pressure  Rise      In   Vapor     Out    Out    Duty
                   °C        °C   kPa abs    °C    kg/h    kg/h    kg/h  °Brix      kW
    C            63.0      46.6       9.6   1.6  6114.0  1272.7  4841.3   22.7   951.3
    B            80.0      65.5      22.9   2.5  4841.3  1454.2  3387.1   32.5  1040.0
    A           120.0      87.6      47.4   7.6  3387.1  1612.0  1775.0   62.0  1096.9
    Extra pump: C → B, against 13.3 kPa
    Extra pump: B → A, against 24.5 kPa

    Rank 2: B → C → A, fed 5943.0 kg/h, with 1868.9 kg/h of steam
    Vessel  Heated at  Sauce at  Pressure  Rise      In   Vapor     Out    Out    Duty
                   °C        °C   kPa abs    °C    kg/h    kg/h    kg/h  °Brix      kW
    B            77.9      65.6      24.0   1.6  5943.0  1251.8  4691.2   22.8  1036.7
    C            64.0      47.5       9.6   2.5  4691.2  1362.6  3328.6   32.1   817.4
    A           120.0      85.5      43.6   7.6  3328.6  1603.2  1725.4   62.0  1143.3
    Extra pump: C → A, against 34.0 kPa

    """

  with_tool(() => {
    expect run_capacity(plant, "--top 2") == CommandResult { stdout }
  })
}

test "with boiler steam, scorching limits every order" with scenarios {
  var plant = kicap()
  plant.steam_supply_c = 170.0
  stdout = """
    Vapor chain: steam → A → B → C → condenser
    Tried 6 orders: 6 usable at some feed rate.

    Ranked by most feed
    Rank  Sauce order  Most feed  Product   Steam  Steam at  Economy  Hottest sauce  Limited by      Extra pumps
                            kg/h     kg/h    kg/h        °C    kg/kg             °C
       1  B → C → A       8450.0   2535.0  2793.3     137.8     2.12           95.0  scorching in A  C → A
       2  C → B → A       7979.0   2393.7  2399.3     132.1     2.33           95.0  scorching in A  C → B, B → A
       3  C → A → B       5369.0   1610.7  1599.5     108.0     2.35           95.0  scorching in A  C → A
       4  A → C → B       5307.0   1592.1  1823.2     107.9     2.04           95.0  scorching in A  C → B
       5  B → A → C       4914.0   1474.2  1495.1     107.6     2.30           95.0  scorching in A  B → A
       6  A → B → C       4457.0   1337.1  1480.7     105.5     2.11           95.0  scorching in A  none

    """

  with_tool(() => {
    expect run_capacity(plant, "--brief") == CommandResult { stdout }
  })
}

test "an order that's off the boil at the file's rate may run faster" with scenarios {
  plant = barely_thickened(10.0, 20.0)
  stdout = """
    Vapor chain: steam → A → B → C → condenser
    Tried 6 orders: 5 usable at some feed rate, 1 leaving a vessel off the boil.

    Ranked by most feed
    Rank  Sauce order  Most feed  Product   Steam  Steam at  Economy  Hottest sauce  Limited by      Extra pumps
                            kg/h     kg/h    kg/h        °C    kg/kg             °C
       1  A → B → C      52804.0  47523.6  6511.0     120.0     0.81           71.8  steam supply    none
       2  B → A → C      49276.0  44348.4  5258.5     112.5     0.94           73.1  B off the boil  B → A
       3  A → C → B      49101.0  44190.9  6669.3     120.0     0.74           69.9  steam supply    C → B
       4  B → C → A      43132.0  38818.8  5721.2     120.0     0.75           78.3  steam supply    C → A
       5  C → A → B      42892.0  38602.8  4780.3     120.0     0.90           87.3  steam supply    C → A

    Rejected at every rate tried, with the reasons at 5000.0 kg/h
    C → B → A  the sauce wouldn't come to the boil in C

    """

  with_tool(() => {
    expect run_capacity(plant, "--brief") == CommandResult { stdout }
  })
}

// A → B → C flashes at 160,000 kg/h, and scorches long before 320,000.
test "an order that only runs between two trial rates is ranked" with scenarios {
  stdout = """
    Vapor chain: steam → A → B → C → condenser
    Tried 6 orders: 5 usable at some feed rate, 1 flashing past the target.

    Ranked by most feed
    Rank  Sauce order  Most feed   Product   Steam  Steam at  Economy  Hottest sauce  Limited by      Extra pumps
                            kg/h      kg/h    kg/h        °C    kg/kg             °C
       1  B → A → C     335235.0  301711.5  3866.6     120.0     8.67           95.0  steam supply    B → A
       2  A → B → C     229129.0  206216.1   999.9     101.7    22.92           95.0  scorching in A  none
       3  A → C → B     227126.0  204413.4  4048.2     120.0     5.61           95.0  steam supply    C → B
       4  C → A → B     160614.0  144552.6  6509.6     120.0     2.47           95.0  steam supply    C → A
       5  C → B → A     141092.0  126982.8  6311.0     120.0     2.24           95.0  steam supply    C → B, B → A

    Rejected at every rate tried, with the reasons at 5000.0 kg/h
    B → C → A  the feed's own heat boils off too much, even with no steam

    """

  with_tool(() => {
    expect run_capacity(barely_thickened(95.0, 20.0), "--brief") == CommandResult { stdout }
  })
}

// C → A → B is off the boil at 24,000 kg/h, and needs hotter steam at 48,000.
test "an order that comes to the boil between two trial rates is ranked" with scenarios {
  stdout = """
    Vapor chain: steam → A → B → C → condenser
    Tried 6 orders: 5 usable at some feed rate, 1 leaving a vessel off the boil.

    Ranked by most feed
    Rank  Sauce order  Most feed  Product   Steam  Steam at  Economy  Hottest sauce  Limited by      Extra pumps
                            kg/h     kg/h    kg/h        °C    kg/kg             °C
       1  A → B → C      52804.0  47523.6  6511.0     120.0     0.81           71.8  steam supply    none
       2  B → A → C      49276.0  44348.4  5258.5     112.5     0.94           73.1  B off the boil  B → A
       3  A → C → B      49101.0  44190.9  6669.3     120.0     0.74           69.9  steam supply    C → B
       4  B → C → A      43132.0  38818.8  5721.2     120.0     0.75           78.3  steam supply    C → A
       5  C → A → B      42892.0  38602.8  4780.3     120.0     0.90           87.3  steam supply    C → A

    Rejected at every rate tried, with the reasons at 3000.0 kg/h
    C → B → A  the sauce wouldn't come to the boil in C

    """

  with_tool(() => {
    expect run_capacity(barely_thickened(10.0, 20.0).fed_at(3000.0), "--brief")
      == CommandResult { stdout }
  })
}

test "a bench-sized plant's most feed is in hundredths" with scenarios {
  var plant = kicap().fed_at(50.0)
  plant.vessels[0].area_m2 = 0.4
  plant.vessels[1].area_m2 = 0.45
  plant.vessels[2].area_m2 = 0.35
  stdout = """
    Vapor chain: steam → A → B → C → condenser
    Tried 6 orders: 6 usable at some feed rate.

    Ranked by most feed
    Rank  Sauce order  Most feed  Product   Steam  Steam at  Economy  Hottest sauce  Limited by      Extra pumps
                            kg/h     kg/h    kg/h        °C    kg/kg             °C
       1  C → B → A       65.100   19.530  18.942     120.0     2.41           88.4  steam supply    C → B, B → A
       2  B → C → A       63.420   19.026  19.826     120.0     2.24           86.2  steam supply    C → A
       3  C → A → B       53.690   16.107  15.995     108.0     2.35           95.0  scorching in A  C → A
       4  A → C → B       53.070   15.921  18.232     107.9     2.04           95.0  scorching in A  C → B
       5  B → A → C       49.140   14.742  14.951     107.6     2.30           95.0  scorching in A  B → A
       6  A → B → C       44.570   13.371  14.807     105.5     2.11           95.0  scorching in A  none

    """

  with_tool(() => {
    expect run_capacity(plant, "--brief") == CommandResult { stdout }
  })
}

test "orders that run at the highest trial rate are ranked by steam" with scenarios {
  plant = kicap().fed_at(1.1)
  stdout = """
    Vapor chain: steam → A → B → C → condenser
    Tried 6 orders: 6 usable at some feed rate.

    Ranked by most feed
    Rank  Sauce order  Most feed  Product    Steam  Steam at  Economy  Hottest sauce  Limited by     Extra pumps
                            kg/h     kg/h     kg/h        °C    kg/kg             °C
       1  C → B → A     1126.400  337.920  288.489      69.1     2.73           62.3  end of search  C → B, B → A
       2  C → A → B     1126.400  337.920  295.125      68.6     2.67           65.6  end of search  C → A
       3  B → C → A     1126.400  337.920  302.604      69.2     2.61           62.1  end of search  C → A
       4  B → A → C     1126.400  337.920  305.155      69.6     2.58           66.4  end of search  B → A
       5  A → B → C     1126.400  337.920  324.878      69.8     2.43           67.0  end of search  none
       6  A → C → B     1126.400  337.920  327.614      68.8     2.41           65.9  end of search  C → B

    """

  with_tool(() => {
    expect run_capacity(plant, "--brief") == CommandResult { stdout }
  })
}

test "orders that run at no trial rate have the reasons at the starting rate" with scenarios {
  var plant = kicap().fed_at(4999.5)
  plant.steam_supply_c = 55.0
  stdout = """
    Vapor chain: steam → A → B → C → condenser
    Tried 6 orders: 0 usable at some feed rate, 6 with no temperature difference left.
    Boiling point rises use up the available temperature difference of 10.0 °C, so there are no flows to give.

    Rejected at every rate tried, with the reasons at 5000.0 kg/h
    A → B → C  boiling point rises of 11.5 °C use up the available 10.0 °C
    A → C → B  boiling point rises of 11.6 °C use up the available 10.0 °C
    … and 4 more, which a larger --top shows.

    """

  with_tool(() => {
    expect run_capacity(plant, "--brief --top 2") == CommandResult { exit_code: 1, stdout }
  })
}

test "a rate above 10,000,000 kg/h is refused, but only with --capacity" with scenarios {
  plant = kicap().fed_at(each(10_000_001.0, 10_000_000.5, 1e308))
  with_tool(() => {
    expect run_capacity(plant, "--brief")
      == refused(`"feed.rate_kg_h": must be at most 10,000,000 with --capacity`)
    expect run_briefly(plant).exit_code == 1
  })
}

test "a most feed may be above 10,000,000 kg/h" with scenarios {
  var plant = kicap().fed_at(10_000_000.0)
  for edit vessel in plant.vessels { vessel.area_m2 *= 1e7 }
  with_tool(() => {
    expect run_capacity(plant, "--brief").stdout.count(" 10240000000.0 ") == 6
  })
}

test "a scorching feed has no most feed" with scenarios {
  var plant = kicap()
  plant.feed.temperature_c = 96.0
  stdout = """
    Vapor chain: steam → A → B → C → condenser
    Tried 6 orders: 0 usable at some feed rate, 6 scorching the sauce.
    No usable order was found, so there are no flows to give.

    Rejected at every rate tried, with the reasons at 5000.0 kg/h
    A → B → C  the sauce is fed at 96 °C, and scorches above 95 °C
    … and 5 more, which a larger --top shows.

    """

  with_tool(() => {
    expect run_capacity(plant, "--top 1") == CommandResult { exit_code: 1, stdout }
  })
}

test "--margin gives each order's rate to run at, and its figures there" with scenarios {
  stdout = """
    Vapor chain: steam → A → B → C → condenser
    Tried 6 orders: 6 usable at some feed rate.

    Ranked by most feed, with a margin of 10%
    Rank  Sauce order  Most feed  Run at  Product   Steam  Steam at  Economy  Hottest sauce  Limited by      Extra pumps
                            kg/h    kg/h     kg/h    kg/h        °C    kg/kg             °C
       1  C → B → A       6510.0  5859.0   1757.7  1679.8     114.4     2.44           85.4  steam supply    C → B, B → A
       2  B → C → A       6342.0  5707.0   1712.1  1753.5     114.4     2.28           83.5  steam supply    C → A
       3  C → A → B       5369.0  4832.0   1449.6  1418.3     103.5     2.38           91.6  scorching in A  C → A
       4  A → C → B       5307.0  4776.0   1432.8  1610.4     103.3     2.08           91.7  scorching in A  C → B
       5  B → A → C       4914.0  4422.0   1326.6  1326.9     103.0     2.33           91.6  scorching in A  B → A
       6  A → B → C       4457.0  4011.0   1203.3  1309.2     100.9     2.14           91.5  scorching in A  none

    """

  with_tool(() => {
    expect run_command("kicap.json --capacity --margin 10 --brief") == CommandResult { stdout }
  })
}

test "with a margin, each sheet is at its order's rate to run at" with scenarios {
  var plant = kicap()
  plant.target_brix = 62.0
  stdout = """
    Vapor chain: steam → A → B → C → condenser
    Tried 6 orders: 6 usable at some feed rate.

    Ranked by most feed, with a margin of 15%
    Rank  Sauce order  Most feed  Run at  Product   Steam  Steam at  Economy  Hottest sauce  Limited by    Extra pumps
                            kg/h    kg/h     kg/h    kg/h        °C    kg/kg             °C
       1  C → B → A       6114.0  5196.0   1508.5  1491.6     111.7     2.47           83.3  steam supply  C → B, B → A
       2  B → C → A       5943.0  5051.0   1466.4  1549.1     111.6     2.31           81.6  steam supply  C → A
    … and 4 more, which a larger --top shows.

    Rank 1: C → B → A, fed 5196.0 kg/h, with 1491.6 kg/h of steam
    Vessel  Heated at  Sauce at  Pressure  Rise      In   Vapor     Out    Out   Duty
                   °C        °C   kPa abs    °C    kg/h    kg/h    kg/h  °Brix     kW
    C            60.7      46.6       9.6   1.6  5196.0  1089.8  4106.2   22.8  813.9
    B            75.7      63.2      20.6   2.5  4106.2  1241.1  2865.1   32.6  879.3
    A           111.7      83.3      39.7   7.6  2865.1  1356.6  1508.5   62.0  922.0
    Extra pump: C → B, against 11.0 kPa
    Extra pump: B → A, against 19.1 kPa

    Rank 2: B → C → A, fed 5051.0 kg/h, with 1549.1 kg/h of steam
    Vessel  Heated at  Sauce at  Pressure  Rise      In   Vapor     Out    Out   Duty
                   °C        °C   kPa abs    °C    kg/h    kg/h    kg/h  °Brix     kW
    B            74.0      63.4      21.6   1.6  5051.0  1075.0  3976.0   22.9  878.1
    C            61.8      47.5       9.6   2.5  3976.0  1157.4  2818.6   32.3  703.6
    A           111.6      81.6      36.9   7.6  2818.6  1352.2  1466.4   62.0  957.6
    Extra pump: C → A, against 27.3 kPa

    """

  with_tool(() => {
    expect run_capacity(plant, "--margin 15 --top 2") == CommandResult { stdout }
  })
}

test "a bench-sized plant's rate to run at is rounded down to a hundredth" with scenarios {
  plant = kicap().fed_at(50.0)
  stdout = """
    Vapor chain: steam → A → B → C → condenser
    Tried 6 orders: 6 usable at some feed rate.

    Ranked by most feed, with a margin of 50%
    Rank  Sauce order  Most feed    Run at  Product    Steam  Steam at  Economy  Hottest sauce  Limited by    Extra pumps
                            kg/h      kg/h     kg/h     kg/h        °C    kg/kg             °C
       1  C → B → A     6510.360  3255.180  976.554  878.395      90.7     2.59           73.0  steam supply  C → B, B → A
       2  B → C → A     6342.090  3171.040  951.312  906.727      90.6     2.45           72.0  steam supply  C → A
    … and 4 more, which a larger --top shows.

    """

  with_tool(() => {
    expect run_capacity(plant, "--margin 50 --brief --top 2") == CommandResult { stdout }
  })
}

test "a margin is taken off a most feed at the end of the search too" with scenarios {
  plant = kicap().fed_at(5.0)
  stdout = """
    Vapor chain: steam → A → B → C → condenser
    Tried 6 orders: 6 usable at some feed rate.

    Ranked by most feed, with a margin of 30%
    Rank  Sauce order  Most feed    Run at   Product     Steam  Steam at  Economy  Hottest sauce  Limited by      Extra pumps
                            kg/h      kg/h      kg/h      kg/h        °C    kg/kg             °C
       1  C → B → A     5120.000  3584.000  1075.200   974.717      93.9     2.57           74.6  end of search   C → B, B → A
       2  C → A → B     5120.000  3584.000  1075.200  1014.877      92.5     2.47           83.5  end of search   C → A
       3  B → C → A     5120.000  3584.000  1075.200  1037.252      94.6     2.42           74.0  end of search   C → A
       4  A → C → B     5120.000  3584.000  1075.200  1156.245      92.7     2.17           83.9  end of search   C → B
       5  B → A → C     4914.420  3440.090  1032.027  1003.119      93.7     2.40           84.6  scorching in A  B → A
       6  A → B → C     4457.260  3120.080   936.024   982.158      91.7     2.22           84.2  scorching in A  none

    """

  with_tool(() => {
    expect run_capacity(plant, "--margin 30 --brief") == CommandResult { stdout }
  })
}

test "a margin leaves the rejected orders as they are" with scenarios {
  plant = barely_thickened(10.0, 19.0)
  stdout = """
    Vapor chain: steam → A → B → C → condenser
    Tried 6 orders: 2 usable at some feed rate, 4 leaving a vessel off the boil.

    Ranked by most feed, with a margin of 5%
    Rank  Sauce order  Most feed   Run at  Product   Steam  Steam at  Economy  Hottest sauce  Limited by    Extra pumps
                            kg/h     kg/h     kg/h    kg/h        °C    kg/kg             °C
       1  A → B → C      74492.0  70767.0  67042.4  6871.6     116.6     0.54           63.0  steam supply  none
       2  A → C → B      69737.0  66250.0  62763.2  6947.6     116.6     0.50           61.8  steam supply  C → B

    Rejected at every rate tried, with the reasons at 5000.0 kg/h
    B → A → C  the sauce wouldn't come to the boil in B
    B → C → A  the sauce wouldn't come to the boil in B
    C → A → B  the sauce wouldn't come to the boil in C
    C → B → A  the sauce wouldn't come to the boil in C

    """

  with_tool(() => {
    expect run_capacity(plant, "--margin 5 --brief") == CommandResult { stdout }
  })
}

test "a margin is a whole percentage from 1 to 50, and is only for --capacity" with scenarios {
  (flags, message) = each(
    ("--margin 10", "--margin needs --capacity"),
    ("--capacity --margin 51", "--margin: must be from 1 to 50"),
    ("--capacity --margin 0", "--margin: must be from 1 to 50"),
    ("--capacity --margin -5", "--margin: must be from 1 to 50"),
    ("--capacity --margin 2.5", "--margin has to be an integer"),
    ("--capacity --margin 10%", "--margin has to be an integer"),
    ("--capacity --margin", "--margin needs a value"),
  )

  with_tool(() => {
    run = run_command("kicap.json {flags}")
    expect run.exit_code == 2 and run.stdout == "" and run.stderr.contains(message)
  })
}

test "an order that doesn't run with the margin keeps its rank, but isn't offered" with scenarios {
  plant = barely_thickened(10.0, 20.0)
  stdout = """
    Vapor chain: steam → A → B → C → condenser
    Tried 6 orders: 5 usable at some feed rate, 1 leaving a vessel off the boil.

    Ranked by most feed, with a margin of 30%
    Rank  Sauce order  Most feed   Run at  Product   Steam  Steam at  Economy  Hottest sauce  Limited by      Extra pumps
                            kg/h     kg/h     kg/h    kg/h        °C    kg/kg             °C
       1  A → B → C      52804.0  36962.0  33265.8  4254.1      99.9     0.87           66.7  steam supply    none
       2  B → A → C      49276.0  34493.0  31043.7  3376.8      94.4     1.02           67.7  B off the boil  B → A
       3  A → C → B      49101.0  34370.0  30933.0  4321.8      99.4     0.80           65.2  steam supply    C → B
       4  B → C → A      43132.0  30192.0  27172.8  3477.8      97.2     0.87           69.9  steam supply    C → A
       5  C → A → B      42892.0     none        -       -         -        -              -  steam supply    -

    Not usable with this margin
    C → A → B  at 30024.0 kg/h, the sauce wouldn't come to the boil in C

    Rejected at every rate tried, with the reasons at 5000.0 kg/h
    C → B → A  the sauce wouldn't come to the boil in C

    """

  with_tool(() => {
    expect run_capacity(plant, "--margin 30 --brief") == CommandResult { stdout }

    full = run_capacity(plant, "--margin 30").stdout
    expect full.starts_with(stdout) and full.contains("Rank 4: ") and not full.contains("Rank 5: ")
  })
}

test "an order that only runs between two trial rates gets its margin" with scenarios {
  stdout = """
    Vapor chain: steam → A → B → C → condenser
    Tried 6 orders: 5 usable at some feed rate, 1 flashing past the target.

    Ranked by most feed, with a margin of 30%
    Rank  Sauce order  Most feed    Run at   Product   Steam  Steam at  Economy  Hottest sauce  Limited by      Extra pumps
                            kg/h      kg/h      kg/h    kg/h        °C    kg/kg             °C
       1  B → A → C     335235.0  234664.0  211197.6  1822.4     102.7    12.88           95.0  steam supply    B → A
       2  A → B → C     229129.0      none         -       -         -        -              -  scorching in A  -
    … and 3 more, which a larger --top shows.

    Not usable with this margin
    A → B → C  at 160390.0 kg/h, the feed's own heat boils off too much, even with no steam

    Rejected at every rate tried, with the reasons at 5000.0 kg/h
    B → C → A  the feed's own heat boils off too much, even with no steam

    """

  with_tool(() => {
    expect run_capacity(barely_thickened(95.0, 20.0), "--margin 30 --top 2 --brief")
      == CommandResult { stdout }
  })
}
