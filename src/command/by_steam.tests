// The ordinary report's ranking and sheets.
import json
import server/scenarios { CommandResult, run_command }
import /src/plant { Vessel }
import /src/samples { kicap, kicap_file }
import ./tool { with_tool }

const kicap_report: Str = embed "../../examples/kicap.txt"

test "the example is reported on, from a file or standard input" with scenarios {
  with_tool(() => {
    expect run_command("kicap.json") == CommandResult { stdout: kicap_report }
    expect run_command("-", input: kicap_file) == CommandResult { stdout: kicap_report }
  })
}

test "a brief report stops before the balances" with scenarios {
  (stdout, _) = kicap_report.cut_text("\nRank 1: ")
  with_tool(() => {
    expect run_command("kicap.json --brief") == CommandResult { stdout }
  })
}

test "boiler steam gives the same report, though it's hotter than the tables reach" with scenarios {
  with_tool(() => {
    expect run_command("-", input: kicap_file.replace(": 120", ": 170"))
      == CommandResult { stdout: kicap_report }
  })
}

test "--top cuts the ranking, the rejected orders and the sheets" with scenarios {
  var plant = kicap()
  plant.target_brix = 62.0
  stdout = """
    Vapor chain: steam → A → B → C → condenser
    Tried 6 orders: 2 usable, 4 scorching the sauce.

    Ranked by steam use
    Rank  Sauce order   Steam  Steam at  Economy  Hottest sauce  Extra pumps
                         kg/h        °C    kg/kg             °C
       1  C → B → A    1428.7     109.9     2.48           82.3  C → B, B → A
    … and 1 more, which a larger --top shows.

    Rejected
    A → B → C  the sauce reaches 103.1 °C in A, and scorches above 95 °C
    … and 3 more, which a larger --top shows.

    Rank 1: C → B → A, with 1428.7 kg/h of steam
    Vessel  Heated at  Sauce at  Pressure  Rise      In   Vapor     Out    Out   Duty
                   °C        °C   kPa abs    °C    kg/h    kg/h    kg/h  °Brix     kW
    C            60.1      46.6       9.6   1.6  5000.0  1050.4  3949.6   22.8  784.3
    B            74.7      62.7      20.1   2.5  3949.6  1195.4  2754.3   32.7  845.2
    A           109.9      82.3      38.2   7.6  2754.3  1302.7  1451.6   62.0  885.1
    Extra pump: C → B, against 10.5 kPa
    Extra pump: B → A, against 18.1 kPa

    """

  with_tool(() => {
    expect run_command("- --top 1", input: json.encode(plant)) == CommandResult { stdout }
  })
}

test "a single bench-sized pan has one order, and no pumps" with scenarios {
  var plant = kicap().fed_at(40.0)
  plant.target_brix = 62.0
  plant.vessels = [
    Vessel { name: "Pan", area_m2: 0.8 },
    Vessel { name: "spare", area_m2: 1.0, working: false },
  ]
  stdout = """
    Vapor chain: steam → Pan → condenser
    Tried 1 order: 1 usable.

    Ranked by steam use
    Rank  Sauce order   Steam  Steam at  Economy  Hottest sauce  Extra pumps
                         kg/h        °C    kg/kg             °C
       1  Pan          31.289      96.9     0.91           52.6  none

    Rank 1: Pan, with 31.289 kg/h of steam
    Vessel  Heated at  Sauce at  Pressure  Rise      In   Vapor     Out    Out    Duty
                   °C        °C   kPa abs    °C    kg/h    kg/h    kg/h  °Brix      kW
    Pan          96.9      52.6       9.6   7.6  40.000  28.387  11.613   62.0  19.684

    """

  with_tool(() => {
    expect run_command("-", input: json.encode(plant)) == CommandResult { stdout }
  })
}
