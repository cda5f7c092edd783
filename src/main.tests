// These tests run the real main on a simulated machine.
import json
import server/scenarios { CommandResult, run_command }
import ./samples { kicap, kicap_file }

const kicap_report: Str = embed "../examples/kicap.txt"

fn with_tool(scene: fn()) {
  scenarios.run(main, autostart: false, files: [("kicap.json", kicap_file)], scene)
}

fn refused(message: Str) -> CommandResult {
  CommandResult { exit_code: 2, stderr: "evaporate: {message}\n" }
}

test "the example is reported on, from a file or standard input" with scenarios {
  with_tool(() => {
    expect run_command("kicap.json") == CommandResult { stdout: kicap_report }
    expect run_command("-", input: kicap_file) == CommandResult { stdout: kicap_report }
  })
}

test "a brief report stops before the balances" with scenarios {
  (stdout, _) = kicap_report.cut_text("\nRank 1: ")
  with_tool(() => {
    expect run_command("kicap.json --brief") == CommandResult { stdout }
  })
}

test "rises that use up the difference are announced, with no flows" with scenarios {
  stdout = """
    Vapor chain: steam → A → B → C → condenser
    Tried 6 orders: 0 usable, 6 with no temperature difference left.
    Boiling point rises use up the available temperature difference of 9.0 °C, so there are no flows to give.

    Rejected
    A → B → C  boiling point rises of 11.3 °C use up the available 9.0 °C
    A → C → B  boiling point rises of 11.7 °C use up the available 9.0 °C
    … and 4 more, which a larger --top shows.

    """

  with_tool(() => {
    expect run_command("- --top 2", input: kicap_file.replace(": 120", ": 54"))
      == CommandResult { exit_code: 1, stdout }
  })
}

test "rises that use up the difference in only some orders are counted" with scenarios {
  with_tool(() => {
    run = run_command("- --top 1", input: kicap_file.replace(": 120", ": 56.6"))
    expect run.exit_code == 1
    expect run.stdout.contains("1 with no temperature difference left, 2 scorching the sauce, 3 ")
    expect run.stdout.contains("No usable order") and not run.stdout.contains("kg/h")
  })
}

test "each other rejection is explained, and small flows get more places" with scenarios {
  (from, to, line) = each(
    (`"temperature_c": 30`, `"temperature_c": 96`, "is fed at 96 °C, and scorches above 95 °C"),
    (": 120", ": 107", "B → C → A  it needs steam at 108.0 °C, above the supply's 107 °C"),
    ("5000", "50000", "A → B → C  it needs steam above the supply's 120 °C"),
    (": 60", ": 18.1", "C → B → A  the sauce wouldn't come to the boil in C"),
    ("5000", "1e308", "A → B → C  the solver found no balance"),
    ("5000", "5", " 5.000 "),
  )

  with_tool(() => {
    expect run_command("-", input: kicap_file.replace(from, to)).stdout.contains(line)
  })
}

test "a feed that flashes past the target is explained" with scenarios {
  var plant = kicap()
  plant.vessels.truncate(1)
  plant.feed.temperature_c = 90.0
  plant.target_brix = 18.5
  stdout = """
    Vapor chain: steam → A → condenser
    Tried 1 order: 0 usable, 1 flashing past the target.
    No usable order was found, so there are no flows to give.

    Rejected
    A  the feed's own heat boils off too much, even with no steam

    """

  with_tool(() => {
    expect run_command("-", input: json.encode(plant)) == CommandResult { exit_code: 1, stdout }
  })
}

test "bad input is explained" with scenarios {
  with_tool(() => {
    expect run_command("x") == refused(`"x": no such file or folder`)
    expect run_command("-", input: kicap_file.replace("5000", "-5"))
      == refused(`"feed.rate_kg_h": must be above 0`)
    expect run_command("kicap.json --top 0").exit_code == 2
    expect run_command("").exit_code == 2
  })
}

test "a damaged file is refused or reported on" (position: u16, new_byte: u8?) {
  var source = copy kicap_file.bytes
  at = Int(position) % source.size
  if new_byte is some(byte) { source[at] = byte } else { source.truncate(at) }
  plant = plants.parse(source) catch e {
    expect not e.message.is_blank()
    return
  }

  expect report.write(plant, comparison.compare(plant, 24)).starts_with("Vapor chain")
}
