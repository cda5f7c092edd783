// Files and command lines that are refused.
import server/scenarios { CommandResult, run_command }
import /src/comparison
import /src/plant as plants
import /src/rates
import /src/report
import /src/samples { kicap, kicap_file }
import ./tool { run_briefly, run_capacity, with_tool }

fn refused(message: Str) -> CommandResult {
  CommandResult { exit_code: 2, stderr: "evaporate: {message}\n" }
}

test "bad input is explained" with scenarios {
  with_tool(() => {
    expect run_command("x") == refused(`"x": no such file or folder`)
    expect run_command("-", input: kicap_file.replace("5000", "-5"))
      == refused(`"feed.rate_kg_h": must be above 0`)
    expect run_command("kicap.json --top 0").exit_code == 2
    expect run_command("").exit_code == 2
  })
}

test "a table that ends below both the supply and scorching is refused" with scenarios {
  var plant = kicap()
  plant.steam_supply_c = 170.0
  plant.sauce.scorching_c = 140.0
  with_tool(() => {
    expect run_briefly(plant) == refused("heat_transfer_w_m2_k must cover 45 to 140 °C")
  })
}

test "an idle vessel can't share a name, even with a space after it" with scenarios {
  with_tool(() => {
    expect run_command("-", input: kicap_file.replace(`"spare"`, `"A "`))
      == refused("two vessels are named A ")
  })
}

test "a plant with no working vessel is refused with --capacity too" with scenarios {
  var plant = kicap()
  for edit vessel in plant.vessels { vessel.working = false }
  with_tool(() => {
    expect run_capacity(plant, "") == refused("there is no working vessel")
  })
}

test "a rate above 10,000,000 kg/h is refused, but only with --capacity" with scenarios {
  plant = kicap().fed_at(each(10_000_001.0, 10_000_000.5, 1e308))
  with_tool(() => {
    expect run_capacity(plant, "--brief")
      == refused(`"feed.rate_kg_h": must be at most 10,000,000 with --capacity`)
    expect run_briefly(plant).exit_code == 1
  })
}

test "a margin is a whole percentage from 1 to 50, and is only for --capacity" with scenarios {
  (flags, message) = each(
    ("--margin 10", "--margin needs --capacity"),
    ("--capacity --margin 51", "--margin: must be from 1 to 50"),
    ("--capacity --margin 0", "--margin: must be from 1 to 50"),
    ("--capacity --margin -5", "--margin: must be from 1 to 50"),
    ("--capacity --margin 2.5", "--margin has to be an integer"),
    ("--capacity --margin 10%", "--margin has to be an integer"),
    ("--capacity --margin", "--margin needs a value"),
  )

  with_tool(() => {
    run = run_command("kicap.json {flags}")
    expect run.exit_code == 2 and run.stdout == "" and run.stderr.contains(message)
  })
}

test "a damaged file is refused or reported on" (position: u16, new_byte: u8?) {
  var source = copy kicap_file.bytes
  at = Int(position) % source.size
  if new_byte is some(byte) { source[at] = byte } else { source.truncate(at) }
  plant = plants.parse(source) catch e {
    expect not e.message.is_blank()
    return
  }

  expect report.write(plant, comparison.compare(plant, 24)).starts_with("Vapor chain")

  rates.check_start(plant) catch _ { return }
  expect report.write(plant, comparison.compare(plant, 24, :most_feed)).starts_with("Vapor chain")
}
