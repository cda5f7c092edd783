// The ordinary report's ranking and sheets.
import server/scenarios { CommandResult, run_command }
import /src/samples { kicap_file }
import ./tool { with_tool }

const kicap_report: Str = embed "../../examples/kicap.txt"

test "the example is reported on, from a file or standard input" with scenarios {
  with_tool(() => {
    expect run_command("kicap.json") == CommandResult { stdout: kicap_report }
    expect run_command("-", input: kicap_file) == CommandResult { stdout: kicap_report }
  })
}

test "a brief report stops before the balances" with scenarios {
  (stdout, _) = kicap_report.cut_text("\nRank 1: ")
  with_tool(() => {
    expect run_command("kicap.json --brief") == CommandResult { stdout }
  })
}

test "boiler steam gives the same report, though it's hotter than the tables reach" with scenarios {
  with_tool(() => {
    expect run_command("-", input: kicap_file.replace(": 120", ": 170"))
      == CommandResult { stdout: kicap_report }
  })
}
