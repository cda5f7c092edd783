// The command: reads a plant file, compares its feed orders and prints the report.
import cli
import io
import system
import ./comparison { Goal }
import ./margins { Margin }
import ./plant as plants
import ./rates
import ./report

const no_usable_order: u8 = 1
const bad_input: u8 = 2
const output_lost: u8 = 3

type Limit = Int where it >= 1, "must be at least 1"

// Balances a chain of evaporators, and ranks the orders in which sauce could pass through them.
data Options {
  plant: cli.FileOrDash,  // the plant's JSON file, or - for standard input
  top: Limit = 24,        // list at most N usable orders and N rejected ones
  capacity: Bool,         // rank the orders by the most feed that each can take
  margin: Margin?,        // with --capacity, run each order P percent below its most feed
  brief: Bool,            // leave out each order's temperatures and flows
} where margin is none or capacity, "--margin needs --capacity"

Options is cli.Cli { plant as "PLANT", margin as "--margin P" }

fn Options.goal(self) -> Goal {
  if @capacity { :most_feed } else { :least_steam }
}

fn warn_of_long_run(vessel_count: Int, goal: Goal) {
  (many_vessels, wait) = match goal {
    :least_steam => (10, "Ten take minutes")
    :most_feed => (8, "With --capacity, eight can take minutes")
  }

  if vessel_count >= many_vessels {
    io.print_error(
      "evaporate: trying every order of {vessel_count} vessels. {wait}, and each further vessel "
        + "takes over ten times as long."
    )
  }
}

fn complain(exit_code: u8, message: Str) -> u8 {
  io.report(exit_code, "evaporate: {system.unquoted_line(message)}")
}

fn main() -> u8 {
  // It prints the report on the plant that it read, and nothing else. The exit code says whether
  // any order is ranked.
  claim if result == 0 or result == no_usable_order {
    any cli.read<Options>(_, _, _, _, _) returned options {
      any io.Reader.read_all returned source {
        plants.parse(source) returns plant and {
          found = comparison.compare(plant, options.top, options.goal())
          io.printed() == report.write(plant, found, options.brief, options.margin).bytes
            and (result == 0) == not found.ranked.is_empty()
        }
      }
    }
  }

  // The limit on the file's rate is only for --capacity.
  claim before rates.check_start(_) {
    any cli.read<Options>(_, _, _, _, _) returned options { options.capacity }
  }

  // It only gives up if the command line, the input or the output fails.
  claim result == 0
    or result == no_usable_order
    or cli.read<Options> failed _
    or io.reader_or_stdin failed _
    or io.Reader.read_all failed _
    or plants.parse failed _
    or rates.check_start failed _
    or io.with_stdout failed _

  options = cli.read<Options>("evaporate") catch e { return cli.report(e) }
  source = io.reader_or_stdin(options.plant.path()).read_all() catch e {
    return complain(bad_input, "{e}")
  }

  plant = plants.parse(source) catch e { return complain(bad_input, e.message) }
  if options.capacity {
    rates.check_start(plant) catch e { return complain(bad_input, e.message) }
  }

  warn_of_long_run(plant.vessels.size, options.goal())
  found = comparison.compare(plant, options.top, options.goal())
  io.with_stdout(
    print => print(report.write(plant, found, options.brief, options.margin))
  ) catch e {
    return complain(output_lost, "the output is incomplete: {e}")
  }

  if found.usable_count == 0 { no_usable_order } else { 0 }
}
