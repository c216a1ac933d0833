// stocking-pace [--each-tank] FILE
//
// Reads a store's description, and prints its stocking plan.
import cli
import io
import system
import ./planner
import ./report
import ./store_file

// Plans fish deliveries for a new store, at a pace that its filter can keep up with.
data Options {
  file: cli.FileOrDash,  // the store's description in JSON, or - for standard input
  each_tank: Bool,       // also print each tank's own readings
}

Options is cli.Cli { file as "FILE" }

const bad_input: u8 = 2
const lost_output: u8 = 3

// Prints the message on standard error, with any control characters escaped, and returns the code.
fn report_error(exit_code: u8, message: Str) -> u8 {
  io.report(exit_code, "stocking-pace: {system.unquoted_line(message)}")
}

fn main() -> u8 {
  options = cli.read<Options>("stocking-pace") catch e { return cli.report(e) }
  contents = io.reader_or_stdin(options.file.path()).read_all() catch e {
    return report_error(bad_input, "{e}")
  }

  store = store_file.read(contents) catch mistake {
    return report_error(bad_input, mistake.message)
  }

  output = report.format_plan(planner.make_plan(store), options.each_tank)
  io.with_stdout(print => print(output)) catch e {
    return report_error(lost_output, "the output is incomplete: {e}")
  }

  0
}
