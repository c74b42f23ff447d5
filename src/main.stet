// shims [OPTIONS] FILE
//
// Reads a design, and prints the odds of each gap and the shims to stock.
import cli
import io
import system
import ./design
import ./plan
import ./report

// Counts the part combinations for each gap, and picks the shims that rescue the most assemblies.
data Options {
  file: cli.FileOrDash,        // the design, or - for standard input
  batch: report.Batch = 1000,  // give the expected demand for N assemblies
  stock: design.Stock?,        // stock at most N thicknesses, whatever the design says
  summary: Bool,               // leave out the table of gaps
}

Options is cli.Cli { file as "FILE" }

const invalid_design: u8 = 1
const unreadable_input: u8 = 2
const lost_output: u8 = 3

// Prints the message on standard error, with any control characters escaped, and returns the code.
fn report_error(exit_code: u8, message: Str) -> u8 {
  io.report(exit_code, "shims: {system.unquoted_line(message)}")
}

fn main() -> u8 {
  options = cli.read<Options>("shims") catch e { return cli.report(e) }
  input = io.reader_or_stdin(options.file.path()).read_all() catch e {
    return report_error(unreadable_input, "{e}")
  }

  var given = design.parse(input) catch invalid {
    place = if invalid.line is some(line) { "line {line}: " } else { "" }
    return report_error(invalid_design, "{place}{invalid.problem.message}")
  }

  if options.stock is some(stock) { given.stock = stock }
  planned = plan.plan_for(given)
  io.with_stdout(print => {
    if not options.summary { print(report.gap_table(given, planned) + "\n") }
    print(report.part_table(given, planned) + "\n")
    print(report.summary(given, planned, options.batch))
  }) catch e {
    return report_error(lost_output, "the output is incomplete: {e}")
  }

  0
}
