// shims [OPTIONS] FILE
//
// Reads a design, and prints the odds of each gap, the shims to stock, and how many to order.
import cli
import io
import system
import ./batches { Batch, max_order_batch }
import ./design
import ./order
import ./plan
import ./report

// Counts the part combinations for each gap, and picks the shims that rescue the most assemblies.
data Options {
  file: cli.FileOrDash,      // the design, or - for standard input
  batch: Batch = 1000,       // give the expected demand for N assemblies
  stock: design.Stock?,      // stock at most N thicknesses, whatever the design says
  summary: Bool,             // leave out the table of gaps
  order: order.Confidence?,  // say what to buy, to be PERCENT sure that the batch won't run out
}

Options is cli.Cli { file as "FILE", order as "--order PERCENT" }

const invalid_design: u8 = 1
const unreadable_input: u8 = 2
const lost_output: u8 = 3

// Prints the message on standard error, with any control characters escaped, and returns the code.
fn report_error(exit_code: u8, message: Str) -> u8 {
  io.report(exit_code, "shims: {system.unquoted_line(message)}")
}

// The batch is tested here and not in a `where`, whose message would have to spell out the limit.
fn read_options() -> Options {
  options = cli.read<Options>("shims")
  if options.order is not none and options.batch > max_order_batch {
    limit = system.unquoted_line(max_order_batch.with_commas())
    fail cli.invalid("shims", "--batch can't be above {limit} with --order")
  }

  options
}

fn main() -> u8 {
  options = read_options() catch e { return cli.report(e) }
  input = io.reader_or_stdin(options.file.path()).read_all() catch e {
    return report_error(unreadable_input, "{e}")
  }

  var given = design.parse(input) catch invalid {
    place = if invalid.line is some(line) { "line {line}: " } else { "" }
    return report_error(invalid_design, "{place}{invalid.problem.message}")
  }

  if options.stock is some(stock) { given.stock = stock }
  planned = plan.plan_for(given)
  io.with_stdout(print => {
    if not options.summary { print(report.gap_table(given, planned) + "\n") }
    print(report.part_table(given, planned) + "\n")
    print(report.stock_section(given, planned, options.batch))
    if options.order is some(confidence) {
      ordered = order.order_for(given, planned, options.batch, confidence)
      print("\n" + report.order_section(planned, ordered))
    }
  }) catch e {
    return report_error(lost_output, "the output is incomplete: {e}")
  }

  0
}
