// What the tests of the whole command share. Those are in src/command/, a file for each subject.
import server/scenarios { run_command }

pub const turbine: Str = embed "../examples/turbine.txt"

// A design that's small enough to work by hand.
pub const by_hand = """
  gap 8 12
  catalog 10 20 30
  stock 2
  prefer thinnest
  add Housing
  120 2
  140 1
  subtract Shaft
  100 3
  110 1
  """

// Runs the real main on a simulated machine that has just this file.
pub fn with_file(path: Str, contents: Str, scene: fn()) {
  scenarios.run(main, autostart: false, files: [(path, contents)], scene)
}

pub fn with_tool(scene: fn()) { with_file("in", by_hand, scene) }

// Each line with one space between its columns.
pub fn unpadded_lines(output: Str) -> List<Text> {
  output.lines().map(line => line.words().list().join(" "))
}

// The part of a report, between blank lines, that begins with these words.
pub fn section(report: Str, first_words: Str) -> Str {
  found = report.split_text("\n\n").first_where(each => each.trim_start().starts_with(first_words))
  found else panic("the report has no such section")
}

// Returns what `--order` adds to the report, once it has checked that the rest is unchanged.
pub fn order_text(given: Str, supplies: Str, options: Str, percent: Str) -> Text {
  plain = run_command("- {options}", input: given)
  expect run_command("- {options}", input: supplies + given) == plain
  printed = run_command("- {options} --order {percent}", input: supplies + given)
  expect printed.exit_code == 0 and printed.stderr == ""
  printed.stdout.strip_prefix(plain.stdout + "\n") else panic("the rest of the report has changed")
}
