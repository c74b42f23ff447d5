// README.md's examples run as they're shown.
import server/scenarios { CommandResult, run_command }
import /src/main { order_text, turbine, with_file, with_tool }

with scenarios

const readme: Str = embed "../../README.md"

// The indented sample below the line of README.md that ends with these words.
pub fn readme_sample(lead_in: Str) -> Text {
  lines = readme.lines()
  start =
    lines.find_where(line => line.ends_with(lead_in)) else panic("README.md has lost this line")
  below = lines[start + 1..]
  end = below.find_where(line => not line.is_empty() and not line.starts_with("    "))
    else below.size
  below[..end].map(line => line.trim_prefix("    ")).join("\n").trim_chars("\n") + "\n"
}

test "the example in README.md prints what it says" {
  expect readme_sample("This one is examples/turbine.txt:") == turbine
  (_, some(arguments)) = readme_sample("Build the command, and run it on that file:")
      .cut_text("\nout/shims ")
    else panic("README.md no longer runs the command")
  with_file("examples/turbine.txt", turbine, () => {
    expect run_command(arguments.trim()) == CommandResult { stdout: readme_sample("That prints:") }
  })
}

test "the tolerance in README.md prints what it says" {
  expected = readme_sample("With `tolerance 3`, the example's report says:")
  with_tool(() => {
    expect run_command("-", input: turbine + "tolerance 3").stdout.contains(expected)
  })
}

test "the order in README.md prints what it says" {
  supplies = readme_sample("Add these lines to the example's design:")
  expected = readme_sample("With `--batch 40 --order 95`, the report is then followed by:")
  not_covered = readme_sample("With `tolerance 3` as well, this order has a line below its table:")
  with_tool(() => {
    expect order_text(turbine, supplies, "--batch 40", "95") == expected
    expect order_text(turbine + "tolerance 3", supplies, "--batch 40", "95").contains(not_covered)
  })
}
