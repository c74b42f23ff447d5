// README.md's examples run as they're shown.
import server/scenarios { CommandResult, run_command }
import /src/main { order_text, turbine, with_file, with_tool }

with scenarios

const readme: Str = embed "../../README.md"

// The indented sample that follows this line of README.md.
pub fn readme_sample(heading: Str) -> Text {
  lines = readme.lines()
  start = lines.find(heading) else panic("README.md has lost this line")
  below = lines[start + 1..]
  end = below.find_where(line => not line.is_empty() and not line.starts_with("    "))
    else below.size
  below[..end].map(line => line.trim_prefix("    ")).join("\n").trim_chars("\n") + "\n"
}

test "the example in README.md prints what it says" {
  expect readme_sample("## The design file") == turbine
  (_, some(arguments)) = readme_sample("## Running it").cut_text("\nout/shims ")
    else panic("README.md no longer runs the command")
  with_file("examples/turbine.txt", turbine, () => {
    expect run_command(arguments.trim()) == CommandResult { stdout: readme_sample("That prints:") }
  })
}

test "the tolerance in README.md prints what it says" {
  expected = readme_sample("With `tolerance 3`, the example's report says:")
  with_tool(() => {
    expect run_command("-", input: turbine + "tolerance 3").stdout.contains(expected)
  })
}

test "the order in README.md prints what it says" {
  supplies = readme_sample("Add these lines to the design above:")
  expected = readme_sample("With `--batch 40 --order 95`, the report is then followed by:")
  with_tool(() => {
    expect order_text(turbine, supplies, "--batch 40", "95") == expected
  })
}
