// Messages and exit codes. A bad tolerance or order is tested with its subject.
import server/scenarios { CommandResult, run_command, start_command }
import /src/main { with_tool }

with scenarios

test "each mistake has its message and exit code" {
  with_tool(() => {
    expect run_command("-", input: "\nadd")
      == CommandResult { exit_code: 1, stderr: "shims: line 2: a part needs a name\n" }
    expect run_command("-", input: "add Ring\n1 1")
      == CommandResult { exit_code: 1, stderr: "shims: the design has no `gap LOW HIGH` line\n" }
    expect run_command("x")
      == CommandResult { exit_code: 2, stderr: "shims: \"x\": no such file or folder\n" }
    expect run_command("").exit_code == 2
  })
}

test "a part whose counts are all 0 is refused on its own line" {
  given = "gap 40 60\ncatalog 200\nstock 1\nprefer centered\nadd Housing\n250 1\n"
    + "subtract Disk\n10 0\n20 0\n"
  with_tool(() => {
    expect run_command("-", input: given)
      == CommandResult { exit_code: 1, stderr: "shims: line 7: this part has no measured pieces\n" }
  })
}

test "a reader that goes away ends the tool with 141" {
  with_tool(() => {
    process = start_command("in")
    process.close_output()
    expect process.wait_for_exit(1m) == 141
  })
}
