// Line endings, and comments that aren't UTF-8.
import server/scenarios { CommandResult, run_command }
import /src/main { section, turbine, unpadded_lines, with_tool }
import ./readme { readme_sample }

with scenarios

test "sizes pasted in with carriage returns all count" {
  settings = "gap 0 5\ncatalog 10 20\nstock 1\nprefer thinnest\n"
  pasted = "add Ring\n12 3 # first lot\r22 9\r"
  with_tool(() => {
    lines = unpadded_lines(run_command("-", input: settings + pasted).stdout)
    expect lines.has("Shims to stock (at most 1): 20")
    expect lines.has("total 12 100.0000% 1,000.00")
  })
}

test "a Windows-1251 comment isn't cut short at the bytes of NEL" {
  // These are "# партия В… 30050 40" and "# партии В…Д".
  comment = each(
    concat(["# ", [u8(0xef), 0xe0, 0xf0, 0xf2, 0xe8, 0xff, ' ', 0xc2, 0x85], " 30050 40\n"]),
    concat(["# ", [u8(0xef), 0xe0, 0xf0, 0xf2, 0xe8, 0xe8, ' ', 0xc2, 0x85, 0xc4], "\n"]),
  )
  with_tool(() => {
    expect run_command("-", input: concat([turbine, comment]))
      == CommandResult { stdout: readme_sample("That prints:") }
  })
}

test "NEL, LS and PS end a line only in a design that's UTF-8 throughout" {
  settings = "gap 40 60\ncatalog 200\nstock 1\nprefer centered\n"
  housing = "add Housing\n250 1 # партия В… 300 40\n"
    + "# first\u{85}251 2\n# second\u{2028}252 4\n# third\u{2029}253 8\n"
  stray = concat(["# ", [u8(0xb5)], "m\n"])
  with_tool(() => {
    all_utf8 = run_command("- --summary", input: settings + housing).stdout
    expect section(all_utf8, "Pieces") == """
      Pieces  Smallest  Largest  Part
          15       250      253  add Housing
      """
    not_utf8 = run_command("- --summary", input: concat([settings, housing, stray])).stdout
    expect section(not_utf8, "Pieces") == """
      Pieces  Smallest  Largest  Part
           1       250      250  add Housing
      """
    expect run_command("-", input: concat([settings, "add Housing\u{2028}250 1\n251 2\n", stray]))
      == CommandResult {
        exit_code: 1,
        stderr: "shims: line 5: NEL, LS and PS only end a line if the whole design is UTF-8 text\n",
      }
  })
}

test "a design may mix a byte-order mark, line endings, tabs, signs and leading zeros" {
  given = "\u{feff}add\tHousing\r\n+0120\t2\r\n95 01 # undersize\r\n100 +3\r\ncatalog 30 20\r"
    + "subtract Shaft\u{c}100 3\u{b}110 1\r\n\r\n"
    + "catalog 20 10\r\nprefer thinnest\r\nstock 2\r\ngap -05 +2"
  printed = """
    Gap  Combinations      Odds  Outcome
    -15             1   4.1667%  unfixable
    -10             3  12.5000%  unfixable
     -5             3  12.5000%  no shim needed
      0             9  37.5000%  no shim needed
     10             2   8.3333%  shim 10
     20             6  25.0000%  shim 20

    Pieces  Smallest  Largest  Part
         6        95      120  add Housing
         4       100      110  subtract Shaft

    Allowed gap: -5 to 2 microns
    Catalog: 10 to 30 microns (3 in all)
    Shims to stock (at most 2): 10 20
    If several shims fit, use the thinnest.

    Outcome         Combinations       Odds  Expected per 1,000
    shim 10                    2    8.3333%               83.33
    shim 20                    6   25.0000%              250.00
    no shim needed            12   50.0000%              500.00
    all fixed                 20   83.3333%              833.33
    unfixable                  4   16.6667%              166.67
    total                     24  100.0000%            1,000.00

    """
  with_tool(() => {
    expect run_command("-", input: given) == CommandResult { stdout: printed }
  })
}

test "each line ending counts once toward a mistake's line number" {
  given =
    "gap 40 60\r\nstock 1\rprefer centered\nadd Housing\u{b}250 1\u{c}catalog 180 190\n200 210\n"
  with_tool(() => {
    expect run_command("-", input: given) == CommandResult {
      exit_code: 1,
      stderr: "shims: line 7: sizes belong directly below an `add NAME` or `subtract NAME` line\n",
    }
  })
}
