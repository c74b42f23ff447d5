// These tests run the real main on a simulated machine.
import sim
import server/scenarios { CommandResult, run_command, start_command }
import ./fit
import ./model
import ./stack

pub const turbine: Str = embed "../examples/turbine.txt"

// A design that's small enough to work by hand.
pub const by_hand = """
  gap 8 12
  catalog 10 20 30
  stock 2
  prefer thinnest
  add Housing
  120 2
  140 1
  subtract Shaft
  100 3
  110 1
  """

// Runs the real main on a simulated machine, which has the turbine's file, and `by_hand` as `in`.
pub fn with_tool(scene: fn()) {
  scenarios.run(
    main,
    autostart: false,
    files: [("in", by_hand), ("examples/turbine.txt", turbine)],
    scene,
  )
}

// Each line with one space between its columns.
pub fn unpadded_lines(output: Str) -> List<Text> {
  output.lines().map(line => line.words().list().join(" "))
}

// Returns what `--order` adds to the report, once it has checked that the rest is unchanged.
pub fn order_text(given: Str, supplies: Str, options: Str, percent: Str) -> Text {
  plain = run_command("- {options}", input: given)
  expect run_command("- {options}", input: supplies + given) == plain
  printed = run_command("- {options} --order {percent}", input: supplies + given)
  expect printed.exit_code == 0 and printed.stderr == ""
  printed.stdout.strip_prefix(plain.stdout + "\n") else panic("the rest of the report has changed")
}

const gaps_by_hand = """
  Gap  Combinations      Odds  Outcome
   10             2  16.6667%  no shim needed
   20             6  50.0000%  shim 10
   30             1   8.3333%  unfixable
   40             3  25.0000%  shim 30

  """

const summary_by_hand = """
  Pieces  Smallest  Largest  Part
       3       120      140  add Housing
       4       100      110  subtract Shaft

  Allowed gap: 8 to 12 microns
  Catalog: 10 to 30 microns (3 in all)
  Shims to stock (at most 2): 10 30
  If several shims fit, use the thinnest.

  Outcome         Combinations       Odds  Expected per 1,000
  shim 10                    6   50.0000%              500.00
  shim 30                    3   25.0000%              250.00
  no shim needed             2   16.6667%              166.67
  all fixed                 11   91.6667%              916.67
  unfixable                  1    8.3333%               83.33
  total                     12  100.0000%            1,000.00

  """

test "prints the gaps and the demand, from a file or standard input" with scenarios {
  expected = CommandResult { stdout: "{gaps_by_hand}\n{summary_by_hand}" }
  with_tool(() => {
    expect run_command("in") == expected
    expect run_command("-", input: by_hand) == expected
  })
}

test "the stated preference is the one that's printed and credited" with scenarios {
  // Only shim 10 fits a gap of 11, and only shim 14 one of 24. Both fit 14 and 20.
  ring = "gap 0 10\ncatalog 10 14\nstock 2\nadd Ring\n11 1\n14 2\n20 3\n24 4\n"
  with_tool(() => {
    for (preference, sentence, thin, thick) in [
      ("thinnest", "If several shims fit, use the thinnest.", 6, 4),
      ("thickest", "If several shims fit, use the thickest.", 1, 9),
      ("centered", "If several shims fit, use the one that best centers the gap.", 3, 7),
    ] {
      lines = unpadded_lines(run_command("- --summary", input: "{ring}prefer {preference}").stdout)
      expect lines[6] == sentence
      expect lines.filter(line => line.starts_with("shim ")) == [
        "shim 10 {thin} {thin}0.0000% {thin}00.00",
        "shim 14 {thick} {thick}0.0000% {thick}00.00",
      ]
    }
  })
}

test "the preference chooses among equally good sets" with scenarios {
  housing = "gap 40 60\ncatalog 190 200 210\nstock 1\nadd Housing\n250 1\n"
  with_tool(() => {
    for (preference, shim) in [("thinnest", 190), ("centered", 200), ("thickest", 210)] {
      lines = unpadded_lines(run_command("-", input: "{housing}prefer {preference}").stdout)
      expect lines[1] == "250 1 100.0000% shim {shim}"
      expect lines.has("Shims to stock (at most 1): {shim}")
    }
  })
}

test "--batch scales the expected demand" with scenarios {
  with_tool(() => {
    printed = run_command("in --batch 50").stdout
    expect printed.contains("Odds  Expected per 50\n")
    expect printed.contains("shim 30                    3   25.0000%            12.50\n")
    expect run_command("in --batch 0").exit_code == 2
  })
}

test "a rare demand isn't shown as none, nor a common one as the whole batch" with scenarios {
  input = "gap 0 0\ncatalog 10 20\nstock 2\nprefer thinnest\nadd Ring\n10 999999\n20 1"
  with_tool(() => {
    expect run_command("-", input: input).stdout.ends_with("""
      Outcome         Combinations       Odds  Expected per 1,000
      shim 10              999,999   99.9999%             >999.99
      shim 20                    1    0.0001%               <0.01
      no shim needed             0    0.0000%                0.00
      all fixed          1,000,000  100.0000%            1,000.00
      unfixable                  0    0.0000%                0.00
      total              1,000,000  100.0000%            1,000.00

      """)
  })
}

test "odds and demand are right when the counts pass 128 bits" with scenarios {
  // These change no gap, and multiply each count by 10^54.
  spacers = "\nadd Spacer\n0 1000000000000000000".repeat(3)
  zeros = ",000".repeat(18)
  with_tool(() => {
    lines = unpadded_lines(run_command("-", input: by_hand + spacers).stdout)
    expect lines.filter(line => line.contains("%")) == [
      "10 2{zeros} 16.6667% no shim needed",
      "20 6{zeros} 50.0000% shim 10",
      "30 1{zeros} 8.3333% unfixable",
      "40 3{zeros} 25.0000% shim 30",
      "shim 10 6{zeros} 50.0000% 500.00",
      "shim 30 3{zeros} 25.0000% 250.00",
      "no shim needed 2{zeros} 16.6667% 166.67",
      "all fixed 11{zeros} 91.6667% 916.67",
      "unfixable 1{zeros} 8.3333% 83.33",
      "total 12{zeros} 100.0000% 1,000.00",
    ]
  })
}

// What's printed above "Allowed gap" for these parts.
fn listed_parts(parts: Str) -> Text {
  settings = "gap 0 2\ncatalog 10 20\nstock 1\nprefer centered\n"
  (above, _) = run_command("- --summary", input: settings + parts).stdout.cut_text("\nAllowed gap")
  above
}

test "each part has a row that shows what was counted" with scenarios {
  parts = """
    add Ring 12 9
    22 3
    add   Seal   runner  # front
    5 0
    100 900
    101 0
    100 600
    subtract Seal runner
    100 2
    98 1
    120 0
    """
  with_tool(() => {
    expect listed_parts(parts) == """
      Pieces  Smallest  Largest  Part
           3        22       22  add Ring 12 9
       1,500       100      100  add Seal runner
           3        98      100  subtract Seal runner

      """
  })
}

test "a part's pieces are exact past 64 bits" with scenarios {
  most = Int.max_value()
  with_tool(() => {
    expect listed_parts("add Ring\n{most} {most}\n0 {most}\n0 {most}") == """
                          Pieces  Smallest              Largest  Part
      27,670,116,110,564,327,421         0  9223372036854775807  add Ring

      """
  })
}

test "a repeated size's counts add up exactly, even past 64 bits" with scenarios {
  most = Int.max_value()
  given = "gap 40 60\ncatalog 100 200\nstock 1\nprefer thinnest\nadd Housing\n"
    + "1250 {most}\n1150 {most}\n1250 {most}\n1150 {most}\n1300 0\n1250 {most}\n1150 1\n"
    + "subtract Disk\n1000 1\n1005 1\n1000 1\n1000 1\n"
  with_tool(() => {
    expect run_command("-", input: given).stdout.starts_with("""
      Gap                Combinations      Odds  Outcome
      145  18,446,744,073,709,551,615  10.0000%  unfixable
      150  55,340,232,221,128,654,845  30.0000%  unfixable
      245  27,670,116,110,564,327,421  15.0000%  shim 200
      250  83,010,348,331,692,982,263  45.0000%  shim 200

                          Pieces  Smallest  Largest  Part
      46,116,860,184,273,879,036      1150     1250  add Housing
                               4      1000     1005  subtract Disk

      """)
  })
}

test "a control character in a name is escaped, and nothing else is" with scenarios {
  with_tool(() => {
    for (name, shown) in [
      ("a\u{1b}[2Jb", `a\x1b[2Jb`),
      ("\u{0}\u{7f}", `\x00\x7f`),
      ("a\u{9b}\u{202e}b", `a\xc2\x9b\xe2\x80\xaeb`),
      ("a\t\tb", "a b"),
      (`{"Düse" 1\2}`, `{"Düse" 1\2}`),
    ] {
      expect listed_parts("add {name}\n1 1").lines()[1] == "     1         1        1  add {shown}"
    }
  })
}

test "a space between a thickness's thousands shows in the report" with scenarios {
  given = "gap 40 60\ncatalog 1 180 1 200\nstock 2\nprefer centered\nadd Housing\n1230 1\n"
  with_tool(() => {
    expect run_command("-", input: given).stdout.lines()[6..9] == [
      "Allowed gap: 40 to 60 microns",
      "Catalog: 1 to 200 microns (3 in all)",
      "Shims to stock (at most 2): none",
    ]
  })
}

test "the catalog's count is of different thicknesses, and only it has commas" with scenarios {
  falling = List.filled_by(501, at => "{1100 - at}").join(" ")
  rising = List.filled_by(511, at => "{100 + at}").join(" ")
  given = "gap 40 60\ncatalog {falling}\ncatalog {rising}\nstock 1\nprefer centered\n"
  with_tool(() => {
    expect run_command("- --summary", input: given + "add Housing\n1100 1").stdout.lines()[4..6]
      == ["Catalog: 100 to 1100 microns (1,001 in all)", "Shims to stock (at most 1): 1050"]
  })
}

test "--summary leaves out the gaps" with scenarios {
  with_tool(() => {
    expect run_command("in --summary") == CommandResult { stdout: summary_by_hand }
  })
}

test "--stock replaces the design's limit" with scenarios {
  with_tool(() => {
    expect run_command("in --stock 0").stdout.contains("(at most 0): none\n")
    expect run_command("in --stock 1").stdout.contains("(at most 1): 10\n")
    expect run_command("in --stock 9").stdout.contains("(at most 9): 10 20 30\n")
    expect run_command("in --stock -1").exit_code == 2
  })
}

test "each mistake has its message and exit code" with scenarios {
  with_tool(() => {
    expect run_command("-", input: "\nadd")
      == CommandResult { exit_code: 1, stderr: "shims: line 2: a part needs a name\n" }
    expect run_command("-", input: "add Ring\n1 1")
      == CommandResult { exit_code: 1, stderr: "shims: the design has no `gap LOW HIGH` line\n" }
    expect run_command("x")
      == CommandResult { exit_code: 2, stderr: "shims: \"x\": no such file or folder\n" }
    expect run_command("").exit_code == 2
  })
}

test "a reader that goes away ends the tool with 141" with scenarios {
  with_tool(() => {
    process = start_command("in")
    process.close_output()
    expect process.wait_for_exit(1m) == 141
  })
}

test "every printed word and figure matches the model" (
  parts: model.SmallStack,
  shop: model.Shop,
  preference: fit.Preference,
  batch: report.Batch,
) with scenarios {
  compare_with_model(parts, shop, preference, batch)
}

type Count = Int where it >= 0

test "the report is the same however a part's pieces are split among lines, in any order" (
  parts: model.SmallStack,
  ring: List<(model.SmallSize, Count)>,
  shop: model.Shop,
  preference: fit.Preference,
) with scenarios {
  var whole: List<Text> = ["0 1"], split: List<Text> = ["0 1"]
  for (size, count) in ring {
    whole.push("{size} {count}")
    share = count / (1 + Sim.below(4))
    for pieces in [share, count - share] {
      split.insert(Sim.below(split.size + 1), "{size} {pieces}")
    }
  }

  above = model.design_text(parts, shop, preference.name)
    + "{sim.one_of(stack.Direction.all).name} Ring\n"
  with_tool(() => {
    expected = run_command("- --batch 5 --order 90", input: above + whole.join("\n"))
    expect expected.exit_code == 0
    expect run_command("- --batch 5 --order 90", input: above + split.join("\n")) == expected
  })
}

fn every_gap_to_15() -> List<model.SmallPart> {
  [
    model.SmallPart { adds: true, sizes: [(0, 1), (4, 2), (8, 3), (12, 1)] },
    model.SmallPart { adds: true, sizes: [(0, 2), (1, 1), (2, 3), (3, 1)] },
  ]
}

// A generated design seldom has a gap that two stocked shims fit, so the preference seldom shows.
test "both tables match the model where shims overlap" with scenarios {
  shop = model.Shop {
    low: -1,
    width: each(3..=5),
    tolerance: each(0, 1),
    catalog: [4, 7, 10, 13],
    stock: each(3, 4),
  }

  compare_with_model(every_gap_to_15(), shop, each(fit.Preference.all), 1000)
}

fn compare_with_model(
  parts: [model.SmallPart],
  shop: model.Shop,
  preference: fit.Preference,
  batch: Int,
) {
  with_tool(() => {
    printed =
      run_command("- --batch {batch}", input: model.design_text(parts, shop, preference.name))
    expect printed.exit_code == 0
    expect unpadded_lines(printed.stdout) == model.report_lines(parts, shop, preference.name, batch)
  })
}

test "every word and figure of an order matches the model" (
  parts: model.SmallStack,
  shop: model.Shop,
  preference: fit.Preference,
  buyer: model.Buyer,
) with scenarios {
  compare_order_with_model(parts, shop, preference, buyer)
}

// A generated design seldom stocks several shims, or has the same ones on its shelf.
test "an order matches the model where shims overlap" (
  preference: fit.Preference,
  buyer: model.Buyer,
  tolerance: model.SmallTolerance,
) with scenarios {
  shop = model.Shop { low: -1, width: 4, tolerance, catalog: [4, 7, 10, 13], stock: 3 }
  compare_order_with_model(every_gap_to_15(), shop, preference, buyer)
}

fn compare_order_with_model(
  parts: [model.SmallPart],
  shop: model.Shop,
  preference: fit.Preference,
  buyer: model.Buyer,
) {
  given = model.design_text(parts, shop, preference.name)
  with_tool(() => {
    printed = order_text(given, buyer.supplies(), "--batch {buyer.batch}", buyer.percent())
    expect unpadded_lines(printed) == model.order_lines(parts, shop, preference.name, buyer)
  })
}
