// The table of parts and the `Catalog` line, which show what was read.
import sim
import server/scenarios { run_command }
import /src/fit
import /src/main { section, with_tool }
import /src/model
import /src/stack

with scenarios

// What's printed above "Allowed gap" for these parts.
fn listed_parts(parts: Str) -> Text {
  settings = "gap 0 2\ncatalog 10 20\nstock 1\nprefer centered\n"
  (above, _) = run_command("- --summary", input: settings + parts).stdout.cut_text("\nAllowed gap")
  above
}

test "each part has a row that shows what was counted" {
  parts = """
    add Ring 12 9
    22 3
    add   Seal   runner  # front
    5 0
    100 900
    101 0
    100 600
    subtract Seal runner
    100 2
    98 1
    120 0
    """
  with_tool(() => {
    expect listed_parts(parts) == """
      Pieces  Smallest  Largest  Part
           3        22       22  add Ring 12 9
       1,500       100      100  add Seal runner
           3        98      100  subtract Seal runner

      """
  })
}

test "a part's pieces are exact past 64 bits" {
  most = Int.max_value()
  with_tool(() => {
    expect listed_parts("add Ring\n{most} {most}\n0 {most}\n0 {most}") == """
                          Pieces  Smallest              Largest  Part
      27,670,116,110,564,327,421         0  9223372036854775807  add Ring

      """
  })
}

test "a repeated size's counts add up exactly, even past 64 bits" {
  most = Int.max_value()
  given = "gap 40 60\ncatalog 100 200\nstock 1\nprefer thinnest\nadd Housing\n"
    + "1250 {most}\n1150 {most}\n1250 {most}\n1150 {most}\n1300 0\n1250 {most}\n1150 1\n"
    + "subtract Disk\n1000 1\n1005 1\n1000 1\n1000 1\n"
  with_tool(() => {
    expect run_command("-", input: given).stdout.starts_with("""
      Gap                Combinations      Odds  Outcome
      145  18,446,744,073,709,551,615  10.0000%  unfixable
      150  55,340,232,221,128,654,845  30.0000%  unfixable
      245  27,670,116,110,564,327,421  15.0000%  shim 200
      250  83,010,348,331,692,982,263  45.0000%  shim 200

                          Pieces  Smallest  Largest  Part
      46,116,860,184,273,879,036      1150     1250  add Housing
                               4      1000     1005  subtract Disk

      """)
  })
}

type CountOrZero = Int where it >= 0

test "the report is the same however a part's pieces are split among lines, in any order" (
  parts: model.SmallStack,
  ring: List<(model.SmallSize, CountOrZero)>,
  shop: model.Shop,
  preference: fit.Preference,
) {
  var whole: List<Text> = ["0 1"], split: List<Text> = ["0 1"]
  for (size, count) in ring {
    whole.push("{size} {count}")
    share = count / (1 + Sim.below(4))
    for pieces in [share, count - share] {
      split.insert(Sim.below(split.size + 1), "{size} {pieces}")
    }
  }

  above = model.design_text(parts, shop, preference.name)
    + "{sim.one_of(stack.Direction.all).name} Ring\n"
  with_tool(() => {
    expected = run_command("- --batch 5 --order 90", input: above + whole.join("\n"))
    expect expected.exit_code == 0
    expect run_command("- --batch 5 --order 90", input: above + split.join("\n")) == expected
  })
}

test "a control character in a name is escaped, and nothing else is" {
  with_tool(() => {
    for (name, shown) in [
      ("a\u{1b}[2Jb", `a\x1b[2Jb`),
      ("\u{0}\u{7f}", `\x00\x7f`),
      ("a\u{9b}\u{202e}b", `a\xc2\x9b\xe2\x80\xaeb`),
      ("a\t\tb", "a b"),
      (`{"Düse" 1\2}`, `{"Düse" 1\2}`),
    ] {
      expect listed_parts("add {name}\n1 1").lines()
        == ["Pieces  Smallest  Largest  Part", "     1         1        1  add {shown}"]
    }
  })
}

test "a space between a thickness's thousands shows in the report" {
  given = "gap 40 60\ncatalog 1 180 1 200\nstock 2\nprefer centered\nadd Housing\n1230 1\n"
  with_tool(() => {
    expect section(run_command("-", input: given).stdout, "Allowed gap") == """
      Allowed gap: 40 to 60 microns
      Catalog: 1 to 200 microns (3 in all)
      Shims to stock (at most 2): none
      If several shims fit, use the one that best centers the gap.
      """
  })
}

test "the catalog's count is of different thicknesses, and only it has commas" {
  falling = List.filled_by(501, at => "{1100 - at}").join(" ")
  rising = List.filled_by(511, at => "{100 + at}").join(" ")
  given = "gap 40 60\ncatalog {falling}\ncatalog {rising}\nstock 1\nprefer centered\n"
  with_tool(() => {
    printed = run_command("- --summary", input: given + "add Housing\n1100 1").stdout
    expect section(printed, "Allowed gap") == """
      Allowed gap: 40 to 60 microns
      Catalog: 100 to 1100 microns (1,001 in all)
      Shims to stock (at most 1): 1050
      If several shims fit, use the one that best centers the gap.
      """
  })
}
