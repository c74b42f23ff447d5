// The table of gaps, the shims to stock and their demand, and the options that change those.
import server/scenarios { CommandResult, run_command }
import /src/main { by_hand, section, unpadded_lines, with_tool }

with scenarios

const gaps_by_hand = """
  Gap  Combinations      Odds  Outcome
   10             2  16.6667%  no shim needed
   20             6  50.0000%  shim 10
   30             1   8.3333%  unfixable
   40             3  25.0000%  shim 30

  """

const summary_by_hand = """
  Pieces  Smallest  Largest  Part
       3       120      140  add Housing
       4       100      110  subtract Shaft

  Allowed gap: 8 to 12 microns
  Catalog: 10 to 30 microns (3 in all)
  Shims to stock (at most 2): 10 30
  If several shims fit, use the thinnest.

  Outcome         Combinations       Odds  Expected per 1,000
  shim 10                    6   50.0000%              500.00
  shim 30                    3   25.0000%              250.00
  no shim needed             2   16.6667%              166.67
  all fixed                 11   91.6667%              916.67
  unfixable                  1    8.3333%               83.33
  total                     12  100.0000%            1,000.00

  """

test "prints the gaps and the demand, from a file or standard input" {
  expected = CommandResult { stdout: "{gaps_by_hand}\n{summary_by_hand}" }
  with_tool(() => {
    expect run_command("in") == expected
    expect run_command("-", input: by_hand) == expected
  })
}

test "--summary leaves out the gaps" {
  with_tool(() => {
    expect run_command("in --summary") == CommandResult { stdout: summary_by_hand }
  })
}

test "--batch scales the expected demand" {
  with_tool(() => {
    printed = run_command("in --batch 50").stdout
    expect printed.contains("Odds  Expected per 50\n")
    expect printed.contains("shim 30                    3   25.0000%            12.50\n")
    expect run_command("in --batch 0").exit_code == 2
  })
}

test "--stock replaces the design's limit" {
  with_tool(() => {
    expect run_command("in --stock 0").stdout.contains("(at most 0): none\n")
    expect run_command("in --stock 1").stdout.contains("(at most 1): 10\n")
    expect run_command("in --stock 9").stdout.contains("(at most 9): 10 20 30\n")
    expect run_command("in --stock -1").exit_code == 2
  })
}

test "the stated preference is the one that's printed and credited" {
  // Only shim 10 fits a gap of 11, and only shim 14 one of 24. Both fit 14 and 20.
  ring = "gap 0 10\ncatalog 10 14\nstock 2\nadd Ring\n11 1\n14 2\n20 3\n24 4\n"
  with_tool(() => {
    for (preference, sentence, thin, thick) in [
      ("thinnest", "If several shims fit, use the thinnest.", 6, 4),
      ("thickest", "If several shims fit, use the thickest.", 1, 9),
      ("centered", "If several shims fit, use the one that best centers the gap.", 3, 7),
    ] {
      printed = run_command("- --summary", input: "{ring}prefer {preference}").stdout
      expect section(printed, "Allowed gap").lines() == [
        "Allowed gap: 0 to 10 microns",
        "Catalog: 10 to 14 microns (2 in all)",
        "Shims to stock (at most 2): 10 14",
        sentence,
      ]
      expect unpadded_lines(printed).filter(line => line.starts_with("shim ")) == [
        "shim 10 {thin} {thin}0.0000% {thin}00.00",
        "shim 14 {thick} {thick}0.0000% {thick}00.00",
      ]
    }
  })
}

test "the preference chooses among equally good sets" {
  housing = "gap 40 60\ncatalog 190 200 210\nstock 1\nadd Housing\n250 1\n"
  with_tool(() => {
    for (preference, shim) in [("thinnest", 190), ("centered", 200), ("thickest", 210)] {
      printed = run_command("-", input: "{housing}prefer {preference}").stdout
      expect unpadded_lines(section(printed, "Gap"))
        == ["Gap Combinations Odds Outcome", "250 1 100.0000% shim {shim}"]
      expect unpadded_lines(printed).has("Shims to stock (at most 1): {shim}")
    }
  })
}

test "a rare demand isn't shown as none, nor a common one as the whole batch" {
  input = "gap 0 0\ncatalog 10 20\nstock 2\nprefer thinnest\nadd Ring\n10 999999\n20 1"
  with_tool(() => {
    expect run_command("-", input: input).stdout.ends_with("""
      Outcome         Combinations       Odds  Expected per 1,000
      shim 10              999,999   99.9999%             >999.99
      shim 20                    1    0.0001%               <0.01
      no shim needed             0    0.0000%                0.00
      all fixed          1,000,000  100.0000%            1,000.00
      unfixable                  0    0.0000%                0.00
      total              1,000,000  100.0000%            1,000.00

      """)
  })
}

test "odds and demand are right when the counts pass 128 bits" {
  // These change no gap, and multiply each count by 10^54.
  spacers = "\nadd Spacer\n0 1000000000000000000".repeat(3)
  zeros = ",000".repeat(18)
  with_tool(() => {
    lines = unpadded_lines(run_command("-", input: by_hand + spacers).stdout)
    expect lines.filter(line => line.contains("%")) == [
      "10 2{zeros} 16.6667% no shim needed",
      "20 6{zeros} 50.0000% shim 10",
      "30 1{zeros} 8.3333% unfixable",
      "40 3{zeros} 25.0000% shim 30",
      "shim 10 6{zeros} 50.0000% 500.00",
      "shim 30 3{zeros} 25.0000% 250.00",
      "no shim needed 2{zeros} 16.6667% 166.67",
      "all fixed 11{zeros} 91.6667% 916.67",
      "unfixable 1{zeros} 8.3333% 83.33",
      "total 12{zeros} 100.0000% 1,000.00",
    ]
  })
}

test "odds and demand that are very near none or all are marked in both tables" {
  given = """
    gap 40 60
    catalog 100 200
    stock 2
    prefer thickest
    add Housing
    250 99999998
    150 1
    10 1
    """
  printed = """
    Gap  Combinations       Odds  Outcome
     10             1   <0.0001%  unfixable
    150             1   <0.0001%  shim 100
    250    99,999,998  >99.9999%  shim 200

         Pieces  Smallest  Largest  Part
    100,000,000        10      250  add Housing

    Allowed gap: 40 to 60 microns
    Catalog: 100 to 200 microns (2 in all)
    Shims to stock (at most 2): 100 200
    If several shims fit, use the thickest.

    Outcome         Combinations       Odds  Expected per 25,000
    shim 100                   1   <0.0001%                <0.01
    shim 200          99,999,998  >99.9999%           >24,999.99
    no shim needed             0    0.0000%                 0.00
    all fixed         99,999,999  >99.9999%           >24,999.99
    unfixable                  1   <0.0001%                <0.01
    total            100,000,000  100.0000%            25,000.00

    """
  with_tool(() => {
    expect run_command("- --batch 25000", input: given) == CommandResult { stdout: printed }
  })
}
