// A shim's tolerance, and the range to aim for that it leaves.
import server/scenarios { CommandResult, run_command }
import /src/main { by_hand, section, turbine, with_tool }

with scenarios

test "a tolerance changes the shims to stock for the turbine" {
  given = turbine + "tolerance 3"
  printed = """
    Gap  Combinations      Odds  Outcome
    220           600   0.3000%  unfixable
    230        10,100   5.0500%  unfixable
    240        54,400  27.2000%  shim 190
    250        99,200  49.6000%  shim 200
    260        33,000  16.5000%  unfixable
    270         2,700   1.3500%  unfixable

    Pieces  Smallest  Largest  Part
       100     80240    80260  add Bearing housing
        50     49990    50010  subtract Turbine disk
        40     30000    30010  subtract Seal runner

    Allowed gap: 40 to 60 microns
    Aim for: 43 to 57 microns (shim tolerance 3)
    Catalog: 180 to 240 microns (7 in all)
    Shims to stock (at most 2): 190 200
    If several shims fit, use the one that best centers the gap.

    Outcome         Combinations       Odds  Expected per 1,000
    shim 190              54,400   27.2000%              272.00
    shim 200              99,200   49.6000%              496.00
    no shim needed             0    0.0000%                0.00
    all fixed            153,600   76.8000%              768.00
    unfixable             46,400   23.2000%              232.00
    total                200,000  100.0000%            1,000.00

    """
  with_tool(() => {
    expect run_command("-", input: given) == CommandResult { stdout: printed }
  })
}

test "both ends of the range to aim for are included" {
  given = """
    gap 40 60
    catalog 100
    stock 1
    prefer thinnest
    tolerance 3
    add Housing
    1050 1
    1142 2
    1143 3
    1157 4
    1158 10
    subtract Rotor
    1000 1
    """
  printed = """
    Gap  Combinations      Odds  Outcome
     50             1   5.0000%  no shim needed
    142             2  10.0000%  unfixable
    143             3  15.0000%  shim 100
    157             4  20.0000%  shim 100
    158            10  50.0000%  unfixable

    Pieces  Smallest  Largest  Part
        20      1050     1158  add Housing
         1      1000     1000  subtract Rotor

    Allowed gap: 40 to 60 microns
    Aim for: 43 to 57 microns (shim tolerance 3)
    Catalog: 100 to 100 microns (1 in all)
    Shims to stock (at most 1): 100
    If several shims fit, use the thinnest.

    Outcome         Combinations       Odds  Expected per 1,000
    shim 100                   7   35.0000%              350.00
    no shim needed             1    5.0000%               50.00
    all fixed                  8   40.0000%              400.00
    unfixable                 12   60.0000%              600.00
    total                     20  100.0000%            1,000.00

    """
  with_tool(() => {
    expect run_command("-", input: given) == CommandResult { stdout: printed }
  })
}

test "a tolerance of half the width leaves one gap to aim for" {
  given = """
    gap -4 4
    catalog 10 11 20
    stock 3
    prefer thickest
    tolerance 4
    add Sleeve
    10 3
    12 1
    20 4
    """
  printed = """
    Gap  Combinations      Odds  Outcome
     10             3  37.5000%  shim 10
     12             1  12.5000%  unfixable
     20             4  50.0000%  shim 20

    Pieces  Smallest  Largest  Part
         8        10       20  add Sleeve

    Allowed gap: -4 to 4 microns
    Aim for: 0 to 0 microns (shim tolerance 4)
    Catalog: 10 to 20 microns (3 in all)
    Shims to stock (at most 3): 10 20
    If several shims fit, use the thickest.

    Outcome         Combinations       Odds  Expected per 1,000
    shim 10                    3   37.5000%              375.00
    shim 20                    4   50.0000%              500.00
    no shim needed             0    0.0000%                0.00
    all fixed                  7   87.5000%              875.00
    unfixable                  1   12.5000%              125.00
    total                      8  100.0000%            1,000.00

    """
  with_tool(() => {
    expect run_command("-", input: given) == CommandResult { stdout: printed }
  })
}

test "the order follows from the range to aim for" {
  given = """
    gap 1000 1020
    catalog 100 110
    stock 2
    prefer thinnest
    shelf 110 3
    pack 2
    tolerance 2
    add Casing
    1105 1
    1118 1
    1119 1
    1125 1
    """
  printed = """
     Gap  Combinations      Odds  Outcome
    1105             1  25.0000%  shim 100
    1118             1  25.0000%  shim 100
    1119             1  25.0000%  shim 110
    1125             1  25.0000%  shim 110

    Pieces  Smallest  Largest  Part
         4      1105     1125  add Casing

    Allowed gap: 1000 to 1020 microns
    Aim for: 1002 to 1018 microns (shim tolerance 2)
    Catalog: 100 to 110 microns (2 in all)
    Shims to stock (at most 2): 100 110
    If several shims fit, use the thinnest.

    Outcome         Combinations       Odds  Expected per 4
    shim 100                   2   50.0000%            2.00
    shim 110                   2   50.0000%            2.00
    no shim needed             0    0.0000%            0.00
    all fixed                  4  100.0000%            4.00
    unfixable                  0    0.0000%            0.00
    total                      4  100.0000%            4.00

    Order for a batch of 4, 80.00% sure, in packs of 2:
    Shim  Need  Shelf  Buy     Risk
     100     3      0    4  0.0000%
     110     3      3    0  6.2500%

    """
  with_tool(() => {
    expect run_command("- --batch 4 --order 80", input: given) == CommandResult { stdout: printed }
  })
}

test "a tolerance of 0 changes nothing" {
  command = each("-", "- --summary", "- --batch 40 --order 95")
  with_tool(() => {
    expect run_command(command, input: turbine + "tolerance 0")
      == run_command(command, input: turbine)
  })
}

test "--summary keeps the range to aim for, which has no commas" {
  given = by_hand.replace("gap 8 12", "tolerance 1000\ngap -3000 5000")
  with_tool(() => {
    expect section(run_command("- --summary", input: given).stdout, "Allowed gap") == """
      Allowed gap: -3000 to 5000 microns
      Aim for: -2000 to 4000 microns (shim tolerance 1000)
      Catalog: 10 to 30 microns (3 in all)
      Shims to stock (at most 2): none
      If several shims fit, use the thinnest.
      """
  })
}

test "a tolerance that's too wide, malformed or repeated is refused" {
  rest = "stock 1\nprefer thinnest\nadd Housing\n"
  with_tool(() => {
    for (given, message) in [
      (
        "tolerance 3\ngap 40 45\ncatalog 100\n{rest}142 1\n",
        "line 1: the tolerance is more than half the allowed gap's width",
      ),
      (
        "gap 40 60\ncatalog 100\ntolerance -1\n{rest}150 1\n",
        "line 3: expected `tolerance MICRONS`, a whole number of 0 or more",
      ),
      (
        "gap 40 60\ntolerance 2\ncatalog 100\n{rest}150 1\ntolerance 2\n",
        "line 8: this setting was already given",
      ),
    ] {
      expect run_command("-", input: given)
        == CommandResult { exit_code: 1, stderr: "shims: {message}\n" }
    }
  })
}

test "a tolerance that's too wide is only reported if there's no other mistake" {
  given = "tolerance 11\ngap 40 60\nstock 1\nprefer centered\nadd Housing\n250 1\n"
  with_tool(() => {
    expect run_command("-", input: given) == CommandResult {
      exit_code: 1,
      stderr: "shims: the design has no `catalog THICKNESS...` line\n",
    }
  })
}
