// What `--order` says to buy, with the shelf and the pack size.
import server/scenarios { CommandResult, run_command }
import /src/main { order_text, turbine, unpadded_lines, with_tool }

with scenarios

test "an order allows for the shelf and the pack size" {
  supplies = """
    shelf 200 6
    shelf 180 7
    shelf 210 35
    shelf 170 40
    shelf 190 0
    shelf 180 5
    pack 10
    """
  with_tool(() => {
    expect order_text(turbine, supplies + "\n", "--summary --batch 40", "95") == """
      Order for a batch of 40, 95.00% sure, in packs of 10:
      Shim  Need  Shelf  Buy     Risk
       180    19     12   10  0.1004%
       210    33     35    0  0.0905%
      On the shelf but not stocked: 170 200

      """
  })
}

test "the risk is shared by the thicknesses that are stocked, whatever the limit" {
  given = turbine.replace("stock 2", "stock 5").replace("centered", "thickest")
  with_tool(() => {
    expect order_text(given, "", "--summary", "99.5") == """
      Order for a batch of 1,000, 99.50% sure, in packs of 1:
      Shim  Need  Shelf  Buy     Risk
       180   367      0  367  0.2483%
       210   716      0  716  0.2086%

      """
  })
}

test "a risk equal to the share is acceptable, and one a hair above it isn't" {
  housing = "gap 40 60\ncatalog 100\nstock 3\nprefer thinnest\nadd Housing\n"
  many = 1_000_000_000_000_000_000
  over_half = "1150 {many + 1}\n1400 {many}\nsubtract Disk\n1000 {many}\n1001 {many}"
  with_tool(() => {
    expect order_text(housing + "50 1\n150 2\n400 1", "", "--batch 2", "75") == """
      Order for a batch of 2, 75.00% sure, in packs of 1:
      Shim  Need  Shelf  Buy      Risk
       100     1      0    1  25.0000%
      Not covered: 0.50 expected to be unfixable

      """
    expect order_text(housing + over_half, "", "--summary --batch 2", "75") == """
      Order for a batch of 2, 75.00% sure, in packs of 1:
      Shim  Need  Shelf  Buy     Risk
       100     2      0    2  0.0000%
      Not covered: 1.00 expected to be unfixable

      """
  })
}

test "being certain takes a whole batch of even the rarest shim" {
  given = "gap 40 60\ncatalog 100 1200\nstock 1\nprefer centered\nadd Housing\n150 9999999\n1250 1"
  options = "--summary --batch 2000 --stock 2"
  with_tool(() => {
    expect order_text(given, "shelf 100 1500\npack 25\n", options, "100") == """
      Order for a batch of 2,000, 100.00% sure, in packs of 25:
      Shim   Need  Shelf    Buy     Risk
       100  2,000  1,500    500  0.0000%
      1200  2,000      0  2,000  0.0000%

      """
  })
}

test "there's nothing to order if nothing is stocked" {
  with_tool(() => {
    expect order_text(turbine, "shelf 210 3\npack 5\n", "--summary --batch 40 --stock 0", "90")
      == """
        Order for a batch of 40, 90.00% sure, in packs of 5:
        Nothing to order.
        Not covered: 40.00 expected to be unfixable
        On the shelf but not stocked: 210

        """
  })
}

test "an order says how many assemblies it doesn't cover" {
  with_tool(() => {
    expect order_text(turbine + "tolerance 3", "shelf 170 4\n", "--summary --batch 40", "100")
      == """
        Order for a batch of 40, 100.00% sure, in packs of 1:
        Shim  Need  Shelf  Buy     Risk
         190    40      0   40  0.0000%
         200    40      0   40  0.0000%
        Not covered: 9.28 expected to be unfixable
        On the shelf but not stocked: 170

        """
  })
}

test "what isn't covered is written as in the Expected column, with commas or a sign" {
  all_lost = "gap 40 60\ncatalog 1 180 1 200\nstock 2\nprefer centered\nadd Housing\n1230 1"
  one_lost =
    "gap 40 60\ncatalog 100\nstock 1\nprefer thinnest\nadd Housing\n50 50000\n150 49999\n400 1"
  with_tool(() => {
    expect order_text(all_lost, "", "", "95") == """
      Order for a batch of 1,000, 95.00% sure, in packs of 1:
      Nothing to order.
      Not covered: 1,000.00 expected to be unfixable

      """
    expect order_text(one_lost, "", "--summary --batch 10", "90") == """
      Order for a batch of 10, 90.00% sure, in packs of 1:
      Shim  Need  Shelf  Buy     Risk
       100     7      0    7  5.4680%
      Not covered: <0.01 expected to be unfixable

      """
  })
}

test "a single combination decides whether an order covers everything" {
  housing = "gap 40 60\ncatalog 100\nstock 1\nprefer thinnest\nadd Housing\n"

  // Of more than 2^1200 combinations, just one has all 20 spacers at 1 micron.
  spacers = "add Spacer\n0 {Int.max_value()}\n1 1\n".repeat(20)
  cases: List<(Int, List<Text>)> = [
    (140, []),
    (141, ["Not covered: <0.01 expected to be unfixable"]),
    (120, ["Not covered: >1.99 expected to be unfixable"]),
    (119, ["Not covered: 2.00 expected to be unfixable"]),
    (40, []),
    (41, ["Not covered: <0.01 expected to be unfixable"]),
  ]
  with_tool(() => {
    for (size, expected) in cases {
      lines =
        unpadded_lines(order_text("{housing}{size} 1\n{spacers}", "", "--summary --batch 2", "100"))
      expect lines.filter(line => line.starts_with("Not covered")) == expected
    }
  })
}

test "an order holds the largest shelf and pack" {
  most = Int.max_value()
  supplies = "shelf 180 {most}\n".repeat(3) + "shelf 210 5\nshelf {most} 1\npack {most}\n"
  with_tool(() => {
    expect unpadded_lines(order_text(turbine, supplies, "--batch 40", "95")) == [
      "Order for a batch of 40, 95.00% sure, in packs of 9,223,372,036,854,775,807:",
      "Shim Need Shelf Buy Risk",
      "180 19 27,670,116,110,564,327,421 0 0.0000%",
      "210 33 5 9,223,372,036,854,775,807 0.0000%",
      "On the shelf but not stocked: 9223372036854775807",
    ]
  })
}

test "the lowest percent is accepted, and a tiny risk is marked" {
  given = """
    gap 0 0
    catalog 10 20
    stock 2
    prefer thinnest
    shelf 10 29
    add Ring
    10 1
    20 1
    """
  printed = """
    Pieces  Smallest  Largest  Part
         2        10       20  add Ring

    Allowed gap: 0 to 0 microns
    Catalog: 10 to 20 microns (2 in all)
    Shims to stock (at most 2): 10 20
    If several shims fit, use the thinnest.

    Outcome         Combinations       Odds  Expected per 30
    shim 10                    1   50.0000%            15.00
    shim 20                    1   50.0000%            15.00
    no shim needed             0    0.0000%             0.00
    all fixed                  2  100.0000%            30.00
    unfixable                  0    0.0000%             0.00
    total                      2  100.0000%            30.00

    Order for a batch of 30, 0.01% sure, in packs of 1:
    Shim  Need  Shelf  Buy      Risk
      10    15     29    0  <0.0001%
      20    15      0   15  42.7768%

    """
  with_tool(() => {
    expect run_command("- --summary --batch 30 --order 0.01", input: given)
      == CommandResult { stdout: printed }
  })
}

test "a shim that every assembly gets is bought for the whole of the largest batch" {
  given = """
    gap 40 60
    catalog 200
    stock 1
    prefer centered
    shelf 200 1200
    pack 3000
    add Housing
    245 2
    255 1
    """
  printed = """
    Pieces  Smallest  Largest  Part
         3       245      255  add Housing

    Allowed gap: 40 to 60 microns
    Catalog: 200 to 200 microns (1 in all)
    Shims to stock (at most 1): 200
    If several shims fit, use the one that best centers the gap.

    Outcome         Combinations       Odds  Expected per 10,000
    shim 200                   3  100.0000%            10,000.00
    no shim needed             0    0.0000%                 0.00
    all fixed                  3  100.0000%            10,000.00
    unfixable                  0    0.0000%                 0.00
    total                      3  100.0000%            10,000.00

    Order for a batch of 10,000, 99.99% sure, in packs of 3,000:
    Shim    Need  Shelf    Buy     Risk
     200  10,000  1,200  9,000  0.0000%

    """
  with_tool(() => {
    expect run_command("- --summary --batch 10000 --order 99.99", input: given)
      == CommandResult { stdout: printed }
  })
}

test "a bad percent is refused, and so is a batch above 10,000 with --order" {
  with_tool(() => {
    expect run_command("in --order 0") == CommandResult {
      exit_code: 2,
      stderr: "shims: --order must be above 0 and at most 100, with up to two decimals, "
        + "as in 95 or 99.5 (see --help)\n",
    }

    expect run_command("in --batch 10001 --order 95") == CommandResult {
      exit_code: 2,
      stderr: "shims: --batch can't be above 10,000 with --order (see --help)\n",
    }

    expect run_command("in --batch 10000 --order 100").exit_code == 0
    expect run_command("in --batch 10001").exit_code == 0
  })
}

test "the shelf and the pack size are checked even without --order" {
  given =
    "gap 40 60\ncatalog 200\nstock 1\nprefer centered\nshelf 200 4\npack 0\nadd Housing\n250 1"
  with_tool(() => {
    expect run_command("-", input: given) == CommandResult {
      exit_code: 1,
      stderr: "shims: line 6: expected `pack COUNT`, a whole number of 1 or more\n",
    }
  })
}
