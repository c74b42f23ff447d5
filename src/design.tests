import sim

const valid = "gap -5 10\ncatalog 30 20\nstock 2\nprefer centered\nadd Front housing\n100 3\n"

fn refusal(input: [u8]) -> Invalid? {
  _ = parse(input) catch invalid { return invalid }
  none
}

test "reads every kind of line" {
  more = "catalog 25\nshelf 7 4\npack 10\ntolerance 3\nsubtract Shaft\n  90 1\n  91 0\n  90 2"
  expect parse(valid + more) == Design {
    parts: [
      Part {
        name: "Front housing",
        direction: :add,
        measurements: [Measurement { size: 100, pieces: 3 }],
      },
      Part {
        name: "Shaft",
        direction: :subtract,
        measurements: [Measurement { size: 90, pieces: 3 }],
      },
    ],
    allowed: Allowed { low: -5, high: 10, tolerance: 3 },
    catalog: [30, 20, 25],
    stock: 2,
    preference: :centered,
    shelf: Map.of_pairs([(7, 4)]),
    pack: 10,
  }
}

test "the shelf is empty and shims are sold singly, unless the design says otherwise" {
  expect parse(valid).shelf.is_empty()
  expect parse(valid).pack == 1
}

test "the tolerance is 0, unless the design says otherwise" {
  expect parse(valid).allowed.tolerance == 0
  expect parse(valid + "tolerance 0") == parse(valid)
}

test "the tolerance may be half the gap's width and no more, before or after the gap" {
  most = Int.max_value()
  for (low, high, widest) in [(40, 45, 2), (-4, 4, 4), (7, 7, 0), (-most, most - 1, most - 1)] {
    given = valid.replace("-5 10", "{low} {high}")
    expect parse(given + "tolerance {widest}").allowed == Allowed { low, high, tolerance: widest }
    too_wide = "tolerance {each(widest + 1, most)}\n"
    expect refusal(too_wide + given) == Invalid { line: 1, problem: :wide_tolerance }
    expect refusal(given + too_wide) == Invalid { line: 7, problem: :wide_tolerance }
  }
}

test "the shelf's counts for one thickness add up, even past 64 bits" {
  shelves = "shelf 20 7\nshelf 30 0\nshelf 20 5\n" + "shelf 9 {Int.max_value()}\n".repeat(3)
  expect parse(valid + shelves).shelf
    == Map.of_pairs([(20, 12), (30, 0), (9, 27_670_116_110_564_327_421)])
}

test "a number may have a plus sign or leading zeros" {
  expect parse(valid.replace("100 3", each("+100 +3", "0100 003"))) == parse(valid)
  expect parse(valid.replace("-5 10", "-05 +10")) == parse(valid)
}

type PositiveCount = Int where it >= 1
type Lines = List<(Microns, PositiveCount)> where 1 <= it.size <= 4
type Parts = List<(Direction, Lines)> where 1 <= it.size <= 4
type Catalog = List<Thickness> where 1 <= it.size <= 6

// Everything that Unicode says must end a line, so an editor may show it that way.
const line_endings: List<Text> = ascii_endings + utf8_endings
const ascii_endings: List<Text> = ["\n", "\r\n", "\r", "\u{b}", "\u{c}"]
const utf8_endings: List<Text> = ["\u{85}", "\u{2028}", "\u{2029}"]

// Ends each line in its own way, as if it were pasted from elsewhere, and gives some a comment.
fn laid_out(lines: [Str]) -> Text {
  lines
    .map(line => {
      comment = if Sim.below(2) == 0 { "" } else { " # Ø 5 µm… Å" }
      "{line}{comment}{line_endings[Sim.below(line_endings.size)]}"
    })
    .join("")
}

fn added_up(lines: Lines) -> List<Measurement> {
  Set.of(lines.map(line => line.0)).keys().sorted().map(size => {
    Measurement { size, pieces: lines.filter(line => line.0 == size).sum(line => i128(line.1)) }
  })
}

test "a design reads back as it was written, wherever its settings are and however lines end" (
  measured: Parts,
  allowed: Allowed,
  catalog: Catalog,
  stock: Stock,
  preference: Preference,
  shelved: (Thickness, Size),
  pack: Pack,
) {
  parts = measured.map(((direction, lines)) => {
    Part { name: "Ring 2", direction, measurements: added_up(lines) }
  })

  var blocks = measured.map(((direction, lines)) => {
    sizes = lines.map(((size, count)) => "{size} {count}")
    "{direction.name} Ring 2\n{sizes.join("\n")}"
  })

  settings: List<Text> = [
    "gap {allowed.low} {allowed.high}",
    "catalog {catalog.map(shim => "{shim}").join(" ")}",
    "stock {stock}",
    "prefer {preference.name}",
    "tolerance {allowed.tolerance}",
    "shelf {shelved.0} {shelved.1}",
    "pack {pack}",
  ]
  for setting in settings { blocks.insert(Sim.below(blocks.size + 1), setting) }
  written = blocks.join("\n")
  var shelf = Map<Thickness, Shelved>()
  shelf[shelved.0] = shelved.1
  expected = Design { parts, allowed, catalog, stock, preference, shelf, pack }
  expect parse(written) == expected
  expect parse(laid_out(written.lines())) == expected
}

test "a bad line is refused, with its number" {
  cases: List<(Text, Problem)> = [
    ("gaps 1 2", :unknown_line),
    ("gap 1", :bad_gap),
    ("gap 1 2.5", :bad_gap),
    ("gap 2 1", :backward_gap),
    ("catalog", :bad_catalog),
    ("catalog 5 0", :bad_catalog),
    ("stock -1", :bad_stock),
    ("stock 1 2", :bad_stock),
    ("prefer cheapest", :bad_preference),
    ("tolerance", :bad_tolerance),
    ("tolerance -1", :bad_tolerance),
    ("tolerance 1.5", :bad_tolerance),
    ("tolerance 1 2", :bad_tolerance),
    ("tolerance 9223372036854775808", :too_large),
    ("shelf 20", :bad_shelf),
    ("shelf 20 1 1", :bad_shelf),
    ("shelf 0 1", :bad_shelf),
    ("shelf 20 -1", :bad_shelf),
    ("shelf 20 1.5", :bad_shelf),
    ("shelf 20 9223372036854775808", :too_large),
    ("pack", :bad_pack),
    ("pack 0", :bad_pack),
    ("pack 1 2", :bad_pack),
    ("gap 1 2", :repeated_setting),
    ("stock 2", :repeated_setting),
    ("prefer thinnest", :repeated_setting),
    ("add", :unnamed_part),
    ("subtract Shaft", :empty_part),
    ("subtract Shaft\nadd Ring", :empty_part),
    ("subtract Shaft\n90 0\nadd Ring\n1 1", :empty_part),
    ("100", :bad_measurement),
    ("100 1 1", :bad_measurement),
    ("100.5 1", :bad_measurement),
    ("1,000 1", :bad_measurement),
    ("-100 1", :bad_measurement),
    ("100 -1", :bad_measurement),
    ("- 1", :bad_measurement),
    ("100 9223372036854775808", :too_large),
  ]
  for (text, problem) in cases { expect refusal(valid + text) == Invalid { line: 7, problem } }
  expect refusal(concat([valid, [u8(0xff)]])) == Invalid { line: 7, problem: :not_utf8 }
  expect refusal(valid + "pack 1\npack 1") == Invalid { line: 8, problem: :repeated_setting }
  expect refusal(valid + "tolerance 0\ntolerance 0")
    == Invalid { line: 8, problem: :repeated_setting }
}

test "a size outside a part is refused" {
  expect refusal("100 3") == Invalid { line: 1, problem: :stray_measurement }
  expect refusal(valid + "catalog 40 50\n  60 70")
    == Invalid { line: 8, problem: :stray_measurement }
}

test "any setting ends the part above it" {
  setting =
    each("gap 1 2", "catalog 5", "stock 1", "prefer thinnest", "tolerance 0", "shelf 5 1", "pack 2")
  expect refusal("add Ring\n1 1\n{setting}\n2 1")
    == Invalid { line: 4, problem: :stray_measurement }
}

test "nothing may be left out" {
  cases: List<(Text, Problem)> = [
    ("gap", :no_gap),
    ("catalog", :no_catalog),
    ("stock", :no_stock),
    ("prefer", :no_preference),
  ]
  for (word, problem) in cases {
    expect refusal(valid.replace(word, "#")) == Invalid { line: none, problem }
  }

  expect refusal("") == Invalid { line: none, problem: :no_parts }
}

test "damaged input is refused, or still has pieces for every part" (position: u16, new_byte: u8?) {
  var input = copy valid.bytes
  index = Int(position) % input.size
  if new_byte is some(byte) { input[index] = byte } else { input.truncate(index) }
  design = parse(input) catch _ { return }
  expect design.parts.size > 0 and design.parts.all(part => part.measurements.size > 0)
}
