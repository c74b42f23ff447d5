// Reads a design file. README.md describes the format. The grammar is here, and what makes a line
// is in lines.stet.
import ./fit { Allowed, Preference, Thickness, Tolerance }
import ./stack { Direction, Measurement, Microns, Part }

part lines

// The most thicknesses that the shop will stock.
pub type Stock = Int where it >= 0

// How many shims are sold together.
pub type Pack = Int where it >= 1

// How many shims of one thickness the shop already has. It's wider than a count in the design, so
// that adding those up can't overflow.
pub type Shelved = i128 where it >= 0

pub data Design {
  parts: List<Part>,
  allowed: Allowed,
  catalog: List<Thickness>,
  stock: Stock,
  preference: Preference,
  shelf: Map<Thickness, Shelved>,
  pack: Pack,
}

pub table Problem   | message: Str {
  not_utf8          | "this isn't UTF-8 text"
  stray_ending      | "NEL, LS and PS only end a line if the whole design is UTF-8 text"
  unknown_line      | "expected gap, catalog, stock, prefer, tolerance, shelf, pack, add, subtract, or a size and its count"
  too_large         | "a number doesn't fit in 64 bits"
  bad_gap           | "expected `gap LOW HIGH`, in whole microns"
  backward_gap      | "the gap's low limit is above its high limit"
  bad_catalog       | "expected `catalog THICKNESS...`, in whole microns of 1 or more"
  bad_stock         | "expected `stock COUNT`, a whole number of 0 or more"
  bad_preference    | "expected `prefer thinnest`, `prefer thickest` or `prefer centered`"
  bad_tolerance     | "expected `tolerance MICRONS`, a whole number of 0 or more"
  wide_tolerance    | "the tolerance is more than half the allowed gap's width"
  bad_shelf         | "expected `shelf THICKNESS COUNT`, whole microns of 1 or more and a count of 0 or more"
  bad_pack          | "expected `pack COUNT`, a whole number of 1 or more"
  repeated_setting  | "this setting was already given"
  unnamed_part      | "a part needs a name"
  bad_measurement   | "expected `SIZE COUNT`, two whole numbers of 0 or more"
  stray_measurement | "sizes belong directly below an `add NAME` or `subtract NAME` line"
  empty_part        | "this part has no measured pieces"
  no_parts          | "the design has no `add NAME` or `subtract NAME` line"
  no_gap            | "the design has no `gap LOW HIGH` line"
  no_catalog        | "the design has no `catalog THICKNESS...` line"
  no_stock          | "the design has no `stock COUNT` line"
  no_preference     | "the design has no `prefer thinnest|thickest|centered` line"
}

// `line` counts from 1, and is none if the problem is with the whole file.
pub data Invalid { line: Int?, problem: Problem }

// What has been read so far.
type Draft {
  parts: List<DraftPart> = [],
  is_in_part: Bool = false,
  allowed: Allowed? = none,
  catalog: List<Thickness> = [],
  stock: Stock? = none,
  preference: Preference? = none,
  tolerance: DraftTolerance? = none,
  shelf: Map<Thickness, Shelved> = Map(),
  pack: Pack? = none,
}

// `size_lines` are in the file's order, and may repeat a size. `finish` adds them up.
type DraftPart { line: Int, name: Text, direction: Direction, size_lines: List<Measurement> }

type DraftTolerance { line: Int, microns: Tolerance }

pub fn parse(input: [u8]) -> Design {
  var draft = Draft {}
  for_each_line(input, (line, text) => draft.read_line(line, text))
  draft.finish()
}

fn Draft.read_line(edit self, line: Int, text: Str) {
  words = text.words().list()
  first = words.first() else return
  if Direction.from_name(first) is some(direction) {
    @start_part(line, direction, words[1..].join(" "))
  } else if first[0] is '0'..='9' | '+' | '-' {
    @read_measurement(words)
  } else {
    @read_setting(line, first, words[1..])
  }
}

fn Draft.start_part(edit self, line: Int, direction: Direction, name: Str) {
  if name.is_empty() { fail Problem.unnamed_part }
  @parts.push(DraftPart { line, name, direction, size_lines: [] })
  @is_in_part = true
}

fn Draft.read_measurement(edit self, words: [Str]) {
  if not @is_in_part { fail Problem.stray_measurement }
  [size, pieces] = numbers(words, :bad_measurement) else fail Problem.bad_measurement
  if size < 0 or pieces < 0 { fail Problem.bad_measurement }

  // A count may be 0, but then it adds no piece, so the line is left out.
  if pieces > 0 {
    @parts[@parts.size - 1].size_lines.push(Measurement { size, pieces })
  }
}

fn Draft.read_setting(edit self, line: Int, name: Str, values: [Str]) {
  // This keeps a catalog that runs on to a second line from being read as a part's size.
  @is_in_part = false

  match name {
    "gap" => set_once(edit @allowed, parse_allowed(values))
    "catalog" => @catalog.append(parse_catalog(values))
    "stock" => set_once(edit @stock, parse_stock(values))
    "prefer" => set_once(edit @preference, parse_preference(values))
    "tolerance" =>
      set_once(edit @tolerance, DraftTolerance { line, microns: parse_tolerance(values) })
    "shelf" => @read_shelf(values)
    "pack" => set_once(edit @pack, parse_pack(values))
    else => fail Problem.unknown_line
  }
}

fn Draft.read_shelf(edit self, values: [Str]) {
  [thickness, count] = numbers(values, :bad_shelf) else fail Problem.bad_shelf
  if thickness < 1 or count < 0 { fail Problem.bad_shelf }
  @shelf.get_or_insert(thickness, 0) += count
}

fn set_once<T>(edit setting: T?, take value: T) {
  if setting is not none { fail Problem.repeated_setting }
  setting = some(value)
}

fn parse_allowed(values: [Str]) -> Allowed {
  [low, high] = numbers(values, :bad_gap) else fail Problem.bad_gap
  if low > high { fail Problem.backward_gap }
  Allowed { low, high }
}

fn parse_catalog(values: [Str]) -> List<Thickness> {
  if values.is_empty() { fail Problem.bad_catalog }
  numbers(values, :bad_catalog).map(number => Thickness.of(number) else fail Problem.bad_catalog)
}

fn parse_stock(values: [Str]) -> Stock {
  [count] = numbers(values, :bad_stock) else fail Problem.bad_stock
  Stock.of(count) else fail Problem.bad_stock
}

fn parse_preference(values: [Str]) -> Preference {
  [name] = values else fail Problem.bad_preference
  Preference.from_name(name) else fail Problem.bad_preference
}

fn parse_tolerance(values: [Str]) -> Tolerance {
  [microns] = numbers(values, :bad_tolerance) else fail Problem.bad_tolerance
  Tolerance.of(microns) else fail Problem.bad_tolerance
}

fn parse_pack(values: [Str]) -> Pack {
  [count] = numbers(values, :bad_pack) else fail Problem.bad_pack
  Pack.of(count) else fail Problem.bad_pack
}

// Fails with `malformed` if a word isn't a whole number.
fn numbers(words: [Str], malformed: Problem) -> List<Int> {
  words.map(word => {
    digits = word.strip_prefix("-") else word.trim_prefix("+")
    if digits.is_empty() or not digits.bytes.all(byte => byte.is_digit()) { fail malformed }
    word.to_int() else fail Problem.too_large
  })
}

fn Draft.finish(self) -> Design {
  if @parts.is_empty() { fail missing(:no_parts) }
  if @parts.first_where(each => each.size_lines.is_empty()) is some(empty) {
    fail Invalid { line: empty.line, problem: :empty_part }
  }

  allowed = @allowed else fail missing(:no_gap)
  if @catalog.is_empty() { fail missing(:no_catalog) }
  stock = @stock else fail missing(:no_stock)
  preference = @preference else fail missing(:no_preference)
  Design {
    parts: @parts.map(each => each.finish()),
    allowed: @with_tolerance(allowed),
    catalog: @catalog,
    stock,
    preference,
    shelf: @shelf,
    pack: @pack else 1,
  }
}

fn DraftPart.finish(self) -> Part {
  Part { name: @name, direction: @direction, measurements: stack.histogram(@size_lines) }
}

// This waits for the whole design, since `tolerance` may come before or after `gap`.
fn Draft.with_tolerance(self, allowed: Allowed) -> Allowed {
  tolerance = @tolerance else return allowed
  if not fit.has_room(allowed.low, allowed.high, tolerance.microns) {
    fail Invalid { line: tolerance.line, problem: :wide_tolerance }
  }

  Allowed { ..allowed, tolerance: tolerance.microns }
}

fn missing(problem: Problem) -> Invalid { Invalid { line: none, problem } }
