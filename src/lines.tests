// These use the sample design and the helpers in design.tests.
import sim

test "comments, blank lines, tabs, CR LF and a byte-order mark change nothing" {
  expect parse(valid.replace("\n", each(" # note\n", "\n\n", "\r\n"))) == parse(valid)
  expect parse(valid.replace(" ", "\t")) == parse(valid)
  expect parse("\u{feff}{valid}") == parse(valid)
}

test "a comment needn't be UTF-8, and half of a line ending doesn't end it" {
  // In Windows-1252, these are an ellipsis, a diaeresis and a copyright sign.
  byte = u8(each(0x85, 0xa8, 0xa9))
  expect parse(concat([valid, "# ", [byte], "90 1"])) == parse(valid)
}

test "no bad line is overlooked or misnumbered, however lines end" (position: u8) {
  var lines = valid.lines()
  at = Int(position) % (lines.size + 1)
  lines.insert(at, "oops")
  expect refusal(laid_out(lines)) == Invalid { line: at + 1, problem: :unknown_line }
}

// Each of these would show if it were read as a line of the design.
const telltales: List<Text> = [" 90 1 ", "add Ring ", "catalog 7 ", "stock 1 ", "oops "]

// Makes a comment of these scraps, each followed by a telltale.
fn comment_of(scraps: [List<u8>]) -> List<u8> {
  concat(["#", scraps.flat_map(scrap => concat([scrap, sim.one_of(telltales)]))])
}

test "a UTF-8 comment may hold any character but a line ending" (characters: List<Char>) {
  scraps = characters.map(each => "{each}").filter(each => not line_endings.has(each))
  comment = comment_of(scraps.map(scrap => copy scrap.bytes))
  written = valid.lines().flat_map(line => concat([line, comment, sim.one_of(line_endings)]))
  expect parse(written) == parse(valid)
}

type InlineByte = u8 where it < '\n' or it > '\r'

// Between ASCII characters, this is never UTF-8.
type StrayByte = u8 where it >= 0x80

test "one stray byte on any line lets every comment hold anything but an ASCII line ending" (
  bytes: List<InlineByte>,
  stray: StrayByte,
) {
  scraps = bytes.map(byte => List.filled(1, u8(byte))) + utf8_endings.map(each => copy each.bytes)
  var lines = valid.lines().map(line => {
    concat([line, comment_of(List.filled_by(Sim.below(6), _ => sim.one_of(scraps)))])
  })

  lines[Sim.below(lines.size)].push(stray)
  written = lines.flat_map(line => concat([line, sim.one_of(ascii_endings)]))
  expect parse(written) == parse(valid)
  expect refusal(concat([written, "oops"])) == Invalid { line: 7, problem: :unknown_line }
}

test "NEL, LS or PS anywhere outside a comment is refused, in a design that isn't UTF-8" {
  ending = each(utf8_endings)
  stray = concat(["#", [u8(0xb5)], "\n"])
  for at in 0..=valid.size {
    written = concat([valid[..at], ending, valid[at..]])
    line = valid[..at].count("\n") + 1
    expect refusal(written + stray) == Invalid { line, problem: :stray_ending }
    expect refusal(stray + written) == Invalid { line: line + 1, problem: :stray_ending }
  }
}
