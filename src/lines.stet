// What makes a line of a design: where it ends, which of it is a comment, and which bytes it may
// hold. README.md gives the rule, under "Line endings and encodings".
part of design

// NEL, LS and PS. Their bytes are ordinary text in other encodings, so they only end a line in a
// design that's UTF-8 throughout.
const utf8_only_endings: List<Text> = ["\u{85}", "\u{2028}", "\u{2029}"]

// Passes each line's number, from 1, and its text without any comment to `read_line`. It stops at
// the first problem, whether that's in the line's bytes or is found by `read_line`.
fn for_each_line(input: [u8], read_line: fn(Int, Str) fails Problem) {
  // Spreadsheets may begin a text file with a byte-order mark.
  text = with_line_feeds(input.strip_prefix("\u{feff}") else input)
  var line = 0
  for bytes in text.split('\n') {
    line += 1
    read_line(line, text_before_comment(bytes)) catch problem { fail Invalid { line, problem } }
  }
}

// Turns each of the design's line endings into LF. A comment or a name runs to the end of its line,
// so it would swallow the next one if an ending were missed.
fn with_line_feeds(input: [u8]) -> List<u8> {
  var text = input.replace("\r\n", "\n")
  for ending in ["\r", "\u{b}", "\u{c}"] { text = text.replace(ending, "\n") }
  if input.utf8() is not none {
    for ending in utf8_only_endings { text = text.replace(ending, "\n") }
  }

  text
}

// A comment may hold any bytes, but what comes before it has to be UTF-8.
fn text_before_comment(line: [u8]) -> Str {
  (before_comment, _) = line.cut('#')
  text = before_comment.utf8() else fail Problem.not_utf8

  // This only fires in a design that isn't UTF-8, since in any other, `with_line_feeds` has already
  // turned these endings into LF. An editor may still show one as a line break, and without this a
  // part's name would swallow what looks like the next line.
  if utf8_only_endings.any(ending => text.contains(ending)) { fail Problem.stray_ending }
  text
}
