// Finds a text's lines, and reads the shape of one line by itself.

import unicode

// A line's margin is its indentation, with any ">" of a quotation.
pub const margin = ascii_set(" \t>")

const digits = ascii_set("0123456789")

// A divider is any line that's drawn with these, such as a rule or a title's underline. It needn't
// be one of Markdown's, since no sentence runs through such a line in plain text either.
const divider_marks = ascii_set("=-*_~^+ ")

// The line that a position is in, without its line feed.
pub fn line_around(text: Str, at: Size) -> Str {
  require at <= text.size

  start = text.bytes[..at].find_last('\n').map(feed => feed + 1) else 0
  text[start..line_end(text, at)]
}

// Whether only its line's margin comes before this position.
pub fn starts_line(text: Str, at: Size) -> Bool {
  require text.is_boundary(at)

  before = text[..at].trim_end_chars(margin)
  before is "" | "\u{feff}" or before.ends_with("\n")
}

pub fn line_end(text: Str, at: Size) -> Size {
  require at <= text.size
  claim at <= result <= text.size and (result == text.size or text[result] == '\n')

  at + text.bytes[at..].find_or_end('\n')
}

// What a line has after its margin and any list markers.
pub fn content(line: Str) -> Str {
  claim line.ends_with(result)

  var rest = without_margin(line)
  while after_list_marker(rest) is some(item) { rest = without_margin(item) }
  rest
}

// Whether it's blank, a heading or a divider.
pub fn stands_alone(line: Str) -> Bool {
  rest = unicode.trim(content(line))
  rest.trim_start_chars(divider_marks).is_empty() or is_heading(rest)
}

pub fn is_heading(text: Str) -> Bool {
  text.starts_with("#") and is_space_or_end(text.trim_start_chars("#"))
}

pub fn is_row(line: Str) -> Bool { without_margin(line).starts_with("|") }

pub fn after_list_marker(text: Str) -> Str? {
  last = text.bytes.skip(0, digits)
  mark = try text.get(last)
  is_marker = if last == 0 { mark is '-' | '*' | '+' } else { mark is '.' | ')' }
  if is_marker and is_space_or_end(text[last + 1..]) { text[last + 1..] } else { none }
}

// A heading's "#" or a list's marker needs that after it, unlike the signs of "#5" and "*this*".
fn is_space_or_end(after: Str) -> Bool { after.is_empty() or after[0].is_space() }

// A file's first line may start with a byte order mark.
pub fn without_margin(line: Str) -> Str { line.trim_prefix("\u{feff}").trim_start_chars(margin) }
