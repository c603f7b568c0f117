// Reads the shape of lines, to tell a sentence that's wrapped from a new block.

import unicode
import ../speech/reading { word_set }
import ./fences
import ./markup { piece_at }

// A line's margin is its indentation, with any ">" of a quotation.
pub const margin = ascii_set(" \t>")

const digits = ascii_set("0123456789")

// A divider is any line that's drawn with these, such as a rule or a title's underline. It needn't
// be one of Markdown's, since no sentence runs through such a line in plain text either.
const divider_marks = ascii_set("=-*_~^+ ")

// These are blocks at the edge of a line. Elsewhere they may be placeholders: "an <address> here".
const rare_block_tags = word_set("""
  address center dialog fieldset hgroup iframe legend menu noscript optgroup search tfoot
  """)

// Whether there's a line feed at this position that only stands for a space.
pub fn is_wrap(text: Str, at: Size) -> Bool {
  if text.get(at) != '\n' { return false }
  (above, below) = (line_around(text, at).trim_end(), line_around(text, at + 1))
  share_paragraph(above, below)
    and not above.ends_with("\\")  // That's Markdown's <br>.
    and not ends_rare_block(above)
}

// Whether a block ends between these positions.
pub fn ends_block(text: Str, start: Size, end: Size) -> Bool {
  require end <= text.size
  claim if result {
    any at in start..end { text.get(at) == '\n' and not is_wrap(text, at) }
  }

  for at in start..end {
    if text[at] == '\n' and not is_wrap(text, at) { return true }
  }

  false
}

// The line that a position is in, without its line feed.
pub fn line_around(text: Str, at: Size) -> Str {
  require at <= text.size

  start = text.bytes[..at].find_last('\n').map(feed => feed + 1) else 0
  text[start..line_end(text, at)]
}

// Whether only its line's margin comes before this position.
pub fn starts_line(text: Str, at: Size) -> Bool {
  require text.is_boundary(at)

  before = text[..at].trim_end_chars(margin)
  before is "" | "\u{feff}" or before.ends_with("\n")
}

pub fn line_end(text: Str, at: Size) -> Size {
  require at <= text.size
  claim at <= result <= text.size and (result == text.size or text[result] == '\n')

  at + text.bytes[at..].find_or_end('\n')
}

// The end of the paragraph, the heading or the list item that a position is in.
pub fn paragraph_end(text: Str, at: Size) -> Size {
  require at <= text.size
  claim line_end(text, at) <= result <= text.size

  var end = line_end(text, at)
  while end < text.size and share_paragraph(line_around(text, end), line_around(text, end + 1)) {
    end = line_end(text, end + 1)
  }

  end
}

// The same for a formula on lines of its own, where a line that starts with "+ " or "- " is a term
// and not a list item.
pub fn display_end(text: Str, at: Size) -> Size {
  require at <= text.size

  var end = line_end(text, at)
  while end < text.size {
    below = line_around(text, end + 1)
    if not is_term(below) and starts_block(line_around(text, end), below) { break }
    end = line_end(text, end + 1)
  }

  end
}

fn is_term(line: Str) -> Bool { without_margin(line).bytes is ['+' | '-', ' ', ..] }

// What a line has after its margin and any list markers.
pub fn content(line: Str) -> Str {
  claim line.ends_with(result)

  var rest = without_margin(line)
  while after_list_marker(rest) is some(item) { rest = without_margin(item) }
  rest
}

fn share_paragraph(above: Str, below: Str) -> Bool {
  not (stands_alone(above) or starts_block(above, below))
}

fn starts_block(above: Str, line: Str) -> Bool {
  stands_alone(line)
    or starts_item(above, line)
    or fences.opens_fence(line)
    or starts_with_block_tag(without_margin(line))
}

// Whether their shape alone puts two lines in different paragraphs, leaving fences and tags aside.
pub fn are_set_apart(above: Str, below: Str) -> Bool {
  stands_alone(above) or stands_alone(below) or starts_item(above, below)
}

// Whether it's blank, a heading or a divider.
pub fn stands_alone(line: Str) -> Bool {
  rest = unicode.trim(content(line))
  rest.trim_start_chars(divider_marks).is_empty() or is_heading(rest)
}

pub fn is_heading(text: Str) -> Bool {
  text.starts_with("#") and is_set_apart(text.trim_start_chars("#"))
}

fn starts_item(above: Str, line: Str) -> Bool {
  rest = without_margin(line)

  // A list starts at 1, so "2)" is an item below another or its indented text, but not below
  // "f(1,".
  if is_numbered(rest) and rest[..2] is not "1." | "1)" {
    previous = without_margin(above)
    return is_numbered(previous) or above.size - previous.size > line.size - rest.size
  }

  // A table's rows each start with a bar, unlike the two lines of a shell's pipe.
  if is_row(line) { return is_row(above) }

  (first, _) = rest.bytes.decode_char(0) else return false
  is_bullet(first) or after_list_marker(rest) is not none
}

pub fn is_row(line: Str) -> Bool { without_margin(line).starts_with("|") }

fn is_numbered(text: Str) -> Bool { after_list_marker(text) is not none and text[0].is_digit() }

// Plain text marks its items with dots, shapes and emoji.
fn is_bullet(c: Char) -> Bool {
  c is '•' | '‣' | '⁃' | '·' or c >= '■' and unicode.category(c) is :other_symbol
}

pub fn after_list_marker(text: Str) -> Str? {
  last = text.bytes.skip(0, digits)
  mark = try text.get(last)
  is_marker = if last == 0 { mark is '-' | '*' | '+' } else { mark is '.' | ')' }
  if is_marker and is_set_apart(text[last + 1..]) { text[last + 1..] } else { none }
}

// Whether the text after a mark is apart from it, unlike in "#5" and "*this*".
fn is_set_apart(after: Str) -> Bool { after.is_empty() or after[0].is_space() }

// A file's first line may start with a byte order mark.
pub fn without_margin(line: Str) -> Str { line.trim_prefix("\u{feff}").trim_start_chars(margin) }

fn starts_with_block_tag(text: Str) -> Bool {
  text.starts_with("<")
    and piece_at(text, 0).kind is :tag(tag)
    and (tag.is_block() or rare_block_tags.has(tag.name))
}

fn ends_rare_block(line: Str) -> Bool {
  (_, last_tag) = (line.strip_suffix(">") else return false).cut_last('<')
  last_tag?.strip_prefix("/") is some(name) and rare_block_tags.has(name.lower_ascii())
}
