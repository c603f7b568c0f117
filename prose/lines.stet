// Reads the shape of lines, to tell a sentence that's wrapped from a new block.

import unicode
import ../speech/reading { word_set }
import ./markup { piece_at }

// A line's margin is its indentation, with any ">" of a quotation.
pub const margin = ascii_set(" \t>")

const digits = ascii_set("0123456789")
const rule_marks = ascii_set("=-*_~^+ ")

// These are blocks at the edge of a line. Elsewhere they may be placeholders: "an <address> here".
const rare_block_tags = word_set("""
  address center dialog fieldset hgroup iframe legend menu noscript optgroup search tfoot
  """)

// Whether there's a line feed at this position that only stands for a space.
pub fn is_wrap(text: Str, at: Size) -> Bool {
  if text.get(at) != '\n' { return false }
  (above, below) = (line_around(text, at).trim_end(), line_around(text, at + 1))
  share_paragraph(above, below)
    and not above.ends_with("\\")  // That's Markdown's <br>.
    and not ends_rare_block(above)
    and not starts_with_rare_block(without_margin(below))
}

// The line that a position is in, without its line feed.
fn line_around(text: Str, at: Size) -> Str {
  start = text.bytes[..at].find_last('\n').map(feed => feed + 1) else 0
  text[start..at + text.bytes[at..].find_or_end('\n')]
}

// What a line has after its margin and any list markers.
fn content(line: Str) -> Str {
  var rest = without_margin(line)
  while after_list_marker(rest) is some(item) { rest = without_margin(item) }
  rest
}

fn share_paragraph(above: Str, below: Str) -> Bool {
  not (stands_alone(above) or stands_alone(below) or starts_item(below))
}

// Whether it's blank, a heading, a heading's underline or a rule.
fn stands_alone(line: Str) -> Bool {
  rest = unicode.trim(content(line))
  rest.trim_start_chars(rule_marks).is_empty()
    or rest.starts_with("#") and is_set_apart(rest.trim_start_chars("#"))
}

fn starts_item(line: Str) -> Bool {
  rest = without_margin(line)
  (first, _) = rest.bytes.decode_char(0) else return false
  is_bullet(first) or after_list_marker(rest) is not none
}

// Plain text marks its items with dots, shapes and emoji.
fn is_bullet(c: Char) -> Bool {
  c is '•' | '‣' | '⁃' | '·' or c >= '■' and unicode.category(c) is :other_symbol
}

fn after_list_marker(text: Str) -> Str? {
  last = text.bytes.skip(0, digits)
  mark = try text.get(last)
  is_marker = if last == 0 { mark is '-' | '*' | '+' } else { mark is '.' | ')' }
  if is_marker and is_set_apart(text[last + 1..]) { text[last + 1..] } else { none }
}

// Whether the text after a mark is apart from it, unlike in "#5" and "*this*".
fn is_set_apart(after: Str) -> Bool { after.is_empty() or after[0].is_space() }

// A file's first line may start with a byte order mark.
fn without_margin(line: Str) -> Str { line.trim_prefix("\u{feff}").trim_start_chars(margin) }

fn starts_with_rare_block(text: Str) -> Bool {
  text.starts_with("<") and piece_at(text, 0).kind is :tag(tag) and rare_block_tags.has(tag.name)
}

fn ends_rare_block(line: Str) -> Bool {
  (_, last_tag) = (line.strip_suffix(">") else return false).cut_last('<')
  last_tag?.strip_prefix("/") is some(name) and rare_block_tags.has(name.lower_ascii())
}
