// Says where a paragraph ends, which tells a sentence that's wrapped from a new block.

import unicode
import ../word_sets { word_set }
import ./fences { opens_fence }
import ./lines { after_list_marker, is_row, line_around, line_end, stands_alone, without_margin }
import ./tags

// These are blocks at the edge of a line. Elsewhere they may be placeholders: "an <address> here".
const rare_block_tags = word_set("""
  address center dialog fieldset hgroup iframe legend menu noscript optgroup search tfoot
  """)

// What can go on from one line to the next.
pub type Run =
  | paragraph  // Or a heading or a list item.

  // A formula on lines of its own. A line that starts with "+ " or "- " is a term and no list item,
  // whatever else it holds, so the formula goes on below it too.
  | display

  // What may be a tag. Only the shape of its lines counts, and not the markup that they start with.
  | tag

// Whether it can't go on from one line to the next.
pub fn Run.ends_between(self, above: Str, below: Str) -> Bool {
  if self is :display and is_term(below) { return false }
  if self is not :display and stands_alone(above) { return true }
  if stands_alone(below) or starts_item(above, below) { return true }
  self is not :tag and (opens_fence(below) or starts_with_block_tag(without_margin(below)))
}

// Where it ends, if this position is in it.
pub fn Run.end(self, text: Str, at: Size) -> Size {
  require at <= text.size
  claim line_end(text, at) <= result <= text.size

  var end = line_end(text, at)
  while end < text.size and not @ends_between(line_around(text, end), line_around(text, end + 1)) {
    end = line_end(text, end + 1)
  }

  end
}

// Whether there's a line feed at this position that only stands for a space.
pub fn is_wrap(text: Str, at: Size) -> Bool {
  if text.get(at) != '\n' { return false }
  (above, below) = (line_around(text, at).trim_end(), line_around(text, at + 1))
  not Run.paragraph.ends_between(above, below)
    and not above.ends_with("\\")  // That's Markdown's <br>.
    and not ends_rare_block(above)
}

// Whether a block ends between these positions.
pub fn ends_block(text: Str, start: Size, end: Size) -> Bool {
  require end <= text.size
  claim if result {
    any at in start..end { text.get(at) == '\n' and not is_wrap(text, at) }
  }

  for at in start..end {
    if text[at] == '\n' and not is_wrap(text, at) { return true }
  }

  false
}

fn is_term(line: Str) -> Bool { without_margin(line).bytes is ['+' | '-', ' ', ..] }

fn starts_item(above: Str, line: Str) -> Bool {
  rest = without_margin(line)

  // A list starts at 1, so "2)" is an item below another or its indented text, but not below
  // "f(1,".
  if is_numbered(rest) and rest[..2] is not "1." | "1)" {
    previous = without_margin(above)
    return is_numbered(previous) or above.size - previous.size > line.size - rest.size
  }

  // A table's rows each start with a bar, unlike the two lines of a shell's pipe.
  if is_row(line) { return is_row(above) }

  (first, _) = rest.bytes.decode_char(0) else return false
  is_bullet(first) or after_list_marker(rest) is not none
}

fn is_numbered(text: Str) -> Bool { after_list_marker(text) is not none and text[0].is_digit() }

// Plain text marks its items with dots, shapes and emoji.
fn is_bullet(c: Char) -> Bool {
  c is '•' | '‣' | '⁃' | '·' or c >= '■' and unicode.category(c) is :other_symbol
}

fn starts_with_block_tag(text: Str) -> Bool {
  text.starts_with("<")
    and tags.parse(text) is some(written)
    and (written.tag.is_block() or rare_block_tags.has(written.tag.name))
}

fn ends_rare_block(line: Str) -> Bool {
  (_, last_tag) = (line.strip_suffix(">") else return false).cut_last('<')
  last_tag?.strip_prefix("/") is some(name) and rare_block_tags.has(name.lower_ascii())
}
