// Finds Markdown's indented blocks of code. They go by the shape of lines, and by where fences
// close.

import unicode
import ./lines { line_around, line_end }

const blanks = ascii_set(" \t")

// A tab or four spaces come next.
spec fn starts_with_indent(text: [u8], at: Int) -> Bool {
  text.get(at) == '\t' or appears_at(text, "    ".bytes, at)
}

pub spec fn has_indent(text: [u8]) -> Bool {
  any at in 0..text.size { starts_with_indent(text, at) }
}

// A block starts at or before this position, at the start of the text or after an empty line. Each
// of its lines so far starts with a tab or four spaces.
pub spec fn is_plainly_indented(text: [u8], at: Int) -> Bool {
  any start in 0..at + 1 {
    (start == 0 or text.get(start - 1) == '\n' and (start == 1 or text.get(start - 2) == '\n'))
      and starts_with_indent(text, start)
      and every feed in start..at {
        if text.get(feed) == '\n' { starts_with_indent(text, feed + 1) }
      }
  }
}

// Reads a text's lines as far as it's been asked about, and knows if the last is in a block.
pub type Blocks { next_line: Int = 0, is_inside: Bool = false } where next_line >= 0

pub fn Blocks.new() -> Blocks { Blocks {} }

// What it knows of its last line holds for the part from this position on.
pub spec fn Blocks.is_ready(self, text: [u8], at: Int) -> Bool {
  (@next_line == 0 or @next_line == text.size + 1 or text.get(@next_line - 1) == '\n')
    and (if @is_inside { has_indent(text) })
    and every later in min(at, @next_line - 1)..@next_line {
      if is_plainly_indented(text, later) { @is_inside }
    }
}

// Whether a position is in an indented block. Positions have to be asked about in order.
pub fn Blocks.has(edit self, text: Str, fence_ends: Set<Size>, at: Size) -> Bool {
  require at < text.size
  proved require @is_ready(text.bytes, at)
  claim @is_ready(text.bytes, at)
  claim if is_plainly_indented(text.bytes, at) { result }
  claim if result { has_indent(text.bytes) }

  while @next_line <= at {
    invariant @is_ready(text.bytes, at)

    start = @next_line

    // A block that goes on after a blank line is the same as a new one that starts there.
    is_inside = is_indented(line_around(text, start))
      and (@is_inside or start == 0 or may_start_below(text, fence_ends, start - 1))
    self = Blocks { next_line: line_end(text, start) + 1, is_inside }
  }

  @is_inside
}

// Whether a block may start below the line that ends here.
fn may_start_below(text: Str, fence_ends: Set<Size>, end: Size) -> Bool {
  require end <= text.size

  is_blank_or_heading(text, end) or is_markdown_rule(line_around(text, end)) or fence_ends.has(end)
}

// Whether a line has four or more columns of indentation. In a quotation, they count from after the
// ">" and one space. A ">" that's indented that far is code itself, as in Python's ">>>".
fn is_indented(line: Str) -> Bool {
  claim if starts_with_indent(line.bytes, 0) { result }
  claim if result { has_indent(line.bytes) }

  var rest = line.trim_prefix("\u{feff}")
  while not has_four_columns(rest) {
    invariant line.ends_with(rest)
    decreases rest.size

    rest = rest.trim_start_chars(blanks)
    while lines.after_list_marker(rest) is some(item) { rest = item.trim_start_chars(blanks) }
    rest = (rest.strip_prefix(">") else return false).trim_prefix(" ")
  }

  true
}

// With a stop at every fourth column, any tab reaches one.
fn has_four_columns(text: Str) -> Bool {
  claim if starts_with_indent(text.bytes, 0) { result }
  claim if result { has_indent(text.bytes) }

  text.starts_with("    ") or text.get(text.bytes.skip(0, " ")) == '\t'
}

// Whether the line that a position is in is blank, a heading or a heading's underline.
fn is_blank_or_heading(text: Str, at: Size) -> Bool {
  require at <= text.size
  claim if text.get(at) == '\n' and (at == 0 or text[at - 1] == '\n') { result }

  line = line_around(text, at)
  rest = unicode.trim(lines.without_margin(line))
  if rest.is_empty() or lines.is_heading(unicode.trim(lines.content(line))) { return true }
  if not (rest.trim_start_chars("=").is_empty() or rest.trim_start_chars("-").is_empty()) {
    return false
  }

  text.bytes[..at].find_last('\n') is some(feed) and not lines.stands_alone(line_around(text, feed))
}

// Whether a line is a rule such as "***" or "- - -", after its margin and any list markers. That's
// stricter than a divider, since Markdown starts no block below a line such as "^^^" or "+++".
fn is_markdown_rule(line: Str) -> Bool {
  rest = lines.without_margin(line).trim_end()
  mark = rest.bytes.last() else return false
  if mark is not '*' | '-' | '_' { return false }

  // A rule's first marks can look like list markers, so it's read from its end.
  start = rest.bytes.find_last_where(byte => byte != mark and not blanks.has(byte))
  marks = rest.bytes[start.map(last => last + 1) else 0..]
  marks.count(byte => byte == mark) >= 3 and lines.content(rest).size <= marks.size
}
