// Finds Markdown's indented blocks of code. They go by the shape of lines, and by where fences
// close.

import ./lines { has_indent, is_indented, line_around, line_end, starts_with_indent }

// A block starts at or before this position, at the start of the text or after an empty line. Each
// of its lines so far starts with a tab or four spaces.
pub spec fn is_plainly_indented(text: [u8], at: Int) -> Bool {
  any start in 0..at + 1 {
    (start == 0 or text.get(start - 1) == '\n' and (start == 1 or text.get(start - 2) == '\n'))
      and starts_with_indent(text, start)
      and every feed in start..at {
        if text.get(feed) == '\n' { starts_with_indent(text, feed + 1) }
      }
  }
}

// Reads a text's lines as far as it's been asked about, and knows if the last is in a block.
pub type Blocks { next_line: Int = 0, is_inside: Bool = false } where next_line >= 0

pub fn Blocks.new() -> Blocks { Blocks {} }

// What it knows of its last line holds for the part from this position on.
pub spec fn Blocks.is_ready(self, text: [u8], at: Int) -> Bool {
  (@next_line == 0 or @next_line == text.size + 1 or text.get(@next_line - 1) == '\n')
    and (if @is_inside { has_indent(text) })
    and every later in min(at, @next_line - 1)..@next_line {
      if is_plainly_indented(text, later) { @is_inside }
    }
}

// Whether a position is in an indented block. Positions have to be asked about in order.
pub fn Blocks.has(edit self, text: Str, fence_ends: Set<Size>, at: Size) -> Bool {
  require at < text.size
  proved require @is_ready(text.bytes, at)
  claim @is_ready(text.bytes, at)
  claim if is_plainly_indented(text.bytes, at) { result }
  claim if result { has_indent(text.bytes) }

  while @next_line <= at {
    invariant @is_ready(text.bytes, at)

    start = @next_line

    // A block that goes on after a blank line is the same as a new one that starts there.
    is_inside = is_indented(line_around(text, start))
      and (@is_inside or start == 0 or may_start_below(text, fence_ends, start - 1))
    self = Blocks { next_line: line_end(text, start) + 1, is_inside }
  }

  @is_inside
}

// Whether a block may start below the line that ends here.
fn may_start_below(text: Str, fence_ends: Set<Size>, end: Size) -> Bool {
  require end <= text.size

  lines.is_blank_or_heading(text, end)
    or lines.is_rule(line_around(text, end))
    or fence_ends.has(end)
}
