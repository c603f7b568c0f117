// Finds Markdown's indented blocks of code. They go by the shape of lines alone.

import ./lines { is_indented, line_around, line_end }

// Reads a text's lines as far as it's been asked about, and knows if the last is in a block.
pub type Blocks { next_line: Int = 0, is_inside: Bool = false } where next_line >= 0

pub fn Blocks.new() -> Blocks { Blocks {} }

// Whether a position is in an indented block. Positions have to be asked about in order.
pub fn Blocks.has(edit self, text: Str, at: Size) -> Bool {
  require at < text.size

  while @next_line <= at {
    start = @next_line

    // A block that goes on after a blank line is the same as a new one that starts there.
    is_inside = is_indented(line_around(text, start))
      and (@is_inside or start == 0 or lines.is_blank_or_heading(text, start - 1))
    self = Blocks { next_line: line_end(text, start) + 1, is_inside }
  }

  @is_inside
}
