// Finds the backticks that are alone in a table's cell, and so start no span.

import ./characters { has_alphanumeric_at }
import ./lines
import ./markup { is_escaped }

// Knows if the latest line is a table's row, so that its backticks don't each look for its start.
pub type Cells { line_end: Size = 0, is_row: Bool = false }

pub fn Cells.new() -> Cells { Cells {} }

// Whether such backticks start at this position. Positions have to be asked about in order.
pub fn Cells.has_lone_run(edit self, text: Str, at: Size) -> Bool {
  require at < text.size

  if text[at] != '`' or at > 0 and text[at - 1] == '`' { return false }
  @is_in_row(text, at) and is_alone_in_cell(text, at, text.bytes.skip(at, "`"))
}

// Positions have to be asked about in order here too.
pub fn Cells.is_in_row(edit self, text: Str, at: Size) -> Bool {
  require at < text.size

  if at >= @line_end {
    is_row = lines.is_row(lines.line_around(text, at))
    self = Cells { line_end: lines.line_end(text, at), is_row }
  }

  @is_row
}

// Whether the backticks from `start` to `end` are all that their cell holds, or are a single one
// that has a space after it and no partner in the cell. "`ls | wc`" is still a span.
fn is_alone_in_cell(text: Str, start: Size, end: Size) -> Bool {
  require start < end <= text.size

  if opens_span_with_bar(text, start, end) { return false }
  for at in end..text.size {
    if text[at] == '`' { return false }
    if text[at] == '\n' or text[at] == '|' and not is_escaped(text, at) {
      is_all =
        text.bytes[..start].trim_end().ends_with("|") and text.bytes[end..at].trim().is_empty()
      return is_all or end == start + 1 and text[end].is_space()
    }
  }

  false
}

// In "| `|x| x + 1` |", the backtick is joined to a bar that belongs to its code. The next backtick
// shows that, by standing as a closing one does.
fn opens_span_with_bar(text: Str, start: Size, end: Size) -> Bool {
  require start < end <= text.size

  if start == 0 or not text[start - 1].is_space() or text.get(end) != '|' { return false }
  next = end + (text.bytes[end..].find('`') else return false)
  is_before_word = has_alphanumeric_at(text, next + 1)
  not (text.bytes[end..next].has('\n') or text[next - 1].is_space() or is_before_word)
}
