// Finds Markdown's fenced blocks of code.

import ./lines

pub data FencedBlock {
  start: Size,       // Where its first mark is.
  end: Size,         // Where its last line ends.
  is_closed: Bool,   // Its last line is a closing fence.
  hides_rest: Bool,  // It's never closed, and nothing but whitespace comes after it.
}

// The fenced block that the line which starts here opens, if it does. A fence that's never closed
// runs to the end of its quotation, or else of the text.
pub fn fenced_block(text: Str, at: Size) -> FencedBlock? {
  require text.is_boundary(at)
  claim if result is some(block) {
    at <= block.start < block.end <= text.size
      and text[block.start] is '`' | '~'
      and (block.end == text.size or text[block.end] == '\n')
  }

  var end = lines.line_end(text, at)
  fence = try opening_fence(text[at..end])
  start = at + fence.offset
  while end < text.size {
    next_end = lines.line_end(text, end + 1)
    line = text[end + 1..next_end]
    if fence.is_left_by(line) { break }
    end = next_end
    if fence.is_closed_by(line) {
      return FencedBlock { start, end, is_closed: true, hides_rest: false }
    }
  }

  FencedBlock { start, end, is_closed: false, hides_rest: text[end..].trim_start().is_empty() }
}

pub fn opens_fence(line: Str) -> Bool { opening_fence(line) is not none }

// The backticks or tildes that open a fenced block, and where they stand on their line.
type Fence { marks: Str, offset: Size, column: Int, quote_depth: Size } where not marks.is_empty()

fn opening_fence(line: Str) -> Fence? {
  claim if result is some(fence) { line.get(fence.offset) is some('`' | '~') }

  rest = lines.content(line)
  marks = try fence_marks(rest)
  before = line.bytes[..line.size - rest.size]
  Fence { marks, offset: before.size, column: width(before), quote_depth: quote_depth(before) }
}

fn fence_marks(text: Str) -> Str? {
  claim if result is some(marks) { not marks.is_empty() and text.get(0) is some('`' | '~') }

  if text.starts_with("~~~") { return text[..text.bytes.skip(0, "~")] }
  size = text.bytes.skip(0, "`")
  if size >= 3 and not text[size..].has('`') { text[..size] } else { none }
}

// Marks that are quoted again, or four columns further in, are part of the block's code.
fn Fence.is_closed_by(self, line: Str) -> Bool {
  before = margin_of(line)
  marks = line.trim_start_chars(lines.margin).trim()
  marks.starts_with(@marks)
    and marks.bytes.all(mark => mark == @marks[0])
    and quote_depth(before) == @quote_depth
    and width(before) - 4 < @column
}

// Whether this line is past the end of the quotation that holds the block.
fn Fence.is_left_by(self, line: Str) -> Bool { quote_depth(margin_of(line)) < @quote_depth }

fn margin_of(line: Str) -> [u8] { line.bytes[..line.bytes.skip(0, lines.margin)] }

fn quote_depth(start: [u8]) -> Size { start.count(byte => byte == '>') }

// How many columns the start of a line takes, with a tab stop at every fourth.
fn width(start: [u8]) -> Int {
  claim result >= 0

  var columns = 0
  for byte in start {
    // Only a byte order mark can be outside ASCII here.
    columns += if byte == '\t' { 4 - columns % 4 } else if byte < 128 { 1 } else { 0 }
  }

  columns
}
