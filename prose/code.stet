// Finds where a code span, a code element or a comment ends, so that correction can step over it.

import ./fences
import ./lines { line_end }
import ./markup { Piece, document_piece_at, ends_word, is_escaped, piece_at }
import ./paragraphs { Run }
import ./tags { Tag }

// Knows where a paragraph's last run of backticks of each size starts, so that runs which nothing
// closes don't each search the rest of it.
pub type Spans { paragraph_end: Size = 0, last_runs: Map<Size, Size> = Map() }

pub fn Spans.new() -> Spans { Spans {} }

// It has seen each run of backticks from this position to the end of its paragraph.
pub spec fn Spans.is_ready(self, text: Str, at: Int) -> Bool {
  0 <= at
    and @paragraph_end <= text.size
    and (every _, last in @last_runs { last < @paragraph_end })
    and every start in at..@paragraph_end {
      if run_size(text, start) is some(size) { @last_runs.has(size) }
    }
}

// If a code span starts at this position, returns where it ends. A span is closed by as many
// backticks as opened it, in the same paragraph. Positions have to be asked about in order.
pub fn Spans.end(edit self, text: Str, at: Size) -> Size? {
  require at < text.size
  proved require @is_ready(text, at)
  claim @is_ready(text, at)
  claim if result is some(end) { at < end <= text.size and text[end - 1] == '`' }

  run = try run_size(text, at)
  if at >= @paragraph_end {
    self = Spans { paragraph_end: Run.paragraph.end(text, at) }
    for start in at..@paragraph_end {
      if run_size(text, start) is some(found) { @last_runs[found] = start }
    }
  }

  // A backslash takes the first backtick from a run that opens a span, but not from one that
  // closes.
  size = if is_escaped(text, at) { run - 1 } else { run }
  last = try @last_runs.get(size)
  for start in at + 1..last + 1 {
    if run_size(text, start) == size { return start + size }
  }

  none
}

// The size of the run of backticks that starts at this position, if one does.
fn run_size(text: Str, at: Size) -> Size? {
  require at < text.size

  if text[at] != '`' or at > 0 and text[at - 1] == '`' { return none }
  text.bytes.skip(at, "`") - at
}

// Knows the latest stretch in which a comment was left open, so that the ones that start inside it
// don't each search the rest of it.
pub type Comments { open_from: Size = 0, open_until: Size = 0 }

pub fn Comments.new() -> Comments { Comments {} }

// Returns where the comment ends whose first piece this is, unless it's never closed or would end
// in a fenced block. Inside such a comment, another counts only if it's all one piece.
fn Comments.end(edit self, text: Str, at: Size, piece: Piece) -> Size? {
  require at + 4 <= piece.end <= text.size and text.is_boundary(at)
  claim if result is some(end) { at < end <= text.size and text[end - 1] == '>' }

  is_inside = @open_from <= at < @open_until
  limit = if is_inside { piece.end } else { text.size }
  close = text.bytes[at + 4..limit].find_bytes("-->").map(offset => at + 4 + offset + 3)
  if close is some(end) and interrupting_fence(text, at, end) is none { return end }
  if not is_inside {
    self = Comments { open_from: at, open_until: close else text.size }
  }

  none
}

// In prose, a whole comment is one piece. A tag or a comment that would end in a fenced block is
// only its characters.
pub fn prose_piece_at(text: Str, at: Size, edit comments: Comments) -> Piece {
  require at < text.size and text.is_boundary(at)
  claim at < result.end <= text.size
  claim text.is_boundary(result.end)
  claim if text[at] != '<' { result == piece_at(text, at) }
  claim result.end == at + 1 or not ends_word(text.bytes, result.end)

  if text[at] != '<' { return piece_at(text, at) }

  piece = document_piece_at(text, at)
  bracket = Piece { kind: :character('<'), end: at + 1 }
  if piece.kind is :invisible {
    return Piece { kind: :invisible, end: comments.end(text, at, piece) else return bracket }
  }

  if runs_into_fence(text, at, piece) { bracket } else { piece }
}

// Whether this piece, which starts at `at`, would end in a fenced block.
fn runs_into_fence(text: Str, at: Size, piece: Piece) -> Bool {
  require at < piece.end and text.is_boundary(at) and text.is_boundary(piece.end)

  interrupting_fence(text, at, piece.end) is not none
}

// Knows where the opening tags are that no closing tag matches, so that they don't each search the
// rest of the text.
pub type Elements { unmatched: Set<Size> = Set() }

pub fn Elements.new() -> Elements { Elements {} }

// If this piece, which starts at `at`, opens a code element, returns where its code ends. That's at
// its closing tag, or at a fenced block which holds that tag, or else at the end of the text. Its
// closing tag is the one that matches it, or the first with its name if none does.
pub fn Elements.end(edit self, text: Str, at: Size, piece: Piece) -> Size? {
  require at < piece.end and text.is_boundary(at) and text.is_boundary(piece.end)
  claim if result is some(end) { at < end <= text.size and text.is_boundary(end) }
  claim if result is some(end) {
    end == text.size or text[end] == '<' or text[end - 1] == '\n'
  }

  :tag(tag) = piece.kind else return none
  from = piece.end
  if tag.is_closing or not tag.is_code() or text[..from].ends_with("/>") { return none }
  if tag.is_named(text[from..]) { return none }

  for end in from..text.size {
    if text[end] == '<' and tag.is_closed_by(text[end..]) {
      if interrupting_fence(text, at, end) is some(fence) { return fence }
      if @matching_tag(text, at, tag) is some(later) and later > end {
        return interrupting_fence(text, at, later) else later
      }

      return end
    }
  }

  text.size
}

// Where the closing tag is that matches the opening one at this position.
fn Elements.matching_tag(edit self, text: Str, at: Size, tag: Tag) -> Size? {
  claim if result is some(end) { text.get(end) == '<' }

  if @unmatched.has(at) { return none }
  var open: List<Size> = [at]
  for start in at + 1..text.size {
    if text[start] != '<' { continue }
    if tag.is_opened_by(text[start..]) { open.push(start) }
    if tag.is_closed_by(text[start..]) and open.pop() == at { return start }
  }

  @unmatched.extend(open)
  none
}

// If the HTML from `start` to `end` would end inside a fenced block, returns where that starts.
fn interrupting_fence(text: Str, start: Size, end: Size) -> Size? {
  require start < end and text.is_boundary(start) and text.is_boundary(end)
  claim if result is some(line) { start < line <= end and text[line - 1] == '\n' }

  var at = line_end(text[..end], start)
  if at == end or opens_html_block(text, start) { return none }
  while at < end {
    line_start = at + 1
    block_end = fences.fenced_block(text, line_start)?.end
    at = block_end else line_end(text, line_start)
    if block_end is not none and at >= end { return line_start }
  }

  none
}

// HTML that has no words before it on its line is meant as HTML, so a row of tildes in a <pre>
// there opens no fence. In a sentence, it may be only a mention.
fn opens_html_block(text: Str, at: Size) -> Bool {
  require at < text.size and text.is_boundary(at)

  before = lines.content(lines.line_around(text[..at], at)).trim_end()
  if not (before.is_empty() or before.starts_with("<") and before.ends_with(">")) { return false }
  written = tags.parse(text[at..]) else return true  // It's a comment.
  end = at + written.size
  written.tag.is_block() or text[end..line_end(text, end)].is_blank()
}
