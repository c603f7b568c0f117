// Reads a text from start to end, stepping over its code and tags, and notes what the rest holds.

import ./candidates { Candidate, candidate_at, has_no_code, has_spaced_articles }
import ./cells { Cells }
import ./characters { alphanumerics, is_alphanumeric }
import ./code { Comments, Elements, Spans, prose_piece_at }
import ./context { Trail }
import ./fences { fenced_block }
import ./formulas { is_delimiter }
import ./lines
import ./markup { Piece }
import ./paragraphs { is_wrap }

// What a text has outside its code and tags.
pub data Findings {
  candidates: List<Candidate> = [],
  delimiters: List<Size> = [],    // Where each one is that may open or close a formula.
  fence_ends: Set<Size> = Set(),  // Where the line of each closing fence ends.
  unclosed: Size? = none,         // Where code starts that hides the rest.
}

// They're in order, and are what this text has before this position.
pub spec fn Findings.are_of(self, text: Str, end: Int) -> Bool {
  (every found in @candidates { found.is_in(text) and found.at < end })
    and (every i in 0..@candidates.size {
      every j in 0..i { @candidates[j].end() < @candidates[i].at }
    })
    and (if has_no_code(text.bytes) { has_spaced_articles(@candidates, text.bytes, end) })
    and (every at in @delimiters { is_delimiter(text.bytes, at) and at < end })
    and @delimiters.is_sorted()
    and if @unclosed is some(start) {
      end == text.size
        and text.get(start) is some('`' | '~' | '<')
        and every found in @candidates { found.at < start }
    }
}

pub fn scan(text: Str) -> Findings {
  claim result.are_of(text, text.size)

  var scanner = Scanner {}, at: Size = 0
  while at < text.size {
    // Each step keeps the findings, the trail and the spans up to date.
    invariant scanner.is_at(text, at)

    at = scanner.pass_fenced_block(text, at)
      else scanner.pass_span(text, at)
      else scanner.pass_prose(text, at)
  }

  scanner.found
}

// Each of its `pass` methods passes what starts at a position, and returns where that ends.
type Scanner {
  found: Findings = Findings {},
  trail: Trail = Trail(),
  spans: Spans = Spans(),
  cells: Cells = Cells(),
  elements: Elements = Elements(),
  comments: Comments = Comments(),
}

spec fn Scanner.is_at(self, text: Str, at: Int) -> Bool {
  text.is_boundary(at)
    and @found.are_of(text, at)
    and @trail.is_current(text, at)
    and @spans.is_ready(text, at)
    and if has_no_code(text.bytes) and (at == 0 or text[at - 1].is_space()) { not @trail.is_joined }
}

fn Scanner.pass_fenced_block(edit self, text: Str, at: Size) -> Size? {
  require at < text.size and text.is_boundary(at)
  proved require @is_at(text, at)
  claim if result is some(end) { at < end }
  claim @is_at(text, result else at)

  if at > 0 and text[at - 1] != '\n' { return none }
  block = try fenced_block(text, at)
  if block.hides_rest { return @pass_unclosed(text, block.start) }
  if block.is_closed { @found.fence_ends.add(block.end) }
  @trail.pass_fenced_block()
  block.end
}

fn Scanner.pass_span(edit self, text: Str, at: Size) -> Size? {
  require at < text.size and text.is_boundary(at)
  proved require @is_at(text, at)
  claim if result is some(end) { at < end }
  claim @is_at(text, result else at)

  if @cells.has_lone_run(text, at) { return none }
  end = try @spans.end(text, at)
  @trail.pass_span()
  end
}

fn Scanner.pass_prose(edit self, text: Str, at: Size) -> Size {
  require at < text.size and text.is_boundary(at)
  proved require @is_at(text, at)
  claim at < result
  claim @is_at(text, result)

  if not @trail.is_joined
      and candidate_at(text, at, @trail.before, edit @comments) is some(candidate) {
    @found.candidates.push(candidate)
  }

  piece = prose_piece_at(text, at, edit @comments)
  match piece.kind {
    :invisible => piece.end
    :tag(tag) => {
      @trail.pass_tag(tag)
      @pass_element(text, at, piece) else piece.end
    }
    :character(c) => @pass_character(text, at, c, piece.end)
  }
}

// `piece` is the tag that starts here, which may open a code element.
fn Scanner.pass_element(edit self, text: Str, at: Size, piece: Piece) -> Size? {
  require at < piece.end and text.is_boundary(at) and text.is_boundary(piece.end)
  claim if result is some(end) { at < end }

  end = try @elements.end(text, at, piece)
  if end == text.size { return @pass_unclosed(text, at) }
  @trail.pass_element()
  end
}

// The character itself ends at `after`. A wrap takes the next line's margin with it, and a letter
// or a digit the rest of its run, since nothing starts inside one.
fn Scanner.pass_character(edit self, text: Str, at: Size, c: Char, after: Size) -> Size {
  require at < after <= text.size
  claim after <= result

  if c == '\n' and is_wrap(text, at) {
    end = text.bytes.skip(after, lines.margin)
    @trail.pass_wrap(at, end)
    return end
  }

  end = if is_alphanumeric(text[at]) { text.bytes.skip(after, alphanumerics) } else { after }
  if is_delimiter(text.bytes, at) { @found.delimiters.push(at) }
  @trail.pass_character(text, c, at, end)
  end
}

// Code that's never closed runs to the end of the text.
fn Scanner.pass_unclosed(edit self, text: Str, start: Size) -> Size {
  claim result == text.size

  @found.unclosed = start
  text.size
}
