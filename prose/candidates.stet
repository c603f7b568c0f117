// Finds each "a" and "an" in a text that's a word of its own and is outside code and tags.

import ../speech/reading { Article }
import ./broken
import ./cells { Cells }
import ./characters { alphanumerics, has_alphanumeric_at, is_alphanumeric }
import ./code
import ./context { Context, Trail }
import ./fences
import ./formulas { is_delimiter }
import ./lines
import ./markup { Piece, ends_word, piece_at }
import ./paragraphs

pub table Spelling | written: Str | article: Article {
  a                | "a"          | :a
  capital_a        | "A"          | :a
  an               | "an"         | :an
  capital_an       | "An"         | :an
  shouted_an       | "AN"         | :an
}

pub data Candidate {
  at: Size,
  spelling: Spelling,
  before: Context,
  gap_at: Size,  // Where the space after it starts, which is past any markup that it closes.
}

pub spec fn Candidate.end(self) -> Int { @at + @spelling.written.size }

pub spec fn Candidate.is_in(self, text: Str) -> Bool {
  has_word_at(text.bytes, @spelling.written.bytes, @at)
    and is_gap(text, @end(), @gap_at)
    and @before.is_within(text, text.size)
    and @before.knows_word_before(text.bytes, @at)
}

// The space after a word is at its end, or further on if something else comes first.
spec fn is_gap(text: Str, word_end: Int, gap_at: Int) -> Bool {
  0 <= word_end <= gap_at < text.size
    and text.is_boundary(gap_at)
    and (gap_at == word_end or not text[word_end].is_space())
}

// The text has this word here, with no ASCII letter or digit on either side of it.
pub spec fn has_word_at(text: [u8], word: [u8], at: Int) -> Bool {
  appears_at(text, word, at)
    and not is_word_byte(text, at - 1)
    and not is_word_byte(text, at + word.size)
}

spec fn is_word_byte(text: [u8], at: Int) -> Bool {
  0 <= at < text.size and text[at] is 'a'..='z' | 'A'..='Z' | '0'..='9'
}

// The text has nothing that could start a code span, a fence, a tag or a comment.
pub spec fn has_no_code(text: [u8]) -> Bool {
  every byte in text { byte is not '`' | '~' | '<' }
}

// An article of this size is here, with whitespace after it, and before it unless it comes first.
pub spec fn is_spaced_article(text: [u8], at: Int, size: Int) -> Bool {
  0 <= at < at + size < text.size
    and (at == 0 or text[at - 1].is_space())
    and text[at + size].is_space()
    and text[at] is 'a' | 'A'
    and (size == 1
      or size == 2 and (text[at + 1] == 'n' or text[at] == 'A' and text[at + 1] == 'N'))
}

// Each such article that starts before `end` has been found.
pub spec fn has_spaced_articles(found: [Candidate], text: [u8], end: Int) -> Bool {
  every at in 0..end {
    every size in 1..3 {
      if is_spaced_article(text, at, size) {
        found.any(one => one.at == at and one.end() == at + size)
      }
    }
  }
}

// What a text has outside its code and tags.
pub data Findings {
  candidates: List<Candidate>,
  delimiters: List<Size>,  // Where each one is that may open or close a formula.
  fence_ends: Set<Size>,   // Where the line of each closing fence ends.
  unclosed: Size?,         // Where code starts that hides the rest.
}

pub fn find(text: Str) -> Findings {
  claim if has_no_code(text.bytes) {
    has_spaced_articles(result.candidates, text.bytes, text.size)
  }

  claim every found in result.candidates { found.is_in(text) }
  claim every i in 0..result.candidates.size {
    every j in 0..i { result.candidates[j].end() < result.candidates[i].at }
  }

  claim every at in result.delimiters { is_delimiter(text.bytes, at) }
  claim result.delimiters.is_sorted()
  claim if result.unclosed is some(start) {
    text.get(start) is some('`' | '~' | '<')
      and every found in result.candidates { found.at < start }
  }

  var candidates = List<Candidate>(), trail = Trail(), at = 0
  var spans = code.Spans(), elements = code.Elements(), comments = code.Comments()
  var cells = Cells(), delimiters = List<Size>(), fence_ends = Set<Size>()
  while at < text.size {
    invariant text.is_boundary(at) and trail.is_current(text, at) and spans.is_ready(text, at)
    invariant every found in candidates { found.at < at }
    invariant delimiters.is_sorted() and every delimiter in delimiters { delimiter < at }
    invariant if has_no_code(text.bytes) { has_spaced_articles(candidates, text.bytes, at) }
    invariant if has_no_code(text.bytes) and (at == 0 or text[at - 1].is_space()) {
      not trail.is_joined
    }

    if (at == 0 or text[at - 1] == '\n') and fences.fenced_block(text, at) is some(block) {
      if block.hides_rest {
        return Findings { candidates, delimiters, fence_ends, unclosed: block.start }
      }

      if block.is_closed { fence_ends.add(block.end) }
      trail.pass_fenced_block()
      at = block.end
      continue
    }

    if not cells.has_lone_run(text, at) and spans.end(text, at) is some(end) {
      trail.pass_span()
      at = end
      continue
    }

    if not trail.is_joined
        and spelling_at(text, at) is some(spelling)
        and gap_after(text, at, spelling, edit comments) is some(gap_at) {
      candidates.push(Candidate { at, spelling, before: trail.before, gap_at })
    }

    piece = prose_piece_at(text, at, edit comments)
    var end = piece.end
    match piece.kind {
      :invisible => {}
      :tag(tag) => {
        trail.pass_tag(tag)
        if elements.end(text, at, piece) is some(code_end) {
          if code_end == text.size {
            return Findings { candidates, delimiters, fence_ends, unclosed: at }
          }

          trail.pass_element()
          end = code_end
        }
      }
      :character('\n') if paragraphs.is_wrap(text, at) => {
        end = text.bytes.skip(end, lines.margin)
        trail.pass_wrap(at, end)
      }
      :character(c) => {
        // Nothing starts inside a run of letters and digits, so it's passed in one step.
        if is_alphanumeric(text[at]) { end = text.bytes.skip(end, alphanumerics) }
        if is_delimiter(text.bytes, at) { delimiters.push(at) }
        trail.pass_character(text, c, at, end)
      }
    }

    at = end
  }

  Findings { candidates, delimiters, fence_ends, unclosed: none }
}

// In prose, a whole comment is one piece. A tag or a comment that would end in a fenced block is
// only its characters.
fn prose_piece_at(text: Str, at: Size, edit comments: code.Comments) -> Piece {
  require at < text.size and text.is_boundary(at)
  claim at < result.end <= text.size
  claim text.is_boundary(result.end)
  claim if text[at] != '<' { result == piece_at(text, at) }
  claim result.end == at + 1 or not ends_word(text.bytes, result.end)

  if text[at] != '<' { return piece_at(text, at) }

  piece = markup.document_piece_at(text, at)
  bracket = Piece { kind: :character('<'), end: at + 1 }
  if piece.kind is :invisible {
    return Piece { kind: :invisible, end: comments.end(text, at, piece) else return bracket }
  }

  if code.runs_into_fence(text, at, piece) { bracket } else { piece }
}

fn spelling_at(text: Str, at: Size) -> Spelling? {
  require at < text.size
  claim if result is some(found) { has_word_at(text.bytes, found.written.bytes, at) }
  claim every size in 1..3 {
    if is_spaced_article(text.bytes, at, size) {
      result is some(found) and found.written.size == size
    }
  }

  if text[at] is not 'a' | 'A' or has_alphanumeric_at(text, at - 1) { return none }
  for spelling in Spelling.all {
    end = at + spelling.written.size
    if text.bytes[at..].starts_with(spelling.written) and not has_alphanumeric_at(text, end) {
      return spelling
    }
  }

  none
}

// An article is followed by a space, unlike the letters of "(a)", "A-list" and "A*". It may be in
// bold, but a lone letter in italics is a variable.
fn gap_after(text: Str, start: Size, spelling: Spelling, edit comments: code.Comments) -> Size? {
  proved require appears_at(text.bytes, spelling.written.bytes, start)
  claim if result is some(gap_at) { is_gap(text, start + spelling.written.size, gap_at) }
  claim if text.get(start + spelling.written.size) is some(next) and next.is_space() {
    result is not none
  }

  var at = start + spelling.written.size
  if ["**", "__"].any(bold => text[..start].ends_with(bold) and text[at..].starts_with(bold)) {
    at += 2
  }

  while at < text.size {
    piece = prose_piece_at(text, at, edit comments)
    match piece.kind {
      :invisible => if broken.next_part(text, at) is not none { return none }  // A soft hyphen.
      :tag(tag) => if not (tag.is_closing and tag.is_styling() and tag.name != "i") { return none }
      :character(c) => return if c.is_space() { at } else { none }
    }

    at = piece.end
  }

  none
}
