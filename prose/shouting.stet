// Tells a sentence that's shouted from one that only starts with acronyms.

import unicode
import ../speech/speech { is_letter_or_number, read_aloud }
import ./candidates { Candidate }
import ./cells { Cells }
import ./characters { is_capitals }
import ./markup { is_emphasis, is_escaped, is_quote, link_end_size, piece_at }
import ./next_word { NextWord }
import ./paragraphs

// Whether a capital A is in a sentence that's all in capitals, and so should become "AN".
// An acronym doesn't show that, as in "A FBI agent". Only the built-in rules say what one is.
pub fn is_shouted(
  text: Str,
  candidate: Candidate,
  next: NextWord,
  following: Str,
  edit sentences: Sentences,
) -> Bool {
  proved require candidate.is_in(text)

  if next.word != next.word.upper_ascii() { return false }
  if candidate.before.gap is :space { return is_capitals(candidate.before.word(text)) }

  starts_loudly = if following.bytes.any(byte => byte.is_letter()) {
    is_capitals(following)
  } else {
    is_capitals(next.word) and read_aloud(next.word).reason is not :letter(_)
  }

  starts_loudly and not sentences.has_small_letter(text, candidate.gap_at)
}

// Knows how far the latest sentence was read, so that its articles don't each read the rest of it.
pub type Sentences { read_until: Size = 0, has_small: Bool = false, cells: Cells = Cells() }

pub fn Sentences.new() -> Sentences { Sentences {} }

// Whether a word from this position to the end of its sentence has a small letter. Positions have
// to be asked about in order.
fn Sentences.has_small_letter(edit self, text: Str, at: Size) -> Bool {
  require text.is_boundary(at)

  if at >= @read_until {
    (end, has_small) = read_capitals(text, at, edit @cells)
    @read_until = end
    @has_small = has_small
  }

  @has_small
}

// Reads as far as a small letter or the sentence's end. Returns that position, and whether it's
// such a letter.
fn read_capitals(text: Str, from: Size, edit cells: Cells) -> (Size, Bool) {
  require text.is_boundary(from)

  // `stop` is a mark such as "." that has only closing marks after it so far.
  var at = from, stop: Char? = none, is_stopped = false
  while at < text.size {
    piece = piece_at(text, at)
    var end = piece.end
    match piece.kind {
      :invisible => {}
      :tag(tag) => if tag.is_block() or tag.name == "br" { break }
      :character(c) if is_letter_or_number(c) => {
        // A period before a small letter only ends a shortened word, as in "A.M. meeting".
        is_small = unicode.category(c) is :lowercase_letter
        if is_stopped and not (is_small and stop == '.') { break }
        if is_small { return (at, true) }
        stop = none
        is_stopped = false
      }
      :character(c) if c.is_space() => {
        if text[at] == '\n' and not paragraphs.is_wrap(text, at) { break }
        if stop is not none { is_stopped = true }
      }
      :character('|') => if cells.is_in_row(text, at) and not is_escaped(text, at) { break }
      :character(']') => if link_end_size(text[at..]) is some(size) { end = at + size }
      :character(_) if is_stopped => {}
      :character(c) if c is '.' | '!' | '?' | '…' => stop = c
      :character(c) => if not (is_quote(c) and c != '`' or is_emphasis(c) or c == ')') {
        stop = none
      }
    }

    at = end
  }

  (at, false)
}
