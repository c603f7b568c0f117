// Recognizes a candidate, which is an "a" or an "an" that's a word of its own and has a space after
// it. It may still be a label.

import ../speech/reading { Article }
import ./broken
import ./characters { has_alphanumeric_at }
import ./code { Comments, prose_piece_at }
import ./context { Context }

pub table Spelling | written: Str | article: Article {
  a                | "a"          | :a
  capital_a        | "A"          | :a
  an               | "an"         | :an
  capital_an       | "An"         | :an
  shouted_an       | "AN"         | :an
}

pub data Candidate {
  at: Size,
  spelling: Spelling,
  before: Context,
  gap_at: Size,  // Where the space after it starts, which is past any markup that it closes.
}

pub spec fn Candidate.end(self) -> Int { @at + @spelling.written.size }

pub spec fn Candidate.is_in(self, text: Str) -> Bool {
  has_word_at(text.bytes, @spelling.written.bytes, @at)
    and is_gap(text, @end(), @gap_at)
    and @before.is_within(text, text.size)
    and @before.knows_word_before(text.bytes, @at)
}

// The space after a word is at its end, or further on if something else comes first.
spec fn is_gap(text: Str, word_end: Int, gap_at: Int) -> Bool {
  0 <= word_end <= gap_at < text.size
    and text.is_boundary(gap_at)
    and (gap_at == word_end or not text[word_end].is_space())
}

// The text has this word here, with no ASCII letter or digit on either side of it.
pub spec fn has_word_at(text: [u8], word: [u8], at: Int) -> Bool {
  appears_at(text, word, at)
    and not is_word_byte(text, at - 1)
    and not is_word_byte(text, at + word.size)
}

spec fn is_word_byte(text: [u8], at: Int) -> Bool {
  0 <= at < text.size and text[at] is 'a'..='z' | 'A'..='Z' | '0'..='9'
}

// The text has nothing that could start a code span, a fence, a tag or a comment.
pub spec fn has_no_code(text: [u8]) -> Bool {
  every byte in text { byte is not '`' | '~' | '<' }
}

// An article of this size is here, with whitespace after it, and before it unless it comes first.
pub spec fn is_spaced_article(text: [u8], at: Int, size: Int) -> Bool {
  0 <= at < at + size < text.size
    and (at == 0 or text[at - 1].is_space())
    and text[at + size].is_space()
    and text[at] is 'a' | 'A'
    and (size == 1
      or size == 2 and (text[at + 1] == 'n' or text[at] == 'A' and text[at + 1] == 'N'))
}

// Each such article that starts before `end` has been found.
pub spec fn has_spaced_articles(found: [Candidate], text: [u8], end: Int) -> Bool {
  every at in 0..end {
    every size in 1..3 {
      if is_spaced_article(text, at, size) {
        found.any(one => one.at == at and one.end() == at + size)
      }
    }
  }
}

// The candidate that starts at this position, if one does.
pub fn candidate_at(text: Str, at: Size, before: Context, edit comments: Comments) -> Candidate? {
  require at < text.size

  spelling = try spelling_at(text, at)
  Candidate { at, spelling, before, gap_at: try gap_after(text, at, spelling, edit comments) }
}

fn spelling_at(text: Str, at: Size) -> Spelling? {
  require at < text.size
  claim if result is some(found) { has_word_at(text.bytes, found.written.bytes, at) }
  claim every size in 1..3 {
    if is_spaced_article(text.bytes, at, size) {
      result is some(found) and found.written.size == size
    }
  }

  if text[at] is not 'a' | 'A' or has_alphanumeric_at(text, at - 1) { return none }
  for spelling in Spelling.all {
    end = at + spelling.written.size
    if text.bytes[at..].starts_with(spelling.written) and not has_alphanumeric_at(text, end) {
      return spelling
    }
  }

  none
}

// An article is followed by a space, unlike the letters of "(a)", "A-list" and "A*". It may be in
// bold, but a lone letter in italics is a variable.
fn gap_after(text: Str, start: Size, spelling: Spelling, edit comments: Comments) -> Size? {
  proved require appears_at(text.bytes, spelling.written.bytes, start)
  claim if result is some(gap_at) { is_gap(text, start + spelling.written.size, gap_at) }
  claim if text.get(start + spelling.written.size) is some(next) and next.is_space() {
    result is not none
  }

  var at = start + spelling.written.size
  if ["**", "__"].any(bold => text[..start].ends_with(bold) and text[at..].starts_with(bold)) {
    at += 2
  }

  while at < text.size {
    piece = prose_piece_at(text, at, edit comments)
    match piece.kind {
      :invisible => if broken.next_part(text, at) is not none { return none }  // A soft hyphen.
      :tag(tag) => if not (tag.is_closing and tag.is_styling() and tag.name != "i") { return none }
      :character(c) => return if c.is_space() { at } else { none }
    }

    at = piece.end
  }

  none
}
