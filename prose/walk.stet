// The walk through a text that correction and a template's list of unmarked articles share. It
// finds each candidate, and then reads the words after one only when it's asked to.

import ./candidates { Candidate }
import ./formulas { Formulas }
import ./indented { Blocks }
import ./labels { is_label }
import ./next_word { NextWord, following_word, markup_puts_space_past, next_word }
import ./paragraphs
import ./scan { Findings, scan }

pub type Walk { pub readonly found: Findings, math: Formulas, blocks: Blocks = Blocks() }

pub fn Walk.new(text: Str) -> Walk {
  found = scan(text)
  Walk { math: formulas.find(text, found.delimiters, found.fence_ends), found }
}

// It can go on to the candidate at this index, if there is one.
pub spec fn Walk.is_ready(self, text: Str, index: Int) -> Bool {
  if @found.candidates.get(index) is some(next) { @blocks.is_ready(text.bytes, next.at) }
}

// A candidate, and how it stands in its text.
pub data Site {
  candidate: Candidate,
  is_in_code: Bool,  // It's in an indented block or a formula.

  // Only the next two words matter, and each candidate is a word. Seeking them no further than the
  // candidate after next keeps the work linear, even where one's markup overlaps another's.
  horizon: Size,
}

// Goes on to one of the candidates that were found. They have to be visited in order, but any may
// be skipped.
pub fn Walk.visit(edit self, text: Str, index: Size) -> Site {
  require index < @found.candidates.size
  proved require @is_ready(text, index) and @found.candidates[index].is_in(text)

  candidate = @found.candidates[index]
  is_in_code = @blocks.has(text, @found.fence_ends, candidate.at) or @math.has(candidate.at)
  Site { candidate, is_in_code, horizon: @found.candidates.get(index + 2)?.gap_at else text.size }
}

pub spec fn Site.is_in(self, text: Str) -> Bool {
  @candidate.is_in(text) and text.is_boundary(@horizon)
}

// The word that decides its article, whose end counts from the candidate's gap. It's none if there
// isn't one, or if markup hides it as far as the horizon.
pub fn Site.next_word(self, text: Str) -> NextWord? {
  proved require @is_in(text)

  phrase = text[@candidate.gap_at..]
  if markup_puts_space_past(phrase, @horizon - @candidate.gap_at) { return none }
  next_word(phrase)
}

pub type Role =
  | last_in_block  // No article stands there, so the A of the heading "## A" is a label.
  | label
  | article(Text)  // It has the word that follows its next word, or is empty.

// What the candidate is, given its next word.
pub fn Site.role(self, text: Str, next: NextWord) -> Role {
  proved require @is_in(text) and text[@candidate.gap_at..].is_boundary(next.end)

  word_end = @candidate.gap_at + next.end
  if paragraphs.ends_block(text, @candidate.gap_at, word_end) { return :last_in_block }
  following = following_word(text[..@horizon], word_end)
  if is_label(text, @candidate, next, following) { :label } else { :article(following) }
}
