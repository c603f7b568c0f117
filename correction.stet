// Corrects the articles in a text.

import ./choice { Choice, choice_for }
import ./prose/candidates { Candidate, Spelling, has_word_at }
import ./prose/labels { is_label, is_shouted }
import ./prose/next_word { NextWord, next_word }
import ./tables/prefix_table { PrefixTable }

pub data Correction {
  text: Text,
  changes: List<Change>,
  kept: List<Kept>,  // Those that don't suit the next word, and were left all the same.
}

// `at` counts bytes in the text that was passed in.
pub data Change { at: Size, from: Text, to: Text, choice: Choice }
pub data Kept { at: Size, written: Text, doubt: Doubt, choice: Choice }

// Why an "a" or an "an" was left as it was.
pub type Doubt =
  | label          // It may be a label or a variable, as in "vitamin A is".
  | pronunciation  // The next word might be spoken so that it's right.

// Each change swaps an article that's a word of its own for the one that was chosen.
pub spec fn swap_articles(text: [u8], changes: [Change]) -> Bool {
  every change in changes {
    has_word_at(text, change.from.bytes, change.at) and match change.choice.article {
      :a => change.from is "an" | "An" | "AN" and change.to is "a" | "A"
      :an => change.from is "a" | "A" and change.to is "an" | "An" | "AN"
    }
  }
}

// The text up to `end`, with the changes made.
pub spec fn with_changes(text: [u8], changes: [Change], end: Int) -> [u8] {
  last = changes.last() else return part_of(text, 0, end)
  with_changes(text, changes[..changes.size - 1], last.at)
    + last.to.bytes
    + part_of(text, last.at + last.from.size, end)
}

spec fn part_of(text: [u8], start: Int, end: Int) -> [u8] {
  if 0 <= start <= end <= text.size { text[start..end] } else { [] }
}

pub spec fn without_n(text: [u8]) -> [u8] { text.filter(byte => byte != 'n' and byte != 'N') }

pub fn correct(text: Str, table: PrefixTable) -> Correction {
  claim swap_articles(text.bytes, result.changes)
  claim result.text.bytes == with_changes(text.bytes, result.changes, text.size)
  claim without_n(result.text.bytes) == without_n(text.bytes)

  var corrected = "", changes = List<Change>(), kept = List<Kept>(), copied: Size = 0
  for candidate in candidates.find(text) {
    invariant copied <= text.size and without_n(corrected.bytes) == without_n(text.bytes[..copied])
    invariant copied == if changes.last() is some(last) { last.at + last.from.size } else { 0 }
    invariant corrected.bytes == with_changes(text.bytes, changes, copied)

    next = next_word(text, candidate.gap_at) else continue
    choice = choice_for(next, table)
    if choice.article == candidate.spelling.article { continue }

    at = candidate.at
    from = candidate.spelling.written
    if doubt_about(text, candidate, next, choice) is some(doubt) {
      kept.push(Kept { at, written: from, doubt, choice })
      continue
    }

    to = opposite(
      candidate.spelling,
      is_shouted(text, candidate, next, choice.reason is :letter(_)),
    ).written
    spec before = corrected.bytes
    spec earlier = changes
    corrected.add(text[copied..at])
    corrected.add(to)
    prove with_changes(text.bytes, changes, at) == before + text.bytes[copied..at]
    prove without_n(to.bytes) == without_n(from.bytes)
    prove text.bytes[..at + from.size] == text.bytes[..copied] + text.bytes[copied..at] + from.bytes
    prove corrected.bytes == before + text.bytes[copied..at] + to.bytes
    copied = at + from.size
    changes.push(Change { at, from, to, choice })
    prove changes[..changes.size - 1] == earlier
  }

  corrected.add(text[copied..])
  prove text.bytes == text.bytes[..copied] + text.bytes[copied..]
  Correction { text: corrected, changes, kept }
}

fn doubt_about(text: Str, candidate: Candidate, next: NextWord, choice: Choice) -> Doubt? {
  if is_label(text, candidate, next) {
    :label
  } else if choice.is_certain {
    none
  } else {
    :pronunciation
  }
}

table opposite(spelling: Spelling, is_in_capitals: Bool) -> Spelling {
  :a                         | _     => :an
  :capital_a                 | false => :capital_an
  :capital_a                 | true  => :shouted_an
  :an                        | _     => :a
  :capital_an or :shouted_an | _     => :capital_a
}
