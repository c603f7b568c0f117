// Corrects the articles in a text.

import ./choice { Choice, choice_for }
import ./prose/candidates { Spelling, has_word_at }
import ./prose/labels { is_label, is_shouted }
import ./prose/next_word { markup_runs_past, next_word }
import ./tables/prefix_table { PrefixTable }

pub data Correction {
  text: Text,
  changes: List<Change>,
  kept: List<Kept>,  // Those that don't suit the next word, and were left all the same.
}

// `at` counts bytes in the text that was passed in.
pub data Change { at: Size, from: Text, to: Text, choice: Choice }
pub data Kept { at: Size, written: Text, doubt: Doubt, choice: Choice }

// Why an "a" or an "an" was left as it was.
pub type Doubt =
  | label          // It may be a label or a variable, as in "vitamin A is".
  | pronunciation  // The next word might be spoken so that it's right.

// Each change swaps an article that's a word of its own for the one that was chosen, and keeps the
// case of its a.
pub spec fn swap_articles(text: [u8], changes: [Change]) -> Bool {
  every change in changes {
    has_word_at(text, change.from.bytes, change.at)
      and change.from.get(0) == change.to.get(0)
      and match change.choice.article {
        :a => change.from is "an" | "An" | "AN" and change.to is "a" | "A"
        :an => change.from is "a" | "A" and change.to is "an" | "An" | "AN"
      }
  }
}

// The text up to `end`, with the changes made.
pub spec fn with_changes(text: [u8], changes: [Change], end: Int) -> [u8] {
  last = changes.last() else return part_of(text, 0, end)
  with_changes(text, changes[..changes.size - 1], last.at)
    + last.to.bytes
    + part_of(text, last.at + last.from.size, end)
}

spec fn part_of(text: [u8], start: Int, end: Int) -> [u8] {
  if 0 <= start <= end <= text.size { text[start..end] } else { [] }
}

pub spec fn without_n(text: [u8]) -> [u8] { text.filter(byte => byte != 'n' and byte != 'N') }

pub fn correct(text: Str, table: PrefixTable) -> Correction {
  claim swap_articles(text.bytes, result.changes)
  claim result.text.bytes == with_changes(text.bytes, result.changes, text.size)
  claim without_n(result.text.bytes) == without_n(text.bytes)
  claim every change in result.changes { change.choice.is_certain }

  (changes, kept) = review(text, table)
  Correction { text: apply(text, changes), changes, kept }
}

fn review(text: Str, table: PrefixTable) -> (List<Change>, List<Kept>) {
  claim swap_articles(text.bytes, result.0)
  claim every change in result.0 { change.choice.is_certain }
  claim are_in_order(result.0)

  found = candidates.find(text)
  var changes = List<Change>(), kept = List<Kept>()
  for index, candidate in found {
    invariant are_in_order(changes)
    invariant every change in changes { index > 0 and change.at <= found[index - 1].at }

    // Only the next two words matter, and each candidate is a word. Seeking them no further keeps
    // the work linear, even where one candidate's markup overlaps the next one's.
    horizon = found.get(index + 2)?.gap_at else text.size
    phrase = text[candidate.gap_at..]
    if markup_runs_past(phrase, horizon - candidate.gap_at) { continue }
    next = next_word(phrase, 0) else continue
    choice = choice_for(next, table)
    if choice.article == candidate.spelling.article { continue }

    at = candidate.at
    written = candidate.spelling.written
    following = next_word(text[..horizon], candidate.gap_at + next.end)?.word else ""
    if doubt_about(is_label(text, candidate, next, following), choice) is some(doubt) {
      kept.push(Kept { at, written, doubt, choice })
    } else {
      is_in_capitals = is_shouted(text, candidate, next, following, choice.reason is :letter(_))
      to = opposite(candidate.spelling, is_in_capitals).written
      changes.push(Change { at, from: written, to, choice })
    }
  }

  (changes, kept)
}

spec fn are_in_order(changes: [Change]) -> Bool {
  every i in 0..changes.size {
    every j in 0..i { changes[j].at < changes[i].at }
  }
}

fn apply(text: Str, changes: [Change]) -> Text {
  proved require swap_articles(text.bytes, changes) and are_in_order(changes)
  claim result.bytes == with_changes(text.bytes, changes, text.size)
  claim without_n(result.bytes) == without_n(text.bytes)

  var corrected = "", copied: Size = 0
  for index, change in changes {
    invariant copied
      == if index > 0 { changes[index - 1].at + changes[index - 1].from.size } else { 0 }
    invariant corrected.bytes == with_changes(text.bytes, changes[..index], copied)
    invariant without_n(corrected.bytes) == without_n(text.bytes[..copied])

    between = text[copied..change.at]
    end = change.at + change.from.size
    prove with_changes(text.bytes, changes[..index], change.at) == corrected.bytes + between.bytes
    prove without_n(change.to.bytes) == without_n(change.from.bytes)
    prove text.bytes[..end] == text.bytes[..copied] + between.bytes + change.from.bytes

    corrected.add(between)
    corrected.add(change.to)
    copied = end
  }

  corrected.add(text[copied..])
  prove text.bytes == text.bytes[..copied] + text.bytes[copied..]
  corrected
}

fn doubt_about(may_be_label: Bool, choice: Choice) -> Doubt? {
  if may_be_label { :label } else if choice.is_certain { none } else { :pronunciation }
}

table opposite(spelling: Spelling, is_in_capitals: Bool) -> Spelling {
  :a                         | _     => :an
  :capital_a                 | false => :capital_an
  :capital_a                 | true  => :shouted_an
  :an                        | _     => :a
  :capital_an or :shouted_an | _     => :capital_a
}
