// Corrects the articles in a text.

import ./choice { Choice, choice_for, choose }
import ./prose/candidates { Candidate, Spelling, has_no_code, has_word_at, is_spaced_article }
import ./prose/labels { is_label, is_plain_label, is_shouted, suggests_label }
import ./prose/next_word { markup_runs_past, next_word }
import ./tables/prefix_table { PrefixTable }

pub data Correction {
  text: Text,
  changes: List<Change>,
  kept: List<Kept>,  // Those that don't suit the next word, and were left all the same.
}

// `at` counts bytes in the text that was passed in.
pub data Change { at: Size, from: Text, to: Text, choice: Choice }
pub data Kept { at: Size, written: Text, doubt: Doubt, choice: Choice }

// Why an "a" or an "an" was left as it was.
pub type Doubt =
  | label          // It may be a label or a variable, as in "vitamin A is".
  | pronunciation  // The next word might be spoken so that it's right.

pub spec fn swap_articles(text: [u8], changes: [Change]) -> Bool {
  every change in changes { is_swap(text, change) }
}

// It swaps an article that's a word of its own for the one that was chosen, and keeps the case of
// its a.
spec fn is_swap(text: [u8], change: Change) -> Bool {
  has_word_at(text, change.from.bytes, change.at)
    and change.from.get(0) == change.to.get(0)
    and match change.choice.article {
      :a => change.from is "an" | "An" | "AN" and change.to is "a" | "A"
      :an => change.from is "a" | "A" and change.to is "an" | "An" | "AN"
    }
}

// It's what `choose` says of all the text after an article that ends here. If the article has
// markup of its own to close, as in "**a** egg", that text starts further on.
pub spec fn is_choice_after(text: Str, end: Int, table: PrefixTable, choice: Choice) -> Bool {
  opaque

  0 <= end and any start in end..text.size {
    text.is_boundary(start)
      and (start == end or not text[end].is_space())
      and choose(text[start..], table) == choice
  }
}

// The text has it as a word of its own, and the other article is the choice for what follows.
pub spec fn is_kept_article(text: Str, kept: Kept, table: PrefixTable) -> Bool {
  has_word_at(text.bytes, kept.written.bytes, kept.at)
    and is_choice_after(text, kept.at + kept.written.size, table, kept.choice)
    and match kept.choice.article {
      :a => kept.written is "an" | "An" | "AN"
      :an => kept.written is "a" | "A"
    }
    and if kept.doubt is :pronunciation { not kept.choice.is_certain }
}

// Each article that has whitespace on both sides, and that looks wrong, is reported.
pub spec fn misses_nothing(text: Str, table: PrefixTable, changes: [Change], kept: [Kept]) -> Bool {
  every at in 0..text.size {
    every size in 1..3 {
      if is_spaced_article(text.bytes, at, size) and looks_wrong(text, at, size, table) {
        is_reported(at, changes, kept)
      }
    }
  }
}

// The article here, of one letter or two, isn't the one that `choose` gives the text after it.
spec fn looks_wrong(text: Str, at: Int, size: Int, table: PrefixTable) -> Bool {
  opaque

  text.is_boundary(at + size)
    and choose(text[at + size..], table) is some(choice)
    and (choice.article is :an) == (size == 1)
}

spec fn is_reported(at: Int, changes: [Change], kept: [Kept]) -> Bool {
  changes.any(change => change.at == at) or kept.any(one => one.at == at)
}

// No change touches an article that's kept.
pub spec fn are_apart(changes: [Change], kept: [Kept]) -> Bool {
  every change in changes {
    every one in kept {
      change.at + change.from.size < one.at or one.at + one.written.size < change.at
    }
  }
}

// Each list is in the order of the text, and has no article twice.
pub spec fn are_in_order(changes: [Change], kept: [Kept]) -> Bool {
  (every i in 0..changes.size {
    every j in 0..i { changes[j].at < changes[i].at }
  })
    and every i in 0..kept.size {
      every j in 0..i { kept[j].at < kept[i].at }
    }
}

// The text up to `end`, with the changes made.
pub spec fn with_changes(text: [u8], changes: [Change], end: Int) -> [u8] {
  last = changes.last() else return part_of(text, 0, end)
  with_changes(text, changes[..changes.size - 1], last.at)
    + last.to.bytes
    + part_of(text, last.at + last.from.size, end)
}

spec fn part_of(text: [u8], start: Int, end: Int) -> [u8] {
  if 0 <= start <= end <= text.size { text[start..end] } else { [] }
}

pub spec fn without_n(text: [u8]) -> [u8] { text.filter(byte => byte != 'n' and byte != 'N') }

pub fn correct(text: Str, table: PrefixTable) -> Correction {
  claim result.text.bytes == with_changes(text.bytes, result.changes, text.size)
  claim without_n(result.text.bytes) == without_n(text.bytes)
  claim every change in result.changes { is_sound(text, change, table) }
  claim every kept in result.kept { is_kept_article(text, kept, table) }
  claim are_apart(result.changes, result.kept)
  claim are_in_order(result.changes, result.kept)
  claim if has_no_code(text.bytes) { misses_nothing(text, table, result.changes, result.kept) }
  claim every kept in result.kept {
    if kept.doubt is :label and kept.written == "an" { suggests_label(kept.choice.word) }
  }

  (changes, kept) = review(text, table)
  Correction { text: apply(text, changes), changes, kept }
}

fn review(text: Str, table: PrefixTable) -> (List<Change>, List<Kept>) {
  claim every change in result.0 { is_sound(text, change, table) }
  claim every kept in result.1 { is_kept_article(text, kept, table) }
  claim are_apart(result.0, result.1)

  claim are_in_order(result.0, result.1)
  claim if has_no_code(text.bytes) { misses_nothing(text, table, result.0, result.1) }
  claim every kept in result.1 {
    if kept.doubt is :label and kept.written == "an" { suggests_label(kept.choice.word) }
  }

  found = candidates.find(text)
  var changes = List<Change>(), kept = List<Kept>()
  for index, candidate in found {
    invariant are_in_order(changes, kept) and are_apart(changes, kept)
    invariant if index < found.size {
      (every change in changes { change.at + change.from.size < found[index].at })
        and every one in kept { one.at + one.written.size < found[index].at }
    }

    invariant every done in found[..index] {
      if is_due(text, done, table) { is_reported(done.at, changes, kept) }
    }

    // Only the next two words matter, and each candidate is a word. Seeking them no further keeps
    // the work linear, even where one candidate's markup overlaps the next one's.
    horizon = found.get(index + 2)?.gap_at else text.size
    match take judge(text, candidate, horizon, table) {
      :pass => {}
      :change(change) => changes.push(change)
      :keep(one) => kept.push(one)
    }
  }

  (changes, kept)
}

spec fn is_due(text: Str, candidate: Candidate, table: PrefixTable) -> Bool {
  has_no_code(text.bytes)
    and candidate.gap_at == candidate.end()
    and looks_wrong(text, candidate.at, candidate.spelling.written.size, table)
}

type Verdict = pass | change(Change) | keep(Kept)

fn judge(text: Str, candidate: Candidate, horizon: Size, table: PrefixTable) -> Verdict {
  proved require candidate.is_in(text) and text.is_boundary(horizon)
  claim if result is :change(change) {
    change.at == candidate.at
      and change.from == candidate.spelling.written
      and is_sound(text, change, table)
  }

  claim if result is :keep(kept) {
    kept.at == candidate.at
      and kept.written == candidate.spelling.written
      and is_kept_article(text, kept, table)
  }

  claim if result is :keep(kept) and kept.doubt is :label and kept.written == "an" {
    suggests_label(kept.choice.word)
  }

  claim if is_due(text, candidate, table) { result is not :pass }

  phrase = text[candidate.gap_at..]
  if markup_runs_past(phrase, horizon - candidate.gap_at) { return :pass }
  next = next_word(phrase, 0) else return :pass
  choice = choice_for(next, table)
  if choice.article == candidate.spelling.article { return :pass }

  at = candidate.at
  written = candidate.spelling.written
  prove choose(phrase, table) == choice
  prove is_choice_after(text, at + written.size, table, choice)

  following = next_word(text[..horizon], candidate.gap_at + next.end)?.word else ""
  if doubt_about(is_label(text, candidate, next, following), choice) is some(doubt) {
    return :keep(Kept { at, written, doubt, choice })
  }

  is_in_capitals = is_shouted(text, candidate, next, following, choice.reason is :letter(_))
  to = opposite(candidate.spelling, is_in_capitals).written
  :change(Change { at, from: written, to, choice })
}

spec fn is_sound(text: Str, change: Change, table: PrefixTable) -> Bool {
  is_swap(text.bytes, change)
    and change.choice.is_certain
    and not is_plain_label(text.bytes, change.at, change.from, change.choice.word)
    and is_choice_after(text, change.at + change.from.size, table, change.choice)
}

fn apply(text: Str, changes: [Change]) -> Text {
  proved require swap_articles(text.bytes, changes) and are_in_order(changes, [])
  claim result.bytes == with_changes(text.bytes, changes, text.size)
  claim without_n(result.bytes) == without_n(text.bytes)

  var corrected = "", copied: Size = 0
  for index, change in changes {
    invariant copied
      == if index > 0 { changes[index - 1].at + changes[index - 1].from.size } else { 0 }
    invariant corrected.bytes == with_changes(text.bytes, changes[..index], copied)
    invariant without_n(corrected.bytes) == without_n(text.bytes[..copied])

    between = text[copied..change.at]
    end = change.at + change.from.size
    prove with_changes(text.bytes, changes[..index], change.at) == corrected.bytes + between.bytes
    prove without_n(change.to.bytes) == without_n(change.from.bytes)
    prove text.bytes[..end] == text.bytes[..copied] + between.bytes + change.from.bytes

    corrected.add(between)
    corrected.add(change.to)
    copied = end
  }

  corrected.add(text[copied..])
  prove text.bytes == text.bytes[..copied] + text.bytes[copied..]
  corrected
}

fn doubt_about(may_be_label: Bool, choice: Choice) -> Doubt? {
  if may_be_label { :label } else if choice.is_certain { none } else { :pronunciation }
}

table opposite(spelling: Spelling, is_in_capitals: Bool) -> Spelling {
  :a                         | _     => :an
  :capital_a                 | false => :capital_an
  :capital_a                 | true  => :shouted_an
  :an                        | _     => :a
  :capital_an or :shouted_an | _     => :capital_a
}
