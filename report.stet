// What correction reports, and the terms in which its claims describe that.

import ./choice { Choice, choose }
import ./prose/broken { follows_break }
import ./prose/candidates { has_word_at, is_spaced_article }
import ./prose/indented { has_indent }
import ./prose/labels { suggests_label }
import ./prose/next_word { next_word }
import ./prose/paragraphs { is_wrap }
import ./tables/prefix_table { PrefixTable }

pub data Correction {
  text: Text,
  changes: List<Change>,
  kept: List<Kept>,  // Those that don't suit the next word, and were left all the same.

  // Where a fence or a code element starts that's never closed, and so hides the rest of the text.
  unclosed: Size? = none,
}

// `at` counts bytes in the text that was passed in.
pub data Change { at: Size, from: Text, to: Text, choice: Choice }
pub data Kept { at: Size, written: Text, doubt: Doubt, choice: Choice }

// Why an "a" or an "an" was left as it was.
pub type Doubt =
  | label          // It may be a label or a variable, as in "vitamin A is", or end a broken word.
  | pronunciation  // The next word might be spoken so that it's right.
  | code           // It would have been changed, but it's in an indented block or a formula.

pub spec fn swap_articles(text: [u8], changes: [Change]) -> Bool {
  every change in changes { is_swap(text, change) }
}

// It swaps an article that's a word of its own for the one that was chosen, and keeps the case of
// its a.
pub spec fn is_swap(text: [u8], change: Change) -> Bool {
  has_word_at(text, change.from.bytes, change.at)
    and change.from.get(0) == change.to.get(0)
    and match change.choice.article {
      :a => change.from is "an" | "An" | "AN" and change.to is "a" | "A"
      :an => change.from is "a" | "A" and change.to is "an" | "An" | "AN"
    }
}

// It's what `choose` says of all the text after an article that ends here. If the article has
// markup of its own to close, as in "**a** egg", that text starts further on.
pub spec fn is_choice_after(text: Str, end: Int, table: PrefixTable, choice: Choice) -> Bool {
  opaque

  0 <= end and any start in end..text.size {
    text.is_boundary(start)
      and (start == end or not text[end].is_space())
      and choose(text[start..], table) == choice
  }
}

// The text has it as a word of its own, and the other article is the choice for what follows.
pub spec fn is_kept_article(text: Str, kept: Kept, table: PrefixTable) -> Bool {
  has_word_at(text.bytes, kept.written.bytes, kept.at)
    and is_choice_after(text, kept.at + kept.written.size, table, kept.choice)
    and match kept.choice.article {
      :a => kept.written is "an" | "An" | "AN"
      :an => kept.written is "a" | "A"
    }
    and (if kept.doubt is :pronunciation { not kept.choice.is_certain })
    and if kept.doubt is :code { kept.choice.is_certain }
}

// A small "an" is taken for a label only where no article would stand.
pub spec fn has_cause(text: Str, kept: Kept) -> Bool {
  if kept.doubt is :label and kept.written == "an" {
    suggests_label(kept.choice.word)
      or is_last_in_block(text, kept.at + 2)
      or text.is_boundary(kept.at) and follows_break(text, kept.at)
  }
}

// The text has something that could start an indented block or a formula.
pub spec fn may_have_block_or_formula(text: [u8]) -> Bool {
  has_indent(text)
    or text.has('$')
    or any at in 1..text.size { text[at - 1] == '\\' and text[at] is '(' | ')' | '[' | ']' }
}

// Between the article that ends here and the end of the next word, a line breaks that isn't
// merely wrapped.
pub spec fn is_last_in_block(text: Str, end: Int) -> Bool {
  opaque

  0 <= end and any start in end..text.size {
    text.is_boundary(start)
      and (start == end or not text[end].is_space())
      and next_word(text[start..]) is some(next)
      and any at in start..start + next.end { text.get(at) == '\n' and not is_wrap(text, at) }
  }
}

// Each article that has whitespace on both sides, and that looks wrong, is reported.
pub spec fn misses_nothing(text: Str, table: PrefixTable, changes: [Change], kept: [Kept]) -> Bool {
  every at in 0..text.size {
    every size in 1..3 {
      if is_spaced_article(text.bytes, at, size) and looks_wrong(text, at, size, table) {
        is_reported(at, changes, kept)
      }
    }
  }
}

// The article here, of one letter or two, isn't the one that `choose` gives the text after it.
pub spec fn looks_wrong(text: Str, at: Int, size: Int, table: PrefixTable) -> Bool {
  opaque

  text.is_boundary(at + size)
    and choose(text[at + size..], table) is some(choice)
    and (choice.article is :an) == (size == 1)
}

pub spec fn is_reported(at: Int, changes: [Change], kept: [Kept]) -> Bool {
  changes.any(change => change.at == at) or kept.any(one => one.at == at)
}

// A fence or a tag could start here, and every article that's reported comes before it.
pub spec fn stops_at_mark(text: Str, start: Int, changes: [Change], kept: [Kept]) -> Bool {
  text.get(start) is some('`' | '~' | '<')
    and (every change in changes { change.at < start })
    and every one in kept { one.at < start }
}

// No change touches an article that's kept.
pub spec fn are_apart(changes: [Change], kept: [Kept]) -> Bool {
  every change in changes {
    every one in kept {
      change.at + change.from.size < one.at or one.at + one.written.size < change.at
    }
  }
}

// Each list is in the order of the text, and has no article twice.
pub spec fn are_in_order(changes: [Change], kept: [Kept]) -> Bool {
  (every i in 0..changes.size {
    every j in 0..i { changes[j].at < changes[i].at }
  })
    and every i in 0..kept.size {
      every j in 0..i { kept[j].at < kept[i].at }
    }
}

// The text up to `end`, with the changes made.
pub spec fn with_changes(text: [u8], changes: [Change], end: Int) -> [u8] {
  last = changes.last() else return part_of(text, 0, end)
  with_changes(text, changes[..changes.size - 1], last.at)
    + last.to.bytes
    + part_of(text, last.at + last.from.size, end)
}

spec fn part_of(text: [u8], start: Int, end: Int) -> [u8] {
  if 0 <= start <= end <= text.size { text[start..end] } else { [] }
}

pub spec fn without_n(text: [u8]) -> [u8] { text.filter(byte => byte != 'n' and byte != 'N') }
