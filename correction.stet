// Corrects the articles in a text.

import ./choice { choice_for }
import ./prose/broken { follows_plain_break }
import ./prose/candidates { Candidate, Spelling, has_no_code }
import ./prose/indented { is_plainly_indented }
import ./prose/labels { is_plain_label }
import ./prose/shouting { Sentences, is_shouted }
import ./prose/walk { Site, Walk }
import ./report {
  Change, Correction, Kept, are_apart, are_in_order, has_cause, is_choice_after, is_kept_article,
  is_last_in_block, is_reported, is_swap, looks_wrong, may_have_block_or_formula, misses_nothing,
  stops_at_mark, swap_articles, with_changes, without_n,
}
import ./tables/prefix_table { PrefixTable }

pub fn correct(text: Str, table: PrefixTable) -> Correction {
  (changes, kept, unclosed) = review(text, table)
  Correction { text: apply(text, changes), changes, kept, unclosed }
}

fn review(text: Str, table: PrefixTable) -> (List<Change>, List<Kept>, Size?) {
  claim every change in result.0 { is_sound(text, change, table) }
  claim every kept in result.1 { is_kept_article(text, kept, table) }
  claim are_apart(result.0, result.1)
  claim are_in_order(result.0, result.1)
  claim if has_no_code(text.bytes) { misses_nothing(text, table, result.0, result.1) }
  claim every kept in result.1 { has_cause(text, kept) }
  claim every kept in result.1 {
    if kept.doubt is :code { may_have_block_or_formula(text.bytes) }
  }

  claim if result.2 is some(start) { stops_at_mark(text, start, result.0, result.1) }

  var walk = Walk(text), changes = List<Change>(), kept = List<Kept>(), sentences = Sentences()
  spec found = walk.found.candidates
  prove if not walk.found.delimiters.is_empty() { may_have_block_or_formula(text.bytes) }

  for index in 0..walk.found.candidates.size {
    invariant if index < found.size {
      (every change in changes { change.at + change.from.size < found[index].at })
        and every one in kept { one.at + one.written.size < found[index].at }
    }

    invariant every done in found[..index] {
      if is_due(text, done, table) { is_reported(done.at, changes, kept) }
    }

    match take judge(text, walk.visit(text, index), table, edit sentences) {
      :pass => {}
      :change(change) => changes.push(change)
      :keep(one) => kept.push(one)
    }
  }

  (changes, kept, walk.found.unclosed)
}

spec fn is_due(text: Str, candidate: Candidate, table: PrefixTable) -> Bool {
  has_no_code(text.bytes)
    and candidate.gap_at == candidate.end()
    and looks_wrong(text, candidate.at, candidate.spelling.written.size, table)
}

type Verdict = pass | change(Change) | keep(Kept)

fn judge(text: Str, site: Site, table: PrefixTable, edit sentences: Sentences) -> Verdict {
  proved require site.is_in(text)
  proved require if is_plainly_indented(text.bytes, site.candidate.at) { site.is_in_code }
  claim if result is :change(change) {
    change.at == site.candidate.at
      and change.from == site.candidate.spelling.written
      and is_sound(text, change, table)
  }

  claim if result is :keep(kept) {
    kept.at == site.candidate.at
      and kept.written == site.candidate.spelling.written
      and is_kept_article(text, kept, table)
      and has_cause(text, kept)
      and if kept.doubt is :code { site.is_in_code }
  }

  claim if is_due(text, site.candidate, table) { result is not :pass }

  candidate = site.candidate
  next = site.next_word(text) else return :pass
  choice = choice_for(next, table)
  if choice.article == candidate.spelling.article { return :pass }

  at = candidate.at
  written = candidate.spelling.written
  prove is_choice_after(text, at + written.size, table, choice)

  role = site.role(text, next)
  prove if role is :last_in_block { is_last_in_block(text, at + written.size) }
  :article(following) = role else return :keep(Kept { at, written, doubt: :label, choice })
  if not choice.is_certain {
    return :keep(Kept { at, written, doubt: :pronunciation, choice })
  }

  if site.is_in_code { return :keep(Kept { at, written, doubt: :code, choice }) }

  is_in_capitals = is_shouted(text, candidate, next, following, edit sentences)
  to = opposite(candidate.spelling, is_in_capitals).written
  :change(Change { at, from: written, to, choice })
}

spec fn is_sound(text: Str, change: Change, table: PrefixTable) -> Bool {
  is_swap(text.bytes, change)
    and change.choice.is_certain
    and not is_plainly_indented(text.bytes, change.at)
    and not follows_plain_break(text.bytes, change.at)
    and not is_plain_label(text.bytes, change.at, change.from, change.choice.word)
    and is_choice_after(text, change.at + change.from.size, table, change.choice)
}

fn apply(text: Str, changes: [Change]) -> Text {
  proved require swap_articles(text.bytes, changes) and are_in_order(changes, [])
  claim result.bytes == with_changes(text.bytes, changes, text.size)
  claim without_n(result.bytes) == without_n(text.bytes)

  var corrected = "", copied: Size = 0
  for index, change in changes {
    invariant copied
      == if index > 0 { changes[index - 1].at + changes[index - 1].from.size } else { 0 }
    invariant corrected.bytes == with_changes(text.bytes, changes[..index], copied)
    invariant without_n(corrected.bytes) == without_n(text.bytes[..copied])

    between = text[copied..change.at]
    end = change.at + change.from.size
    prove with_changes(text.bytes, changes[..index], change.at) == corrected.bytes + between.bytes
    prove without_n(change.to.bytes) == without_n(change.from.bytes)
    prove text.bytes[..end] == text.bytes[..copied] + between.bytes + change.from.bytes

    corrected.add(between)
    corrected.add(change.to)
    copied = end
  }

  corrected.add(text[copied..])
  prove text.bytes == text.bytes[..copied] + text.bytes[copied..]
  corrected
}

table opposite(spelling: Spelling, is_in_capitals: Bool) -> Spelling {
  :a                         | _     => :an
  :capital_a                 | false => :capital_an
  :capital_a                 | true  => :shouted_an
  :an                        | _     => :a
  :capital_an or :shouted_an | _     => :capital_a
}
