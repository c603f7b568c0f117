// Tells an article from a label, a name or a variable that's spelled like one. A missed correction
// does less harm than "vitamin An", so a doubtful one counts as a label.

import ../speech/speech { is_letter_or_number }
import ../word_sets { word_set }
import ./broken { follows_break, follows_plain_break }
import ./candidates { Candidate }
import ./characters { is_capitals, starts_with_capital }
import ./context { is_word }
import ./next_word { NextWord }

// An article doesn't come before these, but a label often does, as in "a and b".
const words_after_labels = word_set("""
  a about across after again against alone along already also although always among an and any are
  aren't around as at be because before but by else equals for from if in instead into is isn't it
  its itself of on only onto or over than that the to under unless until up upon versus vs was when
  which with
  """)

// In these phrases, one of those words does follow an article, as in "an if statement".
const naming_phrases = word_set("""
  else-block else-branch else-clause else-statement for-loop for-statement if-block if-branch
  if-clause if-statement on-switch only-child until-loop up-button up-key with-block
  with-statement
  """)

// So does one of these symbols before one of these nouns, as in "an & sign". Others are too often
// operators, as in "a = key" and "a * sign".
const named_symbols = word_set("! # $ % & ? @ _")
const symbol_nouns = word_set("character key mark sign symbol")

// An "a" right after one of these is a label, whatever follows it.
const words_before_labels = word_set("chlorophyll hepatitis influenza lowercase the vitamin")

// These are often followed by a label, but sometimes by an article, as in "plan an outing".
const labeled_nouns = word_set("""
  annex answer appendix block case category choice class clause column exhibit figure form gate
  grade group item letter level list matrix model node option package panel paragraph parameter part
  party phase plan point row schedule section series set side step table team type unit value
  variable vector version vitamins zone
  """)

const abbreviations = word_set("apt bldg ch dr ex exh fig mr mrs ms pt sect vit vol vs")

// A clause starts after these, so an "a" there may be its subject.
const conjunctions = word_set("and because if or since so that then unless until when where while")

// In a title, a capital A after one of these is still an article.
const words_before_articles = word_set("""
  about add am are as at be become build buy by choose create find for from get had has have in into
  is like make need not of on such take to use was were what with without write
  """)

const word_lists = [
  words_before_labels,
  labeled_nouns,
  abbreviations,
  conjunctions,
  words_before_articles,
]

const longest_listed =
  word_lists.flat_map(words => words.keys()).map(word => word.size).max() else 0

// What's written here comes after a word and a space, and can only be a label. It's a capital in a
// sentence that's neither a title nor shouted, or it names a vitamin. `next` is the word after it.
pub spec fn is_plain_label(text: [u8], at: Int, written: Str, next: Str) -> Bool {
  text.get(at - 1) == ' ' and any start in 0..at {
    is_word(text, start, at - 1)
      and (written is "A" | "An" | "AN"
          and (text[start] is 'a'..='z' or next.get(0) is some('a'..='z'))
        or written is "a" | "A" and is_vitamin(text[start..at - 1]))
  }
}

spec fn is_vitamin(word: [u8]) -> Bool {
  word == "vitamin".bytes or word == "Vitamin".bytes or word == "VITAMIN".bytes
}

// `next` is the word after the candidate, and `following` is the one after that, or is empty.
pub fn is_label(text: Str, candidate: Candidate, next: NextWord, following: Str) -> Bool {
  proved require candidate.is_in(text)
  claim if is_plain_label(text.bytes, candidate.at, candidate.spelling.written, next.word) {
    result
  }

  claim if follows_plain_break(text.bytes, candidate.at) { result }
  claim if result and candidate.spelling is :an {
    suggests_label(next.word) or follows_break(text, candidate.at)
  }

  if follows_break(text, candidate.at) or cannot_follow_article(next, following) { return true }

  previous = as_listed(candidate.before.word(text))
  match candidate.spelling {
    :an => false
    :a => is_small_label(candidate, previous, next, following)
    :capital_a => is_capital_label(text, candidate, next)
      or is_verb(next, following)
      or is_paired(next, following)
    :capital_an | :shouted_an => is_capital_label(text, candidate, next)
  }
}

// The word before an article as the lists would have it, or nothing if it's too long for them. It
// may be before any number of articles in brackets, so they mustn't each read all of it.
fn as_listed(word: Str) -> Text {
  claim if is_vitamin(word.bytes) { result == "vitamin" }

  if word.size > longest_listed { "" } else { word.lower_ascii() }
}

fn cannot_follow_article(next: NextWord, following: Str) -> Bool {
  if next.is_quoted or is_named(next.word, following) { return false }

  // "IT" and "AND" are words like any other, unless capitals or a lone letter follow them.
  // "An" counts as capitals there, since it may be an "A" that has been corrected.
  may_be_joined = is_capitals(following) or following == "An" or is_one_letter(following)
  if is_capitals(next.word) and not may_be_joined { return false }
  suggests_label(next.word)
}

fn is_named(word: Str, following: Str) -> Bool {
  if named_symbols.has(word) { return symbol_nouns.has(following.lower_ascii()) }
  naming_phrases.has("{word}-{following}".lower_ascii())
}

// Whether an article seldom comes before this word. A symbol is an operator, as in "a = 1", or
// starts the next line of a comment or a list.
pub fn suggests_label(word: Str) -> Bool {
  not word.char_list().any(is_letter_or_number)
    or words_after_labels.has(word.lower_ascii().replace("’", "'"))
}

fn is_small_label(candidate: Candidate, previous: Str, next: NextWord, following: Str) -> Bool {
  if is_paired(next, following) { return true }
  if candidate.before.gap is not :space { return false }
  words_before_labels.has(previous)
    or previous == "let" and next.word == "equal"
    or (labeled_nouns.has(previous) or conjunctions.has(previous)) and is_verb(next, following)
}

fn is_capital_label(text: Str, candidate: Candidate, next: NextWord) -> Bool {
  proved require candidate.before.is_within(text, text.size)

  written = candidate.before.word(text)
  previous = as_listed(written)
  match candidate.before.gap {
    :paragraph => false
    :full_stop => abbreviations.has(previous)
    :lead_in => words_before_labels.has(previous)
      or labeled_nouns.has(previous)
      or previous is "a" | "an" | "and" | "or"
    :comma => true
    :space => not (words_before_articles.has(previous)
      and starts_with_capital(written)
      and next.word.bytes is [first, ..]
      and first is not 'a'..='z')
  }
}

// Whether it looks like the verb of "A owes money" or "A opened the door".
fn is_verb(next: NextWord, following: Str) -> Bool {
  word = next.word
  if next.is_quoted or not word.bytes.all(byte => byte is 'a'..='z') { return false }
  if word.ends_with("ed") {
    return following is "a" | "an" | "the" | "his" | "her" | "its" | "their"
  }

  word.size > 2
    and word.ends_with("s")
    and not ["as", "ics", "is", "os", "ss", "us"].any(ending => word.ends_with(ending))
}

// Whether it's the first of several letters, as in "A outran B" and "a e i o u".
fn is_paired(next: NextWord, following: Str) -> Bool {
  following is "b" | "B" or is_one_letter(next.word) and is_one_letter(following)
}

// An "a" doesn't count, since correcting it would then change the verdict on its neighbor.
fn is_one_letter(word: Str) -> Bool { word.bytes is ['b'..='z' | 'B'..='Z'] }
