// What a house style promises of each choice, and why that holds.

import ../choice { Choice, choose }
import ../prose/next_word { next_word }
import ../speech/reading { Article, Reason }
import ./coverage { covers, covers_in_capitals }
import ./examples { Example }
import ./prefix_table { Entry, PrefixTable, is_by_rule, read_with }

// `styled` is a phrase's choice by the style, and `plain` is its choice with no table. Only markup
// or a break can leave a covered word in doubt.
pub spec fn follows_style(
  styled: Choice?,
  plain: Choice?,
  phrase: Str,
  examples: [Example],
) -> Bool {
  next = next_word(phrase) else return styled == plain
  choice = styled else return false
  if is_covered(choice.word, examples) {
    is_styled(choice.word, choice.article, choice.reason, examples)
      and (if choice.is_certain {
        next.is_clear
      } else {
        not next.is_clear or next.whole is not none
      })
  } else if next.whole is some(whole)
      and (is_covered(whole.joined, examples) or is_covered(whole.hyphenated, examples)) {
    plain is some(other) and choice == Choice { ..other, is_certain: choice.is_certain }
  } else {
    styled == plain
  }
}

spec fn is_covered(word: Str, examples: [Example]) -> Bool {
  opaque

  any example in examples { example.word() is some(given) and covers(given, word) }
}

// The article is that of an example that covers the word. For capitals, the reason names the table.
spec fn is_styled(word: Str, article: Article, reason: Reason, examples: [Example]) -> Bool {
  opaque

  (any example in examples {
    example.word() is some(given) and covers(given, word) and example.article == article
  })
    and every example in examples {
      if example.word() is some(given) and covers_in_capitals(given, word) {
        reason is :table_prefix(_) | :table_word
      }
    }
}

pub proof fn style_is_followed(
  style: PrefixTable,
  entries: [Entry],
  articles: Map<Text, Article>,
  examples: [Example],
  phrase: Str,
) {
  require coverage.are_for(entries, articles) and style.is_fitted(entries, articles)
  require every example in examples {
    example.word() is some(given) and articles.get(given) == example.article
  }

  require every given, article in articles {
    any example in examples { example.word() == given and example.article == article }
  }

  require every given, article in articles {
    if read_with(style, given) returns reading { reading.is_surely(article) }
  }

  claim if choose(phrase, style) returns styled and choose(phrase, PrefixTable()) returns plain {
    follows_style(styled, plain, phrase, examples)
  }

  if next_word(phrase) returns some(next) and read_with(style, next.word) returns reading {
    spec word = next.word
    coverage.same_reach(entries, articles, word)
    prefix_table.fitted_reading(style, entries, articles, word)
    prove is_covered(word, examples) == any given, _ in articles { covers(given, word) }
    if is_covered(word, examples) {
      prove reading.is_certain
      prove any given, article in articles { covers(given, word) and article == reading.article }
      prove is_styled(word, reading.article, reading.reason, examples)
    } else if PrefixTable() returns empty {
      uncovered_reading(style, empty, entries, articles, examples, word)
      if next.whole is some(whole) {
        uncovered_reading(style, empty, entries, articles, examples, whole.joined)
        uncovered_reading(style, empty, entries, articles, examples, whole.hyphenated)
      }
    }
  }
}

proof fn uncovered_reading(
  style: PrefixTable,
  empty: PrefixTable,
  entries: [Entry],
  articles: Map<Text, Article>,
  examples: [Example],
  word: Str,
) {
  require coverage.are_for(entries, articles) and style.is_fitted(entries, articles)
  require empty.is_empty()
  require every given, _ in articles {
    any example in examples { example.word() == given }
  }

  claim if read_with(style, word) returns styled and read_with(empty, word) returns plain {
    is_covered(word, examples) or styled == plain
  }

  if not is_covered(word, examples) and read_with(style, word) returns reading {
    prefix_table.fitted_reading(style, entries, articles, word)
    prove is_by_rule(word, reading)
    prefix_table.empty_reading(empty, word)
  }
}
