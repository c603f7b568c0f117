// Chooses the article for a word that's been found in a phrase or a text.

import ./prose/next_word { NextWord, next_word }
import ./speech/reading { Article, Reason }
import ./tables/prefix_table { PrefixTable, read_with }

// The article for a phrase, and the reasoning behind it.
pub data Choice {
  article: Article,
  word: Text,  // The word that decided it.
  reason: Reason,
  is_certain: Bool,  // False for a guess, and where careful speakers use both articles.
}

pub Choice is Shown {
  fn text(self) -> Text {
    doubt = if @is_certain { "" } else { " (uncertain)" }
    "\"{@article.name}\" before \"{@word}\": {@reason}{doubt}"
  }
}

pub fn choose(phrase: Str, table: PrefixTable) -> Choice? {
  choice_for(try next_word(phrase), table)
}

pub fn choice_for(next: NextWord, table: PrefixTable) -> Choice {
  heard = read_with(table, next.word)
  is_certain = heard.is_certain and next.is_clear and suits_whole_word(heard.article, next, table)
  Choice { article: heard.article, word: next.word, reason: heard.reason, is_certain }
}

// The "hon" of "hon-" above "est" takes "a", but "honest" doesn't.
fn suits_whole_word(article: Article, next: NextWord, table: PrefixTable) -> Bool {
  whole = next.whole else return true
  read_with(table, whole.joined).is_surely(article)
    and read_with(table, whole.hyphenated).is_surely(article)
}
