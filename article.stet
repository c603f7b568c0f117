// Chooses and corrects the English articles "a" and "an" by how the next word is spoken.

pub module

import ./prose/next_word { next_word }
import ./speech/reading
import ./speech/speech

pub type Article = reading.Article
pub type Reason = reading.Reason

// The article for a phrase, and the reasoning behind it.
pub data Choice {
  article: Article,
  word: Text,  // The word that decided it.
  reason: Reason,
  is_certain: Bool,  // False for a guess, and where careful speakers use both articles.
}

pub Choice is Shown {
  fn text(self) -> Text {
    doubt = if @is_certain { "" } else { " (uncertain)" }
    "\"{@article.name}\" before \"{@word}\": {@reason}{doubt}"
  }
}

// Chooses the article that goes before a phrase, looking past quotes and markup. Returns none if
// the phrase has no word.
pub fn choose(phrase: Str) -> Choice? {
  next = try next_word(phrase, 0)
  heard = speech.read_aloud(next.word)
  is_certain = heard.is_certain and next.is_clear
  Choice { article: heard.article, word: next.word, reason: heard.reason, is_certain }
}

// Puts the article before a phrase, as in "an hour". Returns none if the phrase has no word.
pub fn with_article(phrase: Str) -> Text? {
  choice = try choose(phrase)
  "{choice.article.name} {phrase}"
}
