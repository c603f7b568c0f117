// Chooses and corrects the English articles "a" and "an" by how the next word is spoken.

pub module

import ./prose/next_word { next_word }
import ./speech/reading
import ./tables/examples as example_list
import ./tables/prefix_table
import ./tables/propose

pub type Article = reading.Article
pub type Reason = reading.Reason
pub type Example = example_list.Example
pub type ExampleError = example_list.ExampleError
pub type PrefixTable = prefix_table.PrefixTable
pub type Entry = prefix_table.Entry

// The article for a phrase, and the reasoning behind it.
pub data Choice {
  article: Article,
  word: Text,  // The word that decided it.
  reason: Reason,
  is_certain: Bool,  // False for a guess, and where careful speakers use both articles.
}

pub Choice is Shown {
  fn text(self) -> Text {
    doubt = if @is_certain { "" } else { " (uncertain)" }
    "\"{@article.name}\" before \"{@word}\": {@reason}{doubt}"
  }
}

// Chooses the article that goes before a phrase, looking past quotes and markup. Returns none if
// the phrase has no word. A table overrules the built-in rules for the words that it covers.
pub fn choose(phrase: Str, table: PrefixTable = PrefixTable()) -> Choice? {
  next = try next_word(phrase, 0)
  heard = prefix_table.read_with(table, next.word)
  is_certain = heard.is_certain and next.is_clear
  Choice { article: heard.article, word: next.word, reason: heard.reason, is_certain }
}

// Puts the article before a phrase, as in "an hour". Returns none if the phrase has no word.
pub fn with_article(phrase: Str, table: PrefixTable = PrefixTable()) -> Text? {
  choice = try choose(phrase, table)
  "{choice.article.name} {phrase}"
}

// Reads one example from each line, such as "an hour". Blank lines are skipped.
pub fn parse_examples(text: Str) -> List<Example> fails ExampleError { example_list.parse(text) }

// Condenses examples into a table with as few entries as possible. Its prefixes are short and cover
// many other words, so the examples should be a broad sample.
pub fn condense(examples: [Example]) -> PrefixTable fails ExampleError {
  claim if fails { not example_list.are_consistent(examples) }
  claim if succeeds {
    every example in examples {
      if choose(example.phrase, result) returns choice { choice?.article == example.article }
    }
  }

  articles = example_list.by_word(examples)
  prefix_table.fit(propose.fewest(articles), articles)
}

// Makes a table for a few words that you say your own way. "an herb" covers "herbs" and "herbal"
// too, but leaves "house" to the built-in rules.
pub fn house_style(examples: [Example]) -> PrefixTable fails ExampleError {
  claim if fails { not example_list.are_consistent(examples) }
  claim if succeeds {
    every example in examples {
      if choose(example.phrase, result) returns choice { choice?.article == example.article }
    }
  }

  articles = example_list.by_word(examples)
  prefix_table.fit(propose.stems(articles), articles)
}
