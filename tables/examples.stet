// The examples that a table is built from.

import ../prose/next_word { next_word }
import ../speech/reading { Article }

pub data Example { article: Article, phrase: Text }

pub type ExampleError =
  | no_article(Int)  // The number of a line that doesn't start with "a" or "an".
  | no_word(Text)    // A phrase that has no word.
  | conflict(Text)   // A word that's given both articles, so no table could return both.

pub ExampleError is Shown {
  fn text(self) -> Text {
    match self {
      :no_article(line) => "line {line} isn't \"a\" or \"an\" and then a phrase"
      :no_word(phrase) => "the example \"{phrase}\" has no word"
      :conflict(word) => "the examples give \"{word}\" both \"a\" and \"an\""
    }
  }
}

pub fn parse(text: Str) -> List<Example> fails ExampleError {
  var examples = List<Example>()
  for index, line in text.lines() {
    if line.is_blank() { continue }
    [first, phrase] = line.trim().words_n(2) else fail :no_article(index + 1)
    article = Article.from_name(first.lower_ascii()) else fail :no_article(index + 1)
    examples.push(Example { article, phrase })
  }

  examples
}

pub fn Example.word(self) -> Text? { next_word(@phrase)?.word }

// Returns the article of each example's first word.
pub fn by_word(examples: [Example]) -> Map<Text, Article> fails ExampleError {
  claim if fails { not are_consistent(examples) }
  claim if succeeds {
    every example in examples {
      example.word() is some(word) and result.get(word) == example.article
    }
  }

  claim if succeeds {
    every word, article in result {
      any example in examples { example.word() == word and example.article == article }
    }
  }

  var articles = Map<Text, Article>()
  for at, example in examples {
    invariant every word, article in articles {
      any done in examples[..at] { done.word() == word and done.article == article }
    }

    word = example.word() else fail :no_word(example.phrase)
    if articles.get(word) is some(earlier) and earlier != example.article { fail :conflict(word) }
    articles[word] = example.article
  }

  articles
}

// Each example has a word, and no word is given both articles.
pub spec fn are_consistent(examples: [Example]) -> Bool {
  every one in examples {
    one.word() is not none and every other in examples {
      if one.word() == other.word() { one.article == other.article }
    }
  }
}
