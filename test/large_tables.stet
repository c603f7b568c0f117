// Builds tables from many examples, and from very long ones.

import article { Example }
import random
import ./timing { timed }

fn main() {
  var rng = random.new(1), examples = List<Example>()
  for number in 0..300_000 {
    var phrase = ""
    for _ in 0..6 { phrase.push_char(Char('a' + u8(rng.below(26)))) }
    examples.push(Example {
      article: if rng.below(2) == 0 { :a } else { :an },
      phrase: "{phrase}{number}",
    })
  }

  long_word = "e".repeat(2_000_000)
  examples.push(Example { article: :a, phrase: long_word })
  examples.push(Example { article: :an, phrase: "{long_word}x" })
  timed("two tables of 300,000 examples", () => {
    tables = [article.condense(examples), article.house_style(examples)] catch _ { return false }
    tables.all(table => examples.all(example => {
      article.choose(example.phrase, table)?.article == example.article
    }))
  })

  timed("the capitals of 300,000 examples, from saved entries", () => {
    style = article.house_style(examples) catch _ { return false }
    saved = article.PrefixTable(style.entries())
    examples.all(example => {
      article.choose(example.phrase.upper_ascii(), saved)?.article == example.article
    })
  })
}
