import article {
  Article, Entry, Example, ExampleError, PrefixTable, choose, condense, house_style, parse_examples,
}
import json
import ./helpers { listing }

fn examples_of(list: Str) -> List<Example> { parse_examples(list.replace(", ", "\n")) }

test "examples are condensed into short prefixes" {
  table = condense(examples_of("""
    a house, a horse, a hat, an hour, an hourglass, an apple, an ant, an axe
    a unicorn, a unit, an uncle, an umbrella, an urn
    """))

  expect listing(table) == "an a-, a h-, an hour-, an u-, a uni-"
  expect "{choose("hourly", table) else panic("no word")}"
    == `"an" before "hourly": the table has the prefix "hour"`
}

test "an example that starts another one gets its own article" {
  table = condense(examples_of("a uni, an uninvited, an unimportant, an SQL, a SQLite"))
  expect listing(table) == "a S-, an SQL, an u-, a uni"
}

test "a word that no entry covers goes by the built-in rules" {
  expect choose("hour", condense(examples_of("a pear")))?.reason == :silent_h
  expect listing(condense([])) == ""
}

test "an example of a numeral doesn't change other numerals" {
  table = condense(examples_of("an 18, an 11, a 1800, a $5"))
  expect listing(table) == "a 1800"
  expect choose(each("180", "1,800"), table)?.article == :a
  expect choose("18000", table)?.article == :an
}

test "examples that no table could satisfy are refused" {
  expect condense(examples_of("an herb, a pear, a <b>herb</b> garden")) fails :conflict("herb")
  expect condense([Example { article: :a, phrase: "<b>" }]) fails :no_word("<b>")
  expect parse_examples("a pear\n\nthe apple") fails :no_article(3)
  expect parse_examples("an ") fails :no_article(1)
}

fn style_of(list: Str) -> PrefixTable { house_style(parse_examples(list)) }

test "each refusal prints as a sentence" {
  (list, expected) = each(
    ("a pear\nthe apple", `line 2 isn't "a" or "an" and then a phrase`),
    ("a <b>", `the example "<b>" has no word`),
    ("a herb\nan herb", `the examples give "herb" both "a" and "an"`),
  )

  expect style_of(list) fails ExampleError(error) and "{error}" == expected
}

expect parse_examples("  An\thour ago \r\n") == [Example { article: :an, phrase: "hour ago" }]

test "every example gets its own article back" (drawn: List<Example>) {
  var examples = List<Example>(), seen = Set<Text>()
  for example in drawn {
    word = choose(example.phrase)?.word else continue
    if not seen.has(word) { examples.push(example) }
    seen.add(word)
  }

  for table in [condense(examples), house_style(examples)] {
    reloaded = PrefixTable(json.decode<List<Entry>>(json.encode(table.entries())))
    for example in examples {
      expect choose(example.phrase, table)?.article == example.article
      expect choose(example.phrase, reloaded) == choose(example.phrase, table)
    }
  }
}

// A plain model, which tries all three choices at every prefix of b's and é's.
fn fewest_entries(examples: [Example], prefix: Str, inherited: Article?) -> Int {
  if not examples.any(example => example.phrase.starts_with(prefix)) { return 0 }
  choices: List<Article?> = [inherited, :a, :an]
  costs = choices.map(choice => {
    below = ["b", "é"].sum(letter => fewest_entries(examples, prefix + letter, choice))
    own_word = examples.count(example => example.phrase == prefix and choice != example.article)
    below + own_word + if choice == inherited { 0 } else { 1 }
  })

  costs.min() else panic("there are three choices")
}

const word_count = 14

const words: [Text; word_count] = [
  "b", "é", "bb", "bé", "éb", "éé", "bbb", "bbé", "béb", "béé", "ébb", "ébé", "ééb", "ééé",
]

test "no smaller table has an entry for every example" (articles: [Article?; word_count]) {
  var examples = List<Example>()
  for at, drawn in articles {
    if drawn is some(given) { examples.push(Example { article: given, phrase: words[at] }) }
  }

  fewest = ["b", "é"].sum(letter => fewest_entries(examples, letter, none))
  expect condense(examples).entries().size == fewest
}

test "a table can be written by hand" {
  table = PrefixTable([Entry { start: "histori", article: :an }])
  expect article.with_article("historic day", table) == "an historic day"
  expect article.with_article("history", table) == "a history"
}

test "of two entries that cover the same words, the later one wins" {
  (is_whole_word, reason) =
    each((false, `the table has the prefix "hotel"`), (true, "the table has this word"))

  (first, second) = each((Article.a, Article.an), (Article.an, Article.a))
  later = Entry { start: "hotel", article: second, is_whole_word }
  table = PrefixTable([Entry { ..later, article: first }, later])
  expect table.entries() == [later]
  expect choose("hotel", table) is some(choice)
    and choice.article == second
    and choice.is_certain
    and "{choice.reason}" == reason
}
