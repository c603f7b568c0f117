import article {
  Article, Entry, Example, PrefixTable, choose, condense, correct, fill, house_style,
  parse_examples, parse_template,
}
import json
import ./helpers { listing }

fn style_of(list: Str) -> PrefixTable { house_style(parse_examples(list.replace(", ", "\n"))) }

fn reloaded(table: PrefixTable) -> PrefixTable {
  PrefixTable(json.decode<List<Entry>>(json.encode(table.entries())))
}

// Gives "an" for a certain choice that names the table, and "an by rule" for the same choice as
// with no table. An uncertain one has a question mark, as in "an? by rule".
fn answer(phrase: Str, table: PrefixTable) -> Text {
  choice = choose(phrase, table) else panic("no word")
  given = "{choice.article.name}{if choice.is_certain { "" } else { "?" }}"
  if choice.reason is :table_prefix(_) | :table_word { return given }
  if choice == choose(phrase) { "{given} by rule" } else { "{choice}" }
}

test "a house style reaches its own words and their endings, and no others" {
  table = style_of("an herbal, an herb, a herbivore, a SQL, an historic")
  expect listing(table)
    == "an HERB-, a HERBIVORE-, an HISTORIC-, an Herb-, a Herbivore-, an Historic-, a SQL-, "
      + "an herb-, a herbivore-, an historic-"
  expect choose(each("herbs", "historical", "SMS", "hour"), table)?.article == :an
  expect choose(each("house", "history", "herbivores", "SQL-based"), table)?.article == :a
}

test "in a house style, a numeral or a short word reaches only its compounds" {
  table = style_of("a 1800, a MS")
  expect choose(each("1800", "1800-page", "MS", "MS-DOS"), table)?.article == :a
  expect choose(each("18000", "MSc"), table)?.article == :an
}

test "an example settles a word that the built-in rules are unsure of" {
  expect choose("1800", style_of("an 1800"))?.is_certain == true
}

expect json.encode(style_of("an herb").entries())
  == `[{"start":"HERB","article":"an","is_whole_word":false},`
    + `{"start":"Herb","article":"an","is_whole_word":false},`
    + `{"start":"herb","article":"an","is_whole_word":false}]`

test "a small word covers itself with a capital first" {
  style = style_of("an herb")
  expect answer(each("Herb", "Herbal tea"), style) == "an"
  expect answer("House", style) == "a by rule"
  expect choose("Herbal", style)?.reason == :table_prefix("Herb")
}

test "a word of four or more letters covers itself in all capitals" {
  style = style_of("an herb")
  expect answer(each("HERB", "**HERBS**"), style) == "an"
  expect choose("HERBS", style)?.reason == :table_prefix("HERB")

  word = each("HOUSE", "HER", "hERB", "HErb")
  expect choose(word, style) == choose(word)
}

test "a shorter word says nothing of its capitals" {
  style = style_of("a sql")
  expect answer("Sql", style) == "a"
  expect answer("SQL", style) == "an? by rule"
}

test "only letters count toward the four" {
  style = style_of("an utf8, a e-ar, a e\u{301}te\u{301}, a été, a x-ray")
  expect answer("X-RAY", style) == "a"

  word = each("UTF8", "E-AR", "E\u{301}TE\u{301}", "ÉTÉ")
  expect choose(word, style) == choose(word)
}

test "a word has its own capitals though a shorter example covers it" {
  style = style_of("a sql, a sqlite")
  expect answer("SQLITE", style) == "a"
  expect answer("SQL", style) == "an? by rule"
}

test "a title is corrected and filled by the style, or by its saved entries" {
  style = if each(false, true) { reloaded(style_of("an herb")) } else { style_of("an herb") }
  expect correct("A Herb Garden", style).text == "An Herb Garden"
  expect correct("A HERB GARDEN", style).text == "AN HERB GARDEN"

  message = fill(parse_template(`{A} {x} Garden`), Map.of_pairs([("x", "Herb")]), style)
  expect message.text == "An Herb Garden"
  expect message.articles.map(placed => placed.choice.is_certain) == [true]
}

test "a title that follows the style is left alone" {
  style = style_of("a urllib")
  right = correct("Write a Urllib Client", style)
  expect right.text == "Write a Urllib Client" and right.kept.is_empty()
  expect correct("Write an Urllib Client", style).text == "Write a Urllib Client"
}

test "a short word's form reaches only itself and its compounds" {
  style = style_of("an ls")
  expect answer(each("Ls", "Ls-style"), style) == "an"
  expect choose("Lsof", style) == choose("Lsof")
}

test "a short form names the table even where the rules agree" {
  style = style_of(each("an ox, an x", "an ox, an x, an Ox"))
  expect answer(each("Ox", "X", "X-ray"), style) == "an"
  expect answer(each("ox", "Oxen", "OX"), style) == "an by rule"
}

test "letters outside ASCII have capitals too" {
  expect answer(each("Über", "ÜBER"), style_of("a über")) == "a"
  expect answer(each("U\u{308}ber", "U\u{308}BER"), style_of("a u\u{308}ber")) == "a"
  expect answer(each("Ώρα", "ǅep", "STRASSE"), style_of("an ώρα, an ǆep, an straße")) == "an"
}

test "where two words have the same capitals, the first one listed wins" {
  expect answer("MASSE", style_of("an maße, a masse")) == "an"
  expect answer("MASSE", style_of("a masse, an maße")) == "a"
}

test "a word that has a capital, or starts with no small letter, covers no other form" {
  style = style_of("an Umayyad, a iPhone, a eǅa, a 8ball, a .exe")
  expect answer("umayyad", style) == "a by rule"
  expect choose("UMAYYAD", style)?.article == :a

  word = each("UMAYYAD", "IPhone", "IPHONE", "Eǅa", "8Ball", "8BALL", ".Exe", ".EXE")
  expect choose(word, style) == choose(word)
}

test "an example with a capital wins over the same form of a small one" {
  style = style_of(each("an herb, a Herb, an ls, a Ls", "a Herb, an herb, a Ls, an ls"))
  expect answer(each("Herb", "Herbal", "Ls", "Ls-style"), style) == "a"
  expect answer(each("herb", "herbal", "HERB", "ls-style"), style) == "an"
  expect answer("HERBS", style_of("an herb, a HERB")) == "a"
}

test "the longest example wins, whatever its case" {
  style = style_of("an herb, a Herbert, a Uma, an umami")
  expect answer(each("Herberts", "Umayyad"), style) == "a"
  expect answer(each("Herbs", "Umami"), style) == "an"
  expect answer("SQLITE", style_of("a SQL, an sqlite")) == "an"
}

test "condensed tables and saved prefixes cover no other form" {
  saved = json.decode<List<Entry>>(`[{"start":"herb","article":"an","is_whole_word":false}]`)
  for table in [condense(parse_examples("an herb")), PrefixTable(saved)] {
    expect answer("Herb", table) == "a? by rule"
    expect choose("HERB", table) == choose("HERB")
  }
}

const word_count = 24

// These start one another and differ in case, in length and in what the built-in rules say.
const words: [Text; word_count] = [
  "h", "H", "he", "He", "HE", "her", "Her", "HER", "herb", "Herb", "HERB", "hERB", "herbs", "Herbs",
  "h-e", "he-r", "he-rb", "He-r", "her8", "é", "ét", "été", "étés", "8",
]

fn shouted(word: Str) -> Text { word.upper_ascii().replace("é", "É") }

fn titled(word: Str) -> Text {
  shouted(word.first_chars(1)) + word.trim_prefix(word.first_chars(1))
}

// A plain model, from the rules in NOTES.md. It gives the size of the example's form that covers a
// word, if one does.
fn reach(example: Str, word: Str) -> Int? {
  var forms: List<Text> = [example]
  if example != "8" and example == example.lower_ascii() {
    forms.push(titled(example))
    if example.replace("-", "").replace("8", "").char_count() >= 4 { forms.push(shouted(example)) }
  }

  ending = if example.char_count() <= 2 { "-" } else { "" }
  forms.first_where(form => word == form or word.starts_with(form + ending))?.size
}

test "a style and its saved entries answer as a plain model does" (
  articles: [Article?; word_count],
) {
  var examples = List<Example>()
  for at, drawn in articles {
    if drawn is some(given) { examples.push(Example { article: given, phrase: words[at] }) }
  }

  style = house_style(examples)
  saved = reloaded(style)
  for start in words.flat_map(word => [word, titled(word), shouted(word)]) {
    for word in [start, "{start}s", "{start}-x"] {
      expect choose(word, saved) == choose(word, style)

      // The longest example wins, and then one that's written as the word is.
      winner = examples
        .filter(example => reach(example.phrase, word) is not none)
        .max_by(example => (reach(example.phrase, word) else 0, word.starts_with(example.phrase)))

      if winner is some(example) {
        expect choose(word, style) is some(choice)
          and choice.article == example.article
          and choice.is_certain

        if not word.starts_with(example.phrase) {
          expect answer(word, style) == example.article.name
        }
      } else {
        expect choose(word, style) == choose(word)
      }
    }
  }
}
