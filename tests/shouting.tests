import article { correct }
import ./helpers { corrected }

// Each @ of this page is an "A" that should become "An", and each % one that should become "AN".
fn expect_capitals_corrected(page: Str) {
  expect corrected(page.replace("@", "A").replace("%", "A"))
    == page.replace("@", "An").replace("%", "AN")
}

test "an ordinary sentence that starts with acronyms gets An" {
  page = each("@ HTTP GET request is sent.", "@ 8 GB disk is enough.", "Note: @ XML API is here.")
  expect_capitals_corrected(page)
}

test "a house style doesn't make it shout" {
  style = article.house_style(article.parse_examples("an html"))
  rest = each("HTML 5 page is here.", "HTML 5")
  expect correct("A {rest}", style).text == "An {rest}"
}

test "a sentence in capitals gets AN" {
  page = each("% EGG IS HERE. Eat it.", "% <b>EGG</b> IS HERE.", "THIS IS % EGG, he said.")
  expect_capitals_corrected(page)
}

// What can come before a sentence.
const lead_ins = [
  "",
  "It ends. ",
  "Note: ",
  "Title\n\n",
  "so\n- ",
  "# ",
  "(1) ",
  `he said "`,
  "<p>",
]

// None of these ends a sentence, or has a word with a small letter.
const loud_parts = [
  " GET",
  " 8.5",
  " V2.X",
  ",",
  ":",
  " -",
  " (OK)",
  " É",
  "\nNOW",
  "\r\n> NOW",
  " <b>NOW</b>",
  ` <a href="x. y">NOW</a>`,
  " <!-- so. so -->",
  " &amp;",
  " \u{1b}[1mNOW",
  " [NOW](http://x.org)",
  " `?`",
  " X | Y",
]

const small_words = [" is", " IDs", " é", " **so**", " `so`", " A.M. so", " CAF&eacute;"]

// Each ends a sentence, and has small letters after it.
const endings = [
  ". Eat it.",
  "! eat it",
  `?" he said`,
  "… So",
  ".**\nSo",
  ".</b> So",
  ".) 8 eggs",
  "\n\nso",
  "\n- so",
  "\n# so",
  "</p><p>so",
  "<br>so",
  "\\\nso",
  "\n```\nso\n```",
]

type LeadIn = Int where 0 <= it < lead_ins.size
type LoudPart = Int where 0 <= it < loud_parts.size
type SmallWord = Int where 0 <= it < small_words.size
type Ending = Int where 0 <= it < endings.size

data Sentence { lead_in: LeadIn, parts: List<LoudPart>, small: SmallWord?, ending: Ending }

fn expect_capitals(sentences: [Sentence]) {
  var text = "", expected = ""
  for sentence in sentences {
    before = lead_ins[sentence.lead_in]
    var loud = sentence.parts.map(at => loud_parts[at]).join("")
    if before == "# " { loud = loud.replace("\n", " ") }  // A heading ends with its line.
    small = if sentence.small is some(at) { small_words[at] } else { "" }
    rest = " XML API{loud}{small} NOW{endings[sentence.ending]}\n\n"
    text.add("{before}A{rest}")
    expected.add("{before}{if small.is_empty() { "AN" } else { "An" }}{rest}")
  }

  expect corrected(text) == expected
}

test "a sentence is shouted only if no word of it has a small letter" (sentences: List<Sentence>) {
  expect_capitals(sentences)
}

test "no part hides a small word, and no ending lets a later one in" {
  part = each(0..loud_parts.size)
  for small in 0..small_words.size {
    expect_capitals([Sentence { lead_in: 0, parts: [part], small, ending: 0 }])
  }

  for ending in 0..endings.size {
    expect_capitals([
      Sentence { lead_in: part % lead_ins.size, parts: [part], small: none, ending },
    ])
  }
}

test "each sentence of a paragraph, and each cell of a row, has its own capitals" {
  page = each(
    "% EGG IS HERE. @ XML API is here. % OWL IS HERE.",
    "| % EGG IS | @ XML API is | % OWL IS |",
  )

  expect_capitals_corrected(page)
}

test "no table alters the choice between An and AN" {
  word = each("HTML", "FAQ", "EGG", "HOUR", "X", "8", "Egg", "egg")
  examples = article.parse_examples("an {word}")
  tables = [
    article.house_style(examples),
    article.house_style(article.parse_examples("an {word.lower_ascii()}")),
    article.condense(examples),
    article.PrefixTable([article.Entry { start: "", article: :an }]),
    article.PrefixTable([article.Entry { start: word, article: :an, is_whole_word: true }]),
  ]

  for before in ["", "THIS IS ", "This Is ", "Note: "] {
    for after in ["", ".", " 5", " 5 page", " PAGE", " PAGE here", " page"] {
      text = "{before}A {word}{after}"
      for table in tables { expect correct(text, table).text == corrected(text) }
    }
  }
}
