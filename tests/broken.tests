import article { PrefixTable, choose, correct }
import ./helpers { correct_page, corrected, doubts, expect_corrected }

test "the end of a broken word stays, and is kept as a label" {
  (text, at) = each(
    ("The Europe-\nan countries agree.", 12),
    ("the are-\na east of it", 9),
    ("> the hum-\n> an body", 13),
    ("> the hum\u{ad}\n> an body", 14),
  )

  expect corrected(text) == text
  expect doubts(text) == ["{at} label"]
}

test "a right article before a broken word stays, and is kept as uncertain" {
  text = each("an hon-\nest man", "a Eu-\nropean city", "a unan-\nimous vote")
  expect corrected(text) == text
  expect doubts(text) == ["0 pronunciation"]
}

test "a wrong article is still corrected near a hyphen that leaves no doubt" {
  expect_corrected(each("It is -\n@ egg.", "@ ex-\nample", "@ 11-\nday trip"))
  expect corrected("an well-\nknown fact") == "a well-\nknown fact"
}

const hyphens = ["-", "\u{2010}", "\u{2011}", "\u{ad}", "&shy;"]
const line_breaks = ["\n", "\r\n", "\n  ", "\r\n\t", "\n> ", "\n>", "\r\n > > "]

// The built-in rules are sure of each, though its first letters may suggest the other article.
const words = """
  honest hourly heiress European unanimous unimportant union onerous oneself usher user human area
  answer about example banana Ivan HUMAN AREA ANSWER Hourglass élan véan FBI xylophone yttrium
  """.words()
  .map(word => "{word}")

type Word = Int where 0 <= it < words.size
type Hyphen = Int where 0 <= it < hyphens.size
type LineBreak = Int where 0 <= it < line_breaks.size

// It comes after this many letters of a word.
data Break { after: Int where 1 <= it <= 9, hyphen: Hyphen, line_break: LineBreak }

fn broken(word: Str, breaks: [Break]) -> Text {
  var text = ""
  for index, letter in word.char_list() {
    if breaks.first_where(one => one.after == index) is some(found) {
      text.add(hyphens[found.hyphen] + line_breaks[found.line_break])
    }

    text.push_char(letter)
  }

  text
}

// The word and its right article stay, and the errors on each side are corrected.
fn expect_unharmed(word: Str, breaks: [Break], table: PrefixTable = PrefixTable()) {
  right = choose(word, table)?.article else panic("it's a word")
  for next in ["egg", "pear"] {
    page = "It is @ owl, {right.name} {broken(word, breaks)} {next}, or @ ant."
    _ = correct_page(page, table)
  }
}

test "a right text stays right, however its words are broken" (word: Word, breaks: List<Break>) {
  expect_unharmed(words[word], breaks)
}

test "no one break harms a word or its article" {
  word = each(words)
  for after in 1..10 {
    for hyphen in 0..hyphens.size {
      for line_break in 0..line_breaks.size {
        expect_unharmed(word, [Break { after, hyphen, line_break }])
      }
    }
  }
}

test "nor does it where a table gives the article" (breaks: List<Break>) {
  style = article.house_style(article.parse_examples("an hotel\na ouija\nan herb"))
  for word in ["hotel", "Hotels", "ouija", "herbal"] { expect_unharmed(word, breaks, style) }
}

test "nor does a break at a hyphen that a table knows" {
  style = article.house_style(article.parse_examples("a x-mas"))
  expect correct("a x-\nmas tree", style).changes == []
}

test "each hard hyphen is part of a word's spelling" {
  hyphen = each("-", "\u{2010}", "\u{2011}")
  expect choose("X{hyphen}ray tube") is some(choice)
    and choice.article is :an
    and choice.is_certain
    and choice.word == "X{hyphen}ray"

  text = "a x{hyphen}\nmas tree"
  expect corrected(text) == "an x{hyphen}\nmas tree"

  styled = correct(text, article.house_style(article.parse_examples("a x{hyphen}mas")))
  expect styled.text == text
  expect styled.kept.map(kept => (kept.at, kept.doubt)) == [(0, :pronunciation)]
}

test "a broken word takes its first part's article, surely only if the whole word does" {
  (word, after) = (each(words), each(1..3))
  first = choose(word.first_chars(after)) else panic("it's a word")
  is_certain = first.is_certain and choose(word)?.article == first.article
  phrase = broken(word, [Break { after, hyphen: 0, line_break: 0 }])
  expect choose(phrase) == article.Choice { ..first, is_certain }
}

test "anything else between the two parts breaks no word" {
  expect_corrected(each("so-\n\n@ egg", "so-\n>\n> @ egg", "so--\n@ egg", "8-\n@ egg", "so- @ egg"))
  expect_corrected(each("so-\n- @ egg", "so-\n(@ egg)", "@ e-\n\nwe", "@ e-\n8", "@ e- we"))
}

test "an accent may be written after the letter before a break" {
  expect doubts("ve\u{301}-\nan body") == ["6 label"]
}

test "the end of a broken word isn't listed as unmarked" {
  expect article.parse_template("the are-\na \{x}").unmarked == []
}
