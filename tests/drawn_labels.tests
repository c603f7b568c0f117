// Draws sentences whose labels and wrong articles are known, so each has one right answer however
// it's wrapped.

import article { Doubt, correct }
import ./helpers { Separator, separators }

// `written` doesn't suit `after`, so only being a label protects it. NOUN stands for a made-up
// word, which no list has.
table Phrase      | before: Str     | written: Str | after: Str       | corrected: Str? {
  named           | "NOUN"          | "A"          | "every day"      | none
  title           | "NOUN"          | "A"          | "Overdose"       | none
  shouted         | "NOUN"          | "A"          | "OVERDOSE NOW"   | none
  numbered        | "NOUN"          | "A"          | "8 times"        | none
  after_bold      | "**NOUN**"      | "A"          | "early"          | none
  after_tag       | "<em>NOUN</em>" | "A"          | "early"          | none
  after_code      | "`NOUN`"        | "A"          | "early"          | none
  after_comma     | "NOUN,"         | "A"          | "even won"       | none
  after_semicolon | "NOUN;"         | "A"          | "even won"       | none
  after_verb      | "Make"          | "A"          | "early"          | none
  after_colon     | "Grade:"        | "A"          | "overall"        | none
  figure          | "Fig."          | "A"          | "earlier"        | none
  name            | "NOUN"          | "An"         | "spoke"          | none
  shouted_name    | "NOUN"          | "AN"         | "SPOKE UP"       | none
  joined          | "NOUN"          | "a"          | "and c"          | none
  subject         | "NOUN"          | "a"          | "is"             | none
  operand         | "NOUN"          | "a"          | "= 5"            | none
  paired          | "NOUN"          | "a"          | "outran b"       | none
  spelled         | "NOUN"          | "a"          | "e i"            | none
  mentioned       | "NOUN"          | "an"         | "before it"      | none
  listed          | "influenza"     | "a"          | "outbreak"       | none
  option          | "option"        | "a"          | "offers more"    | none
  clause          | "because"       | "a"          | "exists"         | none
  assigned        | "let"           | "a"          | "equal 5"        | none
  opening_is      | "NOUN."         | "A"          | "is"             | none
  opening_verb    | "NOUN."         | "A"          | "owes money"     | none
  opening_past    | "NOUN."         | "A"          | "opened the box" | none
  opening_pair    | "NOUN."         | "A"          | "outran B"       | none
  needs_an        | "NOUN"          | "a"          | "hour"           | "an"
  needs_a         | "NOUN"          | "an"         | "unicorn"        | "a"
  after_noun      | "plan"          | "a"          | "outing"         | "an"
  opening         | "NOUN."         | "A"          | "error"          | "An"
  in_title        | "Make"          | "A"          | "Omelet"         | "An"
}

type Letter = u8 where 'a' <= it <= 'z'
type Casing = lower | title | upper

data Use {
  phrase: Phrase,
  letters: List<Letter>,
  casing: Casing,
  is_bold: Bool,
  separators: [Separator; 3],
}

fn Use.noun(self) -> Text {
  rest = @letters.map(letter => "{Char(letter)}").join("") + "q"
  match @casing {
    :lower => "z{rest}"
    :title => "Z{rest}"
    :upper => "Z{rest.upper_ascii()}"
  }
}

fn expect_verdicts(sentence: [Use]) {
  var text = "So", expected = "So", labels = List<Size>()
  for use in sentence {
    [first, second, third] = use.separators
    bold = if use.is_bold { "**" } else { "" }
    before = use.phrase.before.replace("NOUN", use.noun())
    start = "{separators[first]}{before}{separators[second]}{bold}"
    end = "{bold}{separators[third]}{use.phrase.after}"
    if use.phrase.corrected is none { labels.push(text.size + start.size) }
    text.add("{start}{use.phrase.written}{end}")
    expected.add("{start}{use.phrase.corrected else use.phrase.written}{end}")
  }

  correction = correct(text)
  expect correction.text == expected
  expect correction.kept.map(kept => (kept.at, kept.doubt)) == labels.map(at => (at, Doubt.label))
}

test "a sentence keeps its labels and loses its wrong articles" (sentence: List<Use>) {
  expect_verdicts(sentence)
}

test "each phrase gets its verdict, with any wrap on either side" {
  phrase = each(Phrase.all)
  for casing in Casing.all {
    for second in 0..separators.size {
      for third in 0..separators.size {
        expect_verdicts([
          Use { phrase, letters: [], casing, is_bold: false, separators: [0, second, third] },
        ])
      }
    }
  }
}

// Ways to mark a word up, or to follow it with a note. None of them ends a sentence.
const dressings = [
  `"@"`,
  "'@'",
  "@'",
  "“@”",
  "«@»",
  "&quot;@&quot;",
  `"**@**"`,
  `**"@"**`,
  `'"@"'`,
  "<q>@</q>",
  "[@](x)",
  "[@](http://example.com/a_(b)-)",
  `[@](x "The end.")`,
  "[@][x]",
  "[@][]",
  "[**@**](#)",
  `["@"](x)`,
  "@[1]",
  "@[^note]",
  "@ [1] [2]",
  "@(s)",
  "@ (see p. 8)",
  "@ (or [so](x))",
]

test "marks on the word before a letter don't change its verdict" {
  dressing = each(dressings)
  sentences = [
    ("Company", "A immediately"),
    ("drug,", "A even"),
    ("vitamin", "a every day"),
    ("option", "a offers more"),
    ("Ji", "An spoke"),
    ("Make", "A Omelet"),
    ("saw", "a owl"),
  ]

  for start in ["", "So ", "- ", "So (", "It ends. "] {
    for (word, rest) in sentences {
      plain = correct("{start}{word} {rest}").text
      dressed = dressing.replace("@", word)
      expect correct("{start}{dressed} {rest}").text == plain.replace(word, dressed)
    }
  }
}

test "a sentence can still start after a marker in brackets, or at an opening quote" {
  before = each(
    "(1) ",
    "b) ",
    "- [x] ",
    "[ERROR] [main] ",
    "Steps: (2) ",
    "It ends. (See above.) ",
    `It ends." `,
    "So :(\n1) ",
    "So (x)\n12) ",
    `He said "`,
    "He said '",
    "See [",
    `Call warn("`,
  )

  expect correct("{before}A error occurred.").text == "{before}An error occurred."
}
