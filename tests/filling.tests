import article { FillError, Message, PrefixTable, choose, correct, fill, parse_template }

fn filled(source: Str, values: [(Text, Text)]) -> Message {
  fill(parse_template(source), Map.of_pairs(values))
}

// Where each article is, and whether it's certain.
fn places(message: Message) -> List<(Int, Bool)> {
  message.articles.map(placed => (Int(placed.at), placed.choice.is_certain))
}

test "a template is read once, and filled many times" {
  template = parse_template(`{A} {n}-day trip costs {a} ${fee} fee.`)
  short = fill(template, Map.of_pairs([("n", "11"), ("fee", "180")]))
  long = fill(template, Map.of_pairs([("n", "180"), ("fee", "18,000")]))
  expect short.text == "An 11-day trip costs a $180 fee."
  expect long.text == "A 180-day trip costs an $18,000 fee."
  expect places(short) == [(0, true), (21, true)] and places(long) == places(short)
  expect short.articles.map(placed => placed.choice.reason) == [:numeral("eleven"), :numeral("one")]
}

test "a mark looks past markup and empty values" {
  source = `{a} {size} <b>{item}</b>`
  expect filled(source, [("size", "big"), ("item", "owl")]).text == "a big <b>owl</b>"
  expect filled(source, [("size", ""), ("item", "owl")]).text == "an  <b>owl</b>"
}

test "a word that's made of several parts is heard as one" {
  expect filled(`{a} {x}{y}`, [("x", "1"), ("y", "8")]).text == "an 18"
  expect filled(`{a} {x}{y}`, [("x", "1"), ("y", "80")]).text == "a 180"
  expect filled(`{a} h{x}r`, [("x", "ou")]).text == "an hour"
}

test "markup that closes right after a mark is passed over" {
  (open, close) = each(
    ("**", "**"),
    ("__", "__"),
    ("*", "*"),
    ("_", "_"),
    ("***", "***"),
    ("~~", "~~"),
    ("`", "`"),
    ("**Take ", "**"),
    ("<i>", "</i>"),
    ("**<b>", "</b>**"),
    ("<b>**", "**</b><!-- so -->"),
    ("*\u{1b}[1m", "\u{1b}[0m*"),
    ("[", "](/wiki/Article_(grammar))"),
  )

  for (word, expected) in [("pear", "a"), ("owl", "an")] {
    message = filled("{open}\{an}{close} \{x}", [("x", word)])
    expect message.text == "{open}{expected}{close} {word}"
    expect places(message) == [(open.size, true)]
  }

  expect filled("{open}\{an}{close}", []) fails FillError.no_word(at) and at == open.size
}

test "what doesn't close right after a mark is heard" {
  after = each(" ** sign", "~8", "*pointer", "</td> owl", "] owl", "](x owl", "](x\n) owl")
  expect filled("\{a}{after}", []).articles[0].choice == choose(after)
}

test "each mark has its own capitals" {
  source = `{a} {x} {an} {x} {A} {x} {An} {x} {AN} {x}`
  expect filled(source, [("x", "owl")]).text == "an owl an owl An owl An owl AN owl"
  expect filled(source, [("x", "cat")]).text == "a cat a cat A cat A cat A cat"
  expect filled(`{AN} {x}!`, [("x", "ERROR")]).text == "AN ERROR!"
}

test "a mark is never a label, and works in code" {
  expect filled(`Added {a} {x} item.`, [("x", "on sale")]).text == "Added an on sale item."
  expect filled(`vitamin {A} {x}`, [("x", "is")]).text == "vitamin An is"
  expect filled(`<code>{a} {x}</code> is a egg {{x}} {{{x}}}`, [("x", "int")]).text
    == `<code>an int</code> is a egg {x} {int}`
}

test "values are copied as they are" {
  message = filled(`{who} sent {a} {thing}: {note}`, [
    ("who", "<script>"),
    ("thing", "email"),
    ("note", `it is a egg {a} {who}`),
    ("a", "unused"),
  ])

  expect message.text == `<script> sent an email: it is a egg {a} {who}`
  expect places(message) == [(14, true)]
}

test "an uncertain mark gets the best guess, and a table settles it" {
  template = parse_template(`Café: {a} {x}`)
  values: Map<Text, Text> = Map.of_pairs([("x", "herb")])
  guessed = fill(template, values)
  settled = fill(template, values, article.house_style(article.parse_examples("an herb")))
  expect guessed.text == "Café: a herb" and places(guessed) == [(7, false)]
  expect settled.text == "Café: an herb" and places(settled) == [(7, true)]
}

test "a broken value gets its first part's article, surely only if the whole word does" {
  (value, expected, is_certain) = each(("hon-\nest", "a", false), ("ev-\nil", "an", true))
  message = filled(`{a} {x} man`, [("x", value)])
  expect message.text == "{expected} {value} man"
  expect places(message) == [(0, is_certain)]
}

test "a mark hears the article that a later mark gets" {
  template = parse_template(`{a} {an} {x}`)
  style = article.house_style(article.parse_examples("a a"))
  expect fill(template, Map.of_pairs([("x", "cat")]), style).text == "a a cat"
  expect fill(template, Map.of_pairs([("x", "owl")]), style).text == "an an owl"
}

test "the empty template gives the empty message" {
  expect filled("", []) == Message { text: "", articles: [] }
}

test "the first slot with no value is named, ahead of any mark with no word" {
  expect filled(`{y} {x} {a}`, [("z", "owl")]) fails FillError.no_value("y")
  expect filled(`{x} {X}`, [("x", "owl")]) fails FillError.no_value("X")
}

test "the first mark with no word after it is pointed out" {
  expect filled(`Take {a} {x}`, [("x", "")]) fails FillError.no_word(5)
  expect filled(`{x}{{ {a} "<b>"`, [("x", "longer")]) fails FillError.no_word(6)
  expect filled(`{a} <!-- {a} <!-- -->`, []) fails FillError.no_word(0)
  expect filled(`{a} {x} {a} {x}`, [("x", "")]) fails FillError.no_word(8)
}

test "each failure prints as a sentence" {
  expect "{FillError.no_value("y")}" == `the slot "y" has no value`
  expect "{FillError.no_word(5)}" == "the mark at byte 5 of the template has no word after it"
}

// The choices that the marks of a message would get if each were heard in full.
fn full_choices(message: Message) -> List<article.Choice> {
  message.articles.map(placed => {
    end = placed.at + placed.choice.article.name.size
    choose(message.text[end..]) else panic("each mark has a word")
  })
}

test "any number of marks are heard in full, if they don't run into each other" {
  source = each(
    `{a} owl, `.repeat(500),
    `{a}owl;`.repeat(500),
    `{a}<b>owl</b><br>`.repeat(500),
    `{a} <b title="{a} cat, {a} cat, {a} cat">owl</b> `.repeat(500),
    "\{a} <!-- {`{a} cat `.repeat(500)} --> owl",
  )

  message = filled(source, [])
  expect message.articles.map(placed => placed.choice) == full_choices(message)
}

test "a hundred marks that run into each other are heard in full" {
  message = filled("{each(`{a} <!--`, `{a} 1<!--`, `{a}`).repeat(100)}8 -->8 owl", [])
  expect message.articles.map(placed => placed.choice) == full_choices(message)
}

test "past that, marks get a sensible guess" {
  run = each(`{a} <!--`, `{a} owl<!--`, `{a} pear {a} <!--`, `<!-- {a} <!-- -->`, `{a}-`)
  message = filled(
    "{run.repeat(300)}s --> egg. {run.repeat(300)}s --> cat. {run.repeat(300)}s --> egg.",
    [],
  )

  expect message.articles.map(placed => placed.choice.article)
    == full_choices(message).map(choice => choice.article)
  expect not message.articles[1].choice.is_certain
  expect correct(message.text).changes == []
}

test "a long word that such marks share is cut short, after it has decided" {
  word = "18{"0".repeat(300)}"
  message = filled("{`{a} <!--`.repeat(300)} --> {word}", [])
  expect message.articles.all(placed => placed.choice.article is :an)
  expect message.articles[0].choice.word == word[..100]
  expect message.articles[299].choice.word == word
}

test "marks before such a run are heard in full" {
  message = filled("\{a} <b title='\{a} x'>owl</b>, {`{a} <!--`.repeat(300)} --> cat", [])
  expect message.articles[0].choice == full_choices(message)[0]
  expect filled("\{a} owl {`{a} <!--`.repeat(300)} -->", []) fails FillError.no_word(8)
}

const texts = [
  " ",
  " ",
  "\n",
  "",
  "owl",
  "cat",
  "h",
  "our",
  "1",
  "8",
  "$",
  "é",
  "herb",
  "a ",
  "an ",
  `"`,
  "-",
  "*",
  "**",
  "_",
  "`",
  "<b>",
  "</b>",
  "<b x='",
  "'>",
  "<!--",
  "-->",
  "<code>",
  "&nbsp;",
  `{`,
  `}`,
  `{a}`,
]

type Sample = Int where 0 <= it < texts.size

table Mark | written: Str | before_consonant: Str | before_vowel: Str {
  a        | `{a}`        | "a"                   | "an"
  an       | `{an}`       | "a"                   | "an"
  big_a    | `{A}`        | "A"                   | "An"
  big_an   | `{An}`       | "A"                   | "An"
  shouted  | `{AN}`       | "A"                   | "AN"
}

// A mark has a space after it.
type Step = plain(Sample) | slot(Sample) | mark(Mark)

// Writes the template and its message side by side, from the end, by the words of the rules.
fn expect_filled_as_written(steps: [Step], table: PrefixTable) {
  var source = "", text = "", values = Map<Text, Text>()
  var marks = List<(Int, article.Choice)>(), wordless: Int? = none
  for step in reverse steps {
    match step {
      :plain(at) => {
        source = texts[at].replace(`{`, `{{`).replace(`}`, `}}`) + source
        text = texts[at] + text
      }
      :slot(at) => {
        values["v{at}"] = texts[at]
        source = "\{v{at}}{source}"
        text = texts[at] + text
      }
      :mark(mark) => {
        source = "{mark.written} {source}"
        choice = choose(" {text}", table)
        is_an = choice?.article == :an
        text = "{if is_an { mark.before_vowel } else { mark.before_consonant }} {text}"
        if choice is some(made) { marks.push((text.size, made)) } else { wordless = source.size }
      }
    }
  }

  template = parse_template(source)
  if wordless is some(size) {
    expect fill(template, values, table) fails :no_word(at) and at == source.size - size
    return
  }

  message = fill(template, values, table)
  expect message.text == text
  expect message.articles.map(placed => (text.size - placed.at, placed.choice)) == marks.reversed()
  for change in correct(text, table).changes {
    expect not message.articles.any(placed => placed.at == change.at)
  }
}

test "drawn templates are filled as written, and correction changes no mark" (steps: List<Step>) {
  expect_filled_as_written(steps, PrefixTable())
  expect_filled_as_written(steps, article.house_style(article.parse_examples("an h\na o\na 8")))
}

// Here a mark may have anything right after it.
test "correction changes no mark, whatever is around it" (drawn: List<(Sample, Sample, Sample)>) {
  var source = "", values = Map<Text, Text>()
  for index, (around, closing, after) in drawn {
    values["around{index}"] = texts[around]
    values["closing{index}"] = texts[closing]
    values["after{index}"] = texts[after]
    source.add(`{around#}{a}{around#}{closing#} {after#}`.replace("#", "{index}"))
  }

  message = fill(parse_template("{source} '> --> owl"), values)
  for change in correct(message.text).changes {
    expect not message.articles.any(placed => placed.at == change.at)
  }
}
