import article
import ./helpers { expect_corrected, explain }

table Wrapper    | before: Str                  | after: Str {
  quotes         | `"`                          | `"`
  single_quotes  | "'"                          | "'"
  curly_quotes   | "“"                          | "”"
  guillemets     | "«"                          | "»"
  escaped_quotes | "&quot;"                     | "&quot;"
  parentheses    | "("                          | ")"
  italics        | "_"                          | "_"
  bold           | "**"                         | "**"
  struck         | "~~"                         | "~~"
  code           | "`"                          | "`"
  link           | "["                          | "](http://example.com/x)"
  tag            | "<EM>"                       | "</EM>"
  anchor         | `<a href="x" title='a > b'>` | "</a>"
  comment        | "<!-- egg -->"               | ""
  color          | "\u{1b}[1;31m"               | "\u{1b}[0m"
}

// Backticks around a tag and a span have to outnumber the span's, or they'd hold just the tag.
fn Wrapper.around(self, inside: Str) -> Text {
  var phrase = "{@before}{inside}{@after}"
  while starts_with_span_of_tag(phrase) { phrase = "`{phrase}`" }
  phrase
}

fn starts_with_span_of_tag(phrase: Str) -> Bool {
  run = phrase[..phrase.bytes.skip(0, "`")]
  not run.is_empty()
    and [Wrapper.tag, Wrapper.anchor].any(tag => phrase.starts_with("{run}{tag.before}{run}"))
}

test "quotes and markup around a word don't change its article" (wrappers: List<Wrapper>) {
  for word in "hour unicorn FAQ NASA 18,000 180 $8 -8 élan X-ray apple pear".words() {
    var phrase: Text = word
    for wrapper in wrappers { phrase = wrapper.around(phrase) }
    expect article.choose(phrase) == article.choose(word)
  }
}

fn word_of(phrase: Str) -> Text? { article.choose(phrase)?.word }

test "markup inside a word is dropped" {
  expect word_of(each("<b>h</b>our", "**h**our", "h\u{ad}our", "&#104;our", "&nbsp;hour."))
    == "hour"
  expect word_of("&eacute;clair") == "éclair"
  expect word_of("<b>1</b>8,000, or so") == "18,000"
  expect word_of("1<sup>8</sup>") == "1"
}

test "a mark that wraps no word is a symbol" {
  expect word_of(each("* sign", `"*" sign`, "`*`", "(*)")) == "*"
  expect word_of("&amp; sign") == "&"
  expect word_of("< sign") == "<"
  expect word_of("*.txt file") == "*.txt"
}

test "a tag that's talked about is read by its name" {
  expect word_of("<div> element") == "div"
  expect word_of("<input> field") == "input"
  expect word_of("<b> element</b>") == "element"
  expect word_of("<term>apple</term>") == "apple"
}

test "a tag in backticks gets its own article, and not the next word's" {
  template = article.parse_template("Missing \{a} `<\{x}>` element.")
  for (name, expected) in [("div", "a"), ("img", "an"), ("h1", "an")] {
    message = article.fill(template, Map.of_pairs([("x", name)]))
    expect message.text == "Missing {expected} `<{name}>` element."
    expect not message.articles[0].choice.is_certain
  }

  expect explain("`<div>`") == `"a" before "div": it starts with a consonant sound (uncertain)`
  expect explain("`<b>hour</b>`") == `"an" before "hour": its h is silent`
  expect_corrected("Add a `<div>` around it.")
}

test "the choice is uncertain if something else may be spoken first" {
  phrase = each(`<img src="x"> apple`, "![apple](x)", `"" apple`, "[h]ouse", "(s)he", "\{name}")
  expect article.choose(phrase)?.is_certain == false
}

expect explain(each(`""`, "<b></b>", "<!-- hour -->", "( ")) == "no word"
expect article.with_article("<em>honest</em> try") == "an <em>honest</em> try"

test "any text has a word that isn't empty, or has none" (text: Text) { expect word_of(text) != "" }

expect word_of("_\u{1b}[1mhour\u{1b}[0m_") == "hour"
expect word_of("<!-- hour") == "<!--"

const tag_names = ["div", "h1", "b", "em", "a", "br", "code", "li", "img", "my-tag"]
const tag_forms = ["<N>", "</N>", "<N/>", `<N id="x y">`]
const backticks = [("`", "`"), ("``", "``"), ("`` ", " ``"), ("**`", "`**"), ("[`", "`](x)")]

test "a tag that's alone in its backticks goes by its name, whatever follows" {
  name = each(tag_names)
  by_name = article.choose(name) else panic("it's a word")
  for form in tag_forms {
    for (open, close) in backticks {
      for after in ["", " element", " pear", " egg</{name}>", ", or `<p>`"] {
        phrase = "{open}{form.replace("N", name)}{close}{after}"
        expect article.choose(phrase) == article.Choice { ..by_name, is_certain: false }
        expect_corrected("Add {by_name.article.name} {phrase}")
      }
    }
  }
}

test "a tag that isn't alone in backticks is still looked past" {
  phrase = each("`<b>hour`", "`<b> hour`", "<b>`hour`</b>", "`` <b>`hour`</b> ``", "`<b><i>hour`")
  expect word_of(phrase) == "hour"
}

expect word_of("`<em>`hour`</em>`") == "em"

test "such a tag makes no label of an article two words before it" {
  expect_corrected("Add @ empty `<b>` element, or @ `old`<b>`x`</b> one.")
}
