// Runs the package on large and hostile input. Work that grew with the square of the size would
// take hours here, so a generous time limit is enough to catch it.

import article
import ./timing { timed }

const size = 2_000_000

fn filled(part: Str) -> Text { part.repeat(size / part.size) }

fn check_prose() {
  wrong = "It took a <b>hour</b> to find an unicorn, and vitamin A is `a extra`.\n"
  right = "It took an <b>hour</b> to find a unicorn, and vitamin A is `a extra`.\n"
  timed(
    "20 MB of prose",
    () => article.correct(wrong.repeat(300_000)).text == right.repeat(300_000),
  )
}

fn check_hostile_text() {
  parts = [
    "a ",
    "a <",
    "a <b ",
    "a <b>",
    "a <x>",
    `a <b x="`,
    `a <b x='<b y="`,
    "a <!--",
    "a<!--",
    "<!--",
    "\\<!--",
    "\n<!--",
    "a <code><!--</code> a <code>--><!--</code> ",
    "a `<!--` ",
    "a `",
    "a ``x` ",
    "| ` ",
    "| `| ",
    "a *",
    "a *e ",
    `a "_e `,
    "a &",
    "&amp",
    "<code> tag ",
    "<kbd><kbd></kbd> a ",
    "<kbd><kbd></kbd><var><var></var>",
    `<kbd x="</kbd>"><kbd></kbd>`,
    "`<kbd x='`<kbd><kbd></kbd>`'>`",
    "e <kbd>\n```\n<kbd><kbd></kbd>\n```\n",
    `a \</code> `,
    `\</pre>\</var>`,
    "\\",
    "\\\\\\`",
    "a e-",
    "*\"",
    "8",
    "A",
    "\u{301}",
    "~~ ",
    "~~~ e\n",
    "```\n",
    "> - ",
    "- ` a\n",
    "e <!--\n```\n-->\n```\n",
    "e <code>\n```\n</code>\n```\n",
    "\n",
    "\n    a egg",
    "\n=\n\ta",
    "> ",
    "$",
    "$e a e ",
    "$e a e$ ",
    "$e\n",
    "$$\n\n",
    "\\$",
    "$$\n+ ",
    "$$ e\n+ $e\n",
    "$$\n$e\n\n",
    `\(a e `,
    `\[a e\) `,
    "\\[\n+ a e\n",
    "e \\[\n+ \\]\n",
    "e\n> A ",
    "\n<b x='",
    "a \u{1b}[1",
    "`<b --><!--` a ",
    "e`<b --><!--` a ",
    "a</b \n```\n--><!--\n```\n",
    "a e-\n",
    "e-\n",
    "a\u{ad}\n",
    "a e-\ne<!--",
    "[A EGG] ",
    "A EGG IS: ",
    "[A EGG](",
    "\n| A EGG IS | A EGG IS ",
    "A EGG IS | ",
    "a e<n ",
    "a e<n `> ",
    "a e<n\n- >",
    "a e<b x=\"e<b y='\n'\" ",
  ]

  for at, part in parts {
    text = "a {filled(part)}"
    timed("hostile text {at}", () => article.correct(text).text.size >= text.size)
  }
}

// Each part opens something that only the far end of the text could close.
fn check_distant_ends() {
  parts = ["a <!--", "a<!--", "a `<!--` ", "e\n> e <b><!--", "e <kbd><kbd></kbd>\n", " a e-\ne<!--"]
  for at, part in parts {
    close = "--> {"</kbd>".repeat(size / part.size)}"
    for end in [close, "\n```\n{close}"] {
      text = "a {filled(part)}{end}"
      timed("distant end {at}", () => article.correct(text).text.size >= text.size)
    }
  }
}

// No two runs have the same length, so nothing closes any of them.
fn check_unclosed_spans() {
  var text = ""
  for length in 1..6_000 { text.add("a egg {"`".repeat(length)} ") }
  text.add("e ".repeat(5 * size))
  timed("6,000 unclosed spans", () => article.correct(text).text == text.replace("a egg", "an egg"))
}

fn check_long_row() {
  row = filled("| ` | `a egg` | is @ egg ")
  timed("one long row", () => article.correct(row.replace("@", "a")).text == row.replace("@", "an"))
}

// After each pair of brackets, the long word is again the one before the article.
fn check_long_word() {
  word = filled("x")
  for (wrong, right) in [(" [A egg]", " [An egg]"), (" (a egg)", " (an egg)")] {
    timed("a long word, and copies of{wrong}", () => {
      article.correct(word + wrong.repeat(250_000)).text == word + right.repeat(250_000)
    }, limit: 10s)
  }

  timed("a long word, and 250,000 unmarked articles", () => {
    template = article.parse_template(word + ` (a {x})`.repeat(250_000)) catch _ { return false }
    message = article.fill(template, Map.of_pairs([("x", "owl")])) catch _ { return false }
    template.unmarked.size == 250_000 and message.text == word + " (a owl)".repeat(250_000)
  }, limit: 10s)
}

fn main() {
  check_prose()
  check_hostile_text()
  check_distant_ends()
  check_unclosed_spans()
  check_long_row()
  check_long_word()
}
