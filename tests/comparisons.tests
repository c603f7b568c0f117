import article { choose, correct }
import ./helpers { expect_corrected }

test "a comparison gets no code span changed" {
  expect_corrected(
    each(
      "Keep t<T and run `sort > a out.txt` now.",
      "While i<n, follow `p->next` and run `grep a input.txt`.",
    )
  )
}

test "a comparison hides no later paragraph" {
  expect_corrected(
    each(
      "If $i<n$, it is @ error.\n\nHere is @ example.\n\nIf $i>n$, stop.",
      "    while (i<n) i++;\n\nHere is @ example.\n\n> Note",
    )
  )
}

test "a tag may hold a backtick or a blank line in a value, or anywhere if it starts its line" {
  expect_corrected(
    each(
      "See <img alt=\"a `x`\n\na input\"> for @ example.",
      "<input\n\n  value=\"grep a input\"> is @ example.",
    )
  )
}

const comparisons = ["i<n", "$i<n$", "(t<T)", "f(x)<b,", "α<em", "i<pre", "i<n && s='x'", "x <y"]

// Each has a ">" that could seem to end a tag.
const spans = ["`sort > a out`", "`p->next` or `grep a input`", "``x ` > a egg``", "`i>n, a egg`"]
const later_signs = ["i>n", "x -> y", "<b>x</b>", "\n> so"]

const blank_lines = ["\n\n", "\r\n\r\n", "\n \t\n", "\n\u{a0}\n"]
const other_breaks = ["\n- ", "\n1. ", "\n• ", "\n# ", "\n# Title\n", "\n---\n", "\n~~~\n~~~\n"]

type Comparison = Int where 0 <= it < comparisons.size
type Span = Int where 0 <= it < spans.size
type LaterSign = Int where 0 <= it < later_signs.size
type BlankLine = Int where 0 <= it < blank_lines.size
type OtherBreak = Int where 0 <= it < other_breaks.size

type Sequel = span(Span) | blank_line(BlankLine, LaterSign) | other_break(OtherBreak, LaterSign)

fn expect_comparisons(drawn: [(Comparison, Sequel)]) {
  var page = ""
  for (at, sequel) in drawn {
    rest = match sequel {
      :span(span) => " run {spans[span]}"
      :blank_line(gap, sign) => "{blank_lines[gap]}It is @ egg, {later_signs[sign]}"
      :other_break(gap, sign) => "{other_breaks[gap]}It is @ egg, {later_signs[sign]}"
    }

    // A "<" after a space starts most tags, so only a backtick or a blank line rules that out.
    if sequel is :other_break(_, _) and comparisons[at].contains(" <") { continue }
    page.add("If {comparisons[at]} it is @ owl{rest} or @ ant.\n")
  }

  expect_corrected(page)
}

test "after any comparison, spans stay and prose is corrected" (drawn: List<(Comparison, Sequel)>) {
  expect_comparisons(drawn)
}

test "no comparison reaches a sign in a span or a later paragraph" {
  (at, sign) = (each(0..comparisons.size), each(0..later_signs.size))
  for span in 0..spans.size { expect_comparisons([(at, :span(span))]) }
  for gap in 0..blank_lines.size { expect_comparisons([(at, :blank_line(gap, sign))]) }
  for gap in 0..other_breaks.size { expect_comparisons([(at, :other_break(gap, sign))]) }
}

test "a comparison doesn't reach out of its heading, row or numbered item" {
  expect_corrected(
    each(
      "# If i<n\nIt is @ egg if i>n.",
      "| i<n | x |\n| @ egg | i>n |",
      "1. If i<n, go.\n2. It is @ egg if i>n.",
    )
  )
}

test "a comparison with a name such as math.pi opens no code element" {
  comparison = each("x<math.pi and y>0", "(i<code) or j>0", "$i<var$ or $j>0$")
  expect_corrected("If {comparison}, stop.\n\nIt is @ egg.{each("", " <code>a egg</code>")}")
}

test "a real code element may be joined to a word" {
  expect_corrected("So<code{each("", " id=x", "\nid=x")}>a egg</code> is @ egg.")
}

test "the word after a variable isn't sought behind a comparison" {
  rest = each("run `sort > out`", "stop.\n\nIf x > eight")
  expect_corrected("If a <b then {rest}")
  expect choose(" <b then {rest}")?.word == "<b"
}

test "a tag starts its line past any margin" {
  margin = each("", "  ", "\t", "> ", " >> ")
  before = each("", "\u{feff}", "So\n", "So\r\n")
  expect_corrected("{before}{margin}<input {each("`x`", "\n\n")} value='grep a input'>\n\n@ egg")
}

test "a tag in mid-line may be wrapped, and its values may hold anything" {
  tag = each(
    "<img\n  alt='grep a input'\n/>",
    "<a\r\n  title='grep a input'\r\n  >",
    "<a title='grep a input'\n>",
    "<img alt='`x`\n\n- a input\n# a input'>",
  )

  expect_corrected("See{each("", " ")}{tag} for @ egg.")
}

test "a tag's own > may start a line, and a tag that follows another may hold a list marker" {
  expect_corrected("See<a title='grep a input'\n>\nfor @ egg.")
  expect_corrected("{each("See ", "<b>x</b>")}<input\n- value='grep a input'>")
}

test "a comparison with just a code element's name opens it, if a > follows in its paragraph" {
  text = "If i<pre and j>0, stop.\n\nIt is a egg."
  expect correct(text).text == text
  expect correct(text).unclosed == 4
}
