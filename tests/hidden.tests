// Tries text that's hidden from correction within a line: code spans, code elements, comments and
// a tag's attributes. fences.tests does the same for fenced blocks.

import article { choose, correct }
import ./helpers { corrected, expect_corrected, is_stepped_over }

// Wrong articles, and marks that might seem to open or close something.
const fillers = [
  " a egg ", " An pear ", "x\ny a owl", " ", "=", "\"", "'", "\\", "<", ">", "/>", "&amp;", "--",
  "-->", "<!--", "`", "``", "x```", "x~~~", "<b>", "</b>", "<br>", "<mi>", "</code>", "</PRE>",
  "</prefix>", "</variable>", "</stylesheet>", "x\n\ny", "x\n- y", "é",
]

type Filler = Int where 0 <= it < fillers.size

type Element = code | kbd | math | pre | samp | script | style | tt | var_
type Ticks = Int where 1 <= it <= 4

table Opening | rest: Str {
  bare        | ">"
  spaced      | "> "
  attributed  | ` class="a egg">`
  wrapped     | "\n  id='>'>\n"
}

table Attribute | start: Str                | quote: Str | end: Str {
  double        | "<a title="               | `"`        | ">x</a>"
  single        | "<IMG alt="               | "'"        | "/>"
  spaced        | "<my-tag a egg x = "      | `"`        | " an pear>"
  wrapped       | "<p id='a egg'\n  title=" | `"`        | "\n>"
}

type Cover = span(Ticks) | element(Element, Opening, Bool) | comment | attribute(Attribute)

// Whether a filler would end its cover early, or make it ill-formed.
fn Cover.is_broken_by(self, filler: Str) -> Bool {
  match self {
    :span(ticks) => filler.count("`") == ticks or filler is "x\n\ny" | "x\n- y"
    :element(element, _, _) => filler.lower_ascii() == "</{element.tag_name()}>"
    :comment => filler == "-->"
    :attribute(attribute) => filler.contains(attribute.quote)
  }
}

fn Element.tag_name(self) -> Str { @name.trim_suffix("_") }

fn Cover.around(self, drawn: [Filler]) -> Text {
  // The dots keep two fillers from joining into a mark that neither has.
  safe = drawn.map(at => fillers[at]).filter(filler => not @is_broken_by(filler))
  inside = "{safe.join(".")}. a egg {safe.reversed().join(".")}"
  match self {
    :span(ticks) => "{"`".repeat(ticks)}.{inside}.{"`".repeat(ticks)}"
    :element(element, opening, is_upper) => {
      name = if is_upper { element.tag_name().upper_ascii() } else { "{element.tag_name()}" }
      "<{name}{opening.rest}{inside}</{name}>"
    }
    :comment => "<!--{inside}-->"
    :attribute(attribute) =>
      "{attribute.start}{attribute.quote}{inside}{attribute.quote}{attribute.end}"
  }
}

// Nothing under a cover is changed or reported, and the prose on each side of it is corrected.
fn expect_hidden(parts: [(Cover, List<Filler>)]) {
  page = parts.map(((cover, drawn)) => "It is @ egg, {cover.around(drawn)} ").join("") + "or @ owl"
  expect_corrected(page)
}

test "spans, elements, comments and attributes stay, and the prose between is corrected" (
  parts: List<(Cover, List<Filler>)>,
) {
  expect_hidden(parts)
}

fn covers() -> List<Cover> {
  var all: List<Cover> = [:comment, :span(1), :span(2), :span(3), :span(4)]
  for attribute in Attribute.all { all.push(:attribute(attribute)) }
  for element in Element.all {
    for opening in Opening.all { all.push(:element(element, opening, false)) }
  }

  all
}

test "no mark under one cover ends it, or reaches the next" {
  all = covers()
  cover = each(all)
  for filler in 0..fillers.size {
    for next in all { expect_hidden([(cover, [filler]), (next, [filler])]) }
  }
}

// Marks that open nothing, since they're escaped or their block ends first.
const spent_marks = [
  "\\` ", "\\`\\` ", "\\`", "\\\\", "\\\\\\` ", "\\\\\\\\", "\\<code> ", "\\\\\\<!-- ", "`\n\n",
  "`\n- ", "\n# `\n", "\n| ` | x |\n| ", "\n> | `` |\n> | ",
]

test "no spent mark before a cover opens it up" {
  mark = each(spent_marks)
  for cover in covers() {
    page = "It is @ egg, {mark}{cover.around([])} or @ owl"
    expect_corrected(page)
  }
}

test "an escaped tag hides nothing" {
  expect is_stepped_over("- allow \\<code> in header elements\n\n")
}

test "no markup starts after a backslash" {
  start = each("code>", "PRE>", "script src=x>", "var>", "b", "b id='", "/code", "!--")
  end = each("", "</code>", "</pre>", ">", "'>", "-->")
  expect corrected("Use \\<{start} for a egg {end}") == "Use \\<{start} for an egg {end}"
  expect choose("\\<{start} egg {end}")?.word.starts_with("\\<") == true
}

test "a backslash at the end of a code element escapes nothing" {
  expect is_stepped_over(each(`<code>a egg C:\</code> `, `<pre><b>a egg</b>\</PRE>`))
  expect corrected(`an <code>\</code> character`) == `a <code>\</code> character`
}

test "an escaped backslash doesn't escape the tag after it" {
  expect is_stepped_over(`Type \\<code>echo a egg</code> now. `)
}

test "an escaped backtick opens no span" {
  expect is_stepped_over("Type \\` and run `echo a egg` now. ")
}

test "a backslash escapes only the first of several backticks, and none that closes a span" {
  span = each("\\``x a egg`", "\\```x a egg``", "`x a egg\\`", "\\\\`x a egg`")
  expect correct("So {span} or a owl `x`").text == "So {span} or an owl `x`"
}

test "a span is closed by a run of its own length, in its own paragraph" {
  expect is_stepped_over(
    each("So ````a egg ``` a egg\na egg```` ", "> `a egg\n> a egg` ", "`f(1,\n2) a egg` ")
  )

  gap = each("\n\n", "\n>\n> ", "\n# ", "\n- ", "\n1. ", "\n<p>", "\n~~~\n~~~\n")
  expect corrected("``` x ` a egg{gap}`a egg` a egg") == "``` x ` an egg{gap}`a egg` an egg"
}

test "backticks that nothing closes hide nothing" {
  expect corrected("So ```a egg`` or a owl`") == "So ```an egg`` or an owl`"
}

test "a stray backtick doesn't reach into the next item of a numbered list" {
  item = each("1. one `", "1. one\n   more `")
  expect is_stepped_over("{item}\n2. `a egg` ")
}

test "a span can go on to a line that starts with a bar" {
  expect correct("Run `ls\n| grep a egg` or a owl").text == "Run `ls\n| grep a egg` or an owl"
}

test "a tag with a longer name doesn't close a code element" {
  expect is_stepped_over("<pre><prefix>x</prefix> a egg</pre>")
}

test "a math element may start with a space" {
  expect is_stepped_over("<math> <mtext>a egg</mtext></math> ")
}

test "the inner closing tag of nested elements doesn't end the outer one" {
  expect corrected("<kbd><kbd>git</kbd> add a index</kbd> is a egg.")
    == "<kbd><kbd>git</kbd> add a index</kbd> is an egg."
}

// Tags in and around elements of one name, which NAME stands for.
table Step  | written: Str       | depth_change: Int {
  open      | "<NAME>"           | 1
  open_with | "<UPPER\n id='x'>" | 1
  close     | "</NAME>"          | -1
  close_big | "</UPPER >"        | -1
  empty     | "<NAME/>"          | 0
  longer    | "<NAMEx>"          | 0
  other     | "<b></b></NAME-x>" | 0
}

// The step at which the element that this one opens ends, if any.
fn closing_step(steps: [Step], start: Size) -> Size? {
  for end in start..steps.size {
    if steps[start..end + 1].sum(step => step.depth_change) == 0 { return end }
  }

  steps[start..].find_where(step => step.depth_change < 0).map(offset => start + offset)
}

fn expect_nesting(element: Element, steps: [Step]) {
  name = element.tag_name()
  var text = "", expected = "", hidden_until = 0
  for index, step in steps {
    if index >= hidden_until and step.depth_change > 0 {
      hidden_until = closing_step(steps, index) else steps.size
    }

    tag = step.written.replace("NAME", name).replace("UPPER", name.upper_ascii())
    text.add("{tag} is a egg. ")
    expected.add("{tag} is {if index < hidden_until { "a" } else { "an" }} egg. ")
  }

  expect correct(text).text == expected
  expect correct(text).kept == []
}

test "an element ends at its matching tag, or else at the first that closes one" (
  element: Element,
  steps: List<Step>,
) {
  expect_nesting(element, steps)
}

test "every short run of opening and closing tags nests as it should" {
  pattern = each(0..256)
  expect_nesting(:kbd, List.filled_by(8, bit => if (pattern >> bit) % 2 == 0 {
    :open
  } else {
    :close
  }))
}

test "nested elements can't end inside a fenced block" {
  page = each(
    "Use <code> so:\n```\n<code>x</code> a egg\n```\nIt is @ egg, `</code>`.",
    "Use <code><code>x</code> so:\n```\n</code> a egg\n```\nIt is @ egg.",
  )

  expect_corrected(page)
}

test "a comment starts at its first mark" {
  expect corrected("<!-- old: a apple <!-- note --> It is a egg.")
    == "<!-- old: a apple <!-- note --> It is an egg."
}

const comment_parts = ["<!--", "\\<!--", "<!", "-", ">", " a egg ", "\n", "\\", "<b>"]

type CommentPart = Int where 0 <= it < comment_parts.size

// A comment runs from its first mark to the first "-->" after that, and is as good as not there.
fn expect_comment_hidden(drawn: [CommentPart]) {
  (inside, _) = "{drawn.map(at => comment_parts[at]).join("")}-->".cut_text("-->")
  comment = "<!--{inside}-->"
  expect choose("{comment}h{comment}our") == choose("hour")

  page = "So @{comment} egg, {comment} or @ owl <!-- is @ egg <!-- too"
  expect_corrected(page)
}

test "a comment is hidden and looked past, whatever marks it holds" (drawn: List<CommentPart>) {
  expect_comment_hidden(drawn)
}

test "no three marks in a comment open it up" {
  first = each(0..comment_parts.size)
  for second in 0..comment_parts.size {
    for third in 0..comment_parts.size { expect_comment_hidden([5, first, second, third]) }
  }
}

test "an article goes by the word after a comment that holds another" {
  expect correct("It is a <!-- x <!-- y --> egg.").text == "It is an <!-- x <!-- y --> egg."
}

test "marks that nothing closes, or only a fenced block does, hide nothing" {
  page = each(
    "So <!-- @ egg <!-- @ egg <!-- @ egg",
    "So @<!-- x <!-- y --> egg, a<!-- x <!-- y",
    "So <!-- @ egg <!-- @ egg\n```\n--> a egg\n```\nSo <!-- a egg <!-- --> @ egg",
    "So <!-- @ egg\n<!-- a egg\n```\n--> @ egg",
  )

  expect_corrected(page)
}

test "a stray backtick doesn't reach into the next row of a table" {
  expect is_stepped_over("| ` | a backtick |\n| `echo a egg` | a command |\n\n")
}

test "a backtick that's alone in its cell starts no span" {
  expect corrected("| ` | Starts `f(x, a int)` here | a egg |")
    == "| ` | Starts `f(x, a int)` here | an egg |"
}

// What a cell can hold. Each @ is prose.
const cells = [
  "`",
  "``",
  "```",
  "Ctrl+` is @ egg.",
  "`x a egg` or ` @ egg.",
  "\\| ` \\| @ egg.",
  "is @ egg.",
  "",
  "`f(x, a int)`",
  "So ``x ` a egg`` is @ egg.",
  "So ```x a egg```",
  "`ls | grep a egg`",
  "`` x | a egg ``",
  "` x \\| a egg `",
  "`\\| a egg`",
  "x `|` is @ egg.",
]

type Cell = Int where 0 <= it < cells.size

table Row  | start: Str | bar: Str | end: Str {
  spaced   | "| "       | " | "    | " |\n"
  tight    | "|"        | "|"      | "|\n"
  quoted   | "> |\t"    | "  |\t"  | " | \r\n"
  open_end | "  | "     | " | "    | "\n"
}

fn expect_cells_apart(rows: [(Row, List<Cell>)]) {
  var page = "Type `x` or so:\n"
  for (row, drawn) in rows {
    page.add("{row.start}x{drawn.map(at => "{row.bar}{cells[at]}").join("")}{row.end}")
  }

  page.add("So `x a egg` is @ egg.")
  expect_corrected(page)
}

test "no backtick in one cell opens up another" (rows: List<(Row, List<Cell>)>) {
  expect_cells_apart(rows)
}

test "any two cells can be side by side" {
  (row, first) = (each(Row.all), each(0..cells.size))
  for second in 0..cells.size { expect_cells_apart([(row, [first, second, 8, 6])]) }
}

test "a span that starts with a bar is still code at the start of a cell" {
  cell = each("`|x| f(x, a int)`", "`| grep a egg`", "`||` or `f(x, a int)`", "`|=`, `x a egg`")
  expect correct("| {cell} | a egg |").text == "| {cell} | an egg |"
}

test "a backtick is alone in its cell however that's padded" {
  row = "|{each("", " ")}`{each("", " ")}|{each("", " ", "Starts ", "(")}`f(x, a int)` | @ egg |"
  expect_corrected(row)
}

test "outside a table, a span may start between bars" {
  expect correct("So x | ` | a egg ` or a owl").text == "So x | ` | a egg ` or an owl"
}
