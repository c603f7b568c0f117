import ./helpers { corrected, doubts, expect_corrected }

test "a formula stays, and is reported" {
  (page, at) = each(("Then $y = a x^2$ is @ equation.", 10), ("$$\ny = a x^2\n$$\nIt is @ egg.", 7))

  expect_corrected(page, kept: ["{at} code"])
}

test "so does one in backslashed brackets, or with a line that starts with a sign" {
  (page, at) = each(
    (`So \(x = a e^t\) is @ equation.`, 9),
    ("$$\ny = b\n+ a x^2\n$$\nIt is @ egg.", 11),
    ("\\[\ny = b\n+ a x^2\n\\]\nIt is @ egg.", 11),
  )

  expect_corrected(page, kept: ["{at} code"])
}

test "a lone bracket and the prices of a list make no formula" {
  expect_corrected(each(`Use \( for @ opening bracket.`, "- Soup, $$\n- @ egg, $$"))
}

test "prices and variables make no formula" {
  page = each("Pay $5 for @ egg or @ $8 fee.", "Set $HOME to @ empty path and $PATH too.")
  expect_corrected(page)
}

// Whether each @ of this page is corrected, and each % is kept as code.
fn expect_formulas_kept(page: Str) {
  var kept = List<Text>()
  for at, byte in page.bytes {
    if byte == '%' { kept.push("{at} code") }
  }

  expect_corrected(page.replace("%", "a"), kept)
}

// What can stand in a formula without ending it.
const fillers = [
  "y", "2", "=", "y\ny", "y\r\n> y", "é", "\\$", "\\\\\\$", "\\$\\$", "`$`", "`x$ $$`", "&#36;",
  "<code>x$ $$</code>", "<b id='x$ $$'>", "<!-- x$ $$ -->",
]

// Prose whose dollar signs neither open a formula nor close one.
const bystanders = [
  "so",
  "$5",
  "$5-$8",
  "$HOME",
  "5$",
  "$",
  "$\u{a0}x",
  "\\$x",
  "x\\$",
  "\\$\\$",
  "`$x`",
  "`$$`",
  "<b id='$x'>",
  "<var>$$</var>",
  "<!--$$-->",
  "&#36;x",
]

// Each ends a paragraph.
const breaks = [
  "\n\n",
  "\r\n \r\n",
  "\n>\n> ",
  "\n- ",
  "\n1. ",
  "\n# Title\n",
  "\n---\n",
  "\n~~~\n$$ x$\n~~~\n",
  "\n<p>",
  "\n| x |\n| ",
  "\n\n    $$ $x\n",
]

type Filler = Int where 0 <= it < fillers.size
type Bystander = Int where 0 <= it < bystanders.size
type Break = Int where 0 <= it < breaks.size

type Part =
  | inline_formula(List<Filler>)
  | display_formula(List<Filler>)
  | prose(Bystander)
  | broken(Break)

fn formula_of(drawn: [Filler]) -> Text { drawn.map(at => "{fillers[at]} % x + ").join("") }

fn Part.written(self) -> Text {
  match self {
    :inline_formula(drawn) => "${formula_of(drawn)}+ % x$"
    :display_formula(drawn) => "$$ {formula_of(drawn)}$y$ + % x $$"
    :prose(at) => "{bystanders[at]} so"
    :broken(at) => "$$ and @ egg, $x{breaks[at]}so @ egg, x$ $$ @ egg\n\nSo"
  }
}

fn expect_parts(parts: [Part]) {
  // A "$" with spaces around it opens nothing, and keeps "$HOME" and a later "5$" apart.
  expect_formulas_kept(parts.map(part => "It is @ egg, {part.written()} @ owl, $ ").join(""))
}

test "formulas stay, and the prose between them is corrected" (parts: List<Part>) {
  expect_parts(parts)
}

test "no filler ends a formula, and no bystander or earlier paragraph opens one" {
  filler = each(0..fillers.size)
  for formula in [Part.inline_formula([filler]), Part.display_formula([filler])] {
    for at in 0..bystanders.size {
      expect_formulas_kept("So {bystanders[at]} @ egg, {formula.written()} @ owl {bystanders[at]}")
    }

    for at in 0..breaks.size { expect_parts([:broken(at), formula]) }
  }
}

test "a formula's ends go by the characters next to them" {
  expect_formulas_kept(
    each(
      "$ y + @ x$",
      "$\ny + @ x$",
      "$\u{a0}y + @ x$",
      "$y + @ x $",
      "$y + @ x\n$",
      "$y + @ x\u{a0}$",
      "$y + @ x$2",
      "$y + @ x$2 + % x$",
      "$2 + % x$s",
      "$é + % x é$",
      "\\\\$y + % x\\\\$",
      "$y$$y + % x$",
      "$y$, @ egg, y$",
      "$$y + % x$$2",
      "$$y$$ @ egg $$y + % x$$",
      "$$y$$ @ egg $$",
      "$$y + % x$",
    )
  )
}

test "labels and guesses work in a formula as they do outside it" {
  expect doubts("$y + a = 1 + an herb$") == ["5 label", "13 pronunciation"]
}

table Delimiters | open: Str | close: Str | is_display: Bool {
  dollar         | "$"       | "$"        | false
  dollars        | "$$"      | "$$"       | true
  round          | `\(`      | `\)`       | false
  square         | `\[`      | `\]`       | true
}

// Each holds a delimiter, which M stands for, where it doesn't count.
const covers = [`\M`, "`M`", "<code>M</code>", "<b id='M'>", "<!-- M -->"]

const margins = ["", "  ", "> ", " >> "]
const new_lines = ["\n", "\n+ ", "\n- ", "\r\n  + ", "\n> - ", "\n+ \n", "\n- + "]

type Cover = Int where 0 <= it < covers.size
type Margin = Int where 0 <= it < margins.size
type NewLine = Int where 0 <= it < new_lines.size

// With no margin, it starts in mid-line.
data Formula { delimiters: Delimiters, margin: Margin?, lines: List<NewLine> }

fn Formula.written(self) -> Text {
  start = if @margin is some(at) { "\n{margins[at]}" } else { " " }
  is_one_paragraph = @lines.all(at => new_lines[at] == "\n")
  letter = if is_one_paragraph or @delimiters.is_display and @margin is not none {
    "%"
  } else {
    "@"
  }

  inside = @lines.map(at => "{new_lines[at]}y + {letter} x^2").join("")
  "It is @ egg,{start}{@delimiters.open}y + {letter} x^2{inside}{@delimiters.close} or @ owl.\n\n"
}

test "only a display formula that starts its line goes on through signs" (drawn: List<Formula>) {
  expect_formulas_kept(drawn.map(formula => formula.written()).join(""))
}

test "each kind of formula is tried with each margin and new line" {
  (delimiters, line) = (each(Delimiters.all), each(0..new_lines.size))
  expect_formulas_kept(Formula { delimiters, margin: none, lines: [line] }.written())
  for margin in 0..margins.size {
    expect_formulas_kept(Formula { delimiters, margin, lines: [line, 0] }.written())
  }
}

test "any other end of a paragraph ends every formula" {
  (delimiters, end) = (each(Delimiters.all), each(breaks))
  if end == "\n- " { return }
  expect_formulas_kept(
    "{delimiters.open}y + @ x^2{each("", "\n+ y")}{end}y + @ x{delimiters.close}"
  )
}

test "a bracket doesn't count where a dollar sign wouldn't" {
  (delimiters, cover) = (each(Delimiters.round, Delimiters.square), each(0..covers.size))
  (open, close) =
    (covers[cover].replace("M", delimiters.open), covers[cover].replace("M", delimiters.close))
  expect_formulas_kept("So {open} @ egg {delimiters.close}")
  expect_formulas_kept("So {delimiters.open} @ egg {close}")
  expect_formulas_kept("So {delimiters.open} {close} + % x {delimiters.close} @ egg")
  expect_formulas_kept("    {delimiters.open}\nSo @ egg {delimiters.close}")
}

test "a bracket is closed by the next one of its kind, whatever delimiters come between" {
  expect_formulas_kept(
    each(
      `\(y + @ x\] so`,
      `\) @ egg \(`,
      `\(y\) @ egg \)`,
      `\(y + % x \( + % x\) @ egg`,
      `\[y \) + % x \(y\) + % x\]`,
      `Pay $5 for \(y$ + % x\) @ egg`,
      `$y \( + % x$ @ egg`,
      "So \\[ @ egg\n\\[ y\n+ % x \\] @ egg",
    )
  )
}

test "a closing delimiter that starts a line opens nothing, and signs after it end the paragraph" {
  expect_formulas_kept(each("So $$ y\n$$\n- @ egg, $$", "$$ y\n+ y $$ so $$\n- @ egg, $$"))
}

test "a formula that's never closed leaves the items below it as they were" {
  expect_formulas_kept("$$ so $y\n- @ egg, y$\n- $y + % x$")
}
