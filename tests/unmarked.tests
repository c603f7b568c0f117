import article { correct, parse_template }

test "plain articles before slots are listed, but not labels, marks or code" {
  template = parse_template(
    `Take vitamin A {when}, a "{x}", an ${fee} fee, a big {x}, {a} {y} and <code>a {z}</code>.`
  )

  expect template.slots == ["when", "x", "fee", "y", "z"]
  expect template.unmarked == [23, 32]
}

// Each ^ stands just before an article that should be listed.
fn expect_listed(marked: Str) {
  var source = "", expected = List<Size>()
  for index, piece in marked.split_text("^") {
    if index > 0 { expected.push(source.size) }
    source.add(piece)
  }

  expect parse_template(source).unmarked == expected
}

test "an article is listed in any spelling, past quotes, markup and a currency sign" {
  expect_listed(
    each(
      `^A {x}. ^An {x}. ^AN {x}. It is ^a {x} or ^an {x}.`,
      `é {{{long_name}}} {AN} {x} }} ^a {x}{y}-day trip`,
      `^a “{x}”, ^a ({x}), ^a [{x}](url), ^a **{x}**, **^a** {x}, ^a <b>{x}</b>, ^a <{x}>`,
      `^a €{x}, ^a &pound;{x}, ^a "${x}", ^a $**{x}**`,
      `^a <b>$</b>{x}`,
      `^a <a href="{url}">{x}</a>, ^a <!-- {y} --> {x}, ^a <img src="{y}"> {x}`,
      "^a `\{x}`, ^a\n> \{x}",
    )
  )
}

test "an article whose word starts with anything else isn't listed" {
  expect_listed(
    each(
      `a thing, a chair, a thing{x}, a un{x}, a {a} {x}, a`,
      `a #{x}, a -{x}, a ~{x}, a {{{x}}}, a $ {x}, a US${x}`,
      `a <a href="{url}">link</a>, a <!-- {x} --> link`,
      `a{x}, {x}a {y}, (a) {x}, {A}n {x}`,
    )
  )
}

test "labels are left out" {
  expect_listed(
    each(
      `the a {x}, Company A {x}, {x} A {y}, A {x} B, but {x} ^a {y}`,
      "## A\n\{x}\n\nSee a\n\n\{x}",
    )
  )
}

test "code is left out, and a slot hides nothing" {
  expect_listed(
    each(
      "`a \{x}` <b title='a \{x}'> <!-- a \{x} --> $f a \{x}$ ^a \{x}",
      "~~~\na \{x}\n~~~\n    f(a \{x}, a \{x})\n\nIt is ^a \{x}.",
      `{script} ^a {x} <script> a {x}`,
    )
  )
}

test "an article isn't listed if what looks like markup after it holds two more" {
  expect parse_template("a `<!--` a \{x}, a \{y} `-->` \{z}").unmarked == [9, 16]
}

test "a formula in backslashed brackets is left out" {
  expect parse_template(`\(f a {x}\) a {y}`).unmarked == [12]
}

const pieces = [
  ` a {x}`,
  ` A {x}`,
  " a ",
  " ",
  "\n",
  "\n\n",
  "    ",
  "# ",
  ".",
  ":",
  " vitamin",
  " B",
  `{x}`,
  `{{`,
  "é",
  "`",
  "$ ",
  "\n~~~\n",
  "<code>",
  "</code>",
  "<!--",
  "-->",
  " so",
]

type Piece = Int where 0 <= it < pieces.size

// With "owl" in each slot, correction has to judge each "a" before one.
test "an article is listed just where correction would change it" (drawn: List<Piece>) {
  var source = "", text = "", in_source = Map<Size, Size>()
  for at in drawn {
    in_source[text.size + 1] = source.size + 1
    source.add(pieces[at])
    text.add(pieces[at].replace(`{x}`, "owl").replace(`{{`, `{`))
  }

  correction = correct(text)
  changed = correction.changes.filter(change => change.choice.word.starts_with("owl"))
  kept = correction.kept.filter(one => one.choice.word.starts_with("owl"))
  expected = changed.map(change => in_source.get(change.at))

  // Correction reports a doubt about the sound even in code, so it doesn't say which these are.
  open = kept.filter(one => one.doubt is :pronunciation).map(one => in_source.get(one.at))
  listed = parse_template(source).unmarked.filter(at => not open.has(at))
  expect listed.map(at => some(at)) == expected
}
