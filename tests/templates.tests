import article { parse_template }

test "the slots are named once each, in the order of first use" {
  expect parse_template(`{b} {a} {B} {b} {x_1}{7} {an}{A}{An}{AN} {aN} {ann}`).slots
    == ["b", "B", "x_1", "7", "aN", "ann"]
  expect parse_template(`{{x}} {{{y}}} }}{{`).slots == ["y"]
  expect parse_template("").slots == []
}

test "the first stray brace gets a template refused" {
  (source, at) = each(
    (`Hi {name`, 3),
    (`a } b {`, 2),
    (`é {}`, 3),
    (`{a b}`, 0),
    (`{{x}`, 3),
    (`{x}}`, 3),
    (`{{{`, 2),
    (`}x}`, 0),
    (`{x{y}}`, 0),
    (`{é}`, 0),
    (`{x} {a-b}`, 4),
  )

  expect parse_template(source) fails :stray_brace(found) and found == at
}

test "a refusal prints as a sentence" {
  expect "{article.TemplateError.stray_brace(3)}"
    == "the brace at byte 3 isn't doubled, or part of a slot or a mark"
}

table Token | written: Str {
  open      | `{`
  close     | `}`
  letter    | "x"
  digit     | "7"
  space     | " "
  accent    | "é"
}

// Reads a byte at a time, by the words of the rule.
fn first_stray(source: [u8]) -> Int? {
  var at = 0
  while at < source.size {
    rest = source[at..]
    name = rest[1..].cut('}').0
    is_name = not name.is_empty() and name.all(byte => byte is 'x' | '7')
    at += if rest.starts_with(`{{`) or rest.starts_with(`}}`) {
      2
    } else if rest[0] == '{' and is_name and rest.has('}') {
      name.size + 2
    } else if rest[0] is '{' | '}' {
      return at
    } else {
      1
    }
  }

  none
}

test "a template is refused only for a stray brace" (tokens: List<Token>) {
  source = tokens.map(token => token.written).join("")
  if first_stray(source.bytes) is some(at) {
    expect parse_template(source) fails :stray_brace(found) and found == at
  } else {
    _ = parse_template(source)
  }
}
