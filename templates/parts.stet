// Splits a template into its plain text, doubled braces, slots and marks.

import ../prose/candidates { Spelling }

pub type Kind =
  | plain(Text)  // It has no brace.
  | brace(Text)  // It's written twice.
  | slot(Text)
  | mark(Spelling)

pub data Part { at: Size, kind: Kind }

pub type TemplateError = stray_brace(Size)  // Its byte position in the template.

pub TemplateError is Shown {
  fn text(self) -> Text {
    match self {
      :stray_brace(at) => "the brace at byte {at} isn't doubled, or part of a slot or a mark"
    }
  }
}

const braces = ascii_set("\{}")
const name_bytes = ascii_set_where(c => c is 'a'..='z' | 'A'..='Z' | '0'..='9' | '_')

pub fn split(source: Str) -> List<Part> fails TemplateError {
  claim if succeeds {
    every part in result { part.at < source.size }
  }

  var parts = List<Part>(), at: Size = 0
  while at < source.size {
    (kind, size) = first_part(source[at..]) else fail :stray_brace(at)
    parts.push(Part { at, kind })
    at += size
  }

  parts
}

// The part that a text starts with, and its size there. It's none at a stray brace.
fn first_part(text: Str) -> (Kind, Size)? {
  require not text.is_empty()

  plain_size = text.bytes.find_in(braces) else text.size
  if plain_size > 0 { return (:plain(text[..plain_size]), plain_size) }
  if text.get(1) == text[0] { return (:brace(text[..1]), 2) }

  name_end = text.bytes.skip(1, name_bytes)
  if text[0] != '{' or name_end == 1 or text.get(name_end) != '}' { return none }
  name = text[1..name_end]
  for spelling in Spelling.all {
    if spelling.written == name { return (:mark(spelling), name_end + 1) }
  }

  (:slot(name), name_end + 1)
}
