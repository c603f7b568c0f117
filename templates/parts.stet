// Splits a template into its plain text, doubled braces, slots and marks.

import ../prose/candidates { Spelling }

pub type Kind =
  | plain(Text)  // It has no brace.
  | brace(Text)  // It's written twice.
  | slot(Text)
  | mark(Spelling)

pub data Part { at: Size, kind: Kind }

pub type TemplateError = stray_brace(Size)  // Its byte position in the template.

pub TemplateError is Shown {
  fn text(self) -> Text {
    match self {
      :stray_brace(at) => "the brace at byte {at} isn't doubled, or part of a slot or a mark"
    }
  }
}

const braces = ascii_set("\{}")
const name_bytes = ascii_set_where(c => c is 'a'..='z' | 'A'..='Z' | '0'..='9' | '_')

// These parts, one after another, are exactly what the template says.
pub spec fn spell_out(parts: [Part], source: [u8]) -> Bool {
  last = parts.last() else return source.is_empty()
  last.at <= source.size
    and is_written_as(last.kind, source[last.at..])
    and spell_out(parts[..parts.size - 1], source[..last.at])
}

spec fn is_written_as(kind: Kind, written: [u8]) -> Bool {
  match kind {
    :plain(text) => written == text.bytes and every byte in written { byte is not '{' | '}' }
    :brace(brace) => brace is `{` | `}` and written == brace.bytes + brace.bytes
    :slot(name) => is_name(name.bytes)
      and name is not "a" | "an" | "A" | "An" | "AN"
      and written == ['{'] + name.bytes + ['}']
    :mark(mark) => written == ['{'] + mark.written.bytes + ['}']
  }
}

spec fn is_name(name: [u8]) -> Bool {
  not name.is_empty() and every byte in name { byte.is_letter() or byte.is_digit() or byte == '_' }
}

// Going on from this position, the first brace that's neither doubled nor around a name.
pub spec fn first_stray(source: [u8], at: Int) -> Int? {
  decreases source.size - at

  if not (0 <= at < source.size) { return none }
  if source[at] is not '{' | '}' { return first_stray(source, at + 1) }
  if source.get(at + 1) == source[at] { return first_stray(source, at + 2) }
  close = at + source[at..].find_or_end('}')
  is_around_name = at < close < source.size and is_name(source[at + 1..close])
  if is_around_name { first_stray(source, close + 1) } else { at }
}

proof fn plain_text_is_passed(source: [u8], start: Int, end: Int) {
  require 0 <= start <= end <= source.size
  require every at in start..end { source[at] is not '{' | '}' }
  claim first_stray(source, start) == first_stray(source, end)
  decreases end - start

  if start < end { plain_text_is_passed(source, start + 1, end) }
}

pub fn split(source: Str) -> List<Part> fails TemplateError {
  claim if succeeds {
    every part in result { part.at < source.size }
  }

  claim if succeeds {
    spell_out(result, source.bytes) and first_stray(source.bytes, 0) is none
  }

  claim if fails :stray_brace(at) { first_stray(source.bytes, 0) == at }

  var parts = List<Part>(), at: Size = 0
  while at < source.size {
    // The parts so far are all of the template up to here, and no stray brace has been passed.
    invariant source.is_boundary(at) and spell_out(parts, source.bytes[..at])
    invariant first_stray(source.bytes, at) == first_stray(source.bytes, 0)

    (kind, end) = part_at(source, at) else fail :stray_brace(at)
    parts.push(Part { at, kind })
    at = end
  }

  parts
}

// The part that starts at a position, and where it ends. It's none at a stray brace.
fn part_at(source: Str, at: Size) -> (Kind, Size)? {
  require at < source.size and source.is_boundary(at)
  claim if result is some((_, end)) { at < end <= source.size }
  claim if result is some((kind, end)) {
    source.is_boundary(end)
      and is_written_as(kind, source.bytes[at..end])
      and first_stray(source.bytes, at) == first_stray(source.bytes, end)
  }

  claim if result is none { first_stray(source.bytes, at) == at }

  plain_end = source.bytes[at..].find_in(braces).map(size => at + size) else source.size
  proof plain_text_is_passed(source.bytes, at, plain_end)
  if plain_end > at { return (:plain(source[at..plain_end]), plain_end) }
  if source.get(at + 1) == source[at] { return (:brace(source[at..at + 1]), at + 2) }

  close = source.bytes.skip(at + 1, name_bytes)
  if source[at] != '{' or close == at + 1 or source.get(close) != '}' { return none }
  name = source[at + 1..close]
  for spelling in Spelling.all {
    if spelling.written == name { return (:mark(spelling), close + 1) }
  }

  (:slot(name), close + 1)
}
