// Splits text into characters and HTML tags. Anything that isn't well-formed markup is read as the
// characters that it's made of.

import html
import unicode
import ./comparisons { is_comparison }
import ./lines
import ./tags { Tag }

pub type Kind =
  | character(Char)  // A reference such as &amp; counts as its character.
  | tag(Tag)
  | invisible  // A comment, a terminal's color code, or a character such as a soft hyphen.

pub data Piece { kind: Kind, end: Size }

const reference_bytes = ascii_set_where(c => c is 'a'..='z' | 'A'..='Z' | '0'..='9' | '#')
const color_bytes = ascii_set("0123456789;")

pub fn is_quote(c: Char) -> Bool {
  c is '"' | '\'' | '`' | '„' | '‚' | '「' | '『' | '」' | '』'
    or unicode.category(c) is :initial_punctuation | :final_punctuation
}

pub fn is_opening_mark(c: Char) -> Bool { is_quote(c) or c is '(' | '[' | '¿' | '¡' }

pub fn is_emphasis(c: Char) -> Bool { c is '*' | '_' | '~' }

// It's a whole character, and no markup starts with it.
pub spec fn is_plain(byte: u8) -> Bool { byte < 128 and byte is not '<' | '&' | 0x1b }

// What comes before this position is whitespace, or a letter that follows whitespace or another.
pub spec fn ends_word(text: [u8], end: Int) -> Bool {
  2 <= end <= text.size
    and (text[end - 1].is_space()
      or text[end - 1].is_letter() and (text[end - 2].is_letter() or text[end - 2].is_space()))
}

// Returns the piece that starts at a position in a phrase.
pub fn piece_at(text: Str, at: Size) -> Piece {
  require at < text.size and text.is_boundary(at)
  claim at < result.end <= text.size
  claim text.is_boundary(result.end)
  claim if is_plain(text[at]) {
    result.end == at + 1 and result.kind == :character(Char(text[at]))
  }

  claim if text[at] != '<' and not is_plain(text[at]) {
    every byte in text.bytes[at..result.end] { not byte.is_space() }
  }

  claim if text[at] != '<' { result.kind is not :tag(_) }
  claim if text[at] != '<' or result.kind is not :invisible {
    result.end == at + 1 or not ends_word(text.bytes, result.end)
  }

  rest = text[at..]
  special = match rest[0] {
    // A backslash escapes a < in prose, but not in code, as in "<code>C:\</code>".
    '<' if not is_escaped(text, at) or closes_code(text, at) => comment(rest) else tag_at(text, at)
    '&' => reference(rest)
    0x1b => color_code(rest)
    else => none
  }

  piece = special else plain_character(rest)
  Piece { kind: piece.kind, end: at + piece.end }
}

// The same for a "<" in a whole document. Unlike a phrase, that has a margin on its first line too,
// and what follows a margin is no comparison.
pub fn document_piece_at(text: Str, at: Size) -> Piece {
  require text.get(at) == '<'

  if lines.starts_line(text, at) and tags.parse(text[at..]) is some(written) {
    return Piece { end: at + written.size, kind: :tag(take written.tag) }
  }

  piece_at(text, at)
}

// Whether a backslash comes just before this position, and isn't escaped itself.
pub fn is_escaped(text: Str, at: Size) -> Bool {
  require at <= text.size

  first = text.bytes[..at].find_last_where(byte => byte != '\\').map(last => last + 1) else 0
  (at - first) % 2 == 1
}

// Whether the tag at this position closes a code element that's open.
fn closes_code(text: Str, at: Size) -> Bool {
  require text.is_boundary(at)

  closing = (tags.parse(text[at..]) else return false).tag
  if not (closing.is_closing and closing.is_code()) { return false }
  for start in reverse 0..at {
    if text[start] == '<'
        and tags.parse(text[start..]) is some(earlier)
        and earlier.tag.name == closing.name {
      return not earlier.tag.is_closing and not is_escaped(text, start)
    }
  }

  false
}

fn plain_character(text: Str) -> Piece {
  require not text.is_empty()
  claim 0 < result.end <= text.size and text.is_boundary(result.end)

  (c, size) = text.bytes.decode_char(0) else never
  Piece { kind: kind_of(c), end: size }
}

fn kind_of(c: Char) -> Kind {
  if Int(c) > 127 and unicode.is_default_ignorable(c) { :invisible } else { :character(c) }
}

// A comment that holds another "<!--" is read as two pieces, the second of which starts there. That
// keeps unclosed ones from each being read to the end. `code.Comments` finds out if they're closed.
fn comment(text: Str) -> Piece? {
  claim if result is some(piece) {
    4 <= piece.end <= text.size and (text[piece.end - 1] == '>' or text.get(piece.end) == '<')
  }

  if not text.starts_with("<!--") { return none }
  for at in 4..text.size {
    if text.bytes[at..].starts_with("-->") { return Piece { kind: :invisible, end: at + 3 } }
    if is_inner_comment(text, at) { return Piece { kind: :invisible, end: at } }
  }

  none
}

// Whether a "<!--" here would start a piece. In "<!-->", its dashes close the comment around it.
fn is_inner_comment(text: Str, at: Size) -> Bool {
  require at < text.size

  after = text.bytes[at..].strip_prefix("<!--") else return false
  not (after.starts_with(">") or after.starts_with("->") or is_escaped(text, at))
}

fn color_code(text: Str) -> Piece? {
  claim if result is some(piece) { 0 < piece.end <= text.size and text[piece.end - 1] < 128 }

  if text.get(1) != '[' { return none }
  last = text.bytes.skip(2, color_bytes)
  if text.get(last) == 'm' { Piece { kind: :invisible, end: last + 1 } } else { none }
}

fn reference(text: Str) -> Piece? {
  require not text.is_empty()
  claim if result is some(piece) { 0 < piece.end <= text.size and text[piece.end - 1] < 128 }

  last = text.bytes.skip(1, reference_bytes)
  if text.get(last) != ';' { return none }
  [c] = html.unescape(text[..last + 1]).char_list() else return none
  Piece { kind: kind_of(c), end: last + 1 }
}

// The tag that starts at this position, with its end counted from there.
fn tag_at(text: Str, at: Size) -> Piece? {
  require text.is_boundary(at)

  written = try tags.parse(text[at..])
  if is_comparison(text, written, at) { return none }
  Piece { end: written.size, kind: :tag(take written.tag) }
}

// The size of the "](target)" that a text starts with. Giving up at another "]" keeps a text full
// of unclosed ones from being read over and over.
pub fn link_end_size(text: Str) -> Size? {
  claim if result is some(size) { 0 < size <= text.size }

  if not text.starts_with("](") { return none }
  var depth = 0
  for at in 1..text.size {
    match text[at] {
      '(' => depth += 1
      ')' if depth == 1 => return at + 1
      ')' => depth -= 1
      ']' | '\n' => return none
      else => {}
    }
  }

  none
}
