// Reads an HTML tag, and says what kind it is. It goes by the tag alone, and comparisons.stet says
// whether what stands around it makes it something else.

import ../word_sets { word_set }

pub data Tag {
  name: Text,  // In lower case.
  is_closing: Bool,
  is_bare: Bool,  // It's just a name in angle brackets, like <b>.
}

const name_bytes = ascii_set_where(c => c is 'a'..='z' | 'A'..='Z' | '0'..='9' | '-' | ':' | '_')

const styling_tags = word_set("""
  a abbr b big cite code del dfn em font i ins kbd mark q s samp small span strong tt u var wbr
  """)

const block_tags = word_set("""
  article aside blockquote body button caption dd details div dl dt figcaption figure footer form
  h1 h2 h3 h4 h5 h6 head header hr html label li main nav ol option p pre script section style
  summary table tbody td textarea th thead title tr ul
  """)

const code_tags = word_set("code kbd math pre samp script style tt var")

// Whether it only changes how words look, and so can be in the middle of a word.
pub fn Tag.is_styling(self) -> Bool { styling_tags.has(@name) }

// Whether the words on its two sides belong to different sentences.
pub fn Tag.is_block(self) -> Bool { block_tags.has(@name) }

pub fn Tag.is_code(self) -> Bool { code_tags.has(@name) }

// A tag, and how many bytes it takes.
pub data WrittenTag { tag: Tag, size: Size }

// Reads the tag that starts at a text's first byte, which is a "<".
pub fn parse(text: Str) -> WrittenTag? {
  claim if result is some(written) {
    1 < written.size <= text.size and text[written.size - 1] == '>'
  }

  is_closing = text.get(1) == '/'
  name_start = if is_closing { 2 } else { 1 }
  if not (try text.get(name_start)).is_letter() { return none }
  name_end = text.bytes.skip(name_start, name_bytes)
  last = try find_outside_values(text, name_end, at => text[at] == '>')
  name = text[name_start..name_end].lower_ascii()
  tag = Tag { name, is_closing, is_bare: not is_closing and last == name_end }
  WrittenTag { tag, size: last + 1 }
}

// Goes through a tag from `from`, and finds the first position that's wanted and isn't in a quoted
// value. Giving up at a second < or a stray quote keeps "x <y" from hiding the text after it, and
// keeps a text full of unclosed tags from being read over and over.
pub inline fn find_outside_values(text: Str, from: Size, is_wanted: fn(Size) -> Bool) -> Size? {
  var at = from
  while at < text.size {
    if is_wanted(at) { return at }

    byte = text[at]
    if byte is '<' | '"' | '\'' {
      if byte == '<' or text.bytes[from..at].last_where(earlier => not earlier.is_space()) != '=' {
        return none
      }

      at += 1 + try text.bytes[at + 1..].find(byte)
    }

    at += 1
  }

  none
}

// Whether a tag is being talked about, as in "a <div> element", or stands for something, as in
// "a <name> here". `after` is the text that follows it.
pub fn Tag.is_mentioned(self, after: Str) -> Bool {
  @is_named(after)
    or @is_bare and not (@is_styling() or @is_block() or @name == "br" or @is_closed_next(after))
}

// Whether the next word says that it's being talked about, as in "the <code> tag".
pub fn Tag.is_named(self, after: Str) -> Bool {
  @is_bare
    and [" element", " tag"].any(noun => after.starts_with(noun))
    and not @is_closed_next(after)
}

// Whether this text starts with the tag that closes this one. "</prefix>" doesn't close a <pre>.
pub fn Tag.is_closed_by(self, text: Str) -> Bool {
  text.starts_with("</")
    and text.bytes[2..text.bytes.skip(2, name_bytes)].equals_no_case_ascii(@name)
}

// Whether this text starts with a tag that opens an element of this name, unlike "<code/>".
pub fn Tag.is_opened_by(self, text: Str) -> Bool {
  text.starts_with("<")
    and text.bytes[1..text.bytes.skip(1, name_bytes)].equals_no_case_ascii(@name)
    and parse(text) is some(written)
    and not text[..written.size].ends_with("/>")
}

fn Tag.is_closed_next(self, after: Str) -> Bool {
  next = after[after.bytes.find_or_end('<')..]
  next.first_bytes(@name.size + 3).equals_no_case_ascii("</{@name}>")
}
