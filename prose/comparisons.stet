// Tells the less-than sign of a comparison such as "i<n" from the start of a tag.

import unicode
import ./lines { line_around }
import ./markup { Tag }
import ./paragraphs { Run }

// Whether what looks like a tag, from `start` to `end`, does what no tag in mid-line would.
// A text that isn't a whole document follows an article, so spaces at its start are no margin.
pub fn is_comparison(text: Str, tag: Tag, start: Size, end: Size, is_document: Bool) -> Bool {
  require start < end <= text.size and text.is_boundary(start)

  if start == 0 { return false }
  is_joined = not text[start - 1].is_space() and text[start - 1] != '>'
  if not (runs_on(text, start, end, is_joined) or is_joined and names_variable(text, tag, start)) {
    return false
  }

  not (lines.starts_line(text, start)
    and (is_document or text[..start].find_last('\n') is not none))
}

// Whether a code element's name runs into a sign, as in "x<math.pi". As a tag, that would hide all
// of the text up to a closing one.
fn names_variable(text: Str, tag: Tag, start: Size) -> Bool {
  not tag.is_closing
    and text.get(start + 1 + tag.name.size) is some(next)
    and not (next.is_space() or next is '/' | '>')
    and tag.is_code()
}

// Whether a backtick or a blank line comes outside the attributes' values. A "<" that's joined to
// what's before it is likelier to be a comparison, so it stops at any other end of a paragraph too.
fn runs_on(text: Str, start: Size, end: Size, is_joined: Bool) -> Bool {
  require start < end <= text.size

  var quote: u8? = none
  for at in start..end {
    byte = text[at]
    if quote is some(open) {
      if byte == open { quote = none }
    } else if byte is '"' | '\'' {
      quote = byte
    } else if byte == '`' {
      return true
    } else if byte == '\n' {
      below = line_around(text, at + 1)
      if unicode.trim(below).is_empty() { return true }

      // The tag's own ">" may start its last line, and is no quotation.
      has_more = text.bytes.skip(at + 1, lines.margin) < end
      if is_joined and has_more and Run.tag.ends_between(line_around(text, at), below) {
        return true
      }
    }
  }

  false
}
