// Tells the less-than sign of a comparison such as "i<n" from the start of a tag.

import unicode
import ./lines { line_around }
import ./paragraphs { Run }
import ./tags { Tag, WrittenTag }

// Whether what looks like a tag, and starts here, does what no tag in mid-line would.
// The text is a phrase that follows an article, so spaces at its start are no margin.
pub fn is_comparison(text: Str, written: WrittenTag, start: Size) -> Bool {
  require written.size > 0 and text.is_boundary(start) and text.is_boundary(start + written.size)

  if start == 0 { return false }
  is_joined = not text[start - 1].is_space() and text[start - 1] != '>'
  is_unlike_tag = runs_on(text, start, start + written.size, is_joined)
    or is_joined and names_variable(text, written.tag, start)

  is_unlike_tag
    and not (lines.starts_line(text, start) and text[..start].find_last('\n') is not none)
}

// Whether a code element's name runs into a sign, as in "x<math.pi". As a tag, that would hide all
// of the text up to a closing one.
fn names_variable(text: Str, tag: Tag, start: Size) -> Bool {
  not tag.is_closing
    and text.get(start + 1 + tag.name.size) is some(next)
    and not (next.is_space() or next is '/' | '>')
    and tag.is_code()
}

// Whether a backtick or the end of a paragraph comes outside the attributes' values.
fn runs_on(text: Str, start: Size, end: Size, is_joined: Bool) -> Bool {
  require start < end and text.is_boundary(end)

  stop = tags.find_outside_values(text[..end], start + 1, at => {
    text[at] == '`' or text[at] == '\n' and stops_at(text, at, end, is_joined)
  })

  stop is not none
}

// Whether a tag that ends at `end` can't go on past this line feed. None goes past a blank line. A
// "<" that's joined to what's before it is likelier to be a comparison, so it stops at any other
// end of a paragraph too.
fn stops_at(text: Str, feed: Size, end: Size, is_joined: Bool) -> Bool {
  require feed < end <= text.size

  below = line_around(text, feed + 1)
  if unicode.trim(below).is_empty() { return true }

  // The tag's own ">" may start its last line, and is no quotation.
  has_more = text.bytes.skip(feed + 1, lines.margin) < end
  is_joined and has_more and Run.tag.ends_between(line_around(text, feed), below)
}
