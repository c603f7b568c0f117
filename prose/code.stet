// Finds where code ends, in Markdown and in HTML, so that correction can step over it.

import ./markup { Tag }

// If a code span or a fenced block starts at this position, returns where it ends. Backticks that
// nothing closes count as a span of their own.
pub fn markdown_end(text: Str, at: Size) -> Size? {
  require at < text.size

  marks_end = match text[at] {
    '`' => text.bytes.skip(at, "`")
    '~' if text[at..].starts_with("~~~") and (at == 0 or text[at - 1].is_space()) =>
      text.bytes.skip(at, "~")
    else => return none
  }

  marks = text[at..marks_end]
  if marks.size < 3 { return span_end(text, marks_end, marks.size) else marks_end }

  // A fence that's never closed runs to the end of the text.
  close = text.bytes[marks_end..].find_bytes(marks) else return text.size
  marks_end + close + marks.size
}

// A span is closed by as many backticks as opened it, in the same paragraph.
fn span_end(text: Str, from: Size, size: Size) -> Size? {
  var at = from, is_line_blank = false
  while at < text.size {
    if text[at] == '`' {
      end = text.bytes.skip(at, "`")
      if end - at == size { return end }
      is_line_blank = false
      at = end
      continue
    }

    if text[at] == '\n' and is_line_blank { return none }
    is_line_blank = text[at] == '\n' or is_line_blank and text[at].is_space()
    at += 1
  }

  none
}

// If the tag that ends at `from` opens code, returns where its closing tag starts, or the end of
// the text if there's none.
pub fn element_end(text: Str, tag: Tag, from: Size) -> Size? {
  if tag.is_closing or not tag.is_code() or text[..from].ends_with("/>") { return none }
  if tag.is_mentioned(text[from..]) and text.get(from) == ' ' { return none }

  closing = "</{tag.name}"
  for at in from..text.size {
    if text[at] == '<' and text[at..].first_bytes(closing.size).equals_no_case_ascii(closing) {
      return at
    }
  }

  text.size
}
