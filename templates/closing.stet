// Passes the markup that closes right after a mark. Its signs would otherwise be read as a word.

import ../prose/markup { is_emphasis, link_end_size, piece_at }
import ../speech/speech { is_letter_or_number }

// Takes the text that follows a mark, and returns what's left after such markup. Where a letter or
// a digit comes next, the markup opens instead, and is left.
pub fn after_closing_markup(text: Str) -> Str {
  claim text.ends_with(result)
  claim if text.get(0) is some(first) and first.is_space() { result == text }

  var at = 0
  while at < text.size {
    piece = piece_at(text, at)
    match piece.kind {
      :invisible => if text[at] == '<' { break }  // A comment may hold marks, which each read it.
      :tag(tag) => if not (tag.is_closing and tag.is_styling()) { break }
      :character(']') => {
        at += link_end_size(text[at..]) else break
        continue
      }
      :character(c) if is_letter_or_number(c) => return text
      :character(c) => if not (is_emphasis(c) or c == '`') { break }
    }

    at = piece.end
  }

  text[at..]
}
