// Finds the next word that would be spoken, looking past quotes and markup.

import unicode
import ../speech/numerals { digits_end, digits_of, digits_start, starts_with_numeral }
import ../speech/speech { is_letter_or_number }
import ./broken
import ./characters { has_alphanumeric_at }
import ./fences
import ./lines
import ./markup { Kind, is_emphasis, is_opening_mark, is_quote, piece_at }
import ./paragraphs { Run }

pub data NextWord {
  word: Text,  // Without its markup, and with references such as &eacute; decoded.
  end: Size,
  is_quoted: Bool,
  // False if the word may not be what's spoken next, as when a picture or a new paragraph comes
  // first.
  is_clear: Bool,
  whole: WholeWord? = none,  // If the word is only the first part of one that's broken.
}

// A word that's hyphenated across lines. Its hyphens may or may not belong to its spelling.
pub data WholeWord { joined: Text, hyphenated: Text }

pub spec fn after_spaces(text: [u8]) -> [u8] { text[text.skip(0, " ")..] }

spec fn has_same_numeral(word: [u8], text: [u8]) -> Bool {
  starts_with_numeral(word) and digits_of(word) == digits_of(text)
}

// A phrase's first word, which decides the article before it.
pub fn next_word(phrase: Str) -> NextWord? {
  claim if result is some(next) { phrase.is_boundary(next.end) }
  claim if starts_with_numeral(after_spaces(phrase.bytes)) {
    result is some(next) and has_same_numeral(next.word.bytes, after_spaces(phrase.bytes))
  }

  seek_word(phrase, 0, is_deciding: true)
}

// The word after the deciding one, which ends at this position. It's empty if there's none.
pub fn following_word(text: Str, from: Size) -> Text {
  require from > text.size or text.is_boundary(from)

  seek_word(text, from, is_deciding: false)?.word else ""
}

// A tag that's alone in its backticks counts only as a deciding word. As the following one, "`<b>`"
// would suggest a label.
fn seek_word(text: Str, from: Size, is_deciding: Bool) -> NextWord? {
  require from > text.size or text.is_boundary(from)
  claim if result is some(next) { text.is_boundary(next.end) }
  claim if from == 0 and starts_with_numeral(after_spaces(text.bytes)) {
    result is some(next) and has_same_numeral(next.word.bytes, after_spaces(text.bytes))
  }

  var at = from, line_breaks = 0, is_opened = false, is_quoted = false, is_clear = true
  var emphasis: Ascii? = none
  while at < text.size {
    invariant if from == 0 and starts_with_numeral(after_spaces(text.bytes)) {
      at <= text.bytes.skip(0, " ")
    }

    piece = piece_at(text, at)
    var end = piece.end
    match piece.kind {
      :invisible => {}
      :tag(tag) => {
        is_shown = is_deciding and is_alone_in_backticks(text[..at], text[end..])
        if is_shown or tag.is_mentioned(text[end..]) {
          return NextWord { word: tag.name, end, is_quoted: true, is_clear: false }
        }

        if tag.name is "code" | "kbd" | "q" | "samp" | "tt" { is_quoted = true }
        if tag.is_styling() { line_breaks = 0 }  // Its line isn't blank.
        if not tag.is_styling() and not tag.is_bare or tag.is_block() { is_clear = false }
      }
      :character(c) if c.is_space() => {
        if c == '\n' { line_breaks += 1 }
        if text[at] == '\n' and fences.opens_fence(lines.line_around(text, end)) {
          is_clear = false
        }

        // After an opening mark, a space suggests that the marks are the subject, as in
        // `an "" key`.
        if line_breaks > 1 or is_opened and c is ' ' | '\n' { is_clear = false }
      }
      :character('>') if line_breaks > 0 => {}  // A quotation in Markdown goes on.
      :character('!') if text.get(end) == '[' => is_clear = false  // A picture in Markdown.
      :character(c) if is_opening_mark(c) => {
        is_opened = true
        if is_quote(c) { is_quoted = true }
      }
      :character(_) => {
        end = at + emphasis_size(text[at..])
        if end == at {
          (word, word_end) = read_word(text, at)
          if is_cut_short(text[word_end..]) { is_clear = false }
          if emphasis is some(mark) and not is_closed(text, at, word_end, mark) { is_clear = false }
          whole = read_whole_word(text, word, word_end)
          return NextWord { word, end: word_end, is_quoted, is_clear, whole }
        }

        emphasis = Ascii(text[at])
      }
    }

    at = end
  }

  none
}

// Whether backticks open and close right around what's between these texts, past any spaces.
fn is_alone_in_backticks(before: Str, after: Str) -> Bool {
  opening = before.trim_end_chars(" ")
  size = opening.size - opening.trim_end_chars("`").size
  size > 0 and after.trim_start_chars(" ").bytes.skip(0, "`") == size
}

// Whether tags and comments put the first space after a phrase's first word beyond `limit`, which
// is the end of some later word or of the phrase.
pub fn markup_puts_space_past(phrase: Str, limit: Int) -> Bool {
  claim if result { phrase.has('<') }

  limit < phrase.size
    and phrase.first_bytes(limit).has('<')
    and is_end_past(
      phrase,
      limit,
      is_letter_or_number,
      kind => kind is :character(c) and c.is_space(),
    )
}

// Whether a phrase's first word may end beyond `limit`, because of markup or of its own length.
pub fn word_ends_past(phrase: Str, limit: Int) -> Bool {
  limit < phrase.size and is_end_past(phrase, limit, is_in_word, kind => match kind {
    :invisible => false
    :tag(tag) => not tag.is_styling()
    :character(c) => not (is_joiner(c) or c == '*')
  })
}

// Whether the first piece that `is_end` accepts after a letter starts beyond `limit`. It starts to
// read nothing beyond there.
fn is_end_past(
  phrase: Str,
  limit: Int,
  is_letter: fn(Char) -> Bool,
  is_end: fn(Kind) -> Bool,
) -> Bool {
  require limit < phrase.size

  var at = 0, has_letters = false
  while at <= limit {
    piece = piece_at(phrase, at)
    if piece.kind is :character(c) and is_letter(c) {
      has_letters = true
    } else if has_letters and is_end(piece.kind) {
      return false
    }

    at = broken.next_part(phrase, at) else piece.end
  }

  true
}

// The size of the marks that open "**bold**" or "_'this'_". It's 0 where they're a symbol instead,
// as in "* sign", "*.txt" and "~8".
fn emphasis_size(text: Str) -> Size {
  claim text.is_boundary(result) and (result == 0 or text[0] is '*' | '_' | '~')

  if text.get(0) is not some('*' | '_') and not text.starts_with("~~") { return 0 }
  (marks, rest) = unicode.split_prefix_where(text, c => is_emphasis(c) or is_opening_mark(c))
  (first, _) = rest.bytes.decode_char(0) else return 0
  is_word = is_letter_or_number(first)
    or first is '<' | '\u{1b}' | '&' | '#' | '@' | '-' | '+'
    or unicode.category(first) is :currency_symbol

  if is_word { marks.size } else { 0 }
}

// Whether emphasis that was opened before a word is closed in its paragraph. If not, its mark may
// be spoken, as in "*pointer" and "_private".
fn is_closed(text: Str, word_start: Size, word_end: Size, mark: Ascii) -> Bool {
  require 0 < word_start <= word_end <= text.size

  from = if mark == '_' { word_end } else { word_start }  // An underscore can be part of a name.
  close = from + (text.bytes[from..].find(mark) else return false)
  is_before_word = has_alphanumeric_at(text, close + 1)
  not text[close - 1].is_space()
    and not is_before_word
    and Run.paragraph.end(text[..close + 1], word_start) > close
}

// Reads any leading symbols, and then letters and digits with the single marks that join them, as
// in "-$1,800" and "o'clock". Returns the word and where it ends.
fn read_word(text: Str, start: Size) -> (Text, Size) {
  require text.is_boundary(start)
  claim start <= result.1 and text.is_boundary(result.1)
  claim if starts_with_numeral(text.bytes[start..]) {
    has_same_numeral(result.0.bytes, text.bytes[start..])
  }

  var word = "", end = start, at = start, has_letters = false, joiner: Char? = none
  spec numeral_end = start + digits_end(text.bytes[start..])
  while at < text.size {
    // A numeral is copied as it is, and then the word ends or goes on with the next byte.
    invariant if starts_with_numeral(text.bytes[start..]) {
      has_letters == (at > start + digits_start(text.bytes[start..]))
        and if at <= numeral_end {
          word.bytes == text.bytes[start..at] and joiner is none
        } else {
          word.bytes.starts_with(text.bytes[start..numeral_end + 1])
            or word.bytes == text.bytes[start..numeral_end] and joiner == Char(text[numeral_end])
        }
    }

    piece = piece_at(text, at)
    match piece.kind {
      :invisible => {}
      :tag(tag) => if not tag.is_styling() { break }
      :character(c) if is_in_word(c) => {
        if joiner.take() is some(mark) { word.push_char(mark) }
        word.push_char(c)
        end = piece.end
        has_letters = true
      }
      :character(c) if not has_letters => {
        if c.is_space() or is_quote(c) or at > start and c is ')' | ']' { break }
        word.push_char(c)
        end = piece.end
      }
      :character('*') if text.get(at + 1) == '*' or text[..at].ends_with("*") => {}  // "**h**our"
      :character(c) => {
        if joiner is not none or not is_joiner(c) { break }
        joiner = c
      }
    }

    at = piece.end
  }

  (word, end)
}

// If a break follows this word, which ends at `end`, reads on through all of its other parts.
fn read_whole_word(text: Str, word: Str, end: Size) -> WholeWord? {
  require text.is_boundary(end)

  _ = try broken.next_part(text, end)
  var whole = WholeWord { joined: word, hyphenated: word }, at = end
  while broken.next_part(text, at) is some(start) {
    (part, part_end) = read_word(text, start)
    whole.joined.add(part)
    if text.bytes.decode_char(at) is some((hyphen, _)) and broken.is_hard_hyphen(hyphen) {
      whole.hyphenated.push_char(hyphen)
    }

    whole.hyphenated.add(part)
    at = part_end
  }

  whole
}

fn is_in_word(c: Char) -> Bool {
  is_letter_or_number(c) or unicode.category(c) is :nonspacing_mark | :spacing_mark
}

fn is_joiner(c: Char) -> Bool {
  broken.is_hard_hyphen(c) or c is '.' | ',' | '\'' | '’' | '/' | '\u{2044}' | ':' | '_' | '&'
}

// Whether what was read is only a part or a name of what's spoken, as in "[h]ouse", "(s)he" and
// "[[page|label]]". `after` is the text that follows it.
fn is_cut_short(after: Str) -> Bool {
  after.starts_with("|") or after.bytes is [')' | ']', next, ..] and next.is_letter()
}
