// Tracks what comes before a place in a text, which helps to tell an article from a label.

import ../speech/speech { is_letter_or_number }
import ./markup { is_quote }

// What separates a place from the word before it. A later case outranks an earlier one.
pub type Gap =
  | space
  | comma  // Or any other mark after which a sentence simply goes on.
  // A colon, a dash, an opening quote or a line break that's no wrap. A sentence may start.
  | lead_in
  | full_stop
  | paragraph  // Or the start of the text.

pub type Context {
  pub readonly gap: Gap = :paragraph,
  unquoted_gap: Gap = :paragraph,  // What the gap would be without its quotes.
  word_start: Size = 0,
  word_end: Size = 0,
  is_in_word: Bool = false,
  is_line_blank: Bool = true,
}

pub fn Context.new() -> Context { Context {} }

// Its word is a part of this text that ends by this position.
pub spec fn Context.is_within(self, text: Str, at: Int) -> Bool {
  @word_start <= @word_end <= at and text.is_boundary(@word_start) and text.is_boundary(@word_end)
}

// These are ASCII letters, with whitespace or nothing before them.
pub spec fn is_word(text: [u8], start: Int, end: Int) -> Bool {
  0 <= start < end <= text.size
    and (start == 0 or text[start - 1].is_space())
    and every at in start..end { text[at].is_letter() }
}

// If such a word and one space come just before this position, it knows that.
pub spec fn Context.knows_word_before(self, text: [u8], at: Int) -> Bool {
  every start in 0..at {
    if is_word(text, start, at - 1) and text.get(at - 1) == ' ' { @is_after(start, at - 1) }
  }
}

// It has kept up with the words of a text that's been passed as far as this position.
pub spec fn Context.is_current(self, text: [u8], at: Int) -> Bool {
  if 0 <= at < text.size {
    (if at == 0 or text[at - 1].is_space() { not @is_in_word })
      and (if text[at].is_letter() { @knows_word_before(text, at) })
      and every start in 0..at {
        if is_word(text, start, at) {
          not text[at].is_letter() and if text[at] == ' ' { @is_after(start, at) }
        }
      }
  }
}

spec fn Context.is_after(self, start: Int, end: Int) -> Bool {
  @gap is :space and @unquoted_gap is :space and @word_start == start and @word_end == end
}

// The latest run of letters and digits in this paragraph.
pub fn Context.word(self, text: Str) -> Str {
  proved require @is_within(text, text.size)

  if @gap is :paragraph { text[..0] } else { text[@word_start..@word_end] }
}

pub fn Context.pass_character(edit self, c: Char, start: Size, end: Size) {
  if is_letter_or_number(c) {
    word_start = if @is_in_word { @word_start } else { start }
    self = Context {
      gap: :space,
      unquoted_gap: :space,
      word_start,
      word_end: end,
      is_in_word: true,
      is_line_blank: false,
    }

    return
  }

  @widen(if c == '\n' and @is_line_blank { :paragraph } else { gap_of(c) })

  // A quote can start a sentence, unless a space after it shows that it was a closing one.
  if is_quote(c) { @gap = wider(@gap, :lead_in) }
  if c.is_space() { @gap = @unquoted_gap }
  @is_line_blank = c == '\n' or @is_line_blank and c.is_space()
}

// Code stands in a sentence as a word does, but says nothing about what follows it.
pub fn Context.pass_code(edit self) {
  self = Context { gap: :space, unquoted_gap: :space, is_line_blank: false }
}

pub fn Context.widen(edit self, gap: Gap) {
  @is_in_word = false
  @gap = wider(@gap, gap)
  @unquoted_gap = wider(@unquoted_gap, gap)
}

fn wider(one: Gap, other: Gap) -> Gap {
  if Int(one) > Int(other) { one } else { other }
}

fn gap_of(c: Char) -> Gap {
  match c {
    '.' | '!' | '?' | '…' => :full_stop
    '\n' | ':' | '-' | '–' | '—' | '|' | '[' | ']' | ')' => :lead_in
    '*' | '_' => :space
    else => if c.is_space() or is_quote(c) { :space } else { :comma }
  }
}

// What came before each bracket that's open.
pub type Brackets { outside: List<Context> = [] }

pub fn Brackets.new() -> Brackets { Brackets {} }

pub spec fn Brackets.are_within(self, text: Str, at: Int) -> Bool {
  every earlier in @outside { earlier.is_within(text, at) }
}

// Passes a character from `start` to `end`. A link's text is part of its sentence. After any other
// brackets in mid-sentence, it goes on from where it was, as in "Patient[1] A".
pub fn Brackets.pass_character(
  edit self,
  edit before: Context,
  text: Str,
  c: Char,
  start: Size,
  end: Size,
) {
  if c == '\n' { @outside.clear() }
  if c is '(' | '[' { @outside.push(before) }
  if c is ')' | ']' and @outside.pop() is some(earlier) {
    if c == ']' and text.get(end) is some('(' | '[') { return before.widen(:space) }
    if earlier.unquoted_gap is :space | :comma {
      before = Context { ..earlier, is_in_word: false, is_line_blank: false }
      return
    }
  }

  before.pass_character(c, start, end)
}
