// Tracks what comes before a place in a text, which helps to tell an article from a label.

import ../speech/speech { is_letter_or_number }

// What separates a place from the word before it. A later case outranks an earlier one.
pub type Gap =
  | space
  | comma    // Or any other mark after which a sentence simply goes on.
  | lead_in  // A colon, a dash, a quote or a line break that's no wrap. A sentence may start.
  | full_stop
  | paragraph  // Or the start of the text.

pub type Context {
  pub readonly gap: Gap = :paragraph,
  word_start: Size = 0,
  word_end: Size = 0,
  is_in_word: Bool = false,
  is_line_blank: Bool = true,
}

pub fn Context.new() -> Context { Context {} }

// Its word is a part of this text that ends by this position.
pub spec fn Context.is_within(self, text: Str, at: Int) -> Bool {
  @word_start <= @word_end <= at and text.is_boundary(@word_start) and text.is_boundary(@word_end)
}

// These are ASCII letters, with whitespace or nothing before them.
pub spec fn is_word(text: [u8], start: Int, end: Int) -> Bool {
  0 <= start < end <= text.size
    and (start == 0 or text[start - 1].is_space())
    and every at in start..end { text[at].is_letter() }
}

// If such a word and one space come just before this position, it knows that.
pub spec fn Context.knows_word_before(self, text: [u8], at: Int) -> Bool {
  every start in 0..at {
    if is_word(text, start, at - 1) and text.get(at - 1) == ' ' { @is_after(start, at - 1) }
  }
}

// It has kept up with the words of a text that's been passed as far as this position.
pub spec fn Context.is_current(self, text: [u8], at: Int) -> Bool {
  if 0 <= at < text.size {
    (if at == 0 or text[at - 1].is_space() { not @is_in_word })
      and (if text[at].is_letter() { @knows_word_before(text, at) })
      and every start in 0..at {
        if is_word(text, start, at) {
          not text[at].is_letter() and if text[at] == ' ' { @is_after(start, at) }
        }
      }
  }
}

spec fn Context.is_after(self, start: Int, end: Int) -> Bool {
  @gap is :space and @word_start == start and @word_end == end
}

// The latest run of letters and digits in this paragraph.
pub fn Context.word(self, text: Str) -> Str {
  proved require @is_within(text, text.size)

  if @gap is :paragraph { text[..0] } else { text[@word_start..@word_end] }
}

pub fn Context.pass_character(edit self, c: Char, start: Size, end: Size) {
  if is_letter_or_number(c) {
    word_start = if @is_in_word { @word_start } else { start }
    self = Context {
      gap: :space,
      word_start,
      word_end: end,
      is_in_word: true,
      is_line_blank: false,
    }

    return
  }

  @widen(if c == '\n' and @is_line_blank { :paragraph } else { gap_of(c) })
  @is_line_blank = c == '\n' or @is_line_blank and c.is_space()
}

// Code stands in a sentence as a word does, but says nothing about what follows it.
pub fn Context.pass_code(edit self) { self = Context { gap: :space, is_line_blank: false } }

pub fn Context.widen(edit self, gap: Gap) {
  @is_in_word = false
  if Int(gap) > Int(@gap) { @gap = gap }
}

fn gap_of(c: Char) -> Gap {
  match c {
    '.' | '!' | '?' | '…' => :full_stop
    '\n' | ':' | '-' | '–' | '—' | '|' | '"' | '\'' | '“' | '‘' | '«' | '[' | ']' | ')' => :lead_in
    '*' | '_' => :space
    else => if c.is_space() { :space } else { :comma }
  }
}
