// Tracks what comes before a place in a text, which helps to tell an article from a label.

import ../speech/speech { is_letter_or_number }
import ./markup { is_emphasis, is_opening_mark, is_quote }
import ./tags { Tag }

// What separates a place from the word before it. A later case outranks an earlier one.
pub type Gap =
  | space
  | comma  // Or any other mark after which a sentence simply goes on.
  // A colon, a dash, an opening quote or a line break that's no wrap. A sentence may start.
  | lead_in
  | full_stop
  | paragraph  // Or the start of the text.

pub type Context {
  pub readonly gap: Gap = :paragraph,
  unquoted_gap: Gap = :paragraph,  // What the gap would be without its quotes.
  word_start: Size = 0,
  word_end: Size = 0,
  is_in_word: Bool = false,
  is_line_blank: Bool = true,
}

pub fn Context.new() -> Context { Context {} }

// Its word is a part of this text that ends by this position.
pub spec fn Context.is_within(self, text: Str, at: Int) -> Bool {
  @word_start <= @word_end <= at and text.is_boundary(@word_start) and text.is_boundary(@word_end)
}

// These are ASCII letters, with whitespace or nothing before them.
pub spec fn is_word(text: [u8], start: Int, end: Int) -> Bool {
  0 <= start < end <= text.size
    and (start == 0 or text[start - 1].is_space())
    and every at in start..end { text[at].is_letter() }
}

// If such a word and one space come just before this position, it knows that.
pub spec fn Context.knows_word_before(self, text: [u8], at: Int) -> Bool {
  every start in 0..at {
    if is_word(text, start, at - 1) and text.get(at - 1) == ' ' { @is_after(start, at - 1) }
  }
}

// It has kept up with the words of a text that's been passed as far as this position.
pub spec fn Context.is_current(self, text: [u8], at: Int) -> Bool {
  if 0 <= at < text.size {
    (if at == 0 or text[at - 1].is_space() { not @is_in_word })
      and (if text[at].is_letter() { @knows_word_before(text, at) })
      and every start in 0..at {
        if is_word(text, start, at) {
          not text[at].is_letter() and if text[at] == ' ' { @is_after(start, at) }
        }
      }
  }
}

spec fn Context.is_after(self, start: Int, end: Int) -> Bool {
  @gap is :space and @unquoted_gap is :space and @word_start == start and @word_end == end
}

// The latest run of letters and digits in this paragraph.
pub fn Context.word(self, text: Str) -> Str {
  proved require @is_within(text, text.size)

  if @gap is :paragraph { text[..0] } else { text[@word_start..@word_end] }
}

fn Context.pass_character(edit self, c: Char, start: Size, end: Size) {
  if is_letter_or_number(c) {
    word_start = if @is_in_word { @word_start } else { start }
    self = Context {
      gap: :space,
      unquoted_gap: :space,
      word_start,
      word_end: end,
      is_in_word: true,
      is_line_blank: false,
    }

    return
  }

  @widen(if c == '\n' and @is_line_blank { :paragraph } else { gap_of(c) })

  // A quote can start a sentence, unless a space after it shows that it was a closing one.
  if is_quote(c) { @gap = wider(@gap, :lead_in) }
  if c.is_space() { @gap = @unquoted_gap }
  @is_line_blank = c == '\n' or @is_line_blank and c.is_space()
}

// Code stands in a sentence as a word does, but says nothing about what follows it.
fn Context.pass_code(edit self) {
  self = Context { gap: :space, unquoted_gap: :space, is_line_blank: false }
}

fn Context.widen(edit self, gap: Gap) {
  @is_in_word = false
  @gap = wider(@gap, gap)
  @unquoted_gap = wider(@unquoted_gap, gap)
}

fn wider(one: Gap, other: Gap) -> Gap {
  if Int(one) > Int(other) { one } else { other }
}

fn gap_of(c: Char) -> Gap {
  match c {
    '.' | '!' | '?' | '…' => :full_stop
    '\n' | ':' | '-' | '–' | '—' | '|' | '[' | ']' | ')' => :lead_in
    '*' | '_' => :space
    else => if c.is_space() or is_quote(c) { :space } else { :comma }
  }
}

// Follows a text from its start, and is told of each thing that's passed.
pub type Trail {
  pub readonly before: Context = Context(),

  // A letter here would be part of something longer, as in "Q&A" or "f(a".
  pub readonly is_joined: Bool = false,
  brackets: List<Context> = [],  // What came before each one that's open.
}

pub fn Trail.new() -> Trail { Trail {} }

// It has followed this text as far as this position.
pub spec fn Trail.is_current(self, text: Str, at: Int) -> Bool {
  @before.is_within(text, at)
    and @before.is_current(text.bytes, at)
    and every earlier in @brackets { earlier.is_within(text, at) }
}

pub fn Trail.pass_fenced_block(edit self) { @before.widen(:paragraph) }

pub fn Trail.pass_span(edit self) {
  @before.pass_code()
  @is_joined = true
}

pub fn Trail.pass_tag(edit self, tag: Tag) {
  if not tag.is_styling() { @is_joined = tag.name is "sub" | "sup" }
  if tag.is_block() { @before.widen(:paragraph) }
  if tag.name == "br" { @before.widen(:lead_in) }
}

// Passes what's inside a code element, whose opening tag has been passed.
pub fn Trail.pass_element(edit self) { @before.pass_code() }

// Passes a line feed that stands for a space, and the margin after it.
pub fn Trail.pass_wrap(edit self, start: Size, end: Size) {
  @before.pass_character(' ', start, end)
  @is_joined = false
}

// Passes a character from `start` to `end`, or a run of letters and digits that starts with it.
pub fn Trail.pass_character(edit self, text: Str, c: Char, start: Size, end: Size) {
  if c.is_space() or c is '"' | '“' | '—' | '…' {
    @is_joined = false
  } else if not is_opening_mark(c) and not is_emphasis(c) {
    @is_joined = true
  }

  // A link's text is part of its sentence. After any other brackets in mid-sentence, it goes on
  // from where it was, as in "Patient[1] A".
  if c == '\n' { @brackets.clear() }
  if c is '(' | '[' { @brackets.push(@before) }
  if c is ')' | ']' and @brackets.pop() is some(earlier) {
    if c == ']' and text.get(end) is some('(' | '[') { return @before.widen(:space) }
    if earlier.unquoted_gap is :space | :comma {
      @before = Context { ..earlier, is_in_word: false, is_line_blank: false }
      return
    }
  }

  @before.pass_character(c, start, end)
}
