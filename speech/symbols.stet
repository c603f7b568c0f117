// Reads words that start with a symbol or a Greek letter.

import unicode
import ./reading { Reading, unknown }
import ./words { read_word }

// Returns the first word of a symbol's usual name.
table symbol_name(symbol: Char) -> Str? {
  '&'        => "ampersand"
  '@'        => "at"
  '*'        => "asterisk"
  '='        => "equals"
  '!'        => "exclamation"
  '_'        => "underscore"
  '…'        => "ellipsis"
  '–'        => "en"
  '—'        => "em"
  '∞'        => "infinity"
  '∫'        => "integral"
  '←' or '→' => "arrow"
  '#'        => "hash"
  '%'        => "percent"
  '+'        => "plus"
  '±'        => "plus"
  '-' or '−' => "minus"
  '×'        => "times"
  '÷'        => "division"
  '/'        => "slash"
  '\\'       => "backslash"
  '|'        => "pipe"
  '^'        => "caret"
  '~'        => "tilde"
  '<'        => "less"
  '>'        => "greater"
  '.'        => "dot"
  ','        => "comma"
  ':'        => "colon"
  ';'        => "semicolon"
  '?'        => "question"
  '°'        => "degree"
  '§'        => "section"
  '©'        => "copyright"
  '®'        => "registered"
  '√'        => "square"
  '$'        => "dollar"
  '€'        => "euro"
  '£'        => "pound"
  '¥'        => "yen"
  '¢'        => "cent"
  '₹'        => "rupee"
  else       => none
}

const greek_names: List<Text> = [
  "alpha", "beta", "gamma", "delta", "epsilon", "zeta", "eta", "theta", "iota", "kappa", "lambda",
  "mu", "nu", "xi", "omicron", "pi", "rho", "sigma", "sigma", "tau", "upsilon", "phi", "chi", "psi",
  "omega",
]

// Reads a symbol by its name, as in "an & sign".
pub fn read_symbol(symbol: Char) -> Reading {
  name = symbol_name(symbol) else return unknown()

  // These also go by a name that takes the other article, such as "star", "bang" or "dash".
  has_other_name = symbol is '*' | '!' | '…' | '–' | '—' | '←' | '→' | '×'
  Reading {
    article: read_word(name).article,
    reason: :symbol(name),
    is_certain: not has_other_name,
  }
}

// Reads a Greek letter that stands for something, as in "an α particle".
pub fn read_greek(letter: Char) -> Reading {
  name = greek_names.get(Int(unicode.lower_char(letter)) - Int(Char('α'))) else return unknown()
  Reading { ..read_word(name), reason: :letter(name) }
}

// Reads a symbol that comes right before a numeral. Returns none if the numeral is spoken first.
pub fn read_before_numeral(symbol: Char) -> Reading? {
  // "$8" is "eight dollars".
  if unicode.category(symbol) is :currency_symbol { return none }

  match symbol {
    '#' => Reading { article: :a, reason: :symbol("number") }
    '.' => Reading { article: :a, reason: :numeral("point") }
    '-' | '−' | '+' | '±' | '§' | '√' => read_symbol(symbol)
    else => read_symbol(symbol).uncertain()
  }
}
