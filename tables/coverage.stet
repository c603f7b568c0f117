// Says which words a house style covers, in the terms that its claims use.

import unicode
import ../speech/reading { Article }
import ./prefix_table { Entry }

// An example's word covers what it reaches, and what its forms with capitals reach.
pub spec fn covers(given: Str, word: Str) -> Bool {
  reaches(given, word) or covers_in_capitals(given, word)
}

pub spec fn covers_in_capitals(given: Str, word: Str) -> Bool {
  any form: Text { is_form_of(form, given) and reaches(form, word) }
}

pub spec fn reaches(start: Str, word: Str) -> Bool {
  word == start or word.starts_with(stem(start))
}

// A word reaches all that start with it, if it starts with a letter and has three characters.
// Otherwise it reaches its hyphenated compounds.
pub spec fn stem(word: Str) -> Text {
  opaque

  if word.bytes.decode_char(0) is some((first, _))
      and unicode.is_letter(first)
      and word.char_count() >= 3 {
    word
  } else {
    "{word}-"
  }
}

// `form` is a small word with a capital first, or one of four or more letters in all capitals.
pub spec fn is_form_of(form: Str, word: Str) -> Bool {
  opaque

  form != word
    and word.bytes.decode_char(0) is some((first, size))
    and unicode.category(first) is :lowercase_letter
    and (every c in word.char_list() {
      unicode.category(c) is not :uppercase_letter | :titlecase_letter
    })
    and (form == "{unicode.title_char(first)}{word[size..]}"
      or word.char_list().count(unicode.is_letter) >= 4 and form == unicode.upper(word))
}

// Each entry is for an example or one of its forms, and none of those is left out.
pub spec fn are_for(entries: [Entry], examples: Map<Text, Article>) -> Bool {
  (every entry in entries { is_for(entry, examples) }) and every word, _ in examples {
    has_stem(entries, word) and every form: Text {
      if is_form_of(form, word) { has_stem(entries, form) and has_word(entries, form) }
    }
  }
}

pub spec fn is_for(entry: Entry, examples: Map<Text, Article>) -> Bool {
  any start: Text {
    is_listed(start, entry.article, examples)
      and entry.start == if entry.is_whole_word { start } else { stem(start) }
  }
}

pub spec fn is_listed(start: Str, article: Article, examples: Map<Text, Article>) -> Bool {
  any word, given in examples {
    given == article and (start == word or is_form_of(start, word))
  }
}

pub spec fn has_stem(entries: [Entry], word: Str) -> Bool {
  any entry in entries {
    not entry.is_whole_word and stem(word).starts_with(entry.start)
  }
}

pub spec fn has_word(entries: [Entry], word: Str) -> Bool {
  any entry in entries { entry.covers(word) }
}

// The entries cover the words that the examples do, though `fit` may have to add an example itself.
pub proof fn same_reach(entries: [Entry], examples: Map<Text, Article>, word: Str) {
  require are_for(entries, examples)
  claim every entry in entries {
    if entry.covers(word) {
      any given, article in examples { covers(given, word) and article == entry.article }
    }
  }

  claim every given, _ in examples {
    if reaches(given, word) and word != given or covers_in_capitals(given, word) {
      has_word(entries, word)
    }
  }
}
