// The forms with capitals that a house style's word also covers.

import unicode
import ../speech/reading { Article }
import ./coverage { is_form_of }

// A shorter word in capitals is often spelled out, as "SQL" is.
const min_shouted_letters = 4

// Gives each form the article of the first word that has it, unless it's an example itself.
pub fn articles_of_forms(examples: Map<Text, Article>) -> Map<Text, Article> {
  claim every word, _ in examples {
    every form: Text {
      if is_form_of(form, word) { result.has(form) }
    }
  }

  claim every form, article in result {
    if examples.has(form) {
      examples.get(form) == article
    } else {
      any word, given in examples { is_form_of(form, word) and given == article }
    }
  }

  var forms = Map<Text, Article>()
  for word, article in examples {
    for form in forms_of(word) {
      if not forms.has(form) { forms[form] = examples.get(form) else article }
    }
  }

  forms
}

// Only a word that starts with a small letter, and has no capital, has any.
fn forms_of(word: Str) -> List<Text> {
  claim every form: Text { result.has(form) == is_form_of(form, word) }

  (first, size) = word.bytes.decode_char(0) else return []
  if unicode.category(first) is not :lowercase_letter or word.char_list().any(is_capital) {
    return []
  }

  var forms: List<Text> = ["{unicode.title_char(first)}{word[size..]}"]
  if word.char_list().count(unicode.is_letter) >= min_shouted_letters {
    forms.push(unicode.upper(word))
  }

  forms.filter(form => form != word)  // A few small letters have no capital.
}

fn is_capital(c: Char) -> Bool { unicode.category(c) is :uppercase_letter | :titlecase_letter }
