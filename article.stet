// Chooses and corrects the English articles "a" and "an" by how the next word is spoken.

pub module

// No text may crash the program that calls this package, or keep a call from ending.
must not panic

import ./choice as choosing
import ./correction
import ./prose/broken { follows_plain_break }
import ./prose/candidates { has_no_code }
import ./prose/indented { is_plainly_indented }
import ./prose/labels { is_plain_label }
import ./prose/next_word { after_spaces, next_word }
import ./report {
  are_apart, are_in_order, has_cause, is_choice_after, is_kept_article, may_have_block_or_formula,
  misses_nothing, stops_at_mark, swap_articles, with_changes, without_n,
}
import ./speech/numerals { first_group_suffices, starts_with_numeral, suits_numeral }
import ./speech/reading
import ./tables/examples as example_list
import ./tables/prefix_table
import ./tables/propose
import ./tables/styles { follows_style }
import ./templates/filling
import ./templates/message as messages { is_spaced_and_heard, suits_what_follows }
import ./templates/parts { first_stray }
import ./templates/template as templates

pub type Article = reading.Article
pub type Reason = reading.Reason
pub type Choice = choosing.Choice
pub type Correction = report.Correction
pub type Change = report.Change
pub type Kept = report.Kept
pub type Doubt = report.Doubt
pub type Example = example_list.Example
pub type ExampleError = example_list.ExampleError
pub type PrefixTable = prefix_table.PrefixTable
pub type Entry = prefix_table.Entry
pub type Template = templates.Template
pub type TemplateError = parts.TemplateError
pub type Message = messages.Message
pub type Placed = messages.Placed
pub type FillError = filling.FillError

// Chooses the article that goes before a phrase, looking past quotes and markup. Returns none if
// the phrase has no word. A table overrules the built-in rules for the words that it covers.
pub fn choose(phrase: Str, table: PrefixTable = PrefixTable()) -> Choice? {
  claim terminates

  // With no table, a numeral such as "180" or "$18,000" gets the article of its spoken form.
  spec start = after_spaces(phrase.bytes)
  claim if table.is_empty() and starts_with_numeral(start) {
    result is some(choice) and suits_numeral(choice.article, start)
  } by {
    if result is some(choice) { first_group_suffices(choice.article, start) }
  }

  choosing.choose(phrase, table)
}

// Puts the article before a phrase, as in "an hour". Returns none if the phrase has no word.
pub fn with_article(phrase: Str, table: PrefixTable = PrefixTable()) -> Text? {
  claim terminates

  choice = try choose(phrase, table)
  "{choice.article.name} {phrase}"
}

// Corrects the articles in plain text, Markdown or HTML. It leaves labels, code and formulas
// alone, and any article whose choice isn't certain. If `unclosed` isn't none, the text from there
// on was skipped.
pub fn correct(text: Str, table: PrefixTable = PrefixTable()) -> Correction {
  claim terminates
  claim swap_articles(text.bytes, result.changes)
  claim result.text.bytes == with_changes(text.bytes, result.changes, text.size)

  // Whatever is taken for an article, nothing but an n is ever added or lost.
  claim without_n(result.text.bytes) == without_n(text.bytes)

  // Where a choice is uncertain, the writer's article stays.
  claim every change in result.changes { change.choice.is_certain }

  // Labels such as those of "vitamin A" and "Company A immediately" stay.
  claim every change in result.changes {
    not is_plain_label(text.bytes, change.at, change.from, change.choice.word)
  }

  // So does the end of a word that's hyphenated across lines.
  claim every change in result.changes { not follows_plain_break(text.bytes, change.at) }

  // So does indented code. With no indentation or formula's delimiter, nothing is taken for code.
  claim every change in result.changes { not is_plainly_indented(text.bytes, change.at) }
  claim every kept in result.kept {
    if kept.doubt is :code { may_have_block_or_formula(text.bytes) }
  }

  // Each change goes by the word that follows it, and by the caller's table.
  claim every change in result.changes {
    is_choice_after(text, change.at + change.from.size, table, change.choice)
  }

  // What's reported as kept is really there, looks wrong, and isn't changed as well.
  claim every kept in result.kept { is_kept_article(text, kept, table) }
  claim are_apart(result.changes, result.kept)
  claim are_in_order(result.changes, result.kept)

  // Where there's no code or tag, every article that looks wrong is changed or kept. An "an" is
  // taken for a label only before a symbol or a word such as "and", at the end of its block, or
  // right after a word's break.
  claim if has_no_code(text.bytes) { misses_nothing(text, table, result.changes, result.kept) }
  claim every kept in result.kept { has_cause(text, kept) }

  // Where unclosed code is reported, its mark is there, and nothing after it is changed or kept.
  claim if result.unclosed is some(start) {
    stops_at_mark(text, start, result.changes, result.kept)
  }

  correction.correct(text, table)
}

// Reads a template such as "You found {a} {item}.", which has a mark for an article and a slot for
// a value. "{{" and "}}" each stand for one brace, and any other brace is refused.
pub fn parse_template(text: Str) -> Template fails TemplateError {
  claim terminates
  claim if succeeds {
    result.is_read_from(text) and first_stray(text.bytes, 0) is none
  }

  claim if fails :stray_brace(at) { first_stray(text.bytes, 0) == at }

  templates.parse(text)
}

// Copies each slot's value as it is, and gives each mark the article that suits what follows it.
// Fails if a slot has no value, or else if a mark has no word after it.
pub fn fill(
  template: Template,
  values: Map<Text, Text>,
  table: PrefixTable = PrefixTable(),
) -> Message fails FillError {
  claim terminates
  claim if succeeds {
    template.gives(values, result) and suits_what_follows(result, table)
  }

  claim if fails :no_value(name) { template.first_missing(values) == name }
  claim if succeeds or fails :no_word(_) { template.first_missing(values) is none }
  claim if fails :no_word(at) { template.has_mark_at(at) }

  template.fill(values, table)
}

// Correction changes no mark of a filled message that whitespace follows.
pub proof fn marks_need_no_correction(message: Message, table: PrefixTable) {
  require suits_what_follows(message, table)
  claim if correct(message.text, table) returns corrected {
    every change in corrected.changes {
      every placed in message.articles {
        if is_spaced_and_heard(message, placed) { change.at != placed.at }
      }
    }
  }

  if correct(message.text, table) returns corrected {
    prove every change in corrected.changes {
      every placed in message.articles {
        if is_spaced_and_heard(message, placed) { change.at != placed.at }
      }
    } by {
      messages.change_is_elsewhere(message, placed, change, table)
    }
  }
}

// Reads one example from each line, such as "an hour". Blank lines are skipped.
pub fn parse_examples(text: Str) -> List<Example> fails ExampleError {
  claim terminates

  example_list.parse(text)
}

// Condenses examples into a table with as few entries as possible. Its prefixes are short and cover
// many other words, so the examples should be a broad sample.
pub fn condense(examples: [Example]) -> PrefixTable fails ExampleError {
  claim terminates
  claim if fails { not example_list.are_consistent(examples) }
  claim if succeeds {
    every example in examples {
      if choose(example.phrase, result) returns choice { choice?.article == example.article }
    }
  }

  articles = example_list.by_word(examples)
  prefix_table.fit(propose.fewest(articles), articles)
}

// Makes a table for a few words that you say your own way. "an herb" covers "herbal", "Herb" and
// "HERB" too, but leaves "house" to the built-in rules.
pub fn house_style(examples: [Example]) -> PrefixTable fails ExampleError {
  claim terminates
  claim if fails { not example_list.are_consistent(examples) }
  claim if succeeds {
    every example in examples {
      if choose(example.phrase, result) returns choice { choice?.article == example.article }
    }
  }

  // A word that an example covers goes by the style, and any other is as it is with no table.
  claim if succeeds {
    every phrase: Text {
      if choose(phrase, result) returns styled and choose(phrase) returns plain {
        follows_style(styled, plain, phrase, examples)
      }
    }
  }

  articles = example_list.by_word(examples)
  entries = propose.house_style(articles)
  style = prefix_table.fit(entries, articles)
  prove every phrase: Text {
    if choose(phrase, style) returns styled and choose(phrase) returns plain {
      follows_style(styled, plain, phrase, examples)
    }
  } by {
    styles.style_is_followed(style, entries, articles, examples, phrase)
  }

  style
}

// A table that's made from another's entries gives the same choice and reasoning.
pub proof fn entries_answer_alike(table: PrefixTable, phrase: Str) {
  claim choose(phrase, PrefixTable(table.entries())) == choose(phrase, table)

  if next_word(phrase) returns some(next) {
    prefix_table.entries_read_alike(table, next.word)

    // A broken word's other spellings are looked up too.
    if next.whole is some(whole) {
      prefix_table.entries_read_alike(table, whole.joined)
      prefix_table.entries_read_alike(table, whole.hyphenated)
    }
  }
}
