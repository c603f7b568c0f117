import article { Article, Correction, PrefixTable }

// Returns those of the words that don't get the article, so that a failure lists them all.
pub fn not_given(expected: Article, words: Str) -> List<Text> {
  words.words().filter(word => article.choose(word)?.article != expected).map(word => "{word}")
}

pub fn uncertain_among(words: Str) -> List<Text> {
  words.words().filter(word => article.choose(word)?.is_certain != true).map(word => "{word}")
}

pub fn certain_among(words: Str) -> List<Text> {
  words.words().filter(word => article.choose(word)?.is_certain != false).map(word => "{word}")
}

pub fn explain(phrase: Str) -> Text {
  choice = article.choose(phrase) else return "no word"
  "{choice}"
}

pub fn corrected(text: Str) -> Text { article.correct(text).text }

// Each @ of this page is an "a" that should become "an", and nothing else should change. Returns
// the correction, for what else it reports.
pub fn correct_page(page: Str, table: PrefixTable = PrefixTable()) -> Correction {
  correction = article.correct(page.replace("@", "a"), table)
  expect correction.text == page.replace("@", "an")
  correction
}

// The same, where no article should be kept but these.
pub fn expect_corrected(page: Str, kept: [Text] = []) {
  expect doubts_of(correct_page(page)) == kept
}

// Whether correction leaves this text alone, and still corrects a sentence after it.
pub fn is_stepped_over(text: Str) -> Bool {
  corrected("{text}It is a egg.") == "{text}It is an egg."
}

pub fn doubts(text: Str) -> List<Text> { doubts_of(article.correct(text)) }

// Where each kept article is, and why it was kept, as in "8 label".
fn doubts_of(correction: Correction) -> List<Text> {
  correction.kept.map(kept => "{kept.at} {kept.doubt.name}")
}

// Returns what correction makes of those lines that it changes.
pub fn changed_among(lines: Str) -> List<Text> {
  lines.lines().filter(line => corrected(line) != line).map(line => corrected(line))
}

// A table's entries, as in "a h-, an hour", where a hyphen shows a prefix.
pub fn listing(table: PrefixTable) -> Text {
  table.entries()
    .map(entry => "{entry.article.name} {entry.start}{if entry.is_whole_word { "" } else { "-" }}")
    .join(", ")
}

// A space, and the ways to wrap a line in its place.
pub const separators = [" ", "\n", "\r\n", "  \n", "\n  ", "\r\n\t", "\n> ", "\n>", "\r\n > > "]

pub type Separator = Int where 0 <= it < separators.size
