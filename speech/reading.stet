// What the rules of pronunciation say about a word.

pub type Article = a | an

// Why a word takes its article.
pub type Reason =
  | vowel_sound         // apple
  | consonant_sound     // pear
  | silent_h            // hour
  | you_sound           // unicorn
  | w_sound             // one
  | letter(Text)        // FAQ, with the name of its first letter
  | capitals_as_word    // NASA
  | numeral(Text)       // 18,000, with the first word of its spoken form
  | symbol(Text)        // &, with the first word of its name
  | table_prefix(Text)  // The caller's table has this prefix.
  | table_word          // The caller's table has the whole word.
  | unknown             // Nothing is known about how it's spoken.

pub Reason is Shown {
  fn text(self) -> Text {
    match self {
      :vowel_sound => "it starts with a vowel sound"
      :consonant_sound => "it starts with a consonant sound"
      :silent_h => "its h is silent"
      :you_sound => "it starts with the sound of \"you\""
      :w_sound => "it starts with a w sound"
      :letter(name) => "its first letter is spoken by name, as \"{name}\""
      :capitals_as_word => "its capitals are read as a word"
      :numeral(first) => "the number is spoken starting with \"{first}\""
      :symbol(name) => "the symbol is spoken starting with \"{name}\""
      :table_prefix(prefix) => "the table has the prefix \"{prefix}\""
      :table_word => "the table has this word"
      :unknown => "how it's spoken isn't known"
    }
  }
}

// A reading isn't certain if it's a guess, or if careful speakers use both articles.
pub data Reading { article: Article, reason: Reason, is_certain: Bool = true }

pub fn Reading.uncertain(take self) -> Reading { Reading { ..self, is_certain: false } }

pub fn Reading.is_surely(self, article: Article) -> Bool { @is_certain and @article == article }

pub fn unknown() -> Reading { Reading { article: :a, reason: :unknown, is_certain: false } }
