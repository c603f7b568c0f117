// Finds the first sound of an ordinary word from its spelling.

import ./reading { Article, Reading, Reason }

// The stems are where spelling misleads, and the longest one that matches wins. One that ends in a
// period matches only the whole word.
table Sound | article: Article | stems: Str {
  silent_h  | :an              | "heir honest honor honour hors. hour"
  you       | :a               | """
    eu ewa ewe ewi ewry ugric uigh uint ukr uname. unanimi unanimo unary unesco uni unidim unidir
    unimod unimol uninuc uniramo upsilon ushort
    """
  w         | :a               | "oax once. one oua oui"
  consonant | :a               | "houri. houris. xan xav xen xer xh xi. xyl"
  vowel     | :an              | """
    euler oneg onei oner uber udon uluru umam umeb unid unig unill unim unin unir uniss
    unitali unitem unitera un up urumq uzi xor. xray ygg ypr ytt yves yvette yvonne
    """
}

// Speakers differ over these, as with the American "an herb" and the older "an historic".
const disputed_stems = [
  "herb", "historic", "homage", "ubuntu", "uganda", "uigh", "upsilon", "uruguay", "uygh",
]

const sounds_by_stem = index_stems()
const longest_stem = sounds_by_stem.keys().map(stem => stem.size).max() else 0

fn index_stems() -> Map<Text, Sound> {
  var sounds = Map<Text, Sound>()
  for sound in Sound.all {
    for stem in sound.stems.words() { sounds[stem] = sound }
  }

  sounds
}

fn Sound.reason(self) -> Reason {
  match self {
    :silent_h => :silent_h
    :you => :you_sound
    :w => :w_sound
    :consonant => :consonant_sound
    :vowel => :vowel_sound
  }
}

pub fn is_vowel(letter: u8) -> Bool { letter is 'a' | 'e' | 'i' | 'o' | 'u' }

pub fn is_vowel_or_y(letter: u8) -> Bool { is_vowel(letter) or letter == 'y' }

// Reads a word of lower-case ASCII letters.
pub fn read_word(word: Str) -> Reading {
  require not word.is_empty()

  listed = listed_sound(word)
  sound = listed else regular_sound(word.bytes)
  is_guess = listed is none and has_rare_start(word.bytes)
  is_disputed = disputed_stems.any(stem => word.starts_with(stem))
  Reading {
    article: sound.article,
    reason: sound.reason(),
    is_certain: not (is_guess or is_disputed),
  }
}

// Few words start so, and the rest are abbreviations or names, such as "xattr" and "yml".
fn has_rare_start(word: [u8]) -> Bool {
  match word {
    ['x', second, ..] => is_vowel_or_y(second)
    ['y', second, ..] => not is_vowel_or_y(second)
    else => false
  }
}

fn listed_sound(word: Str) -> Sound? {
  start = "{word.first_bytes(longest_stem)}."
  for size in reverse 1..start.size + 1 {
    if sounds_by_stem.get(start.first_bytes(size)) is some(sound) { return sound }
  }

  none
}

fn regular_sound(word: [u8]) -> Sound {
  require not word.is_empty()

  match word {
    // A u is long before one consonant and a vowel: "user", but "usher".
    ['u', second, third, ..] if not is_vowel(second) and is_vowel(third) => :you

    // "Xbox", but "xylophone".
    ['x', second, ..] if not is_vowel_or_y(second) => :vowel
    else => if is_vowel(word[0]) { :vowel } else { :consonant }
  }
}
