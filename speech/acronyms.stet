// Decides whether letters are spelled out, as in "FBI", or read as a word, as in "NASA".

import ../word_sets { word_set }
import ./reading { Reading }
import ./words { is_vowel, is_vowel_or_y, read_word }

const letter_names: List<Text> = [
  "ay", "bee", "see", "dee", "ee", "eff", "gee", "aitch", "eye", "jay", "kay", "el", "em", "en",
  "oh", "pee", "cue", "ar", "ess", "tee", "you", "vee", "double-you", "ex", "why", "zee",
]

// The lists only need terms that start with a letter whose name and sound take different articles.

// These are spelled out in any case.
const initialisms = word_set("""
  eu faq fbi fda fft fpga fps ftp hdd hdmi hiv hmac hsl html http https lcd lgbt lhs llc llm llvm
  lru lsp lte mba md mfa mp mri msc mvp nba nda nfc nfl nfs ngo nhs npc npm nsa nth rfc rfid rgb rhs
  rna rng rpc rpg rpm rsa rss rsvp sdk sftp sms smtp sos ssd ssh ssl sso suv svg udp ufo uid ui uk
  uri url usa usb utc utf uuid uv ux xml xss
  """)

// These could be words, but in capitals they start with a letter's name.
const capital_initialisms = word_set("""
  foi hoa led mit mou naacp nes raf roi sec seo sla soa uefi un unaids unep unfpa unido unodc
  unops ups us
  """)

// These are read as words, though they're short or oddly spelled.
const capital_words = word_set("""
  fan far fax few fifa fit fix fun had hat her him his hit hot how hub hut lab lag lan law leg let
  lid lie log lot low mac mad man map max men mix mob mod nan nap nasa nat nato net new nil noaa nod
  non nor not now ram rat raw red rib rod rom row run sad set sim six son sub sum sun one scsi hiit
  """)

// Some people spell these out, and others say a word, such as "sequel".
const disputed = word_set("lol rip sat sha sql up urn")

// These stand for a word, or start one, as in "Mr. Jones" and "McDonald".
const shortened_words = word_set("fr ft hz lt mbps mc mr mrs ms mt sgt sr st hmm shh")

// The groups of consonants that an English word can start and end with.
const openings = word_set("""
  f fj fl fr h l m n r rh s sc sch schl schm schn schw scl scr sh shr sht sk sl sm sn sp sph spl spr
  sq st str sw
  """)

const u_openings = ["ube", "ud", "ug", "uh", "ul", "um", "un", "up", "ur", "ush", "ut", "uz"]

// These start a word here and there, but otherwise suggest an abbreviation.
const odd_starts = ["llama", "mnemo", "sri", "svelt"]

const endings = word_set("""
  ch ck ct ff ft gh ght gn ld lf lk ll lm lp lt lth mb mn mp mpt nc nch nct nd ng ngth nk nt nth nx
  ph pt pth rb rc rch rd rf rg rk rl rld rm rn rp rst rt rth sc sh sk sm sp ss st tch th thm wd wk
  wl wn wth xt zz
  """)

// Reads a run of ASCII letters in any mix of cases.
pub fn read_letters(letters: Str) -> Reading {
  require not letters.is_empty() and letters[0].is_letter()

  part = first_part(letters)
  lower = part.lower_ascii()
  if part.size == 1 { return spelled_out(lower) }

  // In "SoC" and "NaN", the small letter is an initial too.
  if letters.trim_suffix("s").bytes is ['A'..='Z', 'a'..='z', 'A'..='Z'] {
    initials = letters[..3].lower_ascii()
    return if capital_words.has(initials) { read_capitals(initials) } else { spelled_out(lower) }
  }

  is_capitals = part == part.upper_ascii()
  if not is_capitals and shortened_words.has(lower) {
    return Reading { ..read_word(lower), is_certain: part != lower }
  }

  if is_capitals and disputed.has(lower) or letters.starts_with("SQL") {
    return spelled_out(lower).uncertain()
  }

  if initialisms.has(lower) { return spelled_out(lower) }
  if is_capitals { read_capitals(lower) } else { read_lower_case(lower, part != lower) }
}

// The letters up to the first change of case that starts a new word, as in "XML" of "XMLParser" and
// "m" of "mRNA". A plural's s is dropped from capitals.
fn first_part(letters: Str) -> Str {
  require not letters.is_empty()
  claim not result.is_empty() and result[0] == letters[0]

  capitals = letters.bytes.find_where(letter => not is_capital(letter)) else return letters
  if capitals >= 2 {
    is_plural = letters[capitals..] == "s"
    return letters[..if is_plural { capitals } else { capitals - 1 }]
  }

  next = letters.bytes[1..].find_where(is_capital) else return letters
  letters[..next + 1]
}

fn is_capital(letter: u8) -> Bool { letter is 'A'..='Z' }

// `lower` was written in capitals, so it's an acronym or a word that's shouted.
fn read_capitals(lower: Str) -> Reading {
  require not lower.is_empty() and 'a' <= lower[0] <= 'z'

  spelled = spelled_out(lower)
  word = read_word(lower)
  as_word = Reading { ..word, reason: :capitals_as_word }
  if capital_initialisms.has(lower) { return spelled }
  if capital_words.has(lower) { return as_word }
  is_moot = spelled.article == word.article

  // Spelling can't show that "REPL" is a word and "SEIU" isn't.
  is_guess = lower.size > 3 and is_vowel_or_y(lower[1]) and not is_moot
  if not can_be_word(lower) {
    // A long one that starts well may be a word and an acronym, as in "STARTTLS".
    is_compound = lower.size > 5 and has_english_opening(lower)
    if is_compound { return Reading { ..as_word, is_certain: is_moot } }
    return if is_guess { spelled.uncertain() } else { spelled }
  }

  if lower.size > 3 {
    return if is_guess { as_word.uncertain() } else { as_word }
  }

  // Short ones are usually spelled out, but there's no telling "SAP" from "SOP".
  may_be_word = lower.size == 3 or lower is "he" | "hi" | "me" | "my" | "no" | "so"
  Reading { ..spelled, is_certain: is_moot or not may_be_word }
}

fn read_lower_case(lower: Str, is_name: Bool) -> Reading {
  require not lower.is_empty() and 'a' <= lower[0] <= 'z'

  word = read_word(lower)
  spelled = spelled_out(lower)
  is_moot = word.article == spelled.article

  // "lsd" is spelled out, but "src" is "source".
  if not lower.bytes.any(is_vowel_or_y) { return Reading { ..spelled, is_certain: is_moot } }

  // "uchar" and "ustar" start with the letter's name, unlike any English word of their shape.
  if not is_moot and lower[0] == 'u' and not u_openings.any(start => lower.starts_with(start)) {
    return spelled.uncertain()
  }

  // An odd start is usually a name, as in "Nguyen", or else a letter and a word, as in "rsync".
  if is_moot or is_vowel(lower[0]) or lower[0] is 'x' | 'y' or has_english_opening(lower) {
    return word
  }

  if is_name { word.uncertain() } else { spelled.uncertain() }
}

fn can_be_word(lower: Str) -> Bool {
  require not lower.is_empty()

  last_vowel = lower.bytes.find_last_where(is_vowel_or_y) else return false
  ending = lower[last_vowel + 1..]
  can_end = ending.trim_suffix("s").size <= 1 or endings.has(ending.trim_suffix("s"))
  can_start = match lower[0] {
    // "UNDO" and "USER", but not "USDA" or "UTC".
    'u' => last_vowel > 0
      and (lower[1] is 'g' | 'l' | 'm' | 'n' | 'p' | 'r'
        or last_vowel > 3
        or lower.get(2) is some(third) and is_vowel(third))
    'x' | 'y' => lower.get(1) is some(second) and is_vowel_or_y(second)
    'f' | 'h' | 'l' | 'm' | 'n' | 'r' | 's' => has_english_opening(lower)
    else => is_vowel_or_y(lower[0]) or lower.bytes.first_items(3).any(is_vowel_or_y)
  }

  can_start and can_end and not lower.contains("aa")
}

fn has_english_opening(lower: Str) -> Bool {
  vowel = lower.bytes.find_where(is_vowel_or_y) else return false
  openings.has(lower[..vowel]) or odd_starts.any(start => lower.starts_with(start))
}

fn spelled_out(lower: Str) -> Reading {
  require not lower.is_empty() and 'a' <= lower[0] <= 'z'

  name = letter_names[lower[0] - 'a']
  Reading { article: if is_vowel(name[0]) { :an } else { :a }, reason: :letter(name) }
}
