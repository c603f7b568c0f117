import article
import ./helpers { certain_among, changed_among, corrected, explain, not_given, uncertain_among }

test "a single letter goes by its name" {
  expect not_given(:an, "A E F H I L M N O R S X a e f h i l m n o r s x") == []
  expect not_given(:a, "B C D G J K P Q T U V W Y Z b c d g j k p q t u v w y z") == []
  expect not_given(:an, "X-ray f-stop n-gram S3 F1 M.D. R&D o'clock H2O x86") == []
  expect not_given(:a, "U-turn U.S. u8 T-shirt Y2K") == []
}

test "an initialism goes by its first letter's name" {
  an_words = "FAQ FBI HTML MRI NHS LED MIT SUV RSVP NAACP NCAA SMTP XML EU HIV ATM MP3 MBA"
  a_words = "UFO URL USB UK UN US USDA UCLA UNHCR USSR UUID UTF-8 CEO BBC YMCA"
  expect not_given(:an, an_words) == [] and not_given(:a, a_words) == []
  expect uncertain_among(an_words) == [] and uncertain_among(a_words) == []
}

test "capitals that make a word are read as one" {
  a_words = "NASA NATO FIFA SWAT RAM SIM LAN SCSI NOAA UNESCO UNIX USER ONE STRONG"
  an_words = "HOUR HONEST UNDO UPDATE URGENT UMBRELLA UNKNOWN ERROR OPEC"
  expect not_given(:an, an_words) == [] and not_given(:a, a_words) == []
  expect uncertain_among(an_words) == [] and uncertain_among(a_words) == []
}

test "a shouted word that could be spelled out is read as a word, but is uncertain" {
  expect not_given(:a, "EURO HUGE FILES") == [] and certain_among("EURO HUGE FILES") == []
}

expect not_given(:an, "ROTC") == [] and certain_among("ROTC") == []

test "mixed case goes by its first part" {
  expect not_given(:an, "FAQs LEDs mRNA XMLParser HTTPServer RTree MSc SoC xUnit HourGlass") == []
  expect not_given(:a, "URLs uTorrent PhD NoSQL MacBook McDonald Mr. Mrs. St. UserId") == []
}

test "initialisms are found in lower case too" {
  expect not_given(:an, "faq html ssh mp3 nth xml rsync lsd nginx") == []
  expect not_given(:a, "usb url ui uuid pdf led sat fjord schnitzel svelte Nguyen") == []
}

test "a term that's read both ways, or that's a guess, is marked as uncertain" {
  expect certain_among("SQL SQLite SAT SOP src rsync Nguyen ft") == []
  expect uncertain_among("sat rip pdf DOS IOU") == []
}

test "the reasoning names the letter" {
  expect explain("FAQ") == `"an" before "FAQ": its first letter is spoken by name, as "eff"`
  expect explain("NASA probe") == `"a" before "NASA": its capitals are read as a word`
}

test "two capitals are spelled out, unless they make a common word" {
  expect not_given(:an, "MA HR LA") == [] and uncertain_among("MA HR LA") == []
  expect certain_among("NO MY UP") == []
}

test "the writer's article stays before capitals that spelling can't settle" {
  expect changed_among("""
    We saw a REPL, a HIPAA violation, a SAML token, an NYSE listing and an SEIU member.
    THIS IS A SIXTH WARNING
    a MOPL, an MOPL, a NUSE, an NUSE
    """)
    == []
}

expect certain_among("MOPL NUSE") == []

test "other capitals are corrected, and so are those that a list or a table covers" {
  expect corrected("an NASA probe, a NAACP report, a HTML page, a LDAP server")
    == "a NASA probe, an NAACP report, an HTML page, an LDAP server"

  style = article.house_style(article.parse_examples("a MOPL"))
  expect article.correct("an MOPL file", style).text == "a MOPL file"
}

// Pairs of capitals that take one article when they're spelled out, and the other in a word.
const two_way_starts = "F H L M N R S X".words()
    .list()
    .flat_map(first => "A E I O U Y".words().map(second => "{first}{second}"))
  + "EU UA UE UI UO UU".words().map(start => "{start}")

const alphabet = "ABCDEFGHIJKLMNOPQRSTUVWXYZ".char_list()

type Start = Int where 0 <= it < two_way_starts.size
type Letter = Int where 0 <= it < alphabet.size

test "four capitals that could go either way are certain only if they're known" {
  var terms = ""
  for start in two_way_starts {
    for third in alphabet {
      for fourth in alphabet { terms.add("{start}{third}{fourth} ") }
    }
  }

  expect certain_among(terms).join(" ")
    == "FIFA HEIR HIIT HORS HOUR NASA NATO NOAA UEFI UIGH UINT UUID"
}

test "either article stays before a longer made-up term" (
  start: Start,
  middle: List<Letter>,
  last: Letter,
) {
  // No listed term has a P as its third letter.
  term = "{two_way_starts[start]}P{middle.map(at => "{alphabet[at]}").join("")}{alphabet[last]}"
  text =
    "a {term}, an {term}, a {term}s-only rule, an {term}s-only rule, a {term}File, an {term}File"
  expect corrected(text) == text
}
