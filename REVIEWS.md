# Reviews

## 2027-01-07, at 39666aa

### What was tried
All of it went through a caller that isn't committed.
- About 600 words, acronyms and numerals whose article is known, and about 200 labels, markup samples and templates.
- About 9,000 real documents: manuals, change logs and Go's comments. Nearly all of the changes that I read were right, and correcting twice changed nothing more. Nor did it on 600,000 drawn texts.
- 20,000 drawn house styles against a separate model, directly and through JSON. 40,000 numbers in three kinds of markup, against their spoken form. 200,000 drawn templates, filled and then corrected. None disagreed.
- About 59,000 repetitive texts and templates of about 300 KB, timed. None panicked, and only those of bug 5 were slow.

### Bugs, worst first
In the tables, `\n` is a line break. No prefix table is used, and every change is marked certain.

**1. Correction rewrites the end of a word that's hyphenated across lines.**

| Input | Right answer | `correct` gives |
|-|-|-|
| `The Europe-\nan countries agree.` | No change | `The Europe-\na countries agree.` |
| `the hum-\nan body` | No change | `the hum-\na body` |
| `the are-\na east of it` | No change | `the are-\nan east of it` |

SPEC.md and rule 3 of NOTES.md say that correction changes only articles, and these are parts of "European", "human" and "area". Text from a PDF or a man page is broken so. NOTES.md does say that a line break counts as a space whatever the line ends in, but it says so to keep labels safe.

**2. An ordinary sentence gets a shouted "AN".**

| Input | Right answer | `correct` gives |
|-|-|-|
| `A HTTP GET request is sent.` | `An HTTP GET request is sent.` | `AN HTTP GET request is sent.` |
| `A 8 GB disk is enough.` | `An 8 GB disk is enough.` | `AN 8 GB disk is enough.` |
| `A 11 AM meeting works.` | `An 11 AM meeting works.` | `AN 11 AM meeting works.` |

NOTES.md says that "A" becomes "AN" among capitals, and "An" otherwise. These sentences are in small letters, apart from their acronyms and units. `A FBI ID card`, `A XML API` and `A 18 V battery` go the same way, while `A HTTP request is sent.` rightly gets "An". This isn't open question 2 of NOTES.md, which needs a table.

**3. A right "an" is changed before some ordinary words that start with "un".**

| Input | Right answer | `correct` gives |
|-|-|-|
| `An unescorted child may not enter.` | No change | `A unescorted child may not enter.` |
| `an unisolated circuit` | No change | `a unisolated circuit` |

Both start with the vowel of "under", and README.md's warning is only of names and jargon. `choose("unescorted")` says that it starts with the sound of "you", and `{a} {x}` is filled as `a unescorted minor`.

**4. A right "AN" is changed before some ordinary words in capitals.**

| Input | Right answer | `correct` gives |
|-|-|-|
| `AN UTTER DISGRACE` | No change | `A UTTER DISGRACE` |
| `AN USHER WILL SEAT YOU` | No change | `A USHER WILL SEAT YOU` |
| `AN UTMOST EFFORT` | No change | `A UTMOST EFFORT` |

Nobody spells these out, and `an utter disgrace` is left alone. NOTES.md says that four or more capitals are read as a word if they look like one, and README.md that a guess keeps what you wrote. `choose` is certain that the U is spoken by name, and says the same of "UDDER".

**5. A hostile template takes time and memory that grow with the square of its size.** Fill n copies of `{a} <!--` and then `--> {x}`, where x is one word of 8n letters.

| n | Template and value | Time | Peak memory |
|-|-|-|-|
| 5,000 | 80 KB | 0.5 s | 0.4 GB |
| 10,000 | 160 KB | 1.9 s | 1.5 GB |
| 20,000 | 320 KB | 7.6 s | 6.1 GB |

Rule 7 of NOTES.md says that no text stalls or crashes a program, and README.md names this very template as one that can't. With n of 20,000 and a value of that size in short words, it takes 0.07 s and 15 MB. It comes last because only an attacker would write it.

### Gaps for the owner to decide
README.md or NOTES.md names or allows each of these. I saw each, and each can hurt a user.

A right text is changed:
- **A label or a name that opens a sentence.** `A agreed.` gets "An", and `An Wang founded it.` gets "A". `Rating: A overall`, `See App. A above` and a transcript's `Q  Where?\nA  I went home.` all get "An".
- **Talk about the words themselves, and variables.** `the word an precedes vowels` gets "a", and `Figure 2 a illustrates` gets "an". Formulas in `\(…\)` or `\[…\]` are prose, so `\(x = a e^t\)` gets "an".
- **Names and jargon.** `a unigram model`, `a Ulysses quote`, `a MiG jet` and `a STDIN stream` all get "an". A Roman numeral is spelled out, so `an VIII century church` gets "a".
- **Code after a fence that's wrongly paired.** That follows a fence that a list item leaves open, and also a lone fence that's shown in an indented block. The next real block's code is corrected as prose. `unclosed` is then set, but to that block's closing fence, after the change.
- **Markup that isn't known.** A Markdown link's title, YAML front matter and a `<textarea>` are corrected. `an [url=http://x]apple[/url]` gets "a".

A wrong article is missed or chosen:
- **A mention of a tag hides prose, with no warning.** Take `Load it with <script> first. It is a error.`, and below it a fenced block that holds `</script>`. The error is neither changed nor kept, and `unclosed` is none. The same goes for `Use <code> here. It is a error. Then <code>x</code>`.
- **A mark before nested custom tags goes by a tag's name.** `{a} <bold><red>{x}</red></bold>` with "hour" gives an uncertain "a".

House styles:
- **Open question 2 of NOTES.md.** Under "an html", `A HTML 5 page` becomes `AN HTML 5 page`.
- **Capitals reach names.** Under "an herb", `a Herbert Hoover speech` gets a certain "an".
- **"One or two letters" counts characters.** Digits and separate accents count, though they don't toward the four letters. So "a H2O" changes `an H2O2 solution` to "a".
- **The two ways to write an accent are different words.** Under "a über", `a über fan` gets "an" if the text has "u" and a combining mark.
