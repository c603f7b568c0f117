# Reviews

## 2027-01-07, at 39666aa

### What was tried
All of it went through a caller that isn't committed.
- About 600 words, acronyms and numerals whose article is known, and about 200 labels, markup samples and templates.
- About 9,000 real documents: manuals, change logs and Go's comments. Nearly all of the changes that I read were right, and correcting twice changed nothing more. Nor did it on 600,000 drawn texts.
- 20,000 drawn house styles against a separate model, directly and through JSON. 40,000 numbers in three kinds of markup, against their spoken form. 200,000 drawn templates, filled and then corrected. None disagreed.
- About 59,000 repetitive texts and templates of about 300 KB, timed. None panicked, and only those of bug 5 were slow.

### Bugs, worst first
In the tables, `\n` is a line break. No prefix table is used, and every change is marked certain.

**1. Correction rewrites the end of a word that's hyphenated across lines.**

| Input | Right answer | `correct` gives |
|-|-|-|
| `The Europe-\nan countries agree.` | No change | `The Europe-\na countries agree.` |
| `the hum-\nan body` | No change | `the hum-\na body` |
| `the are-\na east of it` | No change | `the are-\nan east of it` |

SPEC.md and rule 3 of NOTES.md say that correction changes only articles, and these are parts of "European", "human" and "area". Text from a PDF or a man page is broken so. NOTES.md does say that a line break counts as a space whatever the line ends in, but it says so to keep labels safe.

**2. An ordinary sentence gets a shouted "AN".**

| Input | Right answer | `correct` gives |
|-|-|-|
| `A HTTP GET request is sent.` | `An HTTP GET request is sent.` | `AN HTTP GET request is sent.` |
| `A 8 GB disk is enough.` | `An 8 GB disk is enough.` | `AN 8 GB disk is enough.` |
| `A 11 AM meeting works.` | `An 11 AM meeting works.` | `AN 11 AM meeting works.` |

NOTES.md says that "A" becomes "AN" among capitals, and "An" otherwise. These sentences are in small letters, apart from their acronyms and units. `A FBI ID card`, `A XML API` and `A 18 V battery` go the same way, while `A HTTP request is sent.` rightly gets "An". This isn't open question 2 of NOTES.md, which needs a table.

**3. A right "an" is changed before some ordinary words that start with "un".**

| Input | Right answer | `correct` gives |
|-|-|-|
| `An unescorted child may not enter.` | No change | `A unescorted child may not enter.` |
| `an unisolated circuit` | No change | `a unisolated circuit` |

Both start with the vowel of "under", and README.md's warning is only of names and jargon. `choose("unescorted")` says that it starts with the sound of "you", and `{a} {x}` is filled as `a unescorted minor`.

**4. A right "AN" is changed before some ordinary words in capitals.**

| Input | Right answer | `correct` gives |
|-|-|-|
| `AN UTTER DISGRACE` | No change | `A UTTER DISGRACE` |
| `AN USHER WILL SEAT YOU` | No change | `A USHER WILL SEAT YOU` |
| `AN UTMOST EFFORT` | No change | `A UTMOST EFFORT` |

Nobody spells these out, and `an utter disgrace` is left alone. NOTES.md says that four or more capitals are read as a word if they look like one, and README.md that a guess keeps what you wrote. `choose` is certain that the U is spoken by name, and says the same of "UDDER".

**5. A hostile template takes time and memory that grow with the square of its size.** Fill n copies of `{a} <!--` and then `--> {x}`, where x is one word of 8n letters.

| n | Template and value | Time | Peak memory |
|-|-|-|-|
| 5,000 | 80 KB | 0.5 s | 0.4 GB |
| 10,000 | 160 KB | 1.9 s | 1.5 GB |
| 20,000 | 320 KB | 7.6 s | 6.1 GB |

Rule 7 of NOTES.md says that no text stalls or crashes a program, and README.md names this very template as one that can't. With n of 20,000 and a value of that size in short words, it takes 0.07 s and 15 MB. It comes last because only an attacker would write it.

### Gaps for the owner to decide
README.md or NOTES.md names or allows each of these. I saw each, and each can hurt a user.

A right text is changed:
- **A label or a name that opens a sentence.** `A agreed.` gets "An", and `An Wang founded it.` gets "A". `Rating: A overall`, `See App. A above` and a transcript's `Q  Where?\nA  I went home.` all get "An".
- **Talk about the words themselves, and variables.** `the word an precedes vowels` gets "a", and `Figure 2 a illustrates` gets "an". Formulas in `\(…\)` or `\[…\]` are prose, so `\(x = a e^t\)` gets "an".
- **Names and jargon.** `a unigram model`, `a Ulysses quote`, `a MiG jet` and `a STDIN stream` all get "an". A Roman numeral is spelled out, so `an VIII century church` gets "a".
- **Code after a fence that's wrongly paired.** That follows a fence that a list item leaves open, and also a lone fence that's shown in an indented block. The next real block's code is corrected as prose. `unclosed` is then set, but to that block's closing fence, after the change.
- **Markup that isn't known.** A Markdown link's title, YAML front matter and a `<textarea>` are corrected. `an [url=http://x]apple[/url]` gets "a".

A wrong article is missed or chosen:
- **A mention of a tag hides prose, with no warning.** Take `Load it with <script> first. It is a error.`, and below it a fenced block that holds `</script>`. The error is neither changed nor kept, and `unclosed` is none. The same goes for `Use <code> here. It is a error. Then <code>x</code>`.
- **A mark before nested custom tags goes by a tag's name.** `{a} <bold><red>{x}</red></bold>` with "hour" gives an uncertain "a".

House styles:
- **Open question 2 of NOTES.md.** Under "an html", `A HTML 5 page` becomes `AN HTML 5 page`.
- **Capitals reach names.** Under "an herb", `a Herbert Hoover speech` gets a certain "an".
- **"One or two letters" counts characters.** Digits and separate accents count, though they don't toward the four letters. So "a H2O" changes `an H2O2 solution` to "a".
- **The two ways to write an accent are different words.** Under "a über", `a über fan` gets "an" if the text has "u" and a combining mark.

## 2027-01-07, second review, at 587ce7f
The code is as it was for the review above, so its bugs still stand, and the numbers go on from there.

### What was tried
All of it went through a caller that isn't committed, which got the package by `stet add`.
- About 150 samples by hand: comparisons and formulas in prose, words broken across lines, italic and bold letters, signs inside emphasis, lists of examples, and `unmarked`.
- About 3,000 real documents with errors planted. With CR LF or a byte order mark they got the same changes, and inside a longer fence they got none. Inside a quotation just one differed, which led to bug 11.
- 16,000 words in small letters, with a capital first and in all capitals. 22 words and numerals in 23 kinds of quotes and markup.
- 40 condensed tables of 300 words, against a separate lookup. Shuffling, repeating and marking up the examples gave the same entries.
- About 480 timed texts, each one long run beside many short pieces. None panicked, and only those of bug 10 were slow.

### Bugs, worst first
In the tables, `\n` is a line break. Only bug 12 uses a prefix table.

**6. A less-than sign before a letter gets code changed, or hides whole paragraphs with no warning.**

| Input | Right answer | `correct` gives |
|-|-|-|
| ``Keep t<T and run `sort > a out.txt` now.`` | No change | ``Keep t<T and run `sort > an out.txt` now.`` |
| ``While i<n, follow `p->next` and run `grep a input.txt`.`` | No change | The command becomes `grep an input.txt` |
| `If $i<n$, it is a error.\n\nHere is a example.\n\nIf $i>n$, stop.` | "an error" and "an example" | No change, nothing kept, and `unclosed` is none |
| `    while (i<n) i++;\n\nHere is a example.\n\n> Note` | "an example" | No change, nothing kept, and `unclosed` is none |

Rule 4 of NOTES.md says that code is left alone, and README.md that the prose around formulas and indented blocks is corrected. None of these texts has a tag. Each comes out right with spaces around its "<".

**7. A right article is changed when the next word is hyphenated across lines.**

| Input | Right answer | `correct` gives |
|-|-|-|
| `an hon-\nest man` | No change | `a hon-\nest man` |
| `a Eu-\nropean city` | No change | `an Eu-\nropean city` |
| `a unan-\nimous vote` | No change | `an unan-\nimous vote` |

SPEC.md goes by how the next word is spoken, and these are "honest", "European" and "unanimous", broken where a typesetter would break them. Each change is marked certain. A soft hyphen before the line break does the same. Unlike in bug 1, what's changed here is a real article.

**8. Markdown's emphasis changes a numeral's article, so `fill` writes a wrong one.**

| Template | x | Right answer | `fill` gives |
|-|-|-|-|
| `{a} $**{x}** fee` | `180` | `a $**180** fee` | `an $**180** fee` |
| `{a} **{x}** rifle` | `.22` | `a **.22** rifle` | `an **.22** rifle` |
| `{a} **{x}** reading` | `−5`, with the minus sign U+2212 | `a **−5** reading` | `an **−5** reading` |

Rules 2 and 5 of NOTES.md say that a numeral goes by its spoken form, and that markup around a word doesn't change its article. With no markup, or with `<b>`, these get "a". Here the choice is uncertain, and its reason is "asterisk". `correct` passes the wrong "an" without reporting it. `*…*`, `_…_`, "±5" and "§5" go the same way.

**9. A right article is changed before "RE-", "UN-" and the like in capitals.**

| Input | Right answer | `correct` gives |
|-|-|-|
| `A RE-ELECTION BID` | No change | `AN RE-ELECTION BID` |
| `AN UN-AMERICAN ACT` | No change | `A UN-AMERICAN ACT` |
| `A HO-HUM DAY` | No change | `AN HO-HUM DAY` |

Nobody spells these out, and `a re-election bid` and `an un-American act` are left alone. README.md says that a guess keeps what you wrote, but these changes are marked certain. "RE-ENTRY", "RE-RUN" and "LO-FI" go the same way. Bug 4 is of whole words that start with U, and this is of a compound's short first part.

**10. A hostile text makes `correct` take time that grows with the square of its size.** Correct one word of 8n letters, followed by n copies of ` [A egg]`.

| n | Text | Time |
|-|-|-|
| 62,500 | 1 MB | 10 s |
| 125,000 | 2 MB | 51 s |
| 250,000 | 4 MB | 238 s |

Rule 7 of NOTES.md says that no text stalls a program. With short words in place of the long one, the 4 MB take 0.3 s. Copies of ` (a egg)` grow the same way, and so does reading and filling a template with copies of ` (a {x})`, at about 3 s for 1.3 MB. Only an attacker would write this, but unlike bug 5 it needs no template, so it reaches any program that corrects a stranger's text.

**11. An attribute is changed if its tag is wrapped inside a quotation.** `> <input name="x"\n>   value="grep a input">` gets `value="grep an input"`. Rule 4 of NOTES.md says that tags are left alone, and this one is when it isn't quoted.

**12. A house style's short word doesn't cover a compound with a non-breaking hyphen.** Under "a FL", `a FL‑based firm`, written with U+2011, becomes `an FL‑based firm`. README.md says that such a word covers its hyphenated compounds, and `a FL-based firm` is left alone. A numeral goes the same way, and so does the hyphen U+2010.

### More gaps for the owner to decide
README.md or NOTES.md names or allows each of these. I saw each, and each can hurt a user.

A right text is changed:
- **A formula with a line that starts with "+ " or "- ".** `$$\ny = a e^{x}\n+ b\n$$` gets `an e^{x}`, though long formulas are often broken so. The same happens in `\begin{equation}`.
- **A variable in `<em>`.** `As <em>a</em> increases` gets "an", while `*a*` and `<i>a</i>` are safe. So Markdown that's safe stops being so once it's rendered.
- **Small labels.** A caption's `**a** Overview of the setup.`, `vit. a intake` and a tab-separated row of `1`, `a` and `Alice` all get "an".
- **A name after a sentence's first word, which is taken for a title.** `In An Giang province, it rains.` gets "A".
- **A link's reference.** In `[the guide][a example]\n\n[a example]: /x`, only the second is changed, which breaks the link.
- **Long acronyms that start with U.** `a USPTO filing` and `a USMCA rule` get a certain "an".

A wrong article is missed or chosen:
- **Two prices can hide a plain article from `unmarked`.** `Pay ${x} for a {y} (${x} with tax).` lists nothing, since slots in place of digits make it look like a formula. It's then filled as `Pay $8 for a egg ($8 with tax).`
- **An escaped dollar sign.** `{a} \${x} fee` with 8 gives an uncertain `a \$8 fee`, though that's how to write a price where Markdown has formulas.
