// Reads and fills large and hostile templates, as large.stet does with texts.

import article
import ./timing { timed }

fn fill(source: Str, value: Str) -> article.Message {
  article.fill(article.parse_template(source), Map.of_pairs([("x", "{value}")]))
}

fn check_long_template() {
  timed("100,000 marks", () => {
    start = Clock.monotonic()
    message = fill(`{a} {x}, `.repeat(100_000), "owl") catch _ { return false }
    message.text == "an owl, ".repeat(100_000) and Clock.monotonic() - start < 10s
  })

  timed("100,000 unmarked articles", () => {
    template = article.parse_template(`a {x}, `.repeat(100_000)) catch _ { return false }
    template.unmarked.size == 100_000
  })
}

// Each part is tried as the text between marks, as a value, and after a plain article.
fn check_hostile_templates() {
  parts = [
    "",
    "-",
    "-\n",
    "\u{ad}\n",
    " e-\ne<!--",
    " <!--",
    "<!--",
    " e<!--",
    " <!-- <!-- -->",
    " <x>",
    ` <b x="`,
    `</b x='</b y="`,
    " *e ",
    `" _e `,
    "**",
    "](",
    "&",
    "\n",
    " `",
    " $",
  ]

  for at, part in parts {
    timed("hostile template {at}", () => {
      [`{a}@`, `{a}{x}`, `a @{x} `].all(unit => {
        source = "{unit.replace("@", part).repeat(30_000)} '> --> owl"
        message = fill(source, part) catch _ { return false }
        message.text.ends_with("owl")
      })
    })
  }
}

fn main() {
  check_long_template()
  check_hostile_templates()
}
