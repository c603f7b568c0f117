// Puts one long run beside many short parts, in each order. If each part read or copied the whole
// run, a text would take ten seconds or more, where it should take a small fraction of one.

import article
import ./timing { timed }

const copies = 25_000

// Each is a start, a unit that's repeated, and an end.
const runs = [
  ("", "x", ""),
  ("", "X", ""),
  ("", "8", ""),
  ("e", "\u{301}", ""),
  ("x", " ", ""),
  ("x", "\\", ""),
  ("", "x-\n", "x"),
  ("<b x='", "x", "'>"),
]

// The @ is an article in a text, and a mark in a template. Each part has the size of its run, which
// is less for the last, since a hundred of its marks are meant to be heard in full.
const parts = [
  (" [@ EGG]", 1_000_000),
  (" (@ owl)", 1_000_000),
  (" [@ x-\nray](y)", 1_000_000),
  (" @ `<b>`", 1_000_000),
  (" @ x<n \\(", 1_000_000),
  (" @ <!--", 200_000),
]

fn check_page(name: Str, page: Str) {
  timed("text of {name}", () => {
    article.correct(page.replace("@", "A")).text.size >= page.size
  }, limit: 5s)

  timed("template of {name}", () => {
    template = article.parse_template(page.replace("@", `{a}`)) catch _ { return false }
    message = article.fill(template, Map()) catch _ { return false }
    message.articles.size == copies
  }, limit: 5s)
}

fn main() {
  for run_at, (start, unit, end) in runs {
    for part_at, (part, run_size) in parts {
      run = "{start}{unit.repeat(run_size / unit.size)}{end}"
      many = part.repeat(copies)
      check_page("run {run_at} before part {part_at}", "{run}{many} --> owl")
      check_page("run {run_at} after part {part_at}", "{many} --> {run} owl")
    }
  }
}
