// A template that has been read, and can be filled any number of times.

import ../tables/prefix_table { PrefixTable }
import ./filling { FillError, Message }
import ./parts { Part, TemplateError }

pub type Template {
  parts: List<Part>,
  pub readonly slots: List<Text>,  // Each name once, in the order of first use.
}

pub fn parse(source: Str) -> Template fails TemplateError {
  found = parts.split(source)
  var names = Set<Text>()
  for part in found {
    if part.kind is :slot(name) { names.add(name) }
  }

  Template { parts: found, slots: names.keys() }
}

pub fn Template.fill(self, values: Map<Text, Text>, table: PrefixTable) -> Message fails FillError {
  filling.fill(@parts, values, table)
}
