// A template that has been read, and can be filled any number of times.

import ../tables/prefix_table { PrefixTable }
import ./filling { FillError, Message }
import ./parts { Part, TemplateError, spell_out }
import ./unmarked

pub type Template {
  parts: List<Part>,
  pub readonly slots: List<Text>,  // Each name once, in the order of first use.

  // The byte position of each plain article before a slot, which may have been meant as a mark.
  pub readonly unmarked: List<Size>,
}

pub spec fn Template.is_read_from(self, source: Str) -> Bool { spell_out(@parts, source.bytes) }

pub fn parse(source: Str) -> Template fails TemplateError {
  found = parts.split(source)
  var names = Set<Text>()
  for part in found {
    if part.kind is :slot(name) { names.add(name) }
  }

  Template { slots: names.keys(), unmarked: unmarked.find(found), parts: found }
}

pub fn Template.fill(self, values: Map<Text, Text>, table: PrefixTable) -> Message fails FillError {
  filling.fill(@parts, values, table)
}
