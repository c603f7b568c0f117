// A template that has been read, and can be filled any number of times.

import ../tables/prefix_table { PrefixTable }
import ./filling { FillError }
import ./message { Message, is_made_of }
import ./parts { Part, TemplateError, spell_out }
import ./unmarked

pub type Template {
  parts: List<Part>,
  pub readonly slots: List<Text>,  // Each name once, in the order of first use.

  // The byte position of each plain article before a slot, which may have been meant as a mark.
  pub readonly unmarked: List<Size>,
}

pub spec fn Template.is_read_from(self, source: Str) -> Bool { spell_out(@parts, source.bytes) }

pub spec fn Template.gives(self, values: Map<Text, Text>, message: Message) -> Bool {
  is_made_of(message, @parts, values)
}

pub spec fn Template.first_missing(self, values: Map<Text, Text>) -> Text? {
  filling.first_missing(@parts, values)
}

pub spec fn Template.has_mark_at(self, at: Int) -> Bool { filling.has_mark_at(@parts, at) }

pub fn parse(source: Str) -> Template fails TemplateError {
  found = parts.split(source)
  var names = Set<Text>()
  for part in found {
    if part.kind is :slot(name) { names.add(name) }
  }

  Template { slots: names.keys(), unmarked: unmarked.find(found), parts: found }
}

pub fn Template.fill(self, values: Map<Text, Text>, table: PrefixTable) -> Message fails FillError {
  filling.fill(@parts, values, table)
}
