// Paths from a value to the values inside it.

part of value

// One step of a path, from a value to one of its children.
pub type Part = item(Int) | field(Text) | case(Text)

Part is Shown {
  fn text(self) -> Text {
    match self {
      :item(index) => "[{index}]"
      :field(name) => field_label(name)
      :case(name) => case_label(name)
    }
  }
}

// Writes a path as in `$.bag[0]:potion.strength`, where `$` is the whole value.
pub fn path_text(path: [Part]) -> Text { "$" + path.map(part => "{part}").join("") }

// Returns the value that a path leads to, if this value has such a part.
pub fn Value.at(self, path: [Part]) -> Value? {
  var found = copy self
  for part in path { found = try found.child(part) }
  found
}

pub fn Value.child(self, part: Part) -> Value? {
  match (self, part) {
    (:list(items), :item(index)) => items.get(index)
    (:record(fields), :field(name)) => fields.get(name)
    (:case(name, payload), :case(wanted)) if name == wanted => payload.value
    else => none
  }
}
