// Says where each of a schema's types was written, as in `Player.bag[]:potion`.

import ../values/spelling { case_label, field_label, spelled }
import ./graph { TypeId }

// Where a type was written: at the top of a description, or inside an earlier type.
pub type Origin { pub readonly parent: TypeId?, label: Text }

pub fn Origin.root() -> Origin { Origin { parent: none, label: "$" } }

pub fn Origin.definition(name: Str) -> Origin { Origin { parent: none, label: spelled(name) } }

pub fn Origin.item(list: TypeId) -> Origin { Origin { parent: list, label: "[]" } }

pub fn Origin.field(record: TypeId, name: Str) -> Origin {
  Origin { parent: record, label: field_label(name) }
}

pub fn Origin.case(variant: TypeId, name: Str) -> Origin {
  Origin { parent: variant, label: case_label(name) }
}

// The origin of each type, by its number. A place's text is only made when it's asked for, since
// writing them all out would take quadratic time on a deeply nested type.
pub type Places { origins: List<Origin> }
  // A type is numbered after its parent, so a walk up from it ends.
  claim every id, origin in @origins { (origin.parent else -1) < id }

pub fn Places.new() -> Places { Places { origins: [] } }

pub fn Places.size(self) -> Size { @origins.size }

// Returns the new type's number.
pub fn Places.add(edit self, take origin: Origin) -> TypeId {
  proved require (origin.parent else -1) < @size()
  claim result == (old self).size() and @size() == result + 1

  @origins.push(origin)
  @origins.size - 1
}

pub fn Places.of_type(self, id: TypeId) -> Text {
  proved require id < @size()

  @of(@origins[id])
}

pub fn Places.of(self, origin: Origin) -> Text {
  proved require (origin.parent else -1) < @size()
  claim never panics

  var labels: List<Text> = [origin.label], parent = origin.parent
  while parent is some(id) {
    decreases parent else -1

    labels.push(@origins[id].label)
    parent = @origins[id].parent
  }

  labels.reversed().join("")
}

// A definition's place doesn't depend on any other type's.
pub fn place_of_definition(name: Str) -> Text { Origin.definition(name).label }
