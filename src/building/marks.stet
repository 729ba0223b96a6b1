// The marks that make a type a wrapper. They're kept beside the graph and not in it, since they
// play no part in which values are valid.

import ./description { MalformedSchema, Type }
import ./graph { Node, TypeId }
import ./places { Origin, Places }

// Where a wrapper puts an old value: in a list of one item, or in this field or case.
pub type Mark = list | field(Text) | case(Text)

// The list's item, the marked field's type or the marked case's payload.
pub fn marked_type(node: Node, mark: Mark) -> TypeId? {
  match (node, mark) {
    (:list(item), :list) => item
    (:record(fields), :field(name)) => (try fields.get(name)).type
    (:variant(cases), :case(name)) => cases.payloads.get(name)
    else => none
  }
}

// A record or a variant has at most one mark, and a marked field has no default.
pub spec fn is_well_marked(type: Type) -> Bool {
  match type {
    :record(fields) => every at, field in fields {
      if field.is_wrapper {
        field.default is none and every earlier in 0..at { not fields[earlier].is_wrapper }
      }
    }
    :variant(cases) => every at, case in cases {
      if case.is_wrapper {
        every earlier in 0..at { not cases[earlier].is_wrapper }
      }
    }
    else => true
  }
}

// This is the mark that was written on the type, or none was.
pub spec fn is_mark_of(mark: Mark?, type: Type) -> Bool {
  is_well_marked(type) and match (type, mark) {
    (:primitive(_) | :list(_) | :named(_), none) | (:wrapper_list(_), some(:list)) => true
    (:record(fields), none) => every field in fields { not field.is_wrapper }
    (:record(fields), some(:field(name))) => any field in fields {
      field.is_wrapper and field.name == name
    }
    (:variant(cases), none) => every case in cases { not case.is_wrapper }
    (:variant(cases), some(:case(name))) => any case in cases {
      case.is_wrapper and case.name == name
    }
    else => false
  }
}

pub spec fn are_marks_of(marks: Map<TypeId, Mark>, types: [Type]) -> Bool {
  every id, type in types { is_mark_of(marks.get(id), type) }
}

pub fn find_mark(type: Type, id: TypeId, places: Places) -> Mark? fails MalformedSchema {
  proved require id < places.size()
  claim succeeds == is_well_marked(type)
  claim if succeeds { is_mark_of(result, type) }

  var marked: Text? = none
  match type {
    :primitive(_) | :list(_) | :named(_) => none
    :wrapper_list(_) => :list
    :record(fields) => {
      for field in fields {
        if not field.is_wrapper { continue }
        note_mark(edit marked, field.name, id, places)
        if field.default is not none {
          place = places.of(Origin.field(id, field.name))
          fail MalformedSchema { place, fault: :marked_default }
        }
      }

      :field(try marked)
    }
    :variant(cases) => {
      for case in cases {
        if case.is_wrapper { note_mark(edit marked, case.name, id, places) }
      }

      :case(try marked)
    }
  }
}

fn note_mark(edit marked: Text?, name: Text, id: TypeId, places: Places) {
  proved require id < places.size()

  if marked is some(first) {
    fail MalformedSchema { place: places.of_type(id), fault: :two_marks(first, name) }
  }

  marked = name
}
