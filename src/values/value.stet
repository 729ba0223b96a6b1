// The tree of values that schemas describe and plans convert.

part equality, paths, writing

import codec
import json
import ./spelling { case_label, field_label, is_plain, spelled }

// Children are Frozen, so a value can share its parts. The smallest value of a schema with n types
// can have 2^n leaves, and sharing is what lets the checker return one as an example.
pub type Value =
  | bool(Bool)
  | int(i128)
  | float32(F32)
  | float64(F64)
  | text(Text)
  | bytes(List<u8>)
  | list(Frozen<List<Value>>)
  | record(Frozen<Map<Text, Value>>)
  | case(Text, Frozen<Value>)

pub fn Value.list_of(take items: List<Value>) -> Value { :list(Frozen.of(items)) }

pub data DuplicateField { name: Text }

DuplicateField is Shown {
  fn text(self) -> Text { "a record has two fields named {spelled(@name)}" }
}

// The order of the fields doesn't matter.
pub fn Value.record_of(take fields: List<(Text, Value)>) -> Value fails DuplicateField {
  // The fields may come from a damaged file, so a repeated name is refused, and nothing else is.
  claim succeeds == fields.all_distinct(field => field.0)
  claim never panics

  // No field is lost, and none is made up.
  claim if succeeds {
    result is :record(entries)
      and entries.size == fields.size
      and every field in fields { identical(entries.get(field.0), some(field.1)) }
  }

  var by_name = Map<Text, Value>()
  for at, (name, value) in take fields {
    invariant by_name.size == at and every done, field in (old fields)[..at] {
      by_name.key_at(done) == field.0 and identical(by_name.value_at(done), field.1)
    }

    if by_name.has(name) { fail DuplicateField { name } }
    by_name[name] = value
  }

  :record(Frozen.of(by_name))
}

// A case that holds nothing has the record with no fields as its payload.
pub fn Value.case_of(take name: Text, take payload: Value = :record(Frozen.of(Map()))) -> Value {
  :case(name, Frozen.of(payload))
}

// The number of values in the tree, which shows that a walk over it ends.
pub spec fn Value.weight(self) -> Int {
  claim result >= 1

  match self {
    :list(items) => 1 + items.sum(item => item.weight())
    :record(fields) => 1 + weight_of_first(fields, fields.size)
    :case(_, payload) => 1 + payload.weight()
    else => 1
  }
}

// The prover can't see that a recursion through a Map's `sum` ends, so this counts along it.
spec fn weight_of_first(fields: Map<Text, Value>, count: Int) -> Int {
  claim result >= 0

  if not 0 < count <= fields.size { return 0 }
  weight_of_first(fields, count - 1) + fields.value_at(count - 1).weight()
}

proof fn weight_of_first_is_a_sum(fields: Map<Text, Value>, count: Int) {
  require 0 <= count <= fields.size
  claim weight_of_first(fields, count)
    == fields.entry_list()[..count].sum(field => field.value.weight())
}

pub proof fn weight_of_record(value: Value) {
  claim if value is :record(fields) {
    value.weight() == 1 + fields.entry_list().sum(field => field.value.weight())
  }

  if value is :record(fields) { weight_of_first_is_a_sum(fields, fields.size) }
}
