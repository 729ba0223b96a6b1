// The tree of values that schemas describe and plans convert, and paths into it.

import codec
import json
import ./spelling { case_label, field_label, is_plain, spelled }

// Children are Frozen, so a value can share its parts. The smallest value of a schema with n types
// can have 2^n leaves, and sharing is what lets the checker return one as an example.
pub type Value =
  | bool(Bool)
  | int(i128)
  | float32(F32)
  | float64(F64)
  | text(Text)
  | bytes(List<u8>)
  | list(Frozen<List<Value>>)
  | record(Frozen<Map<Text, Value>>)
  | case(Text, Frozen<Value>)

pub fn Value.list_of(take items: List<Value>) -> Value { :list(Frozen.of(items)) }

pub data DuplicateField { name: Text }

DuplicateField is Shown {
  fn text(self) -> Text { "a record has two fields named {spelled(@name)}" }
}

// The order of the fields doesn't matter.
pub fn Value.record_of(take fields: List<(Text, Value)>) -> Value fails DuplicateField {
  // The fields may come from a damaged file, so a repeated name is refused, and nothing else is.
  claim succeeds == fields.all_distinct(field => field.0)
  claim never panics

  // No field is lost, and none is made up.
  claim if succeeds {
    result is :record(entries)
      and entries.size == fields.size
      and every field in fields { identical(entries.get(field.0), some(field.1)) }
  }

  var by_name = Map<Text, Value>()
  for at, (name, value) in take fields {
    invariant by_name.size == at and every done, field in (old fields)[..at] {
      by_name.key_at(done) == field.0 and identical(by_name.value_at(done), field.1)
    }

    if by_name.has(name) { fail DuplicateField { name } }
    by_name[name] = value
  }

  :record(Frozen.of(by_name))
}

// A case that holds nothing has the record with no fields as its payload.
pub fn Value.case_of(take name: Text, take payload: Value = :record(Frozen.of(Map()))) -> Value {
  :case(name, Frozen.of(payload))
}

// Two values that still have to be compared.
data Rivals { left: read Value, right: read Value }

spec fn all_equal(pending: [Rivals]) -> Bool {
  every rivals in pending { rivals.left == rivals.right }
}

// Gives the same answer as `==`, but keeps its own stack, so the values may be of any depth.
pub fn Value.equals(self, other: Value) -> Bool {
  claim result == (self == other)
  claim terminates
  claim never panics

  var pending: List<Rivals> = [Rivals { left: self, right: other }]
  while pending.pop() is some(next) {
    invariant (self == other) == all_equal(pending)
    decreases pending.sum(rivals => rivals.left.weight())

    if not are_alike(next.left, next.right) { return false }
    pending.append(paired_children(next.left, next.right))
  }

  true
}

// Compares two values without looking inside their children.
fn are_alike(left: Value, right: Value) -> Bool {
  match (left, right) {
    (:bool(a), :bool(b)) => a == b
    (:int(a), :int(b)) => a == b
    (:float32(a), :float32(b)) => a == b
    (:float64(a), :float64(b)) => a == b
    (:text(a), :text(b)) => a == b
    (:bytes(a), :bytes(b)) => a == b
    (:list(a), :list(b)) => a.size == b.size
    (:record(a), :record(b)) => a.size == b.size and a.all((name, _) => b.has(name))
    (:case(a, _), :case(b, _)) => a == b
    else => false
  }
}

fn paired_children(left: Value, right: Value) -> List<Rivals> {
  proved require are_alike(left, right)
  claim (left == right) == all_equal(result)
  claim result.sum(rivals => rivals.left.weight()) < left.weight()

  proof weight_of_record(left)
  match (left, right) {
    (:list(a), :list(b)) => List.filled_by(a.size, at => Rivals { left: a[at], right: b[at] })
    (:record(a), :record(b)) =>
      List.filled_by(a.size, at => Rivals { left: a.value_at(at), right: b.value[a.key_at(at)] })
    (:case(_, a), :case(_, b)) => [Rivals { left: a.value, right: b.value }]
    else => []
  }
}

Value is Shown {
  fn text(self) -> Text { @abbreviated(Int.max_value()) }
}

// What's still to be written. A value is borrowed, and a list or a record goes on from the child at
// that position, so that nothing past the limit is copied or visited.
type Piece = literal(Text) | value(read Value, Size)

// Writes the value out, or if that takes more than max_size bytes, as much as fits and then "...".
pub fn Value.abbreviated(self, max_size: Int) -> Text {
  claim result.size <= max(max_size, 0) + "...".size

  var out = "", pending: List<Piece> = [:value(self, 0)]
  while pending.pop() is some(piece) {
    match piece {
      :literal(text) => out.add(text)
      :value(value, at) => pending.append(pieces_of(value, at, max(max_size, 0)).reversed())
    }

    if out.size > max_size { return out.first_bytes(max_size) + "..." }
  }

  out
}

// A piece may be cut short, but only after its first max_size bytes.
fn pieces_of(value: Value, at: Size, max_size: Int) -> List<Piece> {
  match value {
    :bool(flag) => [:literal("{flag}")]
    :int(number) => [:literal("{number}")]
    :float32(number) => [:literal("{number}")]
    :float64(number) => [:literal("{number}")]
    :text(text) => [:literal(json.quote(start_of(text, max_size)))]
    :bytes(bytes) => [:literal("<{codec.hex(bytes.first_items(max_size))}>")]
    :list(items) => {
      item = items.get(at) else return [:literal(if at == 0 { "[]" } else { "]" })]
      [:literal(if at == 0 { "[" } else { ", " }), :value(item, 0), :value(value, at + 1)]
    }
    :record(fields) => {
      if at == fields.size {
        return [:literal(if at == 0 { "\{}" } else { "}" })]
      }

      label = "{if at == 0 { "\{" } else { ", " }}{spelled_start(fields.key_at(at), max_size)}: "
      [:literal(label), :value(fields.value_at(at), 0), :value(value, at + 1)]
    }
    :case(name, :record(fields)) if fields.is_empty() => [:literal(spelled_start(name, max_size))]
    :case(name, payload) => [
      :literal("{spelled_start(name, max_size)}("),
      :value(payload.value, 0),
      :literal(")"),
    ]
  }
}

// It's the whole name that says whether its start is quoted.
fn spelled_start(name: Str, max_size: Int) -> Text {
  start = start_of(name, max_size)
  if is_plain(name) { start } else { json.quote(start) }
}

// The whole text, or more than max_size bytes of it. A character takes up to four.
fn start_of(text: Str, max_size: Int) -> Str { text.first_bytes(min(max_size, text.size) + 4) }

// One step of a path, from a value to one of its children.
pub type Part = item(Int) | field(Text) | case(Text)

Part is Shown {
  fn text(self) -> Text {
    match self {
      :item(index) => "[{index}]"
      :field(name) => field_label(name)
      :case(name) => case_label(name)
    }
  }
}

// Writes a path as in `$.bag[0]:potion.strength`, where `$` is the whole value.
pub fn path_text(path: [Part]) -> Text { "$" + path.map(part => "{part}").join("") }

// Returns the value that a path leads to, if this value has such a part.
pub fn Value.at(self, path: [Part]) -> Value? {
  var found = copy self
  for part in path { found = try found.child(part) }
  found
}

pub fn Value.child(self, part: Part) -> Value? {
  match (self, part) {
    (:list(items), :item(index)) => items.get(index)
    (:record(fields), :field(name)) => fields.get(name)
    (:case(name, payload), :case(wanted)) if name == wanted => payload.value
    else => none
  }
}

// The number of values in the tree, which shows that a walk over it ends.
pub spec fn Value.weight(self) -> Int {
  claim result >= 1

  match self {
    :list(items) => 1 + items.sum(item => item.weight())
    :record(fields) => 1 + weight_of_first(fields, fields.size)
    :case(_, payload) => 1 + payload.weight()
    else => 1
  }
}

// The prover can't see that a recursion through a Map's `sum` ends, so this counts along it.
spec fn weight_of_first(fields: Map<Text, Value>, count: Int) -> Int {
  claim result >= 0

  if not 0 < count <= fields.size { return 0 }
  weight_of_first(fields, count - 1) + fields.value_at(count - 1).weight()
}

proof fn weight_of_first_is_a_sum(fields: Map<Text, Value>, count: Int) {
  require 0 <= count <= fields.size
  claim weight_of_first(fields, count)
    == fields.entry_list()[..count].sum(field => field.value.weight())
}

pub proof fn weight_of_record(value: Value) {
  claim if value is :record(fields) {
    value.weight() == 1 + fields.entry_list().sum(field => field.value.weight())
  }

  if value is :record(fields) { weight_of_first_is_a_sum(fields, fields.size) }
}
