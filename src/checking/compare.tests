import /tests/helpers { case, field, int32, int8, text }
import ../building/description { Field, Type }
import ../schema { Schema }
import ../values/primitive { Widenings }

fn outcome(older: Type, newer: Type) -> Outcome {
  widenings = Widenings.of([(:int8, :int32)])
  comparison = Comparison { older: Schema.new(older), newer: Schema.new(newer), widenings }
  compare(comparison, comparison.root())
}

fn trouble(older: Type, newer: Type) -> Text {
  :trouble(found) = outcome(older, newer) else return "no trouble"
  "{found.value}: {found.reason}"
}

test "a primitive is kept, widened, or refused with a value that shows why" {
  expect outcome(int8, int8) == :step(:keep)
  expect outcome(int8, int32) == :step(:widen(:int8, :int32))
  expect trouble(int8, :primitive(:int16)) == "127: widening int8 to int16 isn't permitted"
  expect trouble(int8, :primitive(:uint64)) == "-128: int8 can't be read as uint64"
  expect trouble(int32, :primitive(:float32)) == "2147483647: int32 can't be read as float32"
  expect trouble(:primitive(:bytes), text) == "<ff>: bytes can't be read as text"
  expect trouble(:list(int8), int8) == "[]: list can't be read as int8"
}

test "a field is found by name or alias, or else filled, and the rest are dropped" {
  older: Type = :record([field("id", int8), field("nick", text), field("fax", text)])
  newer: Type = :record([
    Field { name: "name", type: text, aliases: ["title", "nick"], default: :text("?") },
    field("id", int8),
    Field { name: "age", type: int8, default: :int(9) },
  ])

  :step(:record(step)) = outcome(older, newer) else panic("expected a record's step")
  expect step.fields["name"] is :convert("nick", _) and step.fields["id"] is :convert("id", _)
  expect step.fields["age"] == :fill(:int(9)) and step.dropped == ["fax"]
}

test "a field needs exactly one source, or a default" {
  older: Type = :record([field("a", int8), field("b", int8)])
  expect trouble(older, :record([field("c", int8)]))
    == `{a: 0, b: 0}: the new field c has no default`
  expect trouble(older, :record([field("a", int8, ["b"])]))
    == `{a: 0, b: 0}: the new field a could come from a or b`
  expect trouble(older, :record([field("c", int8, ["a", "b"])]))
    == `{a: 0, b: 0}: the new field c could come from a or b`
  expect trouble(older, :record([field("c", int8, ["a", "a"])])) == "no trouble"
}

test "a case may be added, renamed or merged, but only removed if it has no values" {
  older: Type = :variant([case("a"), case("b"), case("void", :variant([]))])
  :step(:variant(cases)) = outcome(older, :variant([case("new"), case("a", aliases: ["b"])])) else {
    panic("expected a variant's step")
  }

  expect cases.map((name, step) => "{name}>{step.new_name}") == ["a>a", "b>a"]
  expect trouble(older, :variant([case("a")])) == "b: the new type has no case for b"
}

expect outcome(:record([field("a", :variant([]))]), int8) == :step(:no_values)
