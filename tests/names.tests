// Checks how names are written into text: places, paths, values, changes, reasons and refusals.

import evolution { Change, Definition, Field, Plan, Schema, Type, check }

const int8: Type = :primitive(:int8)
const with_x: Type = :record([Field { name: "x", type: int8 }])
const empty: Type = :record([])

fn record(name: Str, type: Type) -> Type { :record([Field { name, type }]) }

fn plan_for(older: Schema, newer: Schema) -> Plan {
  :compatible(plan) = check(older, newer) else panic("expected a plan")
  plan
}

fn lines_of(older: Schema, newer: Schema) -> List<Text> {
  plan_for(older, newer).changes().map(change => "{change}")
}

fn dotted_and_nested(leaf: Type) -> Schema {
  Schema.new(:record([
    Field { name: "a.b", type: leaf },
    Field { name: "a", type: record("b", leaf) },
  ]))
}

fn defined_as(name: Str, type: Type) -> Schema {
  Schema.new(:named(name), [Definition { name, type }])
}

test "a name can't pass for another place" {
  expect lines_of(dotted_and_nested(with_x), dotted_and_nested(empty))
    == [`$."a.b": drop field x`, "$.a.b: drop field x"]
  expect lines_of(defined_as("$", with_x), defined_as("$", empty)) == [`"$": drop field x`]
  expect lines_of(
    Schema.new(record("content-type", with_x)),
    Schema.new(record("content-type", empty)),
  ) == ["$.content-type: drop field x"]
}

test "a line break in a name is escaped in a change's text, and kept in its action" {
  changes = plan_for(Schema.new(record("x\ny", int8)), Schema.new(empty)).changes()
  expect changes == [Change { old_place: "$", new_place: "$", action: :drop_field("x\ny") }]
  expect "{changes[0]}" == `$: drop field "x\ny"`
}

test "a name is quoted in an example's value and in its path" {
  older = Schema.new(record("a.b", :primitive(:int64)))
  expect check(older, Schema.new(record("a.b", int8))) is :breaking(example)
    and example.path == [:field("a.b")]
    and "{example}"
      == `{"a.b": -9223372036854775808} breaks at $."a.b": int64 can't be read as int8`
}
