import /tests/helpers { case, chain, define, field, int32, int8, plan_for, text }
import ../building/description { Field, Type }
import ../building/graph { InvalidValue }
import ../schema { Schema }
import ../values/primitive { Widenings }

test "fields and cases are renamed, filled, dropped and widened" {
  older = Schema.new(:record([
    field("nick", text),
    field("fax", text),
    field("bag", :list(:variant([case("key"), case("gold", int8)]))),
  ]))

  item = define("Item", :variant([case("coins", :primitive(:float32), ["gold"]), case("key")]))
  newer = Schema.new(
    :record([
      field("bag", :list(:named("Item"))),
      field("name", :primitive(:bytes), ["nick"]),
      Field { name: "lives", type: int8, default: :int(3) },
    ]),
    [item],
  )

  bag = Value.list_of([Value.case_of("gold", :int(-5)), Value.case_of("key")])
  saved = Value.record_of([("bag", bag), ("fax", :text("555")), ("nick", :text("Al"))])
  expect plan_for(older, newer, Widenings.all_lossless()).convert(saved) == Value.record_of([
    ("name", :bytes(['A', 'l'])),
    ("lives", :int(3)),
    ("bag", Value.list_of([Value.case_of("coins", :float32(-5.0)), Value.case_of("key")])),
  ])
}

test "a default is put in as it was written, even with its fields in another order" {
  point: Type = :record([field("x", int8), field("y", int8)])
  default = Value.record_of([("y", :int(2)), ("x", :int(1))])
  newer = Schema.new(:record([Field { name: "at", type: point, default }]))
  expect "{plan_for(Schema.new(:record([])), newer).convert(Value.record_of([]))}"
    == `{at: {y: 2, x: 1}}`
}

test "an invalid value is refused, even for a flaw in a field that's dropped" {
  plan = plan_for(Schema.new(:record([field("a", int8)])), Schema.new(:record([])))
  expect plan.convert(Value.record_of([("a", :int(128))])) fails InvalidValue {
    path: [:field("a")],
    flaw: :expected("int8"),
  }
}

test "a value that's deeper than the call stack is converted" {
  older = Schema.new(:named("Chain"), [chain("Chain", int8)])
  newer = Schema.new(:named("Chain"), [chain("Chain", int32)])
  var value = Value.case_of("end")
  for _ in 0..50_000 {
    value = Value.case_of("link", Value.record_of([("item", :int(1)), ("rest", value)]))
  }

  expect "{plan_for(older, newer, Widenings.all_lossless()).convert(value)}" == "{value}"
}
