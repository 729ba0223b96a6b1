import /tests/helpers { case, chain, endless, field, int32, int8, plan_for, text }
import ./building/description { Field, Type }
import ./schema { Schema }
import ./values/primitive { Widenings }

test "between identical schemas even a NaN and the order of the fields are kept" {
  ratio = Field { name: "b", type: :primitive(:float32), default: :float32(1.0), aliases: ["c"] }
  schema = Schema.new(:record([field("a", :named("Chain")), ratio]), [chain("Chain", int8)])
  value = Value.record_of([("b", :float32(F32.nan())), ("a", Value.case_of("end"))])
  plan = plan_for(schema, schema, Widenings.all_lossless())
  expect plan.is_identity and "{plan.convert(value)}" == "{value}"
}

fn is_identity(older: Type, newer: Type) -> Bool {
  plan_for(Schema.new(:list(older)), Schema.new(:list(newer)), Widenings.all_lossless()).is_identity
}

test "reordering fields or adding a case changes no value" {
  expect is_identity(
    :record([field("a", int8), field("b", int8)]),
    :record([field("b", int8), field("a", int8)]),
  )
  expect is_identity(:variant([case("a")]), :variant([case("b"), case("a")]))
}

test "anything else is a change" {
  expect not is_identity(int8, int32)
  expect not is_identity(:record([field("a", int8)]), :record([]))
  expect not is_identity(:record([]), :record([Field { name: "a", type: int8, default: :int(0) }]))
  expect not is_identity(:record([field("a", int8)]), :record([field("b", int8, ["a"])]))
  expect not is_identity(:variant([case("a")]), :variant([case("b", aliases: ["a"])]))
}

fn complaint(plan: Plan, value: Value) -> Text {
  _ = plan.convert(value) catch invalid { return "{invalid}" }
  panic("expected an invalid value")
}

test "the plan for a schema with no finite values is an identity, and refuses every value" {
  plan = plan_for(Schema.new(:named("Endless"), [endless()]), Schema.new(text))
  expect plan.is_identity and plan.changes() == []
  expect complaint(plan, Value.record_of([])) == "at $, the field next is missing"
  expect complaint(plan, :text("a")) == "at $, expected a value of type record"
}
