import /tests/helpers {
  case, define, field, int32, marked_case, marked_field, optional, refusal, text,
}
import ../schema { Schema }
import ../values/value { Value }
import ./description { Field }

test "a record or a variant can't have two marks" {
  expect refusal(:variant([marked_case("a", int32), marked_case("b", text)]))
    == "$: both a and b are marked as the wrapper"

  fields: List<Field> = [marked_field("a", int32), field("b", text), marked_field("c", text)]
  expect refusal(int32, [define("Unused", :wrapper_list(:record(fields)))])
    == "Unused[]: both a and c are marked as the wrapper"
}

test "a marked field can't have a default" {
  record: Type = :record([Field { ..marked_field("a", int32), default: :int(0) }])
  expect refusal(record) == "$.a: a field that's marked as the wrapper can't have a default"
  expect refusal(int32, [define("Unused", record)])
    == "Unused.a: a field that's marked as the wrapper can't have a default"
}

test "marks don't change which values are valid" {
  schema = Schema.new(:record([marked_field("a", :wrapper_list(optional(int32)))]))
  items = Value.list_of([Value.case_of("none"), Value.case_of("some", :int(1))])
  schema.validate(Value.record_of([("a", items)]))
  schema.validate(Value.record_of([("a", Value.list_of([]))]))
  expect schema.validate(items) fails _
  expect schema.validate(Value.record_of([("a", Value.case_of("none"))])) fails _
  expect schema.validate(Value.record_of([("a", Value.list_of([:int(1)]))])) fails _
}
