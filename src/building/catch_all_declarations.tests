import /tests/helpers { case, catch_all, define, endless, field, int32, refusal, text }
import ../schema { Schema }
import ../values/value { Value }
import ./description { Field }

test "a variant can't have two catch-alls" {
  expect refusal(:list(:variant([catch_all("a"), case("b"), catch_all("c")])))
    == "$[]: both a and c are declared the catch-all"

  expect refusal(int32, [define("A", :variant([catch_all("a"), catch_all("b")]))])
    == "A: both a and b are declared the catch-all"
}

test "a catch-all's payload can only be the empty record" {
  defaulted = Field { name: "why", type: text, default: :text("") }
  payload = each(
    text,
    Type.record([defaulted]),
    Type.list(:record([])),
    Type.variant([]),
    Type.named("Endless"),
  )

  variant: Type = :variant([case("a"), catch_all("other", payload)])
  expect refusal(variant, [endless()])
    == "$:other: a catch-all's payload has to be the empty record"
  expect refusal(int32, [endless(), define("Unused", :record([field("kind", variant)]))])
    == "Unused.kind:other: a catch-all's payload has to be the empty record"
}

test "a catch-all doesn't change which values are valid" {
  schema = Schema.new(:variant([case("a"), catch_all("other")]))
  schema.validate(Value.case_of("other"))
  expect schema.validate(Value.case_of("b")) fails _
  expect schema.validate(Value.case_of("other", :int(1))) fails _
}
