import /tests/helpers { case, catch_all, chain, define, field, int8, refusal, text }
import ./building/description { Field }

test "names may be recursive, come in any order, and stand for other names" {
  schema = Schema.new(
    :named("A"),
    [define("A", :named("B")), chain("Chain", :named("Item")), define("B", :named("Chain"))]
      + [define("Item", int8)],
  )

  link = Value.record_of([("item", :int(1)), ("rest", Value.case_of("end"))])
  schema.validate(Value.case_of("link", link))
  expect schema.validate(link) fails InvalidValue { path: [], flaw: :expected("variant") }
}

test "a name has to lead to exactly one type" {
  expect refusal(:named("A")) == "$: no type is named A"
  expect refusal(int8, [define("A", :named("B"))]) == "A: no type is named B"
  expect refusal(int8, [
    define("A", :record([field("xs", :list(:variant([case("c", :named("B"))])))])),
  ]) == "A.xs[]:c: no type is named B"

  expect refusal(int8, [define("A", each(int8, :named("A"))), define("A", text)])
    == "A: two types have this name"

  expect refusal(int8, [define("A", :named("B")), define("B", :named(each("A", "B")))])
    == "A: this name only leads to other names, in a circle"
}

test "two members can't answer to one name" {
  expect refusal(:record([field("a", int8), field("a", text)]))
    == "$: two fields or cases are named a"
  expect refusal(:list(:variant([case("a"), case("a")]))) == "$[]: two fields or cases are named a"
  for root in [
    Type.record([field("a", int8, ["x"]), field("x", int8)]),
    Type.record([field("x", int8), field("a", int8, ["x"])]),
    Type.record([field("a", int8, ["x"]), field("b", int8, ["x"])]),
    Type.variant([case("a", aliases: ["x"]), case("x")]),
    Type.variant([case("a", aliases: ["x"]), case("b", aliases: ["x"])]),
  ] {
    expect refusal(root) == "$: two fields or cases answer to x"
  }
}

test "an alias may be repeated, or be the member's own name" {
  _ = Schema.new(:record([field("a", int8, ["a", "x", "x"])]))
}

test "a default has to be valid for its field" {
  items = Field { name: "items", type: :list(int8), default: Value.list_of([:int(128)]) }
  expect refusal(:record([items]))
    == "$.items: the default isn't valid: at $[0], expected a value of type int8"
}

test "a bad default is reported first, then a catch-all's payload, and then a circle of marks" {
  kind = field("kind", :variant([case("a"), catch_all("other", text)]))
  n = Field { name: "n", type: int8, default: :int(200) }
  unused = [define("Loop", :wrapper_list(:named("Loop")))]
  expect refusal(:record([kind, n]), unused)
    == "$.n: the default isn't valid: at $, expected a value of type int8"
  expect refusal(:record([kind]), unused)
    == "$.kind:other: a catch-all's payload has to be the empty record"
  expect refusal(:record([]), unused)
    == "Loop: its marks lead back to it, so it would wrap a value forever"
}
