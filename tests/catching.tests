// Catching the old cases that no new case answers to.

import evolution { Case, Field, InvalidValue, Schema, Type, Value }
import ./helpers {
  breakage, case, catch_all, change_lines, define, endless, field, int32, marked_case, optional,
  plan_for, text, upgrade,
}

fn variant_of(cases: [Case]) -> Schema { Schema.new(:variant(cases), [endless()]) }

test "each case that the new variant lacks is caught, and listed" {
  older = variant_of([case("card", text), case("cheque", int32), case("cash")])
  newer = variant_of([case("card", text), catch_all("other")])
  changes: List<Text> = ["$: catch case cheque as other", "$: catch case cash as other"]
  expect upgrade(older, newer, Value.case_of("card", :text("x"))) == [`card("x")`] + changes
  expect upgrade(older, newer, Value.case_of("cheque", :int(12))) == ["other"] + changes
  expect upgrade(older, newer, Value.case_of("cash")) == ["other"] + changes

  expect breakage(older, variant_of([case("card", text), case("other")]))
    == "cheque(0) breaks at $: the new type has no case for cheque"
}

test "a catch-all's payload may be named" {
  variant: Type = :variant([case("a"), catch_all("other", :named(each("Unit", "Nothing")))])
  newer = Schema.new(variant, [define("Nothing", :named("Unit")), define("Unit", :record([]))])
  expect upgrade(variant_of([case("a"), case("b")]), newer, Value.case_of("b"))
    == ["other", "$: catch case b as other"]
}

test "trouble in a case that the new variant answers to still breaks" {
  older = variant_of([case("card", :primitive(:int64)), case("cash")])
  card = each(case("card", int32), case("plastic", int32, ["card"]))
  expect breakage(older, variant_of([card, catch_all("other")]))
    == "card(-9223372036854775808) breaks at $:card: int64 can't be read as int32"
}

test "a case that an alias answers to is renamed, and not caught" {
  older = variant_of([case("cheque", int32), case("cash")])
  newer = variant_of([case("draft", int32, ["cheque"]), catch_all("other")])
  changes: List<Text> = ["$: rename case cheque to draft", "$: catch case cash as other"]
  expect upgrade(older, newer, Value.case_of("cheque", :int(12))) == ["draft(12)"] + changes
  expect upgrade(older, newer, Value.case_of("cash")) == ["other"] + changes
}

fn bag_of(item: Case) -> Schema {
  Schema.new(:record([field("bag", :list(:variant([case("sword"), item])))]))
}

fn bag_with_scroll(spell: Value) -> Value {
  scroll = Value.case_of("scroll", Value.record_of([("spell", spell)]))
  Value.record_of([("bag", Value.list_of([scroll, Value.case_of("sword")]))])
}

test "a discarded payload has to be valid, but nothing in it is listed" {
  older = bag_of(case("scroll", :record([field("spell", text)])))
  newer = bag_of(catch_all("junk"))
  expect upgrade(older, newer, bag_with_scroll(:text("x")))
    == [`{bag: [junk, sword]}`, "$.bag[]: catch case scroll as junk"]

  expect plan_for(older, newer).convert(bag_with_scroll(:int(5))) fails InvalidValue {
    path: [:field("bag"), :item(0), :case("scroll"), :field("spell")],
    flaw: :expected("text"),
  }
}

test "a case with no finite values isn't caught" {
  older = variant_of([case("a"), case("b", :named("Endless"))])
  expect plan_for(older, variant_of([case("a"), catch_all("other")])).is_identity
}

test "in every other way a catch-all is an ordinary case" {
  a = Value.case_of("a")
  newer = variant_of([case("a"), Case { ..catch_all("other"), aliases: ["misc"] }])
  expect breakage(variant_of([case("a"), case("other", int32)]), newer)
    == "other(0) breaks at $:other: int32 can't be read as record"
  expect breakage(variant_of([case("a"), case("misc", int32)]), newer)
    == "misc(0) breaks at $:misc: int32 can't be read as record"
  expect upgrade(variant_of([case("a"), case("misc", :record([field("why", text)]))]), newer, a)
    == ["a", "$: rename case misc to other", "$:misc -> $:other: drop field why"]

  expect breakage(Schema.new(int32), newer) == "0 breaks at $: int32 can't be read as variant"
  expect upgrade(newer, newer, Value.case_of("other")) == ["other"]
}

test "an old schema's catch-all catches nothing" {
  older = variant_of([case("a"), case("b"), catch_all("other")])
  expect breakage(older, variant_of([case("a"), case("other")]))
    == "b breaks at $: the new type has no case for b"
}

test "a catch is listed once for each pair of variants, with both places" {
  kind = define("Kind", :variant([case("a"), case("b", :named("Kind"))]))
  fields: List<Field> = [field("x", :named("Kind")), field("y", :named("Kind"))]
  older = Schema.new(:record(fields + [field("z", :named("Kind"))]), [kind])
  newer = Schema.new(:record(fields + [field("z", :variant([case("a"), catch_all("rest")]))]), [
    define("Kind", :variant([case("a"), catch_all("other")])),
  ])

  expect change_lines(plan_for(older, newer))
    == ["Kind: catch case b as other", "Kind -> $.z: catch case b as rest"]
}

test "a mark beside a catch-all doesn't change the plan" {
  cases: List<Case> = [case("none"), case("low"), case("high")]
  holder = Case { name: "some", payload: :variant(cases), is_wrapper: each(false, true) }
  newer = variant_of([case("none"), holder, catch_all("other")])
  expect upgrade(variant_of(cases), newer, Value.case_of("high"))
    == ["other", "$: catch case low as other", "$: catch case high as other"]
}

test "a variant with a catch-all still wraps a type of another kind" {
  expect upgrade(
    Schema.new(int32),
    variant_of([marked_case("some", int32), catch_all("other")]),
    :int(5),
  ) == ["some(5)", "$: wrap in case some"]

  both = Case { ..catch_all("other"), is_wrapper: true }
  expect upgrade(
    Schema.new(:record([field("a", int32)])),
    variant_of([both]),
    Value.record_of([("a", :int(5))]),
  ) == ["other", "$: wrap in case other", "$ -> $:other: drop field a"]
}

test "a case may be caught inside a wrapper" {
  newer = Schema.new(optional(:variant([case("a"), catch_all("other")])))
  expect upgrade(variant_of([case("a"), case("b", int32)]), newer, Value.case_of("b", :int(5)))
    == ["some(other)", "$: wrap in case some", "$ -> $:some: catch case b as other"]
}

const level: Type = :variant([case("low"), case("high")])

fn known_or_unknown(is_wrapper: Bool) -> Schema {
  variant_of([catch_all("unknown"), Case { name: "known", payload: level, is_wrapper }])
}

test "a variant that shares no case is read as if there were no catch-all" {
  high = Value.case_of("high")
  expect upgrade(Schema.new(level), known_or_unknown(true), high)
    == ["known(high)", "$: wrap in case known"]
  expect breakage(Schema.new(level), known_or_unknown(false))
    == "low breaks at $: the new type has no case for low"

  payments = variant_of([case("card"), case("cheque"), case("cash")])
  colors = variant_of([case("red"), case("green"), catch_all("other")])
  expect breakage(payments, colors) == "card breaks at $: the new type has no case for card"
}

test "one shared case is enough, even the catch-all's own, if it has finite values" {
  (high, newer) = (Value.case_of("high"), known_or_unknown(true))
  expect upgrade(variant_of([case("low"), case("high"), case("unknown")]), newer, high)
    == ["unknown", "$: catch case low as unknown", "$: catch case high as unknown"]

  older = variant_of([case("low"), case("high"), case("unknown", :named("Endless"))])
  expect upgrade(older, newer, high) == ["known(high)", "$: wrap in case known"]
}
