// Wrapping old values in a marked list, case or field.

import evolution { Field, Schema, Type, Value, Widenings }
import ./helpers {
  breakage, case, define, endless, field, int32, int8, marked_case, marked_field, optional, text,
  upgrade,
}

fn record_with(name: Str, type: Type) -> Schema { Schema.new(:record([field(name, type)])) }

test "a field is made optional" {
  older = record_with("email", text)
  value = Value.record_of([("email", :text("a@b"))])
  expect upgrade(older, record_with("email", optional(text)), value)
    == [`{email: some("a@b")}`, "$.email: wrap in case some"]

  expect breakage(older, record_with("email", :variant([case("none"), case("some", text)])))
    == `{email: ""} breaks at $.email: text can't be read as variant`
}

test "a value is renamed, wrapped twice and widened" {
  older = record_with("slot", :primitive(:uint8))
  newer = Schema.new(:record([field("slots", optional(:wrapper_list(int32)), ["slot"])]))
  value = Value.record_of([("slot", :int(7))])
  expect upgrade(older, newer, value, Widenings.of([(:uint8, :int32)])) == [
    `{slots: some([7])}`,
    "$: rename field slot to slots",
    "$.slot -> $.slots: wrap in case some",
    "$.slot -> $.slots:some: wrap in a list",
    "$.slot -> $.slots:some[]: widen uint8 to int32",
  ]

  expect breakage(older, newer)
    == `{slot: 255} breaks at $.slot: widening uint8 to int32 isn't permitted`
}

fn price_with(currency: Value?) -> Schema {
  unit = Field { name: "currency", type: text, default: currency }
  record_with("price", :record([marked_field("amount", int32), unit]))
}

test "the fields beside a marked one take their defaults" {
  older = record_with("price", int32)
  value = Value.record_of([("price", :int(250))])
  expect upgrade(older, price_with(:text("EUR")), value) == [
    `{price: {amount: 250, currency: "EUR"}}`,
    "$.price: wrap in field amount",
    `$.price: add field currency = "EUR"`,
  ]

  expect breakage(older, price_with(none))
    == `{price: 0} breaks at $.price: the new field currency has no default`

  // The amount couldn't be read either.
  expect breakage(record_with("price", text), price_with(none))
    == `{price: ""} breaks at $.price: the new field currency has no default`
}

test "a record goes in an envelope whole, or not at all" {
  order: Type = :record([field("id", int32), field("qty", int32)])
  value = Value.record_of([("id", :int(1)), ("qty", :int(2))])
  body = marked_field("body", order)
  tracing = Field { name: "trace", type: text, default: :text("") }
  changes: List<Text> = ["$: wrap in field body", `$: add field trace = ""`]
  expect upgrade(Schema.new(order), Schema.new(:record([body, tracing])), value)
    == [`{body: {id: 1, qty: 2}, trace: ""}`] + changes
  expect upgrade(Schema.new(order), Schema.new(:record([tracing, body])), value)
    == [`{trace: "", body: {id: 1, qty: 2}}`] + changes

  shared = each(field("id", int32), field("key", int32, ["id"]))
  expect breakage(Schema.new(order), Schema.new(:record([body, shared])))
    == `{id: 0, qty: 0} breaks at $: the new field body has no default`
}

test "a variant is wrapped unless it shares a case that has values" {
  high = Value.case_of("high")
  level: Type = :variant([case("low"), case("high")])
  wrap: List<Text> = ["some(high)", "$: wrap in case some"]
  expect upgrade(Schema.new(level), Schema.new(optional(level)), high) == wrap

  clashing: Type = :variant([case("none"), case("high")])
  expect breakage(Schema.new(clashing), Schema.new(optional(clashing)))
    == "high breaks at $: the new type has no case for high"

  older = Schema.new(:variant([case("none", :named("Endless")), case("high")]), [endless()])
  expect upgrade(older, Schema.new(optional(:variant([case("high")]))), high) == wrap
}

test "an alias shares a case, whichever variant is the wider" {
  others = List.filled_by(each(1, 5), at => case("other{at}"))
  older: Type = :variant(others + [case("unset")])
  newer: Type = :variant([case("none", aliases: ["unset"]), marked_case("some", older)])
  expect breakage(Schema.new(older), Schema.new(newer))
    == "other0 breaks at $: the new type has no case for other0"
}

fn tree_of(kids: Type) -> Schema {
  Schema.new(:named("Tree"), [define("Tree", :record([field("kids", kids)]))])
}

test "a list is still read item by item, and a wrap in a recursion is one change" {
  older = tree_of(:list(:named("Tree")))
  newer = tree_of(:wrapper_list(optional(:named("Tree"))))
  leaf = Value.record_of([("kids", Value.list_of([]))])
  expect upgrade(older, newer, Value.record_of([("kids", Value.list_of([leaf]))]))
    == [`{kids: [some({kids: []})]}`, "Tree -> Tree.kids[]: wrap in case some"]

  expect upgrade(newer, newer, leaf) == [`{kids: []}`]
}

test "wrappers don't make an example any farther from the root" {
  older = Schema.new(:record([field("a", :record([field("b", text)])), field("c", text)]))
  newer = Schema.new(:record([
    field("a", :record([field("b", int32)])),
    field("c", optional(:wrapper_list(:wrapper_list(int32)))),
  ]))

  expect breakage(older, newer) == `{a: {b: ""}, c: "a"} breaks at $.c: text can't be read as int32`
}

fn near_and_far(near: Type, leaf: Type) -> Schema {
  root: Type = :record([field("far", :list(:named("Leaf"))), field("near", near)])
  Schema.new(root, [define("Leaf", leaf)])
}

test "a pair that's met both in a wrapper and farther down is shown in the wrapper" {
  older = near_and_far(:named("Leaf"), text)
  newer = near_and_far(optional(:wrapper_list(:named("Leaf"))), int32)
  expect breakage(older, newer)
    == `{far: [], near: "a"} breaks at $.near: text can't be read as int32`
}

test "a recursive type may wrap, if its marks end" {
  tail = Field { name: "tail", type: :named("Chain"), default: Value.case_of("end") }
  link = marked_case("link", :record([marked_field("head", int32), tail]))
  newer = Schema.new(:named("Chain"), [define("Chain", :variant([case("end"), link]))])
  expect upgrade(Schema.new(int32), newer, :int(5)) == [
    `link({head: 5, tail: end})`,
    "$ -> Chain: wrap in case link",
    "$ -> Chain:link: wrap in field head",
    "$ -> Chain:link: add field tail = end",
  ]
}

test "a type with no finite values isn't wrapped, and an old schema's marks wrap nothing" {
  expect upgrade(
    Schema.new(:list(:variant([]))),
    Schema.new(:list(optional(text))),
    Value.list_of([]),
  ) == ["[]"]
  expect breakage(Schema.new(:wrapper_list(text)), Schema.new(text))
    == "[] breaks at $: list can't be read as text"
}

test "cases are renamed, merged and widened inside a wrapper" {
  older = Schema.new(:variant([case("debit", int8), case("credit", :primitive(:int16))]))
  newer = Schema.new(optional(:variant([case("entry", int32, ["credit", "debit"])])))
  both = Widenings.of([(:int8, :int32), (:int16, :int32)])
  expect upgrade(older, newer, Value.case_of("credit", :int(-300)), both) == [
    "some(entry(-300))",
    "$: wrap in case some",
    "$ -> $:some: rename case debit to entry",
    "$ -> $:some: rename case credit to entry",
    "$ -> $:some: merge cases debit, credit into entry",
    "$:debit -> $:some:entry: widen int8 to int32",
    "$:credit -> $:some:entry: widen int16 to int32",
  ]

  expect breakage(older, newer, Widenings.of([(:int8, :int32)]))
    == "credit(32767) breaks at $:credit: widening int16 to int32 isn't permitted"
}

test "a list only becomes a list of lists if the inner one is marked" {
  older = Schema.new(:list(int32))
  expect breakage(older, Schema.new(:wrapper_list(:list(int32))))
    == "[0] breaks at $[0]: int32 can't be read as list"
  expect upgrade(older, Schema.new(:list(:wrapper_list(int32))), Value.list_of([:int(1), :int(2)]))
    == ["[[1], [2]]", "$[]: wrap in a list"]
}
