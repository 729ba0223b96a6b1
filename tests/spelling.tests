// Checks how names are written into text: places, paths, values, changes, reasons and refusals.

import evolution { Case, Change, Definition, Field, Schema, Type, Value, check, path_text }
import random { Rng }
import ./helpers { breakage, change_lines, int8, plan_for, refusal }

const with_x: Type = :record([Field { name: "x", type: int8 }])
const empty: Type = :record([])

fn record(name: Str, type: Type) -> Type { :record([Field { name, type }]) }

fn dotted_and_nested(leaf: Type) -> Schema {
  Schema.new(:record([
    Field { name: "a.b", type: leaf },
    Field { name: "a", type: record("b", leaf) },
  ]))
}

fn defined_as(name: Str, type: Type) -> Schema {
  Schema.new(:named(name), [Definition { name, type }])
}

test "a name can't pass for another place" {
  expect change_lines(plan_for(dotted_and_nested(with_x), dotted_and_nested(empty)))
    == [`$."a.b": drop field x`, "$.a.b: drop field x"]
  expect change_lines(plan_for(defined_as("$", with_x), defined_as("$", empty)))
    == [`"$": drop field x`]
  expect change_lines(
    plan_for(Schema.new(record("content-type", with_x)), Schema.new(record("content-type", empty)))
  ) == ["$.content-type: drop field x"]
}

test "a line break in a name is escaped in a change's text, and kept in its action" {
  changes = plan_for(Schema.new(record("x\ny", int8)), Schema.new(empty)).changes()
  expect changes == [Change { old_place: "$", new_place: "$", action: :drop_field("x\ny") }]
  expect "{changes[0]}" == `$: drop field "x\ny"`
}

test "a line separator that isn't ASCII stays as it is" {
  name = "x{each("\u{85}", "\u{2028}", "\u{2029}")}y"
  expect change_lines(plan_for(Schema.new(record(name, int8)), Schema.new(empty)))
    == ["$: drop field \"{name}\""]
}

test "a name is quoted in an example's value and in its path" {
  older = Schema.new(record("a.b", :primitive(:int64)))
  expect check(older, Schema.new(record("a.b", int8))) is :breaking(example)
    and example.path == [:field("a.b")]
    and "{example}"
      == `{"a.b": -9223372036854775808} breaks at $."a.b": int64 can't be read as int8`
}

fn variant(name: Str, payload: Type) -> Type { :variant([Case { name, payload }]) }

fn complaint(type: Type, value: Value) -> Text {
  schema = Schema.new(type)
  schema.validate(value) catch invalid { return "{invalid}" }
  panic("expected an invalid value")
}

fn values_naming(a: Text) -> List<Text> {
  (field, case) = (Value.record_of([(a, :int(1))]), Value.case_of(a, :int(1)))
  repeated = "{Value.record_of([(a, field), (a, field)])}" catch duplicate { "{duplicate}" }
  [
    "{field} {case} {Value.case_of(a)}",
    path_text([:field(a), :item(0), :case(a)]),
    repeated,
    complaint(record(a, int8), Value.record_of([])),
    complaint(empty, field),
    complaint(:variant([]), case),
    complaint(record(a, variant(a, empty)), Value.record_of([(a, case)])),
  ]
}

fn changes_naming(a: Text, b: Text) -> List<Text> {
  (field, case) = (Field { name: a, type: int8 }, Case { name: a })
  defaulted = Field { name: b, type: variant(a, empty), default: Value.case_of(a) }
  both: Type = :variant([case, Case { name: b }])
  revisions: List<(Type, Type)> = [
    (record(b, int8), :record([Field { ..field, aliases: [b] }])),
    (record(a, int8), :record([defaulted])),
    (int8, :record([Field { ..field, is_wrapper: true }, defaulted])),
    (int8, :variant([Case { name: a, payload: int8, is_wrapper: true }])),
    (both, :variant([Case { ..case, aliases: [b] }])),
    (both, :variant([Case { ..case, is_catch_all: true }])),
    (record(a, :list(variant(b, with_x))), record(a, :list(variant(b, empty)))),
  ]

  plans = revisions.map(((older, newer)) => plan_for(Schema.new(older), Schema.new(newer)))
  (plans + [plan_for(defined_as(a, with_x), defined_as(b, empty))]).flat_map(change_lines)
}

fn examples_naming(a: Text, b: Text) -> List<Text> {
  field = Field { name: a, type: int8 }
  revisions: List<(Type, Type)> = [
    (record(a, variant(b, int8)), record(a, variant(b, empty))),
    (empty, :record([field])),
    (:record([field, Field { name: b, type: int8 }]), :record([Field { ..field, aliases: [b] }])),
    (:variant([Case { name: a }, Case { name: b }]), variant(b, empty)),
  ]

  revisions.map(((older, newer)) => breakage(Schema.new(older), Schema.new(newer)))
}

fn refusals_naming(a: Text, b: Text) -> List<Text> {
  (field, marked) = (Field { name: a, type: int8 }, Field { name: a, type: int8, is_wrapper: true })
  catch_all = Case { name: a, is_catch_all: true }
  [
    refusal(int8, [Definition { name: a, type: int8 }, Definition { name: a, type: int8 }]),
    refusal(record(a, :named(b))),
    refusal(int8, [Definition { name: a, type: :named(b) }]),
    refusal(int8, [Definition { name: a, type: :named(a) }]),
    refusal(int8, [Definition { name: a, type: :wrapper_list(:named(a)) }]),
    refusal(variant(b, :record([field, field]))),
    refusal(:record([field, Field { name: b, type: int8, aliases: [a] }])),
    refusal(:record([Field { name: a, type: record(b, int8), default: Value.record_of([]) }])),
    refusal(:record([marked, Field { ..marked, name: b }])),
    refusal(:record([Field { ..marked, default: :int(0) }])),
    refusal(:variant([catch_all, Case { ..catch_all, name: b }])),
    refusal(:variant([Case { ..catch_all, payload: int8 }])),
  ]
}

// One of each kind of text that a name is written into, with this name in each position.
fn texts_naming(name: Text) -> List<Text> {
  other = "another_name_that_is_never_drawn"
  values_naming(name) + [(name, other), (other, name)].flat_map(((a, b)) => {
    changes_naming(a, b) + examples_naming(a, b) + refusals_naming(a, b)
  })
}

fn expect_written_safely(name: Text) {
  is_plain = not name.is_empty()
    and name.bytes.all(byte => byte is 'a'..='z' | 'A'..='Z' | '0'..='9' | '_' | '-')

  written = if is_plain { name } else { "{Value.text(name)}" }
  texts = texts_naming(name)
  expect texts == texts_naming("NAME").map(text => text.replace("NAME", written))
  expect not texts.any(text => text.has('\n') or text.has('\r'))
}

// A longer name could be cut short, where a default is abbreviated.
type ShortName = Text where it.size <= 12

test "wherever a name is written, it's plain or else quoted as a text value" (name: ShortName) {
  expect_written_safely(name)
}

const awkward_names: List<Text> = [
  "a",
  "b",
  "",
  "$",
  "$.a",
  "a.b",
  "a:b",
  "a[]",
  `"a.b"`,
  `a"."b`,
  `a\nb`,
  "a\nb",
  "é",
]

test "so are the awkward names" { expect_written_safely(each(awkward_names)) }

test "a name of one ASCII character is quoted unless it's a letter, a digit, _ or -" {
  names = List.filled_by(128, code => "{Char(u8(code))}")
  expect names.filter(name => "{Value.case_of(name)}" == name).join("")
    == "-0123456789ABCDEFGHIJKLMNOPQRSTUVWXYZ_abcdefghijklmnopqrstuvwxyz"
}

fn awkward_type(edit rng: Rng, depth: Int) -> Type {
  if depth == 0 { return int8 }
  match rng.below(3) {
    0 => :list(awkward_type(edit rng, depth - 1))
    1 => :record(awkward_names.map(name => Field { name, type: awkward_type(edit rng, depth - 1) }))
    else =>
      :variant(awkward_names.map(name => Case { name, payload: awkward_type(edit rng, depth - 1) }))
  }
}

test "no two types in a schema have the same place" (seed: u64) {
  var rng = random.new(seed)
  definitions = awkward_names.map(name => Definition { name, type: awkward_type(edit rng, 1) })
  uses = awkward_names.map(name => Field { name: "use {name}", type: :named(name) })
  fields = awkward_names.map(name => Field { name, type: awkward_type(edit rng, 2) })
  schema = Schema.new(:record(fields + uses), definitions)

  // A schema's plan for itself has one step for each of its types.
  places = plan_for(schema, schema).steps.map((pair, _) => schema.place(pair.older))
  expect Set.of(places).size == places.size
}
