fn player() -> Value {
  Value.record_of([
    ("name", :text("Ann \"A\"")),
    ("bag", Value.list_of([Value.case_of("key"), Value.case_of("gold", :int(-7))])),
    ("skin", :bytes([0, 255])),
  ])
}

test "a value is written out in full, or abbreviated" {
  expect "{player()}" == `{name: "Ann \"A\"", bag: [key, gold(-7)], skin: <00ff>}`
  expect player().abbreviated(20) == `{name: "Ann \"A\"", ...`
  expect "{Value.list_of([:bool(true), :float32(0.5), :float64(2.25)])}" == "[true, 0.5, 2.25]"
}

test "a long text, run of bytes or name is abbreviated too" {
  long = "a".repeat(1000)
  expect Value.text(long).abbreviated(5) == `"aaaa...`
  expect Value.text("ééé").abbreviated(4) == `"é...`
  expect Value.bytes(copy long.bytes).abbreviated(5) == "<6161..."
  expect Value.case_of(long).abbreviated(5) == "aaaaa..."
  expect Value.record_of([(long, :int(1))]).abbreviated(5) == `{aaaa...`
}

test "an abbreviation is as much of the whole text as fits" (value: Value) {
  whole = "{value}"
  expect value.abbreviated(whole.size) == whole
  for max_size in [-1, 0, 1, whole.size / 2, whole.size - 1].filter(size => size < whole.size) {
    expect value.abbreviated(max_size) == "{whole.first_bytes(max_size)}..."
  }
}

// A plain and recursive way to write a value out.
fn written(value: Value) -> Text {
  match value {
    :bool(flag) => "{flag}"
    :int(number) => "{number}"
    :float32(number) => "{number}"
    :float64(number) => "{number}"
    :text(text) => json.quote(text)
    :bytes(bytes) => "<{codec.hex(bytes)}>"
    :list(items) => "[{items.map(written).join(", ")}]"
    :record(fields) =>
      "\{{fields.map((name, item) => "{spelled(name)}: {written(item)}").join(", ")}}"
    :case(name, :record(fields)) if fields.is_empty() => spelled(name)
    :case(name, payload) => "{spelled(name)}({written(payload)})"
  }
}

test "a value is written as the plain writer would" (value: Value) {
  expect "{value}" == written(value)
}

test "a text, a name or bytes can be cut at any point" {
  // A name may only turn out not to be plain after the cut.
  text = each("", "abcdefghij", "abcdefghi.", "aé€😀😀€éa", "😀😀😀", "\"\n\u{1}\\😀\"")
  values: List<Value> = [
    :text(text),
    :bytes(copy text.bytes),
    Value.case_of(text),
    Value.case_of(text, :text(text)),
    Value.record_of([(text, :int(1)), ("b", :text(text))]),
  ]

  for value in values.flat_map(inside_each_kind) {
    whole = written(value)
    for max_size in 0..whole.size {
      expect value.abbreviated(max_size) == "{whole.first_bytes(max_size)}..."
    }

    expect value.abbreviated(whole.size) == whole and value.abbreviated(Int.min_value()) == "..."
  }
}

test "a path leads to a part of a value, or to nothing" {
  path: List<Part> = [:field("bag"), :item(1), :case("gold")]
  expect path_text(path) == "$.bag[1]:gold"
  expect player().at(path) == :int(-7)
  expect player().at([]) == player()
  expect player().at([:field("bag"), :item(0), :case("gold")]) is none
  expect player().at([:field("bag"), :item(2)]) is none
  expect player().at([:item(0)]) is none
}

test "records are equal whatever the order of their fields" {
  record = Value.record_of([("a", :int(1)), ("b", :int(2))])
  reordered = Value.record_of([("b", :int(2)), ("a", :int(1))])
  expect record == reordered and record.equals(reordered)
}

test "a record that names a field twice is refused, even if the two agree" {
  fields: List<(Text, Value)> = [("b", :int(0)), ("a", :int(1)), ("c", :int(0))]
  expect Value.record_of(fields + [("a", :int(each(1, 2)))]) fails DuplicateField { name: "a" }
}

expect "{DuplicateField { name: "a" }}" == "a record has two fields named a"

// Each kind of value, in pairs that differ in just one way, or only look as if they do.
fn lookalikes() -> List<Value> {
  (one, two) = (Value.int(1), Value.int(2))
  [
    one,
    two,
    :bool(true),
    :bool(false),
    :text("a"),
    :text("b"),
    :bytes(['a']),
    :bytes([]),
    :float32(1.0),
    :float32(0.0),
    :float32(-0.0),
    :float32(F32.nan()),
    :float64(1.0),
    :float64(0.0),
    :float64(-0.0),
    :float64(F64.nan()),
    Value.list_of([]),
    Value.list_of([one]),
    Value.list_of([one, two]),
    Value.list_of([two, one]),
    Value.record_of([]),
    Value.record_of([("a", one)]),
    Value.record_of([("b", one)]),
    Value.record_of([("a", one), ("b", two)]),
    Value.record_of([("b", two), ("a", one)]),
    Value.record_of([("b", one), ("a", two)]),
    Value.case_of("a"),
    Value.case_of("b"),
    Value.case_of("a", one),
  ]
}

fn inside_each_kind(value: Value) -> List<Value> {
  [
    value,
    Value.list_of([value, :int(0)]),
    Value.record_of([("a", :int(0)), ("b", value)]),
    Value.case_of("a", value),
  ]
}

test "equals agrees with == on values that are nearly the same" {
  values = lookalikes().flat_map(inside_each_kind)
  for a in values {
    for b in values { expect a.equals(b) == (a == b) }
  }
}

test "equals agrees with == on any values" (a: Value, b: Value) {
  expect a.equals(b) == (a == b) and a.equals(a) == (a == a)
}

fn nested(depth: Int, end: Int) -> Value {
  var value: Value = :int(end)
  for _ in 0..depth {
    value = Value.case_of("link", Value.record_of([("rest", value), ("item", :int(1))]))
  }

  value
}

test "values that are deeper than the call stack are compared" {
  value = nested(1_000_000, 7)
  expect value.equals(nested(1_000_000, 7)) and not value.equals(nested(1_000_000, 8))
}
