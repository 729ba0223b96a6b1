// Runs the built package on schemas and values that are long, wide, deep or exponential. Anything
// that recursed, or took quadratic time, would crash or stall here.

import evolution {
  Case, Definition, Example, Field, Part, Plan, Schema, Type, Value, Widenings, check,
}

const size = 200_000
const small: Type = :primitive(:int8)
const large: Type = :primitive(:int64)

fn plan_for(older: Schema, newer: Schema) -> Plan {
  :compatible(plan) = check(older, newer, Widenings.all_lossless()) else panic("expected a plan")
  plan
}

fn example_for(older: Schema, newer: Schema) -> Example {
  :breaking(example) = check(older, newer) else panic("expected an example")
  example
}

// Each type is a record that holds the next one under all of `names`, and the last is `end`.
fn ladder(count: Int, names: [Text], end: Type) -> Schema {
  rungs = List.filled_by(count, at => Definition {
    name: "T{at}",
    type: :record(names.map(name => Field { name, type: :named("T{at + 1}") })),
  })

  Schema.new(:named("T0"), rungs + [Definition { name: "T{count}", type: end }])
}

fn long_chain() -> Bool {
  older = ladder(size, ["next"], small)
  newer = ladder(size, ["next"], large)
  example = example_for(older, newer)
  older.validate(example.value)
  output = plan_for(older, newer).convert(example.value)
  example.path.size == size and output.at(example.path) == :int(127)
}

// The smallest value here has 2^1000 leaves.
fn exponential_example() -> Bool {
  example = example_for(ladder(1000, ["a", "b"], large), ladder(1000, ["a", "b"], small))
  example.value.at(example.path) == :int(Int.min_value()) and "{example}".size < 3000
}

fn deep_nesting() -> Bool {
  var older = copy small, newer = copy large
  for _ in 0..size {
    older =
      :record([Field { name: "a", type: :variant([Case { name: "b", payload: :list(older) }]) }])
    newer =
      :record([Field { name: "a", type: :variant([Case { name: "b", payload: :list(newer) }]) }])
  }

  plan_for(Schema.new(older), Schema.new(newer)).changes().size == 1
}

fn many_synonyms() -> Bool {
  names = List.filled_by(size, at => Definition { name: "T{at}", type: :named("T{at + 1}") })
  Schema.new(:named("T0"), names + [Definition { name: "T{size}", type: small }]).sample()
    == :int(0)
}

fn wide_types() -> Bool {
  old_fields = List.filled_by(size, at => Field { name: "a{at}", type: small })
  new_fields = List.filled_by(size, at => Field { name: "b{at}", type: small, aliases: ["a{at}"] })
  old_cases = List.filled_by(size, at => Case { name: "a{at}" })
  new_cases = List.filled_by(size, at => Case { name: "b{at}", aliases: ["a{at}"] })
  older = Schema.new(:record(old_fields + [Field { name: "kind", type: :variant(old_cases) }]))
  newer = Schema.new(:record(new_fields + [Field { name: "kind", type: :variant(new_cases) }]))
  plan = plan_for(older, newer)
  newer.validate(plan.convert(older.sample() else panic("it has values")))
  plan.changes().size == 2 * size
}

fn cycle(count: Int) -> Schema {
  Schema.new(
    :named("T0"),
    List.filled_by(count, at => {
      Definition { name: "T{at}", type: :list(:named("T{(at + 1) % count}")) }
    }),
  )
}

// The worst case: each old type meets each new one.
fn coprime_cycles() -> Bool { plan_for(cycle(1000), cycle(1001)).steps.size == 1_001_000 }

fn long_list() -> Bool {
  older = Schema.new(:list(:record([Field { name: "a", type: small }])))
  newer = Schema.new(:list(:record([Field { name: "b", type: large, aliases: ["a"] }])))
  rows = List.filled_by(1_000_000, at => Value.record_of([("a", :int(at % 100))]))
  plan_for(older, newer).convert(Value.list_of(rows)).at([:item(999_999), :field("b")]) == :int(99)
}

// A list, a case or a field, by turns.
fn wrapper(at: Int, take inner: Type) -> Type {
  match at % 3 {
    0 => :wrapper_list(inner)
    1 => :variant([Case { name: "none" }, Case { name: "some", payload: inner, is_wrapper: true }])
    else => :record([
      Field { name: "body", type: inner, is_wrapper: true },
      Field { name: "version", type: small, default: :int(1) },
    ])
  }
}

fn path_into_wrappers() -> List<Part> {
  parts: List<Part> = [:item(0), :case("some"), :field("body")]
  List.filled_by(size, at => parts[at % 3])
}

fn named_wrappers(end: Type) -> Schema {
  wrappers = List.filled_by(size, at => {
    Definition { name: "T{at}", type: wrapper(at, :named("T{at + 1}")) }
  })

  Schema.new(:named("T0"), wrappers + [Definition { name: "T{size}", type: end }])
}

fn many_wrappers() -> Bool {
  (older, newer) = (Schema.new(small), named_wrappers(large))
  plan = plan_for(older, newer)
  output = plan.convert(:int(7))
  newer.validate(output)
  output.at(path_into_wrappers()) == :int(7)
    and plan.changes().count(change => change.action is :wrap(_)) == size
    and example_for(older, newer).path.is_empty()
}

// A copy of this text for each wrapper would take 200 GB.
fn long_text_in_nested_wrappers() -> Bool {
  text: Type = :primitive(:text)
  var newer = copy text
  for at in reverse 0..size { newer = wrapper(at, newer) }
  value: Value = :text("a".repeat(1_000_000))
  plan_for(Schema.new(text), Schema.new(newer)).convert(value).at(path_into_wrappers()) == value
}

fn wide_types_in_many_wrappers() -> Bool {
  cases: Type = :variant(List.filled_by(size, at => Case { name: "a{at}" }))
  fields: Type = :record(List.filled_by(size, at => Field { name: "a{at}", type: small }))
  [cases, fields].all(type => plan_for(Schema.new(type), named_wrappers(type)).steps.size > size)
}

fn long_circle_of_marks() -> Bool {
  _ = named_wrappers(:named("T1")) catch malformed {
    return malformed.place == "T1" and malformed.fault is :circular_marks
  }

  false
}

fn many_caught_cases() -> Bool {
  retired = List.filled_by(size, at => Case { name: "a{at}", payload: large })
  older = Schema.new(:list(:variant(retired + [Case { name: "other" }])))
  newer = Schema.new(:list(:variant([Case { name: "other", is_catch_all: true }])))
  items = List.filled_by(1_000_000, at => Value.case_of("a{at % size}", :int(at)))
  plan = plan_for(older, newer)
  plan.convert(Value.list_of(items))
      == Value.list_of(List.filled(items.size, Value.case_of("other")))
    and plan.changes().count(change => change.action is :catch_case(_, _)) == size
}

// Each type is a variant with the case `last`, and a case that holds the next type.
fn variant_ladder(last: Case) -> Schema {
  rungs = List.filled_by(size, at => Definition {
    name: "T{at}",
    type: :variant([Case { name: "next", payload: :named("T{(at + 1) % size}") }, last]),
  })

  Schema.new(:named("T0"), rungs)
}

fn many_catch_alls_and_a_deep_payload() -> Bool {
  older = variant_ladder(Case { name: "end", payload: small })
  var value = Value.case_of("end", :int(7))
  for _ in 0..size { value = Value.case_of("next", value) }

  other = Case { name: "other", is_catch_all: true }
  only_end = Schema.new(:variant([Case { name: "end", payload: small }, other]))
  plan = plan_for(older, variant_ladder(other))
  plan.changes().size == size
    and plan.convert(value).at(List.filled(size, Part.case("next"))) == Value.case_of("other")
    and plan_for(older, only_end).convert(value) == Value.case_of("other")
}

// Half of the old cases become one new case, and the rest are merged in twos.
fn many_merges() -> Bool {
  older = List.filled_by(size, at => Case { name: "a{at}" })
    + List.filled_by(size, at => Case { name: "b{at}" })
  one = Case { name: "a", aliases: List.filled_by(size, at => "a{at}") }
  twos = List.filled_by(size / 2, at => Case { name: "b{2 * at}", aliases: ["b{2 * at + 1}"] })
  plan = plan_for(Schema.new(:variant(older)), Schema.new(:variant(twos + [one])))
  plan.changes().count(change => change.action is :merge_cases(_, _)) == 1 + size / 2
}

fn chain_schema(end: Type) -> Schema {
  cases: List<Case> = [
    Case { name: "end", payload: end },
    Case { name: "next", payload: :named("Chain") },
  ]
  Schema.new(:named("Chain"), [Definition { name: "Chain", type: :variant(cases) }])
}

fn million_nexts_around(end: Int) -> Value {
  var value = Value.case_of("end", :int(end))
  for _ in 0..1_000_000 { value = Value.case_of("next", value) }
  value
}

fn deep_comparison() -> Bool {
  value = million_nexts_around(7)
  output = plan_for(chain_schema(small), chain_schema(large)).convert(value)
  value.equals(output) and not value.equals(million_nexts_around(8))
}

// A thousand abbreviations give this text, and take under a second in all.
fn is_cut_quickly(value: Value, max_size: Int, expected: Str) -> Bool {
  start = Clock.monotonic()
  for _ in 0..1000 {
    if value.abbreviated(max_size) != expected or Clock.monotonic() - start >= 1s { return false }
  }

  true
}

fn abbreviations() -> Bool {
  numbers = Value.list_of(List.filled_by(10_000_000, at => Value.int(at)))
  is_cut_quickly(numbers, 20, "[0, 1, 2, 3, 4, 5, 6...")
    and is_cut_quickly(:text("a".repeat(100_000_000)), 5, `"aaaa...`)
}

// One value for each way to be large. Whatever the count, their texts start in the same way.
fn values_of_size(count: Int) -> List<Value> {
  var deep: Value = :int(0)
  for _ in 0..count { deep = Value.list_of([deep]) }
  [
    deep,
    Value.list_of(List.filled(count, Value.case_of("a"))),
    Value.record_of(List.filled_by(count, at => ("f{at}", Value.int(at)))),
    :text("a".repeat(100 * count)),
    :text("é\n".repeat(100 * count)),
    :bytes(List.filled(100 * count, u8(7))),
  ]
}

fn in_each_position(value: Value) -> List<Value> {
  [
    value,
    Value.list_of([:int(0), value, value]),
    Value.record_of([("a", value), ("b", value)]),
    Value.case_of("a", value),
  ]
}

fn abbreviations_of_every_kind() -> Bool {
  models = values_of_size(200).flat_map(in_each_position)
  for at, value in values_of_size(size).flat_map(in_each_position) {
    for max_size in [0, 5, 100] {
      if not is_cut_quickly(value, max_size, "{models[at]}".first_bytes(max_size) + "...") {
        return false
      }
    }
  }

  true
}

fn run<E>(name: Str, passes: fn() -> Bool fails E) {
  start = Clock.monotonic()
  if not passes() { panic("a large case gave the wrong answer") }
  Console.print("{name}: {(Clock.monotonic() - start).ms()} ms")
}

fn main() {
  run("a long chain of types, and a value as deep", long_chain)
  run("an exponential example", exponential_example)
  run("deep nesting", deep_nesting)
  run("many synonyms", many_synonyms)
  run("wide records and variants", wide_types)
  run("coprime cycles", coprime_cycles)
  run("a long list", long_list)
  run("many wrappers", many_wrappers)
  run("a long text in nested wrappers", long_text_in_nested_wrappers)
  run("wide types in many wrappers", wide_types_in_many_wrappers)
  run("a long circle of marks", long_circle_of_marks)
  run("many caught cases", many_caught_cases)
  run("many catch-alls, and a deep payload that's discarded", many_catch_alls_and_a_deep_payload)
  run("many merges", many_merges)
  run("comparing a deep value with its conversion", deep_comparison)
  run("abbreviating a long list and a long text", abbreviations)
  run("abbreviating every kind of large value", abbreviations_of_every_kind)
}
