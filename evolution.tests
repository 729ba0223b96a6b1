import ./tests/helpers {
  breakage, case, chain, define, endless, field, int32, int8, plan_for, text,
}

fn to_int32() -> Widenings { Widenings.of([(:int8, :int32)]) }

fn chain_of(item: Type) -> Schema { Schema.new(:named("Chain"), [chain("Chain", item)]) }

test "an example is a whole value, with the path to the trouble in the old names" {
  items: Type = :list(:variant([case("key"), case("gold", int32)]))
  older = Schema.new(:record([field("name", text), field("bag", items)]))
  new_items: Type = :list(:variant([case("key"), case("coins", int8, ["gold"])]))
  newer = Schema.new(:record([field("items", new_items, ["bag"])]))
  expect breakage(older, newer, to_int32())
    == `{name: "", bag: [gold(-2147483648)]} breaks at $.bag[0]:gold: int32 can't be read as int8`
}

fn shallow_between_deep(item: Type) -> Schema {
  deep: Type = :list(:list(item))
  Schema.new(:record([field("a", deep), field("m", :list(item)), field("z", deep)]))
}

test "of several things that would break, the example shows one nearest the root" {
  expect breakage(shallow_between_deep(text), shallow_between_deep(int8), to_int32())
    == `{a: [], m: ["a"], z: []} breaks at $.m[0]: text can't be read as int8`
}

test "recursive types are compared by their shape, whatever they're called" {
  _ = plan_for(chain_of(int8), Schema.new(:named("L"), [chain("L", int32)]), to_int32())
  expect breakage(chain_of(int8), chain_of(text), to_int32())
    == "link(\{item: 127, rest: end}) breaks at $:link.item: int8 can't be read as text"
}

test "trouble that only shows on the second time round a recursion is found" {
  even = define("Even", :variant([case("end"), case("more", :named("Odd"))]))
  odd = define("Odd", :variant([case("more", :named("Even"))]))
  any_count = define("Count", :variant([case("end"), case("more", :named("Count"))]))
  evens = Schema.new(:named("Even"), [even, odd])
  counts = Schema.new(:named("Count"), [any_count])
  _ = plan_for(evens, counts, to_int32())
  expect breakage(counts, evens, to_int32())
    == "more(end) breaks at $:more: the new type has no case for end"
}

test "the README's optional field is a wrap in the plan's steps" {
  optional_text: Type =
    :variant([Case { name: "none" }, Case { name: "some", payload: text, is_wrapper: true }])

  older = Schema.new(:record([Field { name: "email", type: text }]))
  newer = Schema.new(:record([Field { name: "email", type: optional_text }]))
  plan = plan_for(older, newer)
  expect "{plan.convert(Value.record_of([("email", :text("a@b"))]))}" == `{email: some("a@b")}`
  expect plan.steps[plan.root()] is :record(record)
    and record.fields["email"] is :convert("email", pair)
    and plan.steps[pair] is :wrap(step)
    and step.mark == :case("some")
    and plan.steps[step.inner] == :keep
}

test "the README's catch-all is a step with no payload, and its own kind of change" {
  card = Case { name: "card", payload: text }
  older = Schema.new(:variant([card, Case { name: "cheque", payload: :primitive(:int32) }]))
  newer = Schema.new(:variant([card, Case { name: "other", is_catch_all: true }]))
  plan = plan_for(older, newer)
  expect plan.convert(Value.case_of("cheque", :int(12))) == Value.case_of("other")
  expect plan.changes()
    == [Change { old_place: "$", new_place: "$", action: :catch_case("cheque", "other") }]
  expect plan.steps[plan.root()] is :variant(cases)
    and cases["cheque"] == CaseStep { new_name: "other", payload: none }
    and cases["card"].payload is some(pair)
    and plan.steps[pair] == :keep
}

fn with_endless(root: Type) -> Schema { Schema.new(root, [endless()]) }

test "a type with no finite values raises no false alarm" {
  void: Type = :named("Endless")
  (older, newer) = each(
    (void, text),
    (Type.list(void), Type.list(text)),
    (Type.record([field("a", int8), field("b", void)]), Type.record([field("c", text)])),
    (Type.record([field("a", void), field("b", void)]), Type.record([field("a", void, ["b"])])),
    (Type.variant([case("a"), case("b", void)]), Type.variant([case("a")])),
    (Type.variant([case("a"), case("b", void)]), Type.variant([case("a"), case("b", text)])),
  )

  _ = plan_for(with_endless(older), with_endless(newer), to_int32())
}

test "a type with no finite values hides no real alarm" {
  expect breakage(with_endless(:list(:named("Endless"))), with_endless(text), to_int32())
    == "[] breaks at $: list can't be read as text"

  expect breakage(with_endless(:record([])), with_endless(:named("Endless")), to_int32())
    == "\{} breaks at $: the new field next has no default"
}

// Whether the target has the same number, or the same bytes, as the value.
fn has_counterpart(value: Value, target: Primitive) -> Bool {
  match (value, target) {
    (:int(number), :float32) => odd_part(number) < 1 << 24
    (:int(number), :float64) => odd_part(number) < 1 << 53
    (:float32(number), _) => has_counterpart(:float64(F64(number)), target)
    (:float64(_), :float64) | (:text(_), :bytes) => true
    (:float64(number), :float32) => number.is_nan() or F64(F32(number)) == number
    (:float64(number), _) =>
      number.to_int() is some(whole) and F64(whole) == number and target.holds(:int(whole))
    (:bytes(bytes), :text) => bytes.utf8() is not none
    else => target.holds(value)
  }
}

// What a float's significand would have to hold.
fn odd_part(number: i128) -> i128 {
  var rest = max(number, -number)
  while rest > 0 and rest % 2 == 0 { rest /= 2 }
  rest
}

test "between any two primitives, the example is a value that would be lost, if there is one" {
  source = each(Primitive.all)
  for target in Primitive.all.filter(other => other != source) {
    expect check(Schema.new(:primitive(source)), Schema.new(:primitive(target))) is :breaking(found)
      and has_counterpart(found.value, target) == source.widens_to(target)
  }
}

test "a widening happens only if it's asked for" {
  (source, target) = (each(Primitive.all), each(Primitive.all))
  (older, newer) = (Schema.new(:primitive(source)), Schema.new(:primitive(target)))
  expect (check(older, newer) is :compatible(_)) == (source == target)
  if source != target and source.widens_to(target) {
    expect check(older, newer) is :breaking(found)
      and found.reason == :widening_not_permitted(source, target)
    expect check(older, newer, Widenings.of([(source, target)])) is :compatible(_)
  }
}

test "an ambiguous field lists its own name and then its aliases, and its default doesn't help" {
  older = Schema.new(:record([field("b", int8), field("c", int8), field("a", int8)]))
  newer = Schema.new(:record([Field { ..field("a", int8, ["c", "b"]), default: :int(1) }]))
  expect breakage(older, newer)
    == `{b: 0, c: 0, a: 0} breaks at $: the new field a could come from a or c or b`
}
