// Compares the package with the model, on random schemas and random revisions of them.

import evolution { Case, Definition, Field, Plan, Primitive, Schema, Type, Value, Widenings, check }
import random { Rng }
import ./model { Description, Reader, permitted }

// With so few names, recursion, clashes and types with no values all turn up often.
const type_names: List<Text> = ["A", "B", "C"]
const member_names: List<Text> = ["a", "b", "c", "d", "e"]

fn pick<T: Copy + Owned>(edit rng: Rng, choices: [T]) -> T { choices[rng.below(choices.size)] }

// Usually distinct, so that most schemas are well formed.
fn random_names(edit rng: Rng) -> List<Text> {
  var names = member_names[..3].filter(_ => rng.below(2) == 0)
  if rng.below(50) == 0 { names.push(pick(edit rng, member_names)) }
  names
}

fn random_type(edit rng: Rng, depth: Int) -> Type {
  match rng.below(if depth == 0 { 2 } else { 8 }) {
    0 => :primitive(pick(edit rng, Primitive.all))
    1 => :named(if rng.below(200) == 0 { "Unknown" } else { pick(edit rng, type_names) })
    2 => :list(random_type(edit rng, depth - 1))
    3 | 4 => :record(random_names(edit rng)
      .map(name => { Field { name, type: random_type(edit rng, depth - 1) } }))
    else => :variant(random_names(edit rng)
      .map(name => { Case { name, payload: random_type(edit rng, depth - 1) } }))
  }
}

fn random_description(edit rng: Rng) -> Description {
  definitions = type_names.map(name => Definition { name, type: random_type(edit rng, 2) })
  Description { root: random_type(edit rng, 2), definitions }
}

// Sometimes renames a member, usually leaving its old name as an alias.
fn revised_names(edit rng: Rng, name: Text) -> (Text, List<Text>) {
  match rng.below(24) {
    0 => (pick(edit rng, member_names), [])
    1 => (name, [pick(edit rng, member_names)])
    2 | 3 | 4 => (pick(edit rng, member_names[3..]), [name])
    else => (name, [])
  }
}

fn revised_primitive(edit rng: Rng, older: Primitive) -> Primitive {
  match rng.below(6) {
    0 => pick(edit rng, Primitive.all)
    1 => permitted.first_where(widening => widening.0 == older).map(widening => widening.1)
      else older
    else => older
  }
}

fn revised(edit rng: Rng, type: Type) -> Type {
  if rng.below(20) == 0 { return random_type(edit rng, 1) }
  match type {
    :primitive(older) => :primitive(revised_primitive(edit rng, older))
    :named(_) => type
    :list(item) | :wrapper_list(item) => :list(revised(edit rng, item))
    :record(fields) => {
      var revision = fields.filter(_ => rng.below(6) > 0).map(field => {
        (name, aliases) = revised_names(edit rng, field.name)
        Field { name, aliases, type: revised(edit rng, field.type) }
      })

      if rng.below(3) == 0 {
        default = pick(edit rng, [some(Value.int(7)), Value.int(7), Value.int(200), none])
        aliases = member_names[..3].filter(_ => rng.below(4) == 0)
        revision.insert(0, Field { name: "f", type: :primitive(:int8), default, aliases })
      }

      :record(revision)
    }
    :variant(cases) => :variant(cases.filter(_ => rng.below(10) > 0).map(case => {
      (name, aliases) = revised_names(edit rng, case.name)
      Case { name, aliases, payload: revised(edit rng, case.payload) }
    }))
  }
}

fn revision_of(edit rng: Rng, older: Description) -> Description {
  definitions = older.definitions.reversed().map(definition => {
    Definition { name: definition.name, type: revised(edit rng, definition.type) }
  })

  Description { root: revised(edit rng, older.root), definitions }
}

type Ending = malformed | no_values | identity | converting | breaking

fn schema_of(description: Description) -> Schema? {
  schema: Schema? = Schema.new(description.root, description.definitions) catch _ { none }
  expect (schema is not none) == description.is_well_formed()
  schema
}

fn size_of(value: Value) -> Int {
  match value {
    :list(items) => 1 + items.sum(item => size_of(item))
    :record(fields) => 1 + fields.values().sum(field => size_of(field))
    :case(_, payload) => 1 + size_of(payload)
    else => 1
  }
}

fn expect_same_validity(schema: Schema, description: Description, value: Value) {
  schema.validate(value) catch invalid {
    expect not description.holds(description.root, value)
    expect description.has_flaw(description.root, value, invalid.path, invalid.flaw)
    return
  }

  expect description.holds(description.root, value)
}

fn random_revision(seed: u64) -> (Description, Description) {
  var rng = random.new(seed)
  older = random_description(edit rng)
  newer = revision_of(edit rng, older)
  (older, newer)
}

fn compare_with_model(older: Description, newer: Description) -> Ending {
  old_schema = schema_of(older) else return :malformed
  new_schema = schema_of(newer) else return :malformed
  values = older.values(older.root, 7)
  for value in values {
    expect_same_validity(new_schema, newer, value)
    expect old_schema.sample() is some(sample) and size_of(sample) <= size_of(value)
  }

  var reader = Reader { older, newer }
  match check(old_schema, new_schema, Widenings.of(permitted)) {
    :breaking(example) => {
      expect older.holds(older.root, example.value)
      expect reader.read_whole(example.value) is none and reader.troubles.has(example.path)
      expect example.value.at(example.path) is not none
      for value in values { _ = reader.read_whole(value) }
      expect reader.troubles.all(path => path.size >= example.path.size)
      :breaking
    }
    :compatible(plan) => {
      for value in values {
        output = plan.convert(value)
        expected = reader.read_whole(value) else panic("the model can't read what the plan can")
        expect output == expected and newer.holds(newer.root, output)

        // Unlike ==, the text shows the order of a record's fields.
        expect "{output}" == "{if plan.is_identity { value } else { expected }}"
      }

      actions = plan.changes().map(change => change.action)
      expect plan.is_identity == actions.is_empty()
      expect reader.losses.all(loss => actions.has(loss))
      if values.is_empty() {
        :no_values
      } else if plan.is_identity {
        :identity
      } else {
        :converting
      }
    }
  }
}

test "the package agrees with the model" (seed: u64) {
  (older, newer) = random_revision(seed)
  _ = compare_with_model(older, newer)
}

// Here it's the old schema that has the aliases and defaults, which mustn't count.
test "the package agrees with the model when a revision is undone" (seed: u64) {
  (older, newer) = random_revision(seed)
  _ = compare_with_model(newer, older)
}

test "the random schemas reach every ending often" {
  endings = List.filled_by(3000, seed => {
    (older, newer) = random_revision(u64(seed))
    compare_with_model(older, newer)
  })

  for ending in Ending.all { expect endings.count(reached => reached == ending) >= 100 }
}

// Puts a type in a wrapper. The names often clash with the old type's, and a default may be
// missing.
fn random_wrapper(edit rng: Rng, type: Type) -> Type {
  (name, other) = (pick(edit rng, member_names[2..]), pick(edit rng, ["a", "g", "g", "g"]))
  aliases = member_names[1..2].filter(_ => rng.below(8) == 0)
  match rng.below(3) {
    0 => :wrapper_list(type)
    1 => :variant([Case { name: other }, Case { name, payload: type, aliases, is_wrapper: true }])
    else => {
      default = if rng.below(8) == 0 { none } else { some(Value.int(7)) }
      var fields: List<Field> = [Field { name, type, aliases, is_wrapper: true }]
      fields.insert(rng.below(2), Field { name: other, type: :primitive(:int8), default })
      :record(fields)
    }
  }
}

// Marks some of the lists, fields and cases that are there, and adds some wrappers.
fn marked(edit rng: Rng, type: Type) -> Type {
  var revision: Type = match type {
    :primitive(_) | :named(_) | :wrapper_list(_) => type
    :list(item) => {
      revised_item = marked(edit rng, item)
      if rng.below(3) == 0 { :wrapper_list(revised_item) } else { :list(revised_item) }
    }
    :record(fields) => :record(fields.map(field => {
      Field { ..field, type: marked(edit rng, field.type), is_wrapper: rng.below(8) == 0 }
    }))
    :variant(cases) => :variant(cases.map(case => {
      Case { ..case, payload: marked(edit rng, case.payload), is_wrapper: rng.below(8) == 0 }
    }))
  }

  while rng.below(5) == 0 { revision = random_wrapper(edit rng, revision) }
  revision
}

fn with_each_type(description: Description, revise: fn(Type) -> Type) -> Description {
  definitions =
    description.definitions.map(old_one => Definition { ..old_one, type: revise(old_one.type) })
  Description { root: revise(description.root), definitions }
}

fn marked_revision(seed: u64) -> (Description, Description) {
  var rng = random.new(seed)
  older = random_description(edit rng)
  base = if rng.below(2) == 0 { older } else { revision_of(edit rng, older) }
  (older, with_each_type(base, type => marked(edit rng, type)))
}

test "the package agrees with the model on schemas with marks" (seed: u64) {
  (older, newer) = marked_revision(seed)
  _ = compare_with_model(older, newer)
  _ = compare_with_model(newer, older)
  expect compare_with_model(newer, newer) is :malformed | :no_values | :identity
}

fn plan_between(older: Description, newer: Description) -> Plan? {
  :compatible(plan) =
    check(try schema_of(older), try schema_of(newer), Widenings.of(permitted)) else return none
  plan
}

fn wraps(plan: Plan) -> Bool { plan.changes().any(change => change.action is :wrap(_)) }

fn unmarked(type: Type) -> Type {
  match type {
    :primitive(_) | :named(_) => type
    :list(item) | :wrapper_list(item) => :list(unmarked(item))
    :record(fields) =>
      :record(fields.map(field => Field { ..field, type: unmarked(field.type), is_wrapper: false }))
    :variant(cases) => :variant(cases.map(case => {
      Case { ..case, payload: unmarked(case.payload), is_wrapper: false }
    }))
  }
}

// Returns whether there's a plan with the marks taken off.
fn compare_with_unmarked(older: Description, newer: Description) -> Bool {
  if not newer.is_well_formed() { return false }
  plain = plan_between(older, with_each_type(newer, unmarked)) else return false
  plan = plan_between(older, newer) else panic("marks turned a plan into a break")
  expect plan.changes() == plain.changes() and plan.is_identity == plain.is_identity
  for value in older.values(older.root, 7) {
    expect "{plan.convert(value)}" == "{plain.convert(value)}"
  }

  true
}

test "marks only turn breaks into plans" (seed: u64) {
  (older, newer) = marked_revision(seed)
  _ = compare_with_unmarked(older, newer)
}

test "the random schemas with marks reach every ending often, and often wrap" {
  var endings = List<Ending>(), wrapping = 0, needing_no_marks = 0
  for seed in 0..3000 {
    (older, newer) = marked_revision(u64(seed))
    endings.push(compare_with_model(older, newer))
    if plan_between(older, newer) is some(plan) and wraps(plan) { wrapping += 1 }
    if compare_with_unmarked(older, newer) { needing_no_marks += 1 }
  }

  for ending in Ending.all { expect endings.count(reached => reached == ending) >= 100 }
  expect wrapping >= 100 and needing_no_marks >= 100
}

// Adds only wrappers, whose members are named "w" or "ws", so that they can be told from old data.
fn only_wrapped(edit rng: Rng, type: Type) -> Type {
  inside: Type = match type {
    :primitive(_) | :named(_) | :wrapper_list(_) => type
    :list(item) => :list(only_wrapped(edit rng, item))
    :record(fields) =>
      :record(fields.map(field => Field { ..field, type: only_wrapped(edit rng, field.type) }))
    :variant(cases) =>
      :variant(cases.map(case => Case { ..case, payload: only_wrapped(edit rng, case.payload) }))
  }

  match rng.below(4) {
    0 => :variant([Case { name: "w", payload: inside, is_wrapper: true }])
    1 => :record([Field { name: "w", type: inside, is_wrapper: true }])
    2 if type is not (:list(_) | :named(_)) =>
      :record([Field { name: "ws", type: :wrapper_list(inside), is_wrapper: true }])
    else => inside
  }
}

fn unwrapped(value: Value) -> Value {
  if (value.at([:case("w")]) else value.at([:field("w")])) is some(inner) {
    return unwrapped(inner)
  }

  if value.at([:field("ws")]) is some(:list(items)) and items.size == 1 {
    return unwrapped(items[0])
  }

  match value {
    :list(items) => Value.list_of(items.map(unwrapped))
    :record(fields) => Value.record_of(fields.map((name, entry) => (name, unwrapped(entry))))
    :case(name, payload) => Value.case_of(name, unwrapped(payload))
    else => value
  }
}

test "taking the wrappers off again gives back the old value" (seed: u64) {
  var rng = random.new(seed)
  older = random_description(edit rng)
  if not older.is_well_formed() { return }
  newer = with_each_type(older, type => only_wrapped(edit rng, type))
  plan = plan_between(older, newer) else panic("adding wrappers broke the schema")
  expect plan.changes().all(change => change.action is :wrap(_))
  for value in older.values(older.root, 7) { expect unwrapped(plan.convert(value)) == value }
}

// Retires some cases, and gives most variants a catch-all. Its name often clashes with an old
// case's, and now and then it's malformed.
fn with_catch_alls(edit rng: Rng, type: Type) -> Type {
  match type {
    :primitive(_) | :named(_) => type
    :list(item) => :list(with_catch_alls(edit rng, item))
    :wrapper_list(item) => :wrapper_list(with_catch_alls(edit rng, item))
    :record(fields) =>
      :record(fields.map(field => Field { ..field, type: with_catch_alls(edit rng, field.type) }))
    :variant(cases) => {
      var revision = cases.filter(_ => rng.below(4) > 0).map(case => {
        Case {
          ..case,
          payload: with_catch_alls(edit rng, case.payload),
          is_catch_all: rng.below(100) == 0,
        }
      })

      if rng.below(5) > 0 {
        name = pick(edit rng, ["a", "y", "z", "z"])
        payload: Type = if rng.below(30) == 0 { random_type(edit rng, 1) } else { :record([]) }
        aliases = member_names[1..2].filter(_ => rng.below(20) == 0)
        catch_all = Case {
          name,
          payload,
          aliases,
          is_wrapper: rng.below(30) == 0,
          is_catch_all: true,
        }

        revision.retain(case => case.name != name)
        revision.insert(rng.below(revision.size + 1), catch_all)
      }

      :variant(revision)
    }
  }
}

fn catching_revision(seed: u64) -> (Description, Description) {
  (older, base) = if seed % 2 == 0 { random_revision(seed) } else { marked_revision(seed) }
  var rng = random.new(~seed)
  (older, with_each_type(base, type => with_catch_alls(edit rng, type)))
}

test "the package agrees with the model on schemas with catch-alls" (seed: u64) {
  (older, newer) = catching_revision(seed)
  _ = compare_with_model(older, newer)
  _ = compare_with_model(newer, older)
  expect compare_with_model(newer, newer) is :malformed | :no_values | :identity
}

test "marks only turn breaks into plans, even beside catch-alls" (seed: u64) {
  (older, newer) = catching_revision(seed)
  _ = compare_with_unmarked(older, newer)
}

fn catches(plan: Plan) -> Bool {
  plan.changes().any(change => change.action is :catch_case(_, _))
}

// Makes each catch-all an ordinary case.
fn undeclared(type: Type) -> Type {
  match type {
    :primitive(_) | :named(_) => type
    :list(item) => :list(undeclared(item))
    :wrapper_list(item) => :wrapper_list(undeclared(item))
    :record(fields) => :record(fields.map(field => Field { ..field, type: undeclared(field.type) }))
    :variant(cases) => :variant(cases.map(case => {
      Case { ..case, payload: undeclared(case.payload), is_catch_all: false }
    }))
  }
}

test "a plan that lists no catch does just what it would with no catch-alls" (seed: u64) {
  (older, newer) = catching_revision(seed)
  plan = plan_between(older, newer) else return
  if catches(plan) { return }
  plain = plan_between(older, with_each_type(newer, undeclared)) else panic("a catch isn't listed")
  expect plan.steps == plain.steps and plan.changes() == plain.changes()
}

// Adds a catch-all to every variant, and changes nothing else.
fn with_spare_catch_alls(type: Type) -> Type {
  with_each_variant(type, cases => cases + [Case { name: "z", is_catch_all: true }])
}

test "adding catch-alls doesn't change a plan that needs none" (seed: u64) {
  var rng = random.new(seed)
  (older, revision) = marked_revision(seed)
  for newer in [revision, with_each_type(older, type => only_wrapped(edit rng, type))] {
    plain = plan_between(older, newer) else continue
    plan = plan_between(older, with_each_type(newer, with_spare_catch_alls))
      else panic("catch-alls turned a plan into a break")

    expect plan.changes() == plain.changes()
  }
}

test "the random schemas with catch-alls reach every ending often, and often catch" {
  var endings = List<Ending>(), catching = 0, also_wrapping = 0
  for seed in 0..4000 {
    (older, newer) = catching_revision(u64(seed))
    endings.push(compare_with_model(older, newer))
    _ = compare_with_unmarked(older, newer)
    if plan_between(older, newer) is some(plan) and catches(plan) {
      catching += 1
      if wraps(plan) { also_wrapping += 1 }
    }
  }

  for ending in Ending.all { expect endings.count(reached => reached == ending) >= 100 }
  expect catching >= 100 and also_wrapping >= 10
}

// Rebuilds each variant in the type from what `revise` makes of its cases.
fn with_each_variant(type: Type, revise: fn(List<Case>) -> List<Case>) -> Type {
  match type {
    :primitive(_) | :named(_) => type
    :list(item) => :list(with_each_variant(item, revise))
    :wrapper_list(item) => :wrapper_list(with_each_variant(item, revise))
    :record(fields) =>
      :record(fields.map(field => Field { ..field, type: with_each_variant(field.type, revise) }))
    :variant(cases) => :variant(revise(cases.map(case => Case {
      ..case,
      payload: with_each_variant(case.payload, revise),
    })))
  }
}

fn twins_of(cases: [Case]) -> List<Case> {
  cases.filter(case => case.name != "a").map(case => Case { ..case, name: "twin-{case.name}" })
}

fn with_twin_as_alias(case: Case) -> Case {
  Case { ..case, aliases: case.aliases + ["twin-{case.name}"] }
}

// Most old cases get a twin, which the new case of the same name answers to.
fn merging_revision(seed: u64) -> (Description, Description) {
  (older, newer) = if seed % 3 == 0 { catching_revision(seed) } else { marked_revision(seed) }
  (
    with_each_type(older, type => with_each_variant(type, cases => twins_of(cases) + cases)),
    with_each_type(newer, type => with_each_variant(type, cases => cases.map(with_twin_as_alias))),
  )
}

// Returns whether two different old values become one, and expects the plan to list a loss if so.
fn loses_data(older: Description, newer: Description) -> Bool {
  plan = plan_between(older, newer) else return false
  values = older.values(older.root, 5)
  outputs = values.map(value => "{plan.convert(value)}")
  if Set.of(outputs).size == Set.of(values.map(value => "{value}")).size { return false }
  expect plan.changes()
    .any(change => change.action is :drop_field(_) | :catch_case(_, _) | :merge_cases(_, _))
  true
}

test "two old values only become one if a drop, a catch or a merge is listed" (seed: u64) {
  for (older, newer) in [random_revision(seed), catching_revision(seed), merging_revision(seed)] {
    _ = loses_data(older, newer)
  }
}

test "the package agrees with the model on schemas that merge cases" (seed: u64) {
  (older, newer) = merging_revision(seed)
  _ = compare_with_model(older, newer)
}

test "the random schemas that merge cases often lose data" {
  var losing = 0
  for seed in 0..1000 {
    (older, newer) = merging_revision(u64(seed))
    if loses_data(older, newer) { losing += 1 }
  }

  expect losing >= 30
}
