// Checks what marks, catch-alls and merges may do to a plan, on random schemas.

import evolution { Case, Plan, Value, Widenings, check }
import random
import ./agreement { schema_of }
import ./model { Description, permitted }
import ./random_schemas {
  Family, only_wrapped, random_description, with_each_type, with_each_variant, with_marks,
}

fn plan_between(older: Description, newer: Description) -> Plan? {
  :compatible(plan) =
    check(try schema_of(older), try schema_of(newer), Widenings.of(permitted)) else return none
  plan
}

fn wraps(plan: Plan) -> Bool { plan.changes().any(change => change.action is :wrap(_)) }

fn catches(plan: Plan) -> Bool {
  plan.changes().any(change => change.action is :catch_case(_, _))
}

// Returns whether there's a plan with the marks taken off.
fn compare_with_unmarked(older: Description, newer: Description) -> Bool {
  if not newer.is_well_formed() { return false }
  unmarked = with_each_type(newer, type => with_marks(type, () => false))
  plain = plan_between(older, unmarked) else return false
  plan = plan_between(older, newer) else panic("marks turned a plan into a break")
  expect plan.changes() == plain.changes() and plan.is_identity == plain.is_identity
  for value in older.values(older.root, 7) {
    expect "{plan.convert(value)}" == "{plain.convert(value)}"
  }

  true
}

test "marks only turn breaks into plans, even beside catch-alls" (seed: u64) {
  for family in [Family.marked, Family.catching] {
    (older, newer) = family.draw(seed)
    _ = compare_with_unmarked(older, newer)
  }
}

test "the random schemas with marks often wrap, and often need no marks" {
  var wrapping = 0, needing_no_marks = 0
  for seed in 0..3000 {
    (older, newer) = Family.marked.draw(u64(seed))
    if plan_between(older, newer) is some(plan) and wraps(plan) { wrapping += 1 }
    if compare_with_unmarked(older, newer) { needing_no_marks += 1 }
  }

  expect wrapping >= 100 and needing_no_marks >= 100
}

fn unwrapped(value: Value) -> Value {
  if (value.at([:case("w")]) else value.at([:field("w")])) is some(inner) {
    return unwrapped(inner)
  }

  if value.at([:field("ws")]) is some(:list(items)) and items.size == 1 {
    return unwrapped(items[0])
  }

  match value {
    :list(items) => Value.list_of(items.map(unwrapped))
    :record(fields) => Value.record_of(fields.map((name, entry) => (name, unwrapped(entry))))
    :case(name, payload) => Value.case_of(name, unwrapped(payload))
    else => value
  }
}

test "taking the wrappers off again gives back the old value" (seed: u64) {
  var rng = random.new(seed)
  older = random_description(edit rng)
  if not older.is_well_formed() { return }
  newer = only_wrapped(edit rng, older)
  plan = plan_between(older, newer) else panic("adding wrappers broke the schema")
  expect plan.changes().all(change => change.action is :wrap(_))
  for value in older.values(older.root, 7) { expect unwrapped(plan.convert(value)) == value }
}

test "a plan that lists no catch does just what it would with no catch-alls" (seed: u64) {
  (older, newer) = Family.catching.draw(seed)
  plan = plan_between(older, newer) else return
  if catches(plan) { return }
  undeclared =
    with_each_variant(newer, cases => cases.map(case => Case { ..case, is_catch_all: false }))
  plain = plan_between(older, undeclared) else panic("a catch isn't listed")
  expect plan.steps == plain.steps and plan.changes() == plain.changes()
}

test "adding catch-alls doesn't change a plan that needs none" (seed: u64) {
  var rng = random.new(seed)
  (older, revision) = Family.marked.draw(seed)
  for newer in [revision, only_wrapped(edit rng, older)] {
    plain = plan_between(older, newer) else continue
    declared = with_each_variant(newer, cases => cases + [Case { name: "z", is_catch_all: true }])
    plan = plan_between(older, declared) else panic("catch-alls turned a plan into a break")
    expect plan.changes() == plain.changes()
  }
}

test "the random schemas with catch-alls often catch, and sometimes wrap too" {
  var catching = 0, also_wrapping = 0
  for seed in 0..4000 {
    (older, newer) = Family.catching.draw(u64(seed))
    _ = compare_with_unmarked(older, newer)
    if plan_between(older, newer) is some(plan) and catches(plan) {
      catching += 1
      if wraps(plan) { also_wrapping += 1 }
    }
  }

  expect catching >= 100 and also_wrapping >= 10
}

// Returns whether two different old values become one, and expects the plan to list a loss if so.
fn loses_data(older: Description, newer: Description) -> Bool {
  plan = plan_between(older, newer) else return false
  values = older.values(older.root, 5)
  outputs = values.map(value => "{plan.convert(value)}")
  if Set.of(outputs).size == Set.of(values.map(value => "{value}")).size { return false }
  expect plan.changes()
    .any(change => change.action is :drop_field(_) | :catch_case(_, _) | :merge_cases(_, _))
  true
}

test "two old values only become one if a drop, a catch or a merge is listed" (seed: u64) {
  for family in Family.all {
    (older, newer) = family.draw(seed)
    _ = loses_data(older, newer)
  }
}

test "the random schemas that merge cases often lose data" {
  var losing = 0
  for seed in 0..1000 {
    (older, newer) = Family.merging.draw(u64(seed))
    if loses_data(older, newer) { losing += 1 }
  }

  expect losing >= 30
}
