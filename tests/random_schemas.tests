// Draws random descriptions, and revisions of them, for agreement.tests and properties.tests.

import evolution { Case, Definition, Field, Primitive, Type, Value }
import random { Rng }
import ./model { Description, permitted }

// Each family of revisions stresses one feature.
pub type Family = plain | marked | catching | merging

// Returns an old description and a new one. Now and then they're malformed.
pub fn Family.draw(self, seed: u64) -> (Description, Description) {
  match self {
    :plain => plain_revision(seed)
    :marked => marked_revision(seed)
    :catching => catching_revision(seed)
    :merging => merging_revision(seed)
  }
}

fn plain_revision(seed: u64) -> (Description, Description) {
  var rng = random.new(seed)
  older = random_description(edit rng)
  newer = revision_of(edit rng, older)
  (older, newer)
}

fn marked_revision(seed: u64) -> (Description, Description) {
  var rng = random.new(seed)
  older = random_description(edit rng)
  base = if rng.below(2) == 0 { older } else { revision_of(edit rng, older) }
  (older, with_each_type(base, type => marked(edit rng, type)))
}

fn catching_revision(seed: u64) -> (Description, Description) {
  (older, base) = if seed % 2 == 0 { plain_revision(seed) } else { marked_revision(seed) }
  var rng = random.new(~seed)
  (older, with_each_variant(base, cases => with_catch_all(edit rng, cases)))
}

// Most old cases get a twin, which the new case of the same name answers to.
fn merging_revision(seed: u64) -> (Description, Description) {
  (older, newer) = if seed % 3 == 0 { catching_revision(seed) } else { marked_revision(seed) }
  (
    with_each_variant(older, cases => twins_of(cases) + cases),
    with_each_variant(newer, cases => cases.map(with_twin_as_alias)),
  )
}

// Puts every type that's written in the description through `revise`, innermost first.
pub fn with_each_type(description: Description, revise: fn(Type) -> Type) -> Description {
  definitions = description.definitions.map(old_one => Definition {
    ..old_one,
    type: rebuilt(old_one.type, revise),
  })

  Description { root: rebuilt(description.root, revise), definitions }
}

fn rebuilt(type: Type, revise: fn(Type) -> Type) -> Type {
  revise(match type {
    :primitive(_) | :named(_) => type
    :list(item) => :list(rebuilt(item, revise))
    :wrapper_list(item) => :wrapper_list(rebuilt(item, revise))
    :record(fields) =>
      :record(fields.map(field => Field { ..field, type: rebuilt(field.type, revise) }))
    :variant(cases) =>
      :variant(cases.map(case => Case { ..case, payload: rebuilt(case.payload, revise) }))
  })
}

pub fn with_each_variant(
  description: Description,
  revise: fn(List<Case>) -> List<Case>,
) -> Description {
  with_each_type(description, type => if type is :variant(cases) {
    :variant(revise(cases))
  } else {
    type
  })
}

// Marks a list, or each field or case of a type, if `is_marked` says so, and otherwise unmarks it.
pub fn with_marks(type: Type, is_marked: fn() -> Bool) -> Type {
  match type {
    :primitive(_) | :named(_) => type
    :list(item) | :wrapper_list(item) => if is_marked() { :wrapper_list(item) } else { :list(item) }
    :record(fields) => :record(fields.map(field => Field { ..field, is_wrapper: is_marked() }))
    :variant(cases) => :variant(cases.map(case => Case { ..case, is_wrapper: is_marked() }))
  }
}

// With so few names, recursion, clashes and types with no values all turn up often.
const type_names: List<Text> = ["A", "B", "C"]
const member_names: List<Text> = ["a", "b", "c", "d", "e"]

fn pick<T: Copy + Owned>(edit rng: Rng, choices: [T]) -> T { choices[rng.below(choices.size)] }

// Usually distinct, so that most schemas are well formed.
fn random_names(edit rng: Rng) -> List<Text> {
  var names = member_names[..3].filter(_ => rng.below(2) == 0)
  if rng.below(50) == 0 { names.push(pick(edit rng, member_names)) }
  names
}

fn random_type(edit rng: Rng, depth: Int) -> Type {
  match rng.below(if depth == 0 { 2 } else { 8 }) {
    0 => :primitive(pick(edit rng, Primitive.all))
    1 => :named(if rng.below(200) == 0 { "Unknown" } else { pick(edit rng, type_names) })
    2 => :list(random_type(edit rng, depth - 1))
    3 | 4 => :record(random_names(edit rng)
      .map(name => { Field { name, type: random_type(edit rng, depth - 1) } }))
    else => :variant(random_names(edit rng)
      .map(name => { Case { name, payload: random_type(edit rng, depth - 1) } }))
  }
}

pub fn random_description(edit rng: Rng) -> Description {
  definitions = type_names.map(name => Definition { name, type: random_type(edit rng, 2) })
  Description { root: random_type(edit rng, 2), definitions }
}

// Sometimes renames a member, usually leaving its old name as an alias.
fn revised_names(edit rng: Rng, name: Text) -> (Text, List<Text>) {
  match rng.below(24) {
    0 => (pick(edit rng, member_names), [])
    1 => (name, [pick(edit rng, member_names)])
    2 | 3 | 4 => (pick(edit rng, member_names[3..]), [name])
    else => (name, [])
  }
}

fn revised_primitive(edit rng: Rng, older: Primitive) -> Primitive {
  match rng.below(6) {
    0 => pick(edit rng, Primitive.all)
    1 => permitted.first_where(widening => widening.0 == older).map(widening => widening.1)
      else older
    else => older
  }
}

fn revised(edit rng: Rng, type: Type) -> Type {
  if rng.below(20) == 0 { return random_type(edit rng, 1) }
  match type {
    :primitive(older) => :primitive(revised_primitive(edit rng, older))
    :named(_) => type
    :list(item) | :wrapper_list(item) => :list(revised(edit rng, item))
    :record(fields) => {
      var revision = fields.filter(_ => rng.below(6) > 0).map(field => {
        (name, aliases) = revised_names(edit rng, field.name)
        Field { name, aliases, type: revised(edit rng, field.type) }
      })

      if rng.below(3) == 0 {
        default = pick(edit rng, [some(Value.int(7)), Value.int(7), Value.int(200), none])
        aliases = member_names[..3].filter(_ => rng.below(4) == 0)
        revision.insert(0, Field { name: "f", type: :primitive(:int8), default, aliases })
      }

      :record(revision)
    }
    :variant(cases) => :variant(cases.filter(_ => rng.below(10) > 0).map(case => {
      (name, aliases) = revised_names(edit rng, case.name)
      Case { name, aliases, payload: revised(edit rng, case.payload) }
    }))
  }
}

fn revision_of(edit rng: Rng, older: Description) -> Description {
  definitions = older.definitions.reversed().map(definition => {
    Definition { name: definition.name, type: revised(edit rng, definition.type) }
  })

  Description { root: revised(edit rng, older.root), definitions }
}

// Puts a type in a wrapper. The names often clash with the old type's, and a default may be
// missing.
fn random_wrapper(edit rng: Rng, type: Type) -> Type {
  (name, other) = (pick(edit rng, member_names[2..]), pick(edit rng, ["a", "g", "g", "g"]))
  aliases = member_names[1..2].filter(_ => rng.below(8) == 0)
  match rng.below(3) {
    0 => :wrapper_list(type)
    1 => :variant([Case { name: other }, Case { name, payload: type, aliases, is_wrapper: true }])
    else => {
      default = if rng.below(8) == 0 { none } else { some(Value.int(7)) }
      var fields: List<Field> = [Field { name, type, aliases, is_wrapper: true }]
      fields.insert(rng.below(2), Field { name: other, type: :primitive(:int8), default })
      :record(fields)
    }
  }
}

// Sometimes marks the type's list, fields or cases, and sometimes puts it in wrappers.
fn marked(edit rng: Rng, type: Type) -> Type {
  odds = if type is :list(_) { 3 } else { 8 }
  var revision = with_marks(type, () => rng.below(odds) == 0)
  while rng.below(5) == 0 { revision = random_wrapper(edit rng, revision) }
  revision
}

// Adds only wrappers, whose members are named "w" or "ws", so that they can be told from old data.
pub fn only_wrapped(edit rng: Rng, description: Description) -> Description {
  with_each_type(description, type => match rng.below(4) {
    0 => :variant([Case { name: "w", payload: type, is_wrapper: true }])
    1 => :record([Field { name: "w", type, is_wrapper: true }])
    2 if type is not (:list(_) | :named(_)) =>
      :record([Field { name: "ws", type: :wrapper_list(type), is_wrapper: true }])
    else => type
  })
}

// Retires some cases, and usually adds a catch-all. Its name often clashes with an old case's, and
// now and then it's malformed.
fn with_catch_all(edit rng: Rng, cases: [Case]) -> List<Case> {
  var revision = cases
    .filter(_ => rng.below(4) > 0)
    .map(case => Case { ..case, is_catch_all: rng.below(100) == 0 })
  if rng.below(5) == 0 { return revision }

  name = pick(edit rng, ["a", "y", "z", "z"])
  payload: Type = if rng.below(30) == 0 { random_type(edit rng, 1) } else { :record([]) }
  aliases = member_names[1..2].filter(_ => rng.below(20) == 0)
  catch_all = Case { name, payload, aliases, is_wrapper: rng.below(30) == 0, is_catch_all: true }
  revision.retain(case => case.name != name)
  revision.insert(rng.below(revision.size + 1), catch_all)
  revision
}

fn twins_of(cases: [Case]) -> List<Case> {
  cases.filter(case => case.name != "a").map(case => Case { ..case, name: "twin-{case.name}" })
}

fn with_twin_as_alias(case: Case) -> Case {
  Case { ..case, aliases: case.aliases + ["twin-{case.name}"] }
}
