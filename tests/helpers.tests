// Short ways to write descriptions in tests, and to get each kind of answer as a user would. A
// helper that asks for one kind of answer fails the test if it gets another.

import evolution { Case, Definition, Field, Plan, Schema, Type, Value, Widenings, check }

pub const int8: Type = :primitive(:int8)
pub const int32: Type = :primitive(:int32)
pub const text: Type = :primitive(:text)

pub fn field(name: Str, type: Type, aliases: [Text] = []) -> Field { Field { name, type, aliases } }

pub fn case(name: Str, payload: Type = :record([]), aliases: [Text] = []) -> Case {
  Case { name, payload, aliases }
}

pub fn marked_field(name: Str, type: Type) -> Field { Field { name, type, is_wrapper: true } }

pub fn marked_case(name: Str, payload: Type) -> Case { Case { name, payload, is_wrapper: true } }

pub fn catch_all(name: Str, payload: Type = :record([])) -> Case {
  Case { name, payload, is_catch_all: true }
}

pub fn optional(type: Type) -> Type { :variant([case("none"), marked_case("some", type)]) }

pub fn define(name: Str, type: Type) -> Definition { Definition { name, type } }

// A linked list of `item`s, which has to be defined under `name`.
pub fn chain(name: Str, item: Type) -> Definition {
  link: Type = :record([field("item", item), field("rest", :named(name))])
  define(name, :variant([case("link", link), case("end")]))
}

// A record that holds itself, and so has no finite values.
pub fn endless() -> Definition {
  define("Endless", :record([field("next", :named("Endless"))]))
}

pub fn refusal(root: Type, definitions: [Definition] = []) -> Text {
  _ = Schema.new(root, definitions) catch malformed { return "{malformed}" }
  panic("expected a refusal")
}

pub fn plan_for(older: Schema, newer: Schema, widenings: Widenings = Widenings.nothing()) -> Plan {
  match check(older, newer, widenings) {
    :compatible(plan) => {
      expect plan.is_identity == plan.changes().is_empty()
      plan
    }
    :breaking(example) => panic("expected a plan, but {example}")
  }
}

pub fn change_lines(plan: Plan) -> List<Text> { plan.changes().map(change => "{change}") }

// What the value becomes, and then each change.
pub fn upgrade(
  older: Schema,
  newer: Schema,
  value: Value,
  widenings: Widenings = Widenings.nothing(),
) -> List<Text> {
  plan = plan_for(older, newer, widenings)
  ["{plan.convert(value)}"] + change_lines(plan)
}

// The text of the example, whose value has to be a valid old one.
pub fn breakage(older: Schema, newer: Schema, widenings: Widenings = Widenings.nothing()) -> Text {
  :breaking(example) = check(older, newer, widenings) else panic("expected an example")
  older.validate(example.value)
  "{example}"
}
