// How a user describes a schema, and the ways in which a description can be wrong.

import ../values/primitive { Primitive }
import ../values/spelling { spelled }
import ../values/value { Value }
import ./graph { InvalidValue }

pub type Type =
  | primitive(Primitive)
  | list(Type)
  // A list that's marked as a wrapper.
  | wrapper_list(Type)
  | record(List<Field>)
  | variant(List<Case>)
  | named(Text)

// Aliases are the names that a field or a case had in older schemas. The default fills the field
// when the old record had it under none of those names. `is_wrapper` marks the one field or case
// that takes a whole old value, when its type has nothing in common with this one.
pub data Field {
  name: Text,
  type: Type,
  default: Value? = none,
  aliases: List<Text> = [],
  is_wrapper: Bool = false,
}

// `is_catch_all` declares the one case of a variant that an old case becomes when no new case
// answers to it, so long as the two variants share a case, which may be the catch-all itself. The
// old payload is discarded, so this one has to be the empty record.
pub data Case {
  name: Text,
  payload: Type = :record([]),
  aliases: List<Text> = [],
  is_wrapper: Bool = false,
  is_catch_all: Bool = false,
}

pub data Definition { name: Text, type: Type }

// All that a user passes to `Schema.new`.
pub data Description { root: Type, definitions: List<Definition> }

pub type Fault =
  | duplicate_type
  | unknown_type(Text)
  | circular_name
  | duplicate_name(Text)
  | ambiguous_alias(Text)
  | invalid_default(InvalidValue)
  | two_marks(Text, Text)
  | marked_default
  | circular_marks
  | two_catch_alls(Text, Text)
  | catch_all_payload

// `place` is written as in `Player.bag[]:potion`, and starts with `$` inside the root type.
pub data MalformedSchema { place: Text, fault: Fault }

MalformedSchema is Shown {
  fn text(self) -> Text {
    fault = match @fault {
      :duplicate_type => "two types have this name"
      :unknown_type(name) => "no type is named {spelled(name)}"
      :circular_name => "this name only leads to other names, in a circle"
      :duplicate_name(name) => "two fields or cases are named {spelled(name)}"
      :ambiguous_alias(alias) => "two fields or cases answer to {spelled(alias)}"
      :invalid_default(invalid) => "the default isn't valid: {invalid}"
      :two_marks(first, second) =>
        "both {spelled(first)} and {spelled(second)} are marked as the wrapper"
      :marked_default => "a field that's marked as the wrapper can't have a default"
      :circular_marks => "its marks lead back to it, so it would wrap a value forever"
      :two_catch_alls(first, second) =>
        "both {spelled(first)} and {spelled(second)} are declared the catch-all"
      :catch_all_payload => "a catch-all's payload has to be the empty record"
    }

    "{@place}: {fault}"
  }
}

// The number of types that are written out in this one, which shows that a walk over it ends.
pub spec fn Type.weight(self) -> Int {
  claim result >= 1

  match self {
    :primitive(_) | :named(_) => 1
    :list(item) | :wrapper_list(item) => 1 + item.weight()
    :record(fields) => 1 + fields.sum(field => field.type.weight())
    :variant(cases) => 1 + cases.sum(case => case.payload.weight())
  }
}
