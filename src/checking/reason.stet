// The reasons for which an old value can break, and their text.

import ../values/primitive { Primitive }
import ../values/spelling { spelled }
import ../values/value { Value }

// Why a value can't be read.
pub type Reason =
  | different_types(Text, Text)
  | widening_not_permitted(Primitive, Primitive)
  | no_default(Text)
  | ambiguous_field(Text, List<Text>)
  | removed_case(Text)

Reason is Shown {
  fn text(self) -> Text {
    match self {
      :different_types(older, newer) => "{older} can't be read as {newer}"
      :widening_not_permitted(older, newer) =>
        "widening {older.name} to {newer.name} isn't permitted"
      :no_default(name) => "the new field {spelled(name)} has no default"
      :ambiguous_field(name, sources) => {
        choices = sources.map(source => spelled(source)).join(" or ")
        "the new field {spelled(name)} could come from {choices}"
      }
      :removed_case(name) => "the new type has no case for {spelled(name)}"
    }
  }
}

// An old value that can't be read at one pair of types.
pub data Trouble { value: Value, reason: Reason }
