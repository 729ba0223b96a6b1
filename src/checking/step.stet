// The steps that a plan is made of.

import ../building/marks { Mark }
import ../comparison { Pair }
import ../values/primitive { Primitive }
import ../values/value { Value }
import ./reason { Trouble }

// How to convert the values of one pair of types. A Pair in a step names a child's step.
pub type Step =
  | keep
  | widen(Primitive, Primitive)
  | list(Pair)
  | record(RecordStep)
  // By old name. A removed case whose payload has no values is left out.
  | variant(Map<Text, CaseStep>)
  | wrap(WrapStep)
  // The old type has no finite values, so there's nothing to convert.
  | no_values

// `fields` is by new name, and `dropped` has the old fields that none of them reads.
pub data RecordStep { fields: Map<Text, FieldStep>, dropped: List<Text> }
pub type FieldStep = convert(Text, Pair) | fill(Value)

// `payload` is none if the case is caught: `new_name` is the catch-all, and the old payload is
// discarded.
pub data CaseStep { new_name: Text, payload: Pair? }

// The whole old value is converted by `inner`'s step, and goes where `mark` says. If that's in a
// field, `defaults` has all of the record's fields in order, with none for the marked one.
pub data WrapStep { mark: Mark, inner: Pair, defaults: Map<Text, Value?> = Map() }

// What comparing one pair of types comes to.
pub type Outcome = step(Step) | trouble(Trouble)

// The step itself changes nothing, though its children's steps may.
pub fn changes_nothing(step: Step) -> Bool {
  match step {
    :keep | :list(_) | :no_values => true
    :widen(_, _) | :wrap(_) => false
    :record(record) => record.dropped.is_empty()
      and record.fields.all((name, field) => field is :convert(source, _) and source == name)
    :variant(cases) => cases.all((name, case) => case.new_name == name and case.payload is not none)
  }
}
