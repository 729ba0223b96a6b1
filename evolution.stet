// Compares an old and a new schema, and returns either a plan that converts every old value or an
// example value that would break.

pub module

import ./src/building/description
import ./src/building/graph
import ./src/building/marks
import ./src/checking/example
import ./src/checking/reason
import ./src/checking/search
import ./src/checking/step
import ./src/comparison { Comparison }
import ./src/plan
import ./src/plans/changes
import ./src/proofs/identity
import ./src/proofs/nearest
import ./src/schema
import ./src/spec/reading
import ./src/values/primitive
import ./src/values/value

// Says whether every value of `older` can be read under `newer`.
pub fn check(older: Schema, newer: Schema, widenings: Widenings = Widenings.nothing()) -> Verdict {
  spec comparison = Comparison { older, newer, widenings }

  // A plan is for these schemas and these widenings.
  claim if result is :compatible(found) { plan.is_for(found, comparison) }

  // An example is valid under the old schema and unreadable under the new, at its path.
  claim if result is :breaking(found) { example.is_example(comparison, found) }

  // The same goes for the descriptions that the user wrote: they give it no reading.
  claim every output: Value {
    if result is :breaking(found) { not reading.is_reading(comparison, found.value, output) }
  } by {
    if result is :breaking(found) {
      reading.graphs_read_as_described(comparison, found.value, output)
    }
  }

  // No other example has a shorter path.
  claim if result is :breaking(found) { nearest.is_nearest(comparison, found) }

  // Identical schemas get a plan that changes nothing, as do any two with the same graph.
  claim if identical(older, newer) or identity.is_mirror(comparison) {
    result is :compatible(found) and found.is_identity
  }

  // It always answers.
  claim terminates
  claim never panics

  search.search(Comparison { older, newer, widenings })
}

// Writes a path as in `$.bag[0]:potion.strength`, where `$` is the whole value.
pub fn path_text(path: [Part]) -> Text { value.path_text(path) }

// Describing a schema.
pub type Schema = schema.Schema
pub type Type = description.Type
pub type Field = description.Field
pub type Case = description.Case
pub type Definition = description.Definition
pub type Primitive = primitive.Primitive
pub type Widenings = primitive.Widenings

// Values.
pub type Value = value.Value
pub type Part = value.Part

// What `check` returns.
pub type Verdict = search.Verdict
pub type Example = example.Example
pub type Reason = reason.Reason
pub type Plan = plan.Plan
pub type Change = changes.Change
pub type Action = changes.Action
pub type Pair = comparison.Pair
pub type Step = step.Step
pub type RecordStep = step.RecordStep
pub type FieldStep = step.FieldStep
pub type CaseStep = step.CaseStep
pub type WrapStep = step.WrapStep
pub type Mark = marks.Mark

// Failures.
pub type MalformedSchema = description.MalformedSchema
pub type Fault = description.Fault
pub type LossyWidening = primitive.LossyWidening
pub type DuplicateField = value.DuplicateField
pub type InvalidValue = graph.InvalidValue
pub type Flaw = graph.Flaw
