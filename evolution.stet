// Compares an old and a new schema, and returns either a plan that converts every old value or an
// example value that would break.

pub module

import ./src/description
import ./src/graph
import ./src/primitive
import ./src/schema
import ./src/value

pub type Value = value.Value
pub type Part = value.Part

pub type Primitive = primitive.Primitive
pub type Widenings = primitive.Widenings
pub type LossyWidening = primitive.LossyWidening

pub type Schema = schema.Schema
pub type Type = description.Type
pub type Field = description.Field
pub type Case = description.Case
pub type Definition = description.Definition
pub type MalformedSchema = description.MalformedSchema
pub type Fault = description.Fault
pub type InvalidValue = graph.InvalidValue
pub type Flaw = graph.Flaw
