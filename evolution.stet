// Compares an old and a new schema, and returns either a plan that converts every old value or an
// example value that would break.

pub module

import ./src/primitive
import ./src/value

pub type Value = value.Value
pub type Part = value.Part

pub type Primitive = primitive.Primitive
pub type Widenings = primitive.Widenings
pub type LossyWidening = primitive.LossyWidening
