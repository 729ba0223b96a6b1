// Which types have finite values, and the ways to show that one has. Nothing here runs.

import ../building/graph { is_valid }
import ../building/samples { valid_value_has_sample }
import ../schema { Schema }
import ../values/value { Value }

// Claims use this, and code uses the method of the same name, so that one slip can't change both.
// A sample is a valid value, and the first lemma shows that any valid value means there's a sample.
pub spec fn has_finite_values(schema: Schema, id: Int) -> Bool {
  0 <= id < schema.samples.size and schema.samples[id] is not none
}

// A valid value shows that its type has finite values. If it's a case, so has its payload's type.
pub proof fn valid_value_shows_finite(schema: Schema, id: Int, value: Value) {
  require is_valid(schema.nodes, id, value)
  claim has_finite_values(schema, id)
  claim if schema.nodes[id] is :variant(cases) and value is :case(name, _) {
    has_finite_values(schema, cases.payloads[name])
  }

  valid_value_has_sample(schema.nodes, schema.samples, id, value)
  if schema.nodes[id] is :variant(cases) and value is :case(name, payload) {
    // The payload is a valid value too.
    valid_value_has_sample(schema.nodes, schema.samples, cases.payloads[name], payload)
  }
}

// A variant that has finite values has a case that does.
pub proof fn finite_variant_has_finite_case(schema: Schema, id: Int) {
  claim if has_finite_values(schema, id) and schema.nodes[id] is :variant(cases) {
    any _, payload in cases.payloads { has_finite_values(schema, payload) }
  }

  if schema.samples.get(id) is some(some(sample)) {
    valid_value_shows_finite(schema, id, sample.value)
  }
}
