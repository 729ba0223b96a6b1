// Proves that identical schemas always get a plan that changes nothing, and that such a plan reads
// each value as itself. Nothing here runs.

import ../building/graph { aliases_are_not_names, is_valid }
import ../checking/step { Outcome, Step, changes_nothing }
import ../comparison { Comparison, Pair, share_a_case, sources_of }
import ../plan { is_plan, refers_to }
import ../spec/finite_values {
  finite_variant_has_finite_case, has_finite_values, valid_value_shows_finite,
}
import ../spec/step_rules { is_outcome, is_step, reads_field }
import ../values/value { Value, weight_of_record }

// If no step changes anything, the rules read each value as itself, so it needn't be rebuilt.
pub proof fn reads_as_itself(
  comparison: Comparison,
  steps: Map<Pair, Step>,
  pair: Pair,
  value: Value,
) {
  require is_plan(comparison, steps), every _, step in steps { changes_nothing(step) }
  require steps.has(pair), is_valid(comparison.older.nodes, pair.older, value)
  decreases value.weight()
  claim comparison.reads_as(pair, value, value)

  weight_of_record(value)
  prove is_step(comparison, pair, steps[pair]) and changes_nothing(steps[pair])
  valid_value_shows_finite(comparison.older, pair.older, value)
  match (steps[pair], value) {
    (:list(child), :list(items)) => {
      prove refers_to(steps[pair], child)
      prove every item in items { comparison.reads_as(child, item, item) } by {
        reads_as_itself(comparison, steps, child, item)
      }
    }
    (:record(record), :record(entries)) => {
      prove every name, _ in entries {
        reads_field(record.fields, name) and record.fields.has(name)
      }

      prove every name, field in record.fields {
        field is :convert(_, child)
          and entries.get(name) is some(entry)
          and comparison.reads_as(child, entry, entry)
      } by {
        if field is :convert(_, child) {
          prove refers_to(steps[pair], child)
          reads_as_itself(comparison, steps, child, entries[name])
        }
      }
    }
    (:variant(cases), :case(name, payload)) => {
      if cases[name].payload is some(child) {
        prove refers_to(steps[pair], child)
        reads_as_itself(comparison, steps, child, payload)
      }
    }
    else => {}
  }
}

// The two schemas have the same graph, however they were written.
pub spec fn is_mirror(comparison: Comparison) -> Bool {
  comparison.older.root == comparison.newer.root
    and identical(comparison.older.nodes, comparison.newer.nodes)
}

// Comparing a type with itself gives a step that changes nothing, and only leads to more such
// pairs.
pub proof fn type_matches_itself(comparison: Comparison, pair: Pair, outcome: Outcome) {
  require is_outcome(comparison, pair, outcome)
  claim if is_mirror(comparison) and pair.older == pair.newer {
    outcome is :step(step) and changes_nothing(step) and every child: Pair {
      if refers_to(step, child) { child.older == child.newer }
    }
  }

  type_is_not_wrapped_in_itself(comparison, pair)
  if is_mirror(comparison) and comparison.older.nodes[pair.older] is :record(fields) {
    prove every name, field in fields { sources_of(name, field, fields) == [name] }

    // Each field reads itself, so none is dropped.
    if pair.older == pair.newer and outcome is :step(:record(record)) {
      prove every name, _ in fields {
        record.fields.get(name) is some(:convert(source, _)) and source == name
      }

      prove every name, _ in fields { reads_field(record.fields, name) }
      prove record.dropped.first() is none
    }
  }
}

pub proof fn type_is_not_wrapped_in_itself(comparison: Comparison, pair: Pair) {
  require comparison.has(pair)
  claim if is_mirror(comparison)
      and pair.older == pair.newer
      and has_finite_values(comparison.older, pair.older) {
    comparison.inner_pair(pair) is none
  }

  finite_variant_has_finite_case(comparison.older, pair.older)
  if comparison.older.nodes[pair.older] is :record(fields) {
    prove every name, field in fields { sources_of(name, field, fields).has(name) }
  }
}
