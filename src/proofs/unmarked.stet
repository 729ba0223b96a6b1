// Proves that marks only turn breaks into plans. Nothing here runs.

import ../building/graph { FieldNode, is_valid }
import ../checking/step { Step }
import ../comparison { Comparison, Pair, share_a_case, sources_of, target_of }
import ../plan { Plan, is_plan }
import ../schema { marked_field_has_no_default }
import ../spec/finite_values {
  finite_variant_has_finite_case, has_finite_values, valid_value_shows_finite,
}
import ../spec/step_rules { is_step }
import ../values/value { Value, weight_of_record }

// The two compare the same graphs and catch-alls, but the new schema in `plain` has no marks.
pub spec fn is_without_marks(plain: Comparison, marked: Comparison) -> Bool {
  identical(plain.older, marked.older)
    and identical(plain.widenings, marked.widenings)
    and identical(plain.newer.nodes, marked.newer.nodes)
    and identical(plain.newer.catch_alls, marked.newer.catch_alls)
    and plain.newer.root == marked.newer.root
    and plain.newer.marks.is_empty()
}

// The very same steps follow the rules with the marks on, and none of them is a wrap.
pub proof fn plan_survives_marks(plan: Plan, marked: Comparison) {
  require is_without_marks(plan.comparison, marked)
  claim is_plan(marked, plan.steps)
  claim every _, step in plan.steps { step is not :wrap(_) }

  prove every pair, step in plan.steps { is_step(marked, pair, step) and step is not :wrap(_) } by {
    step_survives_marks(plan.comparison, marked, pair, step)
  }
}

// A value that could be read is read in the same way with the marks on, so it can't be an example.
pub proof fn reading_survives_marks(
  plain: Comparison,
  marked: Comparison,
  pair: Pair,
  value: Value,
  output: Value,
) {
  require is_without_marks(plain, marked), is_valid(plain.older.nodes, pair.older, value)
  require plain.reads_as(pair, value, output)
  decreases output.weight()
  claim marked.reads_as(pair, value, output)

  weight_of_record(output)
  prove plain.inner_pair(pair) is none
  match (plain.older.nodes[pair.older], plain.newer.nodes[pair.newer], value, output) {
    (:list(older), :list(newer), :list(items), :list(outputs)) => {
      child = Pair { older, newer }
      prove every at, item in items { marked.reads_as(child, item, outputs[at]) } by {
        reading_survives_marks(plain, marked, child, item, outputs[at])
      }
    }
    (:record(old_fields), :record(new_fields), :record(entries), :record(outputs)) => {
      filled_record_is_not_wrapped(marked, pair, old_fields, new_fields)
      prove every name, field in new_fields {
        if sources_of(name, field, old_fields) is [source] {
          child = Pair { older: old_fields[source].type, newer: field.type }
          marked.reads_as(child, entries[source], outputs[name])
        }
      } by {
        if sources_of(name, field, old_fields) is [source] {
          child = Pair { older: old_fields[source].type, newer: field.type }
          reading_survives_marks(plain, marked, child, entries[source], outputs[name])
        }
      }
    }
    (:variant(old_cases), :variant(new_cases), :case(name, payload), :case(new_name, filled)) => {
      if target_of(name, new_cases) is none { return }
      child = Pair { older: old_cases.payloads[name], newer: new_cases.payloads[new_name] }
      valid_value_shows_finite(plain.older, pair.older, value)
      reading_survives_marks(plain, marked, child, payload, filled)
    }
    else => {}
  }
}

// A marked field has no default, so if every field can be filled, that one has a source.
proof fn filled_record_is_not_wrapped(
  comparison: Comparison,
  pair: Pair,
  old_fields: Map<Text, FieldNode>,
  new_fields: Map<Text, FieldNode>,
) {
  require comparison.has(pair)
  require comparison.older.nodes[pair.older] is :record(older) and identical(older, old_fields)
  require comparison.newer.nodes[pair.newer] is :record(newer) and identical(newer, new_fields)
  require every name, field in new_fields {
    field.default is not none or not sources_of(name, field, old_fields).is_empty()
  }

  claim comparison.inner_pair(pair) is none

  marked_field_has_no_default(comparison.newer, pair.newer)
}

proof fn step_survives_marks(plain: Comparison, marked: Comparison, pair: Pair, step: Step) {
  require is_without_marks(plain, marked), is_step(plain, pair, step)
  claim is_step(marked, pair, step) and step is not :wrap(_)

  older = marked.older
  prove plain.inner_pair(pair) is none
  if not has_finite_values(older, pair.older) { return }
  match (older.nodes[pair.older], marked.newer.nodes[pair.newer]) {
    (:record(old_fields), :record(new_fields)) =>
      filled_record_is_not_wrapped(marked, pair, old_fields, new_fields)
    // Some old case has finite values. It's either shared, or was caught because another one is.
    (:variant(old_cases), :variant(new_cases)) => {
      finite_variant_has_finite_case(older, pair.older)
      prove share_a_case(old_cases, new_cases, older)
    }
    else => {}
  }
}
