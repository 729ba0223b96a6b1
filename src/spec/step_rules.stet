// Which step a pair of types should get, and which reasons are true of it. Nothing here runs.

import ../building/graph { Cases, FieldNode, is_valid }
import ../checking/reason { Reason }
import ../checking/step { CaseStep, FieldStep, Outcome, Step, WrapStep }
import ../comparison { Comparison, Pair, sources_of, target_of }
import ../values/value { Value }
import ./finite_values { has_finite_values }

// The step follows the rules for this pair.
pub spec fn is_step(comparison: Comparison, pair: Pair, step: Step) -> Bool {
  if not comparison.has(pair) { return false }
  if not has_finite_values(comparison.older, pair.older) { return step is :no_values }
  if comparison.inner_pair(pair) is not none {
    return step is :wrap(wrap) and is_wrap_step(comparison, pair, wrap)
  }

  match (comparison.older.nodes[pair.older], comparison.newer.nodes[pair.newer], step) {
    (:primitive(source), :primitive(target), :keep) => source == target
    (:primitive(source), :primitive(target), :widen(narrow, wide)) => narrow == source
      and wide == target
      and source != target
      and comparison.widenings.permits(source, target)
    (:list(older), :list(newer), :list(item)) => item == Pair { older, newer }
    (:record(old_fields), :record(new_fields), :record(record)) => are_field_steps(
      old_fields, new_fields, record.fields,
    ) and are_dropped(old_fields, record.fields, record.dropped)
    (:variant(old_cases), :variant(new_cases), :variant(cases)) => (every name, case in cases {
      is_case_step(comparison, pair, old_cases, new_cases, name, case)
    })
      and every name, payload in old_cases.payloads {
        cases.has(name) or not has_finite_values(comparison.older, payload)
      }
    else => false
  }
}

pub spec fn are_field_steps(
  old_fields: Map<Text, FieldNode>,
  new_fields: Map<Text, FieldNode>,
  steps: Map<Text, FieldStep>,
) -> Bool {
  (every name, _ in new_fields { steps.has(name) }) and every name, step in steps {
    new_fields.get(name) is some(field) and is_field_step(old_fields, name, field, step)
  }
}

pub spec fn is_field_step(
  old_fields: Map<Text, FieldNode>,
  name: Text,
  field: FieldNode,
  step: FieldStep,
) -> Bool {
  match step {
    :convert(source, pair) => sources_of(name, field, old_fields) == [source]
      and old_fields.get(source) is some(old_field)
      and pair == Pair { older: old_field.type, newer: field.type }
    :fill(value) => sources_of(name, field, old_fields).is_empty()
      and field.default is some(default)
      and identical(value, default)
  }
}

pub spec fn reads_field(steps: Map<Text, FieldStep>, name: Text) -> Bool {
  any _, step in steps { step is :convert(source, _) and source == name }
}

pub spec fn are_dropped(
  old_fields: Map<Text, FieldNode>,
  steps: Map<Text, FieldStep>,
  dropped: [Text],
) -> Bool {
  (every name in dropped { old_fields.has(name) and not reads_field(steps, name) })
    and every name, _ in old_fields { dropped.has(name) or reads_field(steps, name) }
}

pub spec fn is_case_step(
  comparison: Comparison,
  pair: Pair,
  old_cases: Cases,
  new_cases: Cases,
  name: Text,
  step: CaseStep,
) -> Bool {
  older = old_cases.payloads.get(name) else return false
  match step.payload {
    some(payload) => target_of(name, new_cases) == step.new_name
      and payload.older == older
      and new_cases.payloads.get(step.new_name) == payload.newer
    none => target_of(name, new_cases) is none
      and comparison.catch_all(pair) == step.new_name
      and has_finite_values(comparison.older, older)
  }
}

pub spec fn is_wrap_step(comparison: Comparison, pair: Pair, step: WrapStep) -> Bool {
  comparison.inner_pair(pair) == step.inner
    and comparison.newer.marks.get(pair.newer) == step.mark
    and match (comparison.newer.nodes[pair.newer], step.mark) {
      (:record(fields), :field(marked)) => are_defaults(fields, marked, step.defaults)
      else => step.defaults.is_empty()
    }
}

pub spec fn are_defaults(
  fields: Map<Text, FieldNode>,
  marked: Text,
  defaults: Map<Text, Value?>,
) -> Bool {
  (every name, _ in fields { defaults.has(name) }) and every name, default in defaults {
    fields.get(name) is some(field)
      and (default is none) == (name == marked)
      and (name == marked or identical(default, field.default))
  }
}

// The reason is true of this value, at this pair of types.
pub spec fn is_trouble(comparison: Comparison, pair: Pair, value: Value, reason: Reason) -> Bool {
  if not comparison.has(pair) { return false }
  older = comparison.older.nodes[pair.older]
  newer = comparison.newer.nodes[pair.newer]
  if comparison.inner_pair(pair) is not none {
    return (newer, comparison.newer.marks.get(pair.newer), reason)
        is (:record(fields), some(:field(marked)), :no_default(name))
      and name != marked
      and fields.get(name) is some(field)
      and field.default is none
  }

  match (older, newer, reason) {
    (:primitive(source), :primitive(target), :widening_not_permitted(narrow, wide)) => narrow
        == source
      and wide == target
      and source != target
      and source.widens_to(target)
      and not comparison.widenings.permits(source, target)
    (:record(old_fields), :record(new_fields), :no_default(name)) => new_fields.get(name)
        is some(field)
      and field.default is none
      and sources_of(name, field, old_fields).is_empty()
    (:record(old_fields), :record(new_fields), :ambiguous_field(name, sources)) => new_fields.get(
      name
    ) is some(field)
      and sources == sources_of(name, field, old_fields)
      and sources.size > 1
    (:variant(_), :variant(new_cases), :removed_case(name)) => value is :case(held, _)
      and held == name
      and target_of(name, new_cases) is none
      and comparison.catch_all(pair) is none
    (_, _, :different_types(old_kind, new_kind)) => old_kind == older.kind()
      and new_kind == newer.kind()
      and match (older, newer) {
        (:primitive(source), :primitive(target)) => not source.widens_to(target)
        (:list(_), :list(_)) | (:record(_), :record(_)) | (:variant(_), :variant(_)) => false
        else => true
      }
    else => false
  }
}

pub spec fn is_outcome(comparison: Comparison, pair: Pair, outcome: Outcome) -> Bool {
  match outcome {
    :step(step) => is_step(comparison, pair, step)
    :trouble(trouble) => is_valid(comparison.older.nodes, pair.older, trouble.value)
      and is_trouble(comparison, pair, trouble.value, trouble.reason)
  }
}
