// Proves that a plan which lists no drop, catch or merge loses nothing. Nothing here runs.

import ../building/graph { is_valid }
import ../checking/step { CaseStep, Step }
import ../comparison { Pair }
import ../plan { Plan, refers_to }
import ../plans/changes { Action, cases_read_as, changes_of, does, keeps_values }
import ../schema { Schema }
import ../spec/finite_values { valid_value_shows_finite }
import ../spec/step_rules { is_step, reads_field }
import ../values/primitive { widening_merges_nothing }
import ../values/value { Value, weight_of_record }

// The two are one value, though their fields may be in different orders. All NaNs count as one.
pub spec fn are_same(a: Value, b: Value) -> Bool {
  decreases a.weight()

  proof weight_of_record(a)

  match (a, b) {
    (:list(items), :list(others)) => items.size == others.size
      and every at, item in items { are_same(item, others[at]) }
    (:record(fields), :record(others)) => (every name, _ in others { fields.has(name) })
      and every name, field in fields { others.get(name) is some(other) and are_same(field, other) }
    (:case(name, payload), :case(other_name, other)) =>
      name == other_name and are_same(payload, other)
    else => identical(a, b)
  }
}

// Widenings to floats lose nothing either, but the prover can't follow them.
spec fn is_harmless(action: Action) -> Bool {
  action is not (:drop_field(_)
    | :catch_case(_, _)
    | :merge_cases(_, _)
    | :widen(_, :float32 | :float64))
}

// Two different old values never become the same new one. `convert` claims to return a reading.
pub proof fn different_values_stay_different(
  plan: Plan,
  a: Value,
  b: Value,
  new_a: Value,
  new_b: Value,
) {
  require is_converted(plan, plan.root(), a, new_a), is_converted(plan, plan.root(), b, new_b)
  claim if every change in changes_of(plan) { is_harmless(change.action) } {
    are_same(a, b) or not are_same(new_a, new_b)
  }

  if (every change in changes_of(plan) { is_harmless(change.action) }) and are_same(new_a, new_b) {
    same_readings_have_same_source(plan, plan.root(), a, b, new_a, new_b)
  }
}

spec fn is_converted(plan: Plan, pair: Pair, value: Value, output: Value) -> Bool {
  is_valid(plan.comparison.older.nodes, pair.older, value)
    and plan.comparison.reads_as(pair, value, output)
}

// The rest of this file is the proof.

spec fn does_no_harm(old_schema: Schema, step: Step) -> Bool {
  every action: Action {
    if does(old_schema, step, action) { is_harmless(action) }
  }
}

proof fn same_readings_have_same_source(
  plan: Plan,
  pair: Pair,
  a: Value,
  b: Value,
  new_a: Value,
  new_b: Value,
) {
  require plan.steps.has(pair),
    every _, step in plan.steps { does_no_harm(plan.comparison.older, step) }
  require is_converted(plan, pair, a, new_a),
    is_converted(plan, pair, b, new_b),
    are_same(new_a, new_b)
  decreases new_a.weight()
  claim are_same(a, b)

  (comparison, older, step) = (plan.comparison, plan.comparison.older, plan.steps[pair])
  prove is_step(comparison, pair, step) and does_no_harm(older, step)
  valid_value_shows_finite(older, pair.older, a)
  weight_of_record(new_a)
  match (step, a, b, new_a, new_b) {
    (:widen(source, target), _, _, _, _) => {
      // The widening is listed, so it isn't to a float.
      prove does(older, step, :widen(source, target))

      // Any other widening keeps values apart.
      widening_merges_nothing(source, target, a, b)
    }
    (:wrap(wrap), _, _, _, _) => {
      if comparison.content(pair, new_a) is some(inner_a)
          and comparison.content(pair, new_b) is some(inner_b) {
        same_readings_have_same_source(plan, wrap.inner, a, b, inner_a, inner_b)
      }
    }
    (:list(child), :list(items), :list(others), :list(new_items), :list(new_others)) => {
      prove every at, item in items { are_same(item, others[at]) } by {
        same_readings_have_same_source(plan, child, item, others[at], new_items[at], new_others[at])
      }
    }
    (
      :record(record),
      :record(fields),
      :record(others),
      :record(new_fields),
      :record(new_others),
    ) => {
      prove every name, _ in fields { reads_field(record.fields, name) } by {
        prove not does(older, step, :drop_field(name))
      }

      prove every name, field in record.fields {
        if field is :convert(source, _) {
          fields.has(source) and others.has(source) and are_same(fields[source], others[source])
        }
      } by {
        if field is :convert(source, child) {
          prove refers_to(step, child)
          same_readings_have_same_source(
            plan,
            child,
            fields[source],
            others[source],
            new_fields[name],
            new_others[name],
          )
        }
      }
    }
    (
      :variant(cases),
      :case(name, payload),
      :case(other_name, other),
      :case(new_name, new_payload),
      :case(_, new_other),
    ) => {
      case_is_kept(plan, pair, cases, name, payload, new_a)
      case_is_kept(plan, pair, cases, other_name, other, new_b)
      unmerged_case_has_one_source(older, cases, name, other_name)
      if cases[name].payload is some(child) {
        same_readings_have_same_source(plan, child, payload, other, new_payload, new_other)
      }
    }
    else => {}
  }
}

proof fn case_is_kept(
  plan: Plan,
  pair: Pair,
  cases: Map<Text, CaseStep>,
  name: Text,
  payload: Value,
  output: Value,
) {
  require is_step(plan.comparison, pair, :variant(cases)),
    does_no_harm(plan.comparison.older, :variant(cases))
  require is_converted(plan, pair, Value.case_of(name, payload), output)
  claim cases.get(name) is some(case)
    and keeps_values(plan.comparison.older, case)
    and case.payload is some(child)
    and output is :case(new_name, new_payload)
    and new_name == case.new_name
    and is_converted(plan, child, payload, new_payload)

  older = plan.comparison.older
  valid_value_shows_finite(older, pair.older, Value.case_of(name, payload))
  prove not does(older, :variant(cases), :catch_case(name, cases[name].new_name))
}

proof fn unmerged_case_has_one_source(
  old_schema: Schema,
  cases: Map<Text, CaseStep>,
  name: Text,
  other: Text,
) {
  require does_no_harm(old_schema, :variant(cases)), cases.has(name), cases.has(other)
  require keeps_values(old_schema, cases[name]), keeps_values(old_schema, cases[other])
  require cases[name].new_name == cases[other].new_name
  claim name == other

  sources = cases_read_as(old_schema, cases.entry_list(), cases[name].new_name)
  prove not does(old_schema, :variant(cases), :merge_cases(sources, cases[name].new_name))
}
