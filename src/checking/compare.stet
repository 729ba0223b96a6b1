// Compares one old type with one new type, without looking inside their children.

import ../building/graph { Cases, FieldNode, Node }
import ../comparison { Comparison, Pair }
import ../schema { marked_field_has_no_default }
import ../spec/finite_values { has_finite_values }
import ../spec/step_rules { are_dropped, is_case_step, is_field_step, is_outcome, reads_field }
import ../values/primitive { Primitive }
import ../values/value { Value }
import ./matching {
  Wrapping, are_variants_of, find_catcher, find_sources, find_target, find_wrapping,
}
import ./reason { Reason, Trouble }
import ./step { CaseStep, FieldStep, Outcome, RecordStep, WrapStep }

pub fn compare(comparison: Comparison, pair: Pair) -> Outcome {
  proved require comparison.has(pair)
  claim is_outcome(comparison, pair, result)

  sample = comparison.older.sample_of(pair.older) else return :step(:no_values)
  old_node = comparison.older.nodes[pair.older]
  new_node = comparison.newer.nodes[pair.newer]
  if find_wrapping(comparison, pair) is some(wrapping) {
    proof marked_field_has_no_default(comparison.newer, pair.newer)
    return compare_wrapper(new_node, wrapping, sample)
  }

  match (old_node, new_node) {
    (:primitive(source), :primitive(target)) => compare_primitives(comparison, source, target)
    (:list(older), :list(newer)) => :step(:list(Pair { older, newer }))
    (:record(older), :record(newer)) => compare_records(older, newer, sample)
    (:variant(older), :variant(newer)) => compare_variants(comparison, pair, older, newer)
    else => {
      reason: Reason = :different_types(old_node.kind(), new_node.kind())
      :trouble(Trouble { value: sample, reason })
    }
  }
}

fn compare_wrapper(wrapper: Node, wrapping: Wrapping, sample: Value) -> Outcome {
  var defaults = Map<Text, Value?>()
  if wrapper is :record(fields) and wrapping.mark is :field(marked) {
    for name, field in fields {
      invariant every done, _ in fields { _rest.has(done) or defaults.has(done) }
      invariant every done, default in defaults {
        fields.get(done) is some(new_field)
          and identical(default, new_field.default)
          and (default is not none or done == marked)
      }

      if field.default is none and name != marked {
        return :trouble(Trouble { value: sample, reason: :no_default(name) })
      }

      defaults[name] = field.default
    }
  }

  :step(:wrap(WrapStep { mark: wrapping.mark, inner: wrapping.inner, defaults }))
}

fn compare_primitives(comparison: Comparison, source: Primitive, target: Primitive) -> Outcome {
  if source == target { return :step(:keep) }
  if comparison.widenings.permits(source, target) { return :step(:widen(source, target)) }

  reason: Reason = if source.widens_to(target) {
    :widening_not_permitted(source, target)
  } else {
    :different_types(source.name, target.name)
  }

  :trouble(Trouble { value: source.hardest_for(target), reason })
}

fn compare_records(
  old_fields: Map<Text, FieldNode>,
  new_fields: Map<Text, FieldNode>,
  sample: Value,
) -> Outcome {
  var fields = Map<Text, FieldStep>()
  for name, field in new_fields {
    invariant every done, _ in new_fields { _rest.has(done) or fields.has(done) }
    invariant every done, step in fields {
      new_fields.get(done) is some(new_field) and is_field_step(old_fields, done, new_field, step)
    }

    var sources = find_sources(name, field, old_fields)
    if sources.size > 1 {
      return :trouble(Trouble { value: sample, reason: :ambiguous_field(name, sources) })
    }

    fields[name] = if sources.pop() is some(source) {
      pair = Pair { older: old_fields[source].type, newer: field.type }
      :convert(source, pair)
    } else if field.default is some(default) {
      :fill(default)
    } else {
      return :trouble(Trouble { value: sample, reason: :no_default(name) })
    }
  }

  dropped = find_dropped(old_fields, fields)
  :step(:record(RecordStep { fields, dropped }))
}

fn find_dropped(old_fields: Map<Text, FieldNode>, steps: Map<Text, FieldStep>) -> List<Text> {
  claim are_dropped(old_fields, steps, result)

  var kept = Set<Text>(), dropped = List<Text>()
  for _, step in steps {
    invariant every name in kept { reads_field(steps, name) }
    invariant every name, done in steps {
      if not _rest.has(name) and done is :convert(source, _) { kept.has(source) }
    }

    if step is :convert(source, _) { kept.add(source) }
  }

  for name, _ in old_fields {
    if not kept.has(name) { dropped.push(name) }
  }

  dropped
}

fn compare_variants(
  comparison: Comparison,
  pair: Pair,
  old_cases: Cases,
  new_cases: Cases,
) -> Outcome {
  proved require are_variants_of(comparison, pair, old_cases, new_cases)

  catcher = find_catcher(comparison, pair, old_cases, new_cases)
  var cases = Map<Text, CaseStep>()
  for name, older in old_cases.payloads {
    invariant every done, step in cases {
      is_case_step(comparison, pair, old_cases, new_cases, done, step)
    }

    invariant every done, old_payload in old_cases.payloads {
      _rest.has(done) or cases.has(done) or not has_finite_values(comparison.older, old_payload)
    }

    if find_target(name, new_cases) is some(target) {
      payload = Pair { older, newer: target.payload }
      cases[name] = CaseStep { new_name: target.name, payload }
    } else if comparison.older.sample_of(older) is some(sample) {
      catch_all = catcher else return :trouble(Trouble {
        value: Value.case_of(name, sample),
        reason: :removed_case(name),
      })

      cases[name] = CaseStep { new_name: catch_all, payload: none }
    }
  }

  :step(:variant(cases))
}
