// Decides whether an old type is wrapped, and puts a value in its wrapper.

import ./graph { Cases, FieldNode, Node, TypeId }
import ./marks { Mark, marked_type }
import ./rules { Comparison, Pair, content_of, share_a_case, share_a_field }
import ./samples { Sample }
import ./spec/step_rules { is_wrap_step }
import ./step { WrapStep }
import ./value { Value }

// Returns the pair that reads the old value inside the wrapper, or none if it isn't wrapped.
pub fn find_inner_pair(comparison: Comparison, pair: Pair) -> Pair? {
  proved require comparison.has(pair)
  claim result == comparison.inner_pair(pair)

  mark = try comparison.newer.marks.get(pair.newer)
  new_node = comparison.newer.nodes[pair.newer]
  inner = try marked_type(new_node, mark)
  is_read_directly = match (comparison.older.nodes[pair.older], new_node) {
    (:list(_), :list(_)) => true
    (:record(older), :record(newer)) => has_shared_field(older, newer)
    (:variant(older), :variant(newer)) => has_shared_case(older, newer, comparison.older.samples)
    else => false
  }

  if is_read_directly { none } else { Pair { older: pair.older, newer: inner } }
}

fn has_shared_field(old_fields: Map<Text, FieldNode>, new_fields: Map<Text, FieldNode>) -> Bool {
  claim result == share_a_field(old_fields, new_fields)

  new_fields.any((name, field) => {
    old_fields.has(name) or field.aliases.any(alias => old_fields.has(alias))
  })
}

// It goes through the smaller variant, so that a wide one isn't scanned for each of many wrappers.
pub fn has_shared_case(old_cases: Cases, new_cases: Cases, samples: [Sample?]) -> Bool {
  proved require every _, payload in old_cases.payloads { payload < samples.size }
  claim result == share_a_case(old_cases, new_cases, samples)

  if old_cases.payloads.size <= new_cases.payloads.size + new_cases.aliases.size {
    old_cases.payloads.any((name, _) => is_shared_case(name, old_cases, new_cases, samples))
  } else {
    new_cases.payloads.any((name, _) => is_shared_case(name, old_cases, new_cases, samples))
      or new_cases.aliases.any((alias, _) => is_shared_case(alias, old_cases, new_cases, samples))
  }
}

fn is_shared_case(name: Text, old_cases: Cases, new_cases: Cases, samples: [Sample?]) -> Bool {
  proved require every _, payload in old_cases.payloads { payload < samples.size }

  old_cases.payloads.get(name) is some(payload)
    and samples[payload] is not none
    and (new_cases.payloads.has(name)
      or (new_cases.aliases.get(name) is some(target) and new_cases.payloads.has(target)))
}

pub fn wrapped(
  step: WrapStep,
  take content: Value,
  comparison: ProofOnly<Comparison>,
  pair: ProofOnly<Pair>,
) -> Value {
  proved require is_wrap_step(comparison, pair, step)
  claim identical(comparison.content(pair, result), some(content))

  match step.mark {
    :list => Value.list_of([content])
    :case(name) => Value.case_of(name, content)
    :field(_) => {
      var entries = Map<Text, Value>()
      for name, default in step.defaults {
        invariant every done, _ in step.defaults { _rest.has(done) or entries.has(done) }
        invariant every done, entry in entries {
          step.defaults.get(done) is some(listed) and identical(entry, listed else content)
        }

        entries[name] = default else content
      }

      :record(Frozen.of(entries))
    }
  }
}
