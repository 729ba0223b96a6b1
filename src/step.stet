// Compares one old type with one new type, without looking inside their children.

import ./graph { Cases, FieldNode, Node, is_valid }
import ./marks { Mark }
import ./primitive { Primitive }
import ./rules { Comparison, Pair, sources_of, target_of }
import ./schema { marked_field_has_no_default }
import ./spelling { spelled }
import ./value { Value }
import ./wrap { WrapStep, find_inner_pair, has_shared_case, is_wrap_step }

// How to convert the values of one pair of types. A Pair in a step names a child's step.
pub type Step =
  | keep
  | widen(Primitive, Primitive)
  | list(Pair)
  | record(RecordStep)
  // By old name. A removed case whose payload has no values is left out.
  | variant(Map<Text, CaseStep>)
  | wrap(WrapStep)
  // The old type has no finite values, so there's nothing to convert.
  | no_values

// `fields` is by new name, and `dropped` has the old fields that none of them reads.
pub data RecordStep { fields: Map<Text, FieldStep>, dropped: List<Text> }
pub type FieldStep = convert(Text, Pair) | fill(Value)

// `payload` is none if the case is caught: `new_name` is the catch-all, and the old payload is
// discarded.
pub data CaseStep { new_name: Text, payload: Pair? }

// Why a value can't be read.
pub type Reason =
  | different_types(Text, Text)
  | widening_not_permitted(Primitive, Primitive)
  | no_default(Text)
  | ambiguous_field(Text, List<Text>)
  | removed_case(Text)

Reason is Shown {
  fn text(self) -> Text {
    match self {
      :different_types(older, newer) => "{older} can't be read as {newer}"
      :widening_not_permitted(older, newer) =>
        "widening {older.name} to {newer.name} isn't permitted"
      :no_default(name) => "the new field {spelled(name)} has no default"
      :ambiguous_field(name, sources) => {
        choices = sources.map(source => spelled(source)).join(" or ")
        "the new field {spelled(name)} could come from {choices}"
      }
      :removed_case(name) => "the new type has no case for {spelled(name)}"
    }
  }
}

pub data Trouble { value: Value, reason: Reason }
pub type Outcome = step(Step) | trouble(Trouble)

// The step follows the rules for this pair.
pub spec fn is_step(comparison: Comparison, pair: Pair, step: Step) -> Bool {
  if not comparison.has(pair) { return false }
  if comparison.older.samples[pair.older] is none { return step is :no_values }
  if comparison.inner_pair(pair) is not none {
    return step is :wrap(wrap) and is_wrap_step(comparison, pair, wrap)
  }

  match (comparison.older.nodes[pair.older], comparison.newer.nodes[pair.newer], step) {
    (:primitive(source), :primitive(target), :keep) => source == target
    (:primitive(source), :primitive(target), :widen(narrow, wide)) => narrow == source
      and wide == target
      and source != target
      and comparison.widenings.permits(source, target)
    (:list(older), :list(newer), :list(item)) => item == Pair { older, newer }
    (:record(old_fields), :record(new_fields), :record(record)) => are_field_steps(
      old_fields, new_fields, record.fields,
    ) and are_dropped(old_fields, record.fields, record.dropped)
    (:variant(old_cases), :variant(new_cases), :variant(cases)) => (every name, case in cases {
      is_case_step(comparison, pair, old_cases, new_cases, name, case)
    })
      and every name, payload in old_cases.payloads {
        cases.has(name) or comparison.older.samples[payload] is none
      }
    else => false
  }
}

pub spec fn are_field_steps(
  old_fields: Map<Text, FieldNode>,
  new_fields: Map<Text, FieldNode>,
  steps: Map<Text, FieldStep>,
) -> Bool {
  (every name, _ in new_fields { steps.has(name) }) and every name, step in steps {
    new_fields.get(name) is some(field) and is_field_step(old_fields, name, field, step)
  }
}

pub spec fn is_field_step(
  old_fields: Map<Text, FieldNode>,
  name: Text,
  field: FieldNode,
  step: FieldStep,
) -> Bool {
  match step {
    :convert(source, pair) => sources_of(name, field, old_fields) == [source]
      and old_fields.get(source) is some(old_field)
      and pair == Pair { older: old_field.type, newer: field.type }
    :fill(value) => sources_of(name, field, old_fields).is_empty()
      and field.default is some(default)
      and identical(value, default)
  }
}

pub spec fn reads_field(steps: Map<Text, FieldStep>, name: Text) -> Bool {
  any _, step in steps { step is :convert(source, _) and source == name }
}

pub spec fn are_dropped(
  old_fields: Map<Text, FieldNode>,
  steps: Map<Text, FieldStep>,
  dropped: [Text],
) -> Bool {
  (every name in dropped { old_fields.has(name) and not reads_field(steps, name) })
    and every name, _ in old_fields { dropped.has(name) or reads_field(steps, name) }
}

pub spec fn is_case_step(
  comparison: Comparison,
  pair: Pair,
  old_cases: Cases,
  new_cases: Cases,
  name: Text,
  step: CaseStep,
) -> Bool {
  older = old_cases.payloads.get(name) else return false
  match step.payload {
    some(payload) => target_of(name, new_cases) == step.new_name
      and payload.older == older
      and new_cases.payloads.get(step.new_name) == payload.newer
    none => target_of(name, new_cases) is none
      and comparison.catch_all(pair) == step.new_name
      and comparison.older.samples.get(older) is some(some(_))
  }
}

// The reason is true of this value, at this pair of types.
pub spec fn is_trouble(comparison: Comparison, pair: Pair, value: Value, reason: Reason) -> Bool {
  if not comparison.has(pair) { return false }
  older = comparison.older.nodes[pair.older]
  newer = comparison.newer.nodes[pair.newer]
  if comparison.inner_pair(pair) is not none {
    return (newer, comparison.newer.marks.get(pair.newer), reason)
        is (:record(fields), some(:field(marked)), :no_default(name))
      and name != marked
      and fields.get(name) is some(field)
      and field.default is none
  }

  match (older, newer, reason) {
    (:primitive(source), :primitive(target), :widening_not_permitted(narrow, wide)) => narrow
        == source
      and wide == target
      and source != target
      and source.widens_to(target)
      and not comparison.widenings.permits(source, target)
    (:record(old_fields), :record(new_fields), :no_default(name)) => new_fields.get(name)
        is some(field)
      and field.default is none
      and sources_of(name, field, old_fields).is_empty()
    (:record(old_fields), :record(new_fields), :ambiguous_field(name, sources)) => new_fields.get(
      name
    ) is some(field)
      and sources == sources_of(name, field, old_fields)
      and sources.size > 1
    (:variant(_), :variant(new_cases), :removed_case(name)) => value is :case(held, _)
      and held == name
      and target_of(name, new_cases) is none
      and comparison.catch_all(pair) is none
    (_, _, :different_types(old_kind, new_kind)) => old_kind == older.kind()
      and new_kind == newer.kind()
      and match (older, newer) {
        (:primitive(source), :primitive(target)) => not source.widens_to(target)
        (:list(_), :list(_)) | (:record(_), :record(_)) | (:variant(_), :variant(_)) => false
        else => true
      }
    else => false
  }
}

pub spec fn is_outcome(comparison: Comparison, pair: Pair, outcome: Outcome) -> Bool {
  match outcome {
    :step(step) => is_step(comparison, pair, step)
    :trouble(trouble) => is_valid(comparison.older.nodes, pair.older, trouble.value)
      and is_trouble(comparison, pair, trouble.value, trouble.reason)
  }
}

pub fn compare(comparison: Comparison, pair: Pair) -> Outcome {
  proved require comparison.has(pair)
  claim is_outcome(comparison, pair, result)

  sample = comparison.older.samples[pair.older] else return :step(:no_values)
  old_node = comparison.older.nodes[pair.older]
  new_node = comparison.newer.nodes[pair.newer]
  if comparison.newer.marks.get(pair.newer) is some(mark)
      and find_inner_pair(comparison, pair) is some(inner) {
    proof marked_field_has_no_default(comparison.newer, pair.newer)
    return compare_wrapper(new_node, mark, inner, sample.value)
  }

  match (old_node, new_node) {
    (:primitive(source), :primitive(target)) => compare_primitives(comparison, source, target)
    (:list(older), :list(newer)) => :step(:list(Pair { older, newer }))
    (:record(older), :record(newer)) => compare_records(older, newer, sample.value)
    (:variant(older), :variant(newer)) => compare_variants(comparison, pair, older, newer)
    else => {
      reason: Reason = :different_types(old_node.kind(), new_node.kind())
      :trouble(Trouble { value: sample.value, reason })
    }
  }
}

fn compare_wrapper(wrapper: Node, mark: Mark, inner: Pair, sample: Value) -> Outcome {
  var defaults = Map<Text, Value?>()
  if wrapper is :record(fields) and mark is :field(marked) {
    for name, field in fields {
      invariant every done, _ in fields { _rest.has(done) or defaults.has(done) }
      invariant every done, default in defaults {
        fields.get(done) is some(new_field)
          and identical(default, new_field.default)
          and (default is not none or done == marked)
      }

      if field.default is none and name != marked {
        return :trouble(Trouble { value: sample, reason: :no_default(name) })
      }

      defaults[name] = field.default
    }
  }

  :step(:wrap(WrapStep { mark, inner, defaults }))
}

fn compare_primitives(comparison: Comparison, source: Primitive, target: Primitive) -> Outcome {
  if source == target { return :step(:keep) }
  if comparison.widenings.permits(source, target) { return :step(:widen(source, target)) }

  reason: Reason = if source.widens_to(target) {
    :widening_not_permitted(source, target)
  } else {
    :different_types(source.name, target.name)
  }

  :trouble(Trouble { value: source.hardest_for(target), reason })
}

fn compare_records(
  old_fields: Map<Text, FieldNode>,
  new_fields: Map<Text, FieldNode>,
  sample: Value,
) -> Outcome {
  var fields = Map<Text, FieldStep>()
  for name, field in new_fields {
    invariant every done, _ in new_fields { _rest.has(done) or fields.has(done) }
    invariant every done, step in fields {
      new_fields.get(done) is some(new_field) and is_field_step(old_fields, done, new_field, step)
    }

    sources = find_sources(name, field, old_fields)
    fields[name] = match (sources, field.default) {
      ([source], _) => :convert(source, Pair { older: old_fields[source].type, newer: field.type })
      ([], some(default)) => :fill(default)
      ([], none) => return :trouble(Trouble { value: sample, reason: :no_default(name) })
      else => return :trouble(Trouble { value: sample, reason: :ambiguous_field(name, sources) })
    }
  }

  dropped = find_dropped(old_fields, fields)
  :step(:record(RecordStep { fields, dropped }))
}

fn find_sources(name: Text, field: FieldNode, old_fields: Map<Text, FieldNode>) -> List<Text> {
  claim result == sources_of(name, field, old_fields)

  var sources = field.aliases.filter(alias => old_fields.has(alias))
  if old_fields.has(name) { sources.insert(0, name) }
  sources
}

fn find_dropped(old_fields: Map<Text, FieldNode>, steps: Map<Text, FieldStep>) -> List<Text> {
  claim are_dropped(old_fields, steps, result)

  var kept = Set<Text>(), dropped = List<Text>()
  for _, step in steps {
    invariant every name in kept { reads_field(steps, name) }
    invariant every name, done in steps {
      if not _rest.has(name) and done is :convert(source, _) { kept.has(source) }
    }

    if step is :convert(source, _) { kept.add(source) }
  }

  for name, _ in old_fields {
    if not kept.has(name) { dropped.push(name) }
  }

  dropped
}

fn compare_variants(
  comparison: Comparison,
  pair: Pair,
  old_cases: Cases,
  new_cases: Cases,
) -> Outcome {
  proved require comparison.has(pair)

  catcher = find_catcher(comparison, pair)
  var cases = Map<Text, CaseStep>()
  for name, older in old_cases.payloads {
    invariant every done, step in cases {
      is_case_step(comparison, pair, old_cases, new_cases, done, step)
    }

    invariant every done, payload in old_cases.payloads {
      _rest.has(done) or cases.has(done) or comparison.older.samples[payload] is none
    }

    new_name = if new_cases.payloads.has(name) {
      name
    } else {
      new_cases.aliases.get(name) else name
    }

    if new_cases.payloads.get(new_name) is some(newer) {
      cases[name] = CaseStep { new_name, payload: Pair { older, newer } }
    } else if comparison.older.samples[older] is some(sample) {
      catch_all = catcher else {
        value = Value.case_of(name, sample.value)
        return :trouble(Trouble { value, reason: :removed_case(name) })
      }

      cases[name] = CaseStep { new_name: catch_all, payload: none }
    }
  }

  :step(:variant(cases))
}

// Returns the catch-all that takes this pair's unanswered cases, if one does.
fn find_catcher(comparison: Comparison, pair: Pair) -> Text? {
  proved require comparison.has(pair)
  claim result == comparison.catch_all(pair)

  catch_all = try comparison.newer.catch_alls.get(pair.newer)
  :variant(old_cases) = comparison.older.nodes[pair.older] else return none
  :variant(new_cases) = comparison.newer.nodes[pair.newer] else return none
  if has_shared_case(old_cases, new_cases, comparison.older.samples) { catch_all } else { none }
}
