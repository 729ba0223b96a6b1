// The rules by which an old value is read under a new schema. They're definitions for claims to
// use, and never run: the checker and the converter are both proved against them.

part of comparison

pub spec fn Comparison.has(self, pair: Pair) -> Bool {
  pair.older < @older.nodes.size and pair.newer < @newer.nodes.size
}

// The old fields that a new field answers to.
pub spec fn sources_of(name: Text, field: FieldNode, old_fields: Map<Text, FieldNode>) -> [Text] {
  ([name] + field.aliases).filter(source => old_fields.has(source))
}

// The new case that answers to an old case's name.
pub spec fn target_of(name: Text, new_cases: Cases) -> Text? {
  if new_cases.payloads.has(name) { return name }
  target = try new_cases.aliases.get(name)
  if new_cases.payloads.has(target) { target } else { none }
}

pub spec fn share_a_field(
  old_fields: Map<Text, FieldNode>,
  new_fields: Map<Text, FieldNode>,
) -> Bool {
  any name, field in new_fields { not sources_of(name, field, old_fields).is_empty() }
}

// An old case with no finite values doesn't count.
pub spec fn share_a_case(old_cases: Cases, new_cases: Cases, old_schema: Schema) -> Bool {
  any name, payload in old_cases.payloads {
    has_finite_values(old_schema, payload) and target_of(name, new_cases) is not none
  }
}

// The new variant's catch-all, if it catches for this pair. It only does if the two share a case.
pub spec fn Comparison.catch_all(self, pair: Pair) -> Text? {
  :variant(old_cases) = try @older.nodes.get(pair.older) else return none
  :variant(new_cases) = try @newer.nodes.get(pair.newer) else return none
  if share_a_case(old_cases, new_cases, @older) { @newer.catch_alls.get(pair.newer) } else { none }
}

// If the old type is wrapped, this is the pair that reads its values inside the wrapper.
pub spec fn Comparison.inner_pair(self, pair: Pair) -> Pair? {
  claim if result is some(inner) {
    @has(pair) and @has(inner) and inner.older == pair.older and @rank(inner) < @rank(pair)
  }

  if not @has(pair) { return none }
  inner = try inner_of(@newer.nodes, @newer.marks, pair.newer)
  have_nothing_in_common = match (@older.nodes[pair.older], @newer.nodes[pair.newer]) {
    (:list(_), :list(_)) => false
    (:record(older), :record(newer)) => not share_a_field(older, newer)
    (:variant(older), :variant(newer)) => not share_a_case(older, newer, @older)
    else => true
  }

  if have_nothing_in_common { Pair { older: pair.older, newer: inner } } else { none }
}

// This falls with each wrap, which shows that wrapping ends.
pub spec fn Comparison.rank(self, pair: Pair) -> Int {
  claim result >= 0

  rank_of(@newer.ranks, pair.newer)
}

// What a wrapper holds behind its mark, if `output` is that and the wrapper's defaults, and no
// more.
pub spec fn content_of(node: Node, mark: Mark?, output: Value) -> Value? {
  claim if result is some(content) { content.weight() < output.weight() }

  proof weight_of_record(output)

  match (node, try mark, output) {
    (:list(_), :list, :list(items)) if items.size == 1 => items[0]
    (:variant(_), :case(marked), :case(name, payload)) if name == marked => payload.value
    (:record(fields), :field(marked), :record(entries)) if has_defaults(fields, marked, entries) =>
      entries.get(marked)
    else => none
  }
}

spec fn has_defaults(
  fields: Map<Text, FieldNode>,
  marked: Text,
  entries: Map<Text, Value>,
) -> Bool {
  (every name, _ in entries { fields.has(name) }) and every name, field in fields {
    entries.get(name) is some(entry) and (name == marked or identical(field.default, some(entry)))
  }
}

pub spec fn Comparison.content(self, pair: Pair, output: Value) -> Value? {
  content_of(try @newer.nodes.get(pair.newer), @newer.marks.get(pair.newer), output)
}

// `value`, of the pair's old type, is read as `output` under its new type.
pub spec fn Comparison.reads_as(self, pair: Pair, value: Value, output: Value) -> Bool {
  decreases output.weight()

  proof weight_of_record(output)

  if not @has(pair) { return false }
  if @inner_pair(pair) is some(inner) {
    return @content(pair, output) is some(content) and @reads_as(inner, value, content)
  }

  match (@older.nodes[pair.older], @newer.nodes[pair.newer]) {
    (:primitive(source), :primitive(target)) => if source == target {
      identical(output, value)
    } else {
      @widenings.permits(source, target) and identical(output, widened(value, target))
    }
    (:list(older), :list(newer)) => value is :list(items)
      and output is :list(outputs)
      and outputs.size == items.size
      and every at, item in items { @reads_as(Pair { older, newer }, item, outputs[at]) }
    (:record(old_fields), :record(new_fields)) => value is :record(entries)
      and output is :record(outputs)
      and (every name, _ in outputs { new_fields.has(name) })
      and every name, field in new_fields {
        outputs.get(name) is some(filled) and match sources_of(name, field, old_fields) {
          [] => field.default is some(default) and identical(filled, default)
          [source] => old_fields.get(source) is some(old_field)
            and entries.get(source) is some(entry)
            and @reads_as(Pair { older: old_field.type, newer: field.type }, entry, filled)
          else => false
        }
      }
    (:variant(old_cases), :variant(new_cases)) => value is :case(name, payload)
      and output is :case(new_name, new_payload)
      and old_cases.payloads.get(name) is some(older)
      and match target_of(name, new_cases) {
        some(target) => target == new_name
          and new_cases.payloads.get(new_name) is some(newer)
          and @reads_as(Pair { older, newer }, payload, new_payload)
        none => @catch_all(pair) == new_name
          and new_payload.value is :record(entries)
          and entries.is_empty()
      }
    else => false
  }
}

// Whatever a valid old value is read as is a valid new one.
pub proof fn reading_is_valid(comparison: Comparison, pair: Pair, value: Value, output: Value) {
  require is_valid(comparison.older.nodes, pair.older, value)
  require comparison.reads_as(pair, value, output)
  decreases output.weight()
  claim is_valid(comparison.newer.nodes, pair.newer, output)

  weight_of_record(output)
  if comparison.inner_pair(pair) is some(inner) {
    if comparison.content(pair, output) is some(content) {
      reading_is_valid(comparison, inner, value, content)
    }

    return
  }

  match (comparison.older.nodes[pair.older], comparison.newer.nodes[pair.newer], value, output) {
    (:list(older), :list(newer), :list(items), :list(outputs)) => {
      prove every at, item in items { is_valid(comparison.newer.nodes, newer, outputs[at]) } by {
        reading_is_valid(comparison, Pair { older, newer }, item, outputs[at])
      }
    }
    (:record(old_fields), :record(new_fields), :record(entries), :record(outputs)) => {
      prove every name, field in new_fields {
        is_valid(comparison.newer.nodes, field.type, outputs[name])
      } by {
        if sources_of(name, field, old_fields) is [source] {
          child = Pair { older: old_fields[source].type, newer: field.type }
          reading_is_valid(comparison, child, entries[source], outputs[name])
        }
      }
    }
    (
      :variant(old_cases),
      :variant(new_cases),
      :case(name, payload),
      :case(new_name, new_payload),
    ) => {
      if target_of(name, new_cases) is not none {
        child = Pair { older: old_cases.payloads[name], newer: new_cases.payloads[new_name] }
        reading_is_valid(comparison, child, payload, new_payload)
      }
    }
    else => {}
  }
}
