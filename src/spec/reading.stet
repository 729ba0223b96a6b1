// How an old value is read, in terms of the two descriptions that the user wrote, and a proof that
// the rules on graphs say the same. Nothing here runs.

import ../building/catch_all_declarations { is_catch_all_of }
import ../building/description { Case, Definition, Field, Type }
import ../building/graph { Cases, FieldNode }
import ../building/marks { is_mark_of }
import ../comparison {
  Comparison, Pair, content_of, share_a_case, share_a_field, sources_of, target_of,
}
import ../schema { Schema }
import ../values/primitive { widened }
import ../values/value { Value, weight_of_record }
import ./faithful {
  are_case_aliases, are_field_nodes, are_payloads, are_same_aliases, is_node_of, stands_for,
}
import ./finite_values { has_finite_values, valid_value_shows_finite }
import ./meaning { graph_has_same_values, is_value_of }
import ./type_names { shape_of }
import ./well_formed { behind_mark, mark_leads_as_written }

// The two descriptions say that this whole old value is read as `output`.
pub spec fn is_reading(comparison: Comparison, value: Value, output: Value) -> Bool {
  (older, newer) = (comparison.older.description.root, comparison.newer.description.root)
  is_read_as(comparison, older, newer, value, output)
}

spec fn is_read_as(
  comparison: Comparison,
  older: Type,
  newer: Type,
  value: Value,
  output: Value,
) -> Bool {
  decreases output.weight()

  proof weight_of_record(output)

  old_shape = shape_of(comparison.older.description.definitions, older) else return false
  new_shape = shape_of(comparison.newer.description.definitions, newer) else return false
  if behind_mark(new_shape) is some(inner)
      and have_nothing_in_common(comparison.older.description.definitions, old_shape, new_shape) {
    return held_by(new_shape, output) is some(held)
      and is_read_as(comparison, older, inner, value, held)
  }

  match (old_shape, new_shape, value, output) {
    (:primitive(source), :primitive(target), _, _) => if source == target {
      identical(output, value)
    } else {
      comparison.widenings.permits(source, target) and identical(output, widened(value, target))
    }
    (
      :list(old_item) | :wrapper_list(old_item),
      :list(new_item) | :wrapper_list(new_item),
      :list(items),
      :list(outputs),
    ) => outputs.size == items.size and every at, item in items {
      is_read_as(comparison, old_item, new_item, item, outputs[at])
    }
    (:record(old_fields), :record(new_fields), :record(entries), :record(outputs)) => {
      has_no_others = every name, _ in outputs {
        any field in new_fields { field.name == name }
      }

      has_no_others and every field in new_fields {
        outputs.get(field.name) is some(filled)
          and if has_no_source(field, old_fields) {
            identical(field.default, some(filled))
          } else {
            any source in old_fields {
              is_only_source(source.name, field, old_fields)
                and entries.get(source.name) is some(entry)
                and is_read_as(comparison, source.type, field.type, entry, filled)
            }
          }
      }
    }
    (
      :variant(old_cases),
      :variant(new_cases),
      :case(name, payload),
      :case(new_name, filled),
    ) => any source in old_cases {
      source.name == name and any target in new_cases {
        target.name == new_name
          and if has_no_target(name, new_cases) {
            target.is_catch_all
              and not have_nothing_in_common(
                comparison.older.description.definitions, old_shape, new_shape,
              )
              and filled.value is :record(entries)
              and entries.is_empty()
          } else {
            answers_to(target.name, target.aliases, name)
              and is_read_as(comparison, source.payload, target.payload, payload, filled)
          }
      }
    }
    else => false
  }
}

// The two types are of different kinds, or no new member answers to an old one that counts.
spec fn have_nothing_in_common(old_definitions: [Definition], older: Type, newer: Type) -> Bool {
  match (older, newer) {
    (:primitive(_), :primitive(_)) => false
    (:list(_) | :wrapper_list(_), :list(_) | :wrapper_list(_)) => false
    (:record(old_fields), :record(new_fields)) => every field in new_fields {
      has_no_source(field, old_fields)
    }
    (:variant(old_cases), :variant(new_cases)) => every source in old_cases {
      has_no_values(old_definitions, source.payload) or has_no_target(source.name, new_cases)
    }
    else => true
  }
}

spec fn has_no_values(definitions: [Definition], type: Type) -> Bool {
  opaque
  every value: Value { not is_value_of(definitions, type, value) }
}

// What's behind the wrapper's mark, if `output` is a list of just that, the marked case, or a
// record whose other fields are all at their defaults.
spec fn held_by(wrapper: Type, output: Value) -> Value? {
  claim if result is some(held) { held.weight() < output.weight() }

  proof weight_of_record(output)

  match (wrapper, output) {
    (:wrapper_list(_), :list(items)) if items.size == 1 => items[0]
    (:variant(cases), :case(name, payload))
      if any case in cases { case.is_wrapper and case.name == name } => payload.value
    (:record(fields), :record(entries)) if are_at_defaults(fields, entries) =>
      entries.get(fields[try fields.find_where(field => field.is_wrapper)].name)
    else => none
  }
}

spec fn are_at_defaults(fields: [Field], entries: Map<Text, Value>) -> Bool {
  (every name, _ in entries {
    any field in fields { field.name == name }
  })
    and every field in fields {
      entries.get(field.name) is some(entry)
        and (field.is_wrapper or identical(field.default, some(entry)))
    }
}

spec fn answers_to(name: Text, aliases: [Text], old_name: Text) -> Bool {
  name == old_name or aliases.has(old_name)
}

spec fn has_no_source(field: Field, old_fields: [Field]) -> Bool {
  every source in old_fields { not answers_to(field.name, field.aliases, source.name) }
}

spec fn has_no_target(name: Text, new_cases: [Case]) -> Bool {
  every target in new_cases { not answers_to(target.name, target.aliases, name) }
}

spec fn is_only_source(name: Text, field: Field, old_fields: [Field]) -> Bool {
  every source in old_fields {
    answers_to(field.name, field.aliases, source.name) == (source.name == name)
  }
}

// The rest of this file is the proof.

pub proof fn graphs_read_as_described(comparison: Comparison, value: Value, output: Value) {
  claim comparison.reads_as(comparison.root(), value, output)
    == is_reading(comparison, value, output)

  (older, newer) = (comparison.older.description.root, comparison.newer.description.root)
  pair_reads_as_described(comparison, comparison.root(), older, newer, value, output)
}

spec fn is_id_of(schema: Schema, id: Int, type: Type) -> Bool {
  stands_for(schema.description.definitions, schema.types, id, type)
}

proof fn pair_reads_as_described(
  comparison: Comparison,
  pair: Pair,
  older: Type,
  newer: Type,
  value: Value,
  output: Value,
) {
  require is_id_of(comparison.older, pair.older, older),
    is_id_of(comparison.newer, pair.newer, newer)
  decreases output.weight()
  claim agree(comparison, pair, older, newer, value, output)

  node_is_as_written(comparison.older, pair.older)
  node_is_as_written(comparison.newer, pair.newer)
  old_type = comparison.older.types[pair.older]
  new_type = comparison.newer.types[pair.newer]
  old_node = comparison.older.nodes[pair.older]
  new_node = comparison.newer.nodes[pair.newer]
  wraps_as_described(comparison, pair)
  if comparison.inner_pair(pair) is some(inner) {
    content_is_as_written(comparison.newer, pair.newer, output)
    if behind_mark(new_type) is some(inner_type) and held_by(new_type, output) is some(held) {
      pair_reads_as_described(comparison, inner, older, inner_type, value, held)
    }

    return
  }

  match (old_type, new_type, value, output) {
    (
      :list(old_item) | :wrapper_list(old_item),
      :list(new_item) | :wrapper_list(new_item),
      :list(items),
      :list(outputs),
    ) => {
      if old_node is :list(old_id) and new_node is :list(new_id) and outputs.size == items.size {
        child = Pair { older: old_id, newer: new_id }
        prove every at, item in items {
          agree(comparison, child, old_item, new_item, item, outputs[at])
        } by {
          pair_reads_as_described(comparison, child, old_item, new_item, item, outputs[at])
        }
      }
    }
    (:record(old_fields), :record(new_fields), :record(entries), :record(outputs)) => {
      weight_of_record(output)
      if old_node is :record(old_nodes) and new_node is :record(new_nodes) {
        prove every field in new_fields {
          are_sources(sources_of(field.name, new_nodes[field.name], old_nodes), field, old_fields)
        } by {
          sources_are_as_written(
            comparison.older,
            old_nodes,
            old_fields,
            new_nodes[field.name],
            field,
          )
        }

        prove every field in new_fields {
          every source in old_fields {
            if entries.get(source.name) is some(entry) and outputs.get(field.name) is some(filled) {
              child = Pair { older: old_nodes[source.name].type, newer: new_nodes[field.name].type }
              agree(comparison, child, source.type, field.type, entry, filled)
            }
          }
        } by {
          child = Pair { older: old_nodes[source.name].type, newer: new_nodes[field.name].type }
          (entry, filled) = (entries[source.name], outputs[field.name])
          pair_reads_as_described(comparison, child, source.type, field.type, entry, filled)
        }
      }
    }
    (:variant(old_cases), :variant(new_cases), :case(name, payload), :case(_, filled)) => {
      if old_node is :variant(old_nodes) and new_node is :variant(new_nodes) {
        prove every source in old_cases {
          every target in new_cases {
            child = Pair {
              older: old_nodes.payloads[source.name],
              newer: new_nodes.payloads[target.name],
            }

            agree(comparison, child, source.payload, target.payload, payload, filled)
          }
        } by {
          child = Pair {
            older: old_nodes.payloads[source.name],
            newer: new_nodes.payloads[target.name],
          }

          pair_reads_as_described(
            comparison, child, source.payload, target.payload, payload, filled,
          )
        }

        catches_as_described(comparison, pair)
        prove is_catch_all_of(comparison.newer.catch_alls.get(pair.newer), new_type)
        prove (target_of(name, new_nodes) is none) == has_no_target(name, new_cases)
      }
    }
    else => {}
  }
}

spec fn agree(
  comparison: Comparison,
  pair: Pair,
  older: Type,
  newer: Type,
  value: Value,
  output: Value,
) -> Bool {
  comparison.reads_as(pair, value, output) == is_read_as(comparison, older, newer, value, output)
}

pub proof fn node_is_as_written(schema: Schema, id: Size) {
  require id < schema.nodes.size
  claim is_node_of(schema.description.definitions, schema.types, schema.nodes[id], schema.types[id])
}

spec fn are_sources(sources: [Text], field: Field, old_fields: [Field]) -> Bool {
  sources.is_empty() == has_no_source(field, old_fields)
    and (every name in sources {
      any source in old_fields { source.name == name }
    })
    and every source in old_fields {
      (sources is [only] and only == source.name) == is_only_source(source.name, field, old_fields)
    }
}

proof fn sources_are_as_written(
  older: Schema,
  old_nodes: Map<Text, FieldNode>,
  old_fields: [Field],
  node: FieldNode,
  field: Field,
) {
  require are_field_nodes(older.description.definitions, older.types, old_nodes, old_fields)
  require are_same_aliases(node.aliases, field.name, field.aliases)
  claim are_sources(sources_of(field.name, node, old_nodes), field, old_fields)

  sources = sources_of(field.name, node, old_nodes)
  prove every name in sources {
    any source in old_fields { source.name == name }
  }

  prove every source in old_fields {
    sources.has(source.name) == answers_to(field.name, field.aliases, source.name)
  }

  prove if sources.size > 1 { sources.has(sources[1]) and sources[0] != sources[1] }
}

proof fn wraps_as_described(comparison: Comparison, pair: Pair) {
  require comparison.has(pair)

  spec old_type = comparison.older.types[pair.older]
  spec new_type = comparison.newer.types[pair.newer]

  claim if behind_mark(new_type) is some(type)
      and have_nothing_in_common(comparison.older.description.definitions, old_type, new_type) {
    comparison.inner_pair(pair) is some(inner) and is_id_of(comparison.newer, inner.newer, type)
  } else {
    comparison.inner_pair(pair) is none
  }

  (older, newer) = (comparison.older, comparison.newer)
  mark_leads_as_written(
    newer.description.definitions, newer.types, newer.nodes, newer.marks, pair.newer,
  )
  match (old_type, new_type, older.nodes[pair.older], newer.nodes[pair.newer]) {
    (:record(old_fields), :record(new_fields), :record(old_nodes), :record(new_nodes)) =>
      fields_are_shared_as_written(comparison, old_fields, new_fields, old_nodes, new_nodes)
    (:variant(old_cases), :variant(new_cases), :variant(old_nodes), :variant(new_nodes)) =>
      cases_are_shared_as_written(comparison, old_cases, new_cases, old_nodes, new_nodes)
    else => {}
  }
}

proof fn catches_as_described(comparison: Comparison, pair: Pair) {
  require comparison.has(pair)

  spec old_type = comparison.older.types[pair.older]
  spec new_type = comparison.newer.types[pair.newer]

  claim if (old_type, new_type) is (:variant(_), :variant(_)) {
    if have_nothing_in_common(comparison.older.description.definitions, old_type, new_type) {
      comparison.catch_all(pair) is none
    } else {
      comparison.catch_all(pair) == comparison.newer.catch_alls.get(pair.newer)
    }
  }

  if (old_type, new_type, comparison.older.nodes[pair.older], comparison.newer.nodes[pair.newer])
      is (:variant(old_cases), :variant(new_cases), :variant(old_nodes), :variant(new_nodes)) {
    cases_are_shared_as_written(comparison, old_cases, new_cases, old_nodes, new_nodes)
  }
}

proof fn fields_are_shared_as_written(
  comparison: Comparison,
  old_fields: [Field],
  new_fields: [Field],
  old_nodes: Map<Text, FieldNode>,
  new_nodes: Map<Text, FieldNode>,
) {
  require are_field_nodes(
    comparison.older.description.definitions, comparison.older.types, old_nodes, old_fields,
  )
  require are_field_nodes(
    comparison.newer.description.definitions, comparison.newer.types, new_nodes, new_fields,
  )
  claim share_a_field(old_nodes, new_nodes)
    == any field in new_fields { not has_no_source(field, old_fields) }

  prove every at, field in new_fields {
    sources_of(field.name, new_nodes.value_at(at), old_nodes).is_empty()
      == has_no_source(field, old_fields)
  } by {
    sources_are_as_written(comparison.older, old_nodes, old_fields, new_nodes.value_at(at), field)
  }
}

proof fn cases_are_shared_as_written(
  comparison: Comparison,
  old_cases: [Case],
  new_cases: [Case],
  old_nodes: Cases,
  new_nodes: Cases,
) {
  require are_payloads(
    comparison.older.description.definitions, comparison.older.types, old_nodes.payloads, old_cases,
  )
  require are_payloads(
    comparison.newer.description.definitions, comparison.newer.types, new_nodes.payloads, new_cases,
  )
  require are_case_aliases(new_nodes, new_cases)
  claim share_a_case(old_nodes, new_nodes, comparison.older) == any source in old_cases {
    not has_no_values(comparison.older.description.definitions, source.payload)
      and any target in new_cases { answers_to(target.name, target.aliases, source.name) }
  }

  older = comparison.older
  prove every at, source in old_cases {
    has_finite_values(older, old_nodes.payloads.value_at(at))
      != has_no_values(older.description.definitions, source.payload)
  } by {
    finite_values_are_as_described(older, old_nodes.payloads.value_at(at), source.payload)
  }
}

proof fn finite_values_are_as_described(schema: Schema, id: Size, type: Type) {
  require is_id_of(schema, id, type)
  claim has_finite_values(schema, id) != has_no_values(schema.description.definitions, type)

  definitions = schema.description.definitions
  if schema.samples[id] is some(sample) {
    graph_has_same_values(definitions, schema.types, schema.nodes, id, type, sample.value)
  } else {
    prove every value: Value { not is_value_of(definitions, type, value) } by {
      graph_has_same_values(definitions, schema.types, schema.nodes, id, type, value)
      if is_value_of(definitions, type, value) { valid_value_shows_finite(schema, id, value) }
    }
  }
}

proof fn content_is_as_written(schema: Schema, id: Size, output: Value) {
  require id < schema.nodes.size
  claim identical(
    content_of(schema.nodes[id], schema.marks.get(id), output),
    held_by(schema.types[id], output),
  )

  node_is_as_written(schema, id)
  prove is_mark_of(schema.marks.get(id), schema.types[id])
}
