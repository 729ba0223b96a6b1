// Which values a description has, in terms of what the user wrote and not of the graph that it
// becomes, and a proof that the two agree. Nothing here runs.

import ../building/description { Definition, Type }
import ../building/graph { Node, is_valid }
import ../values/value { Value, weight_of_record }
import ./faithful { is_faithful, is_node_of, stands_for }
import ./type_names { shape_of }

pub spec fn is_value_of(definitions: [Definition], type: Type, value: Value) -> Bool {
  match (shape_of(definitions, type), value) {
    (some(:primitive(primitive)), _) => primitive.holds(value)
    (some(:list(item_type) | :wrapper_list(item_type)), :list(items)) => every item in items {
      is_value_of(definitions, item_type, item)
    }
    (some(:record(fields)), :record(entries)) => (every field in fields { entries.has(field.name) })
      and every name, entry in entries {
        any field in fields {
          field.name == name and is_value_of(definitions, field.type, entry)
        }
      }
    (some(:variant(cases)), :case(name, payload)) => any case in cases {
      case.name == name and is_value_of(definitions, case.payload, payload)
    }
    else => false
  }
}

pub proof fn graph_has_same_values(
  definitions: [Definition],
  types: [Type],
  nodes: [Node],
  id: Int,
  type: Type,
  value: Value,
) {
  require is_faithful(definitions, types, nodes), stands_for(definitions, types, id, type)
  decreases value.weight()
  claim is_valid(nodes, id, value) == is_value_of(definitions, type, value)

  prove is_node_of(definitions, types, nodes[id], types[id])

  weight_of_record(value)
  match (types[id], nodes[id], value) {
    (:list(item_type) | :wrapper_list(item_type), :list(item_id), :list(items)) => {
      prove every item in items {
        is_valid(nodes, item_id, item) == is_value_of(definitions, item_type, item)
      } by {
        graph_has_same_values(definitions, types, nodes, item_id, item_type, item)
      }
    }
    (:record(fields), :record(field_nodes), :record(entries)) => {
      prove every at, field in fields {
        if entries.get(field.name) is some(entry) {
          is_valid(nodes, field_nodes.value_at(at).type, entry)
            == is_value_of(definitions, field.type, entry)
        }
      } by {
        field_id = field_nodes.value_at(at).type
        graph_has_same_values(definitions, types, nodes, field_id, field.type, entries[field.name])
      }
    }
    (:variant(cases), :variant(case_nodes), :case(_, payload)) => {
      prove every at, case in cases {
        is_valid(nodes, case_nodes.payloads.value_at(at), payload)
          == is_value_of(definitions, case.payload, payload)
      } by {
        payload_id = case_nodes.payloads.value_at(at)
        graph_has_same_values(definitions, types, nodes, payload_id, case.payload, payload)
      }
    }
    else => {}
  }
}
