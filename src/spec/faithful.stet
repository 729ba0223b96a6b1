// What it means for a graph to say just what its description says. `types` has the type that each
// node was made from. These are definitions for claims, and never run.

import ../building/description { Case, Definition, Field, Type }
import ../building/graph { Cases, FieldNode, Node }
import ../building/members { are_apart, case_members, field_members }
import ./type_names { shape_of }

pub spec fn is_faithful(definitions: [Definition], types: [Type], nodes: [Node]) -> Bool {
  nodes.size == types.size
    and every id, node in nodes { is_node_of(definitions, types, node, types[id]) }
}

pub spec fn stands_for(definitions: [Definition], types: [Type], id: Int, type: Type) -> Bool {
  0 <= id < types.size and identical(shape_of(definitions, type), some(types[id]))
}

pub spec fn is_node_of(definitions: [Definition], types: [Type], node: Node, type: Type) -> Bool {
  opaque
  match (type, node) {
    (:primitive(written), :primitive(kept)) => kept == written
    (:list(item) | :wrapper_list(item), :list(id)) => stands_for(definitions, types, id, item)
    (:record(fields), :record(nodes)) =>
      are_apart(field_members(fields)) and are_field_nodes(definitions, types, nodes, fields)
    (:variant(cases), :variant(nodes)) => are_apart(case_members(cases))
      and are_payloads(definitions, types, nodes.payloads, cases)
      and are_case_aliases(nodes, cases)
    else => false
  }
}

// The same fields in the same order, each with its own type, default and aliases.
pub spec fn are_field_nodes(
  definitions: [Definition],
  types: [Type],
  nodes: Map<Text, FieldNode>,
  fields: [Field],
) -> Bool {
  nodes.size == fields.size and every at, field in fields {
    nodes.entry_list()[at].key == field.name
      and stands_for(definitions, types, nodes.value_at(at).type, field.type)
      and identical(nodes.value_at(at).default, field.default)
      and are_same_aliases(nodes.value_at(at).aliases, field.name, field.aliases)
  }
}

// Only repeats, and the member's own name, are left out.
pub spec fn are_same_aliases(kept: [Text], name: Str, written: [Text]) -> Bool {
  opaque
  kept.all_distinct(alias => alias)
    and (every alias in kept { alias != name and written.has(alias) })
    and every alias in written { alias == name or kept.has(alias) }
}

pub spec fn are_payloads(
  definitions: [Definition],
  types: [Type],
  payloads: Map<Text, Size>,
  cases: [Case],
) -> Bool {
  payloads.size == cases.size and every at, case in cases {
    payloads.entry_list()[at].key == case.name
      and stands_for(definitions, types, payloads.value_at(at), case.payload)
  }
}

// Each alias leads to the case that it was written on, and there are no others.
pub spec fn are_case_aliases(nodes: Cases, cases: [Case]) -> Bool {
  (every case in cases {
    every alias in case.aliases { alias == case.name or nodes.aliases.get(alias) == case.name }
  })
    and every alias, name in nodes.aliases {
      not nodes.payloads.has(alias)
        and any case in cases { case.name == name and case.aliases.has(alias) }
    }
}

pub spec fn starts_with(types: [Type], earlier: [Type]) -> Bool {
  earlier.size <= types.size and every id, type in earlier { identical(types[id], type) }
}

// Numbering more types doesn't disturb a node that's already made.
pub proof fn node_stays_faithful(
  definitions: [Definition],
  earlier: [Type],
  types: [Type],
  node: Node,
  type: Type,
) {
  require starts_with(types, earlier), is_node_of(definitions, earlier, node, type)
  claim is_node_of(definitions, types, node, type)
}
