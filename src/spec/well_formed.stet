// Which descriptions are well formed, and a proof that their graphs show it. Nothing here runs.

import ../building/catch_all_declarations {
  are_catch_alls_of, carries_nothing, catch_alls_are_empty, has_one_catch_all_at_most,
}
import ../building/circles { ends, ends_within, has_no_circles, inner_of }
import ../building/description { Case, Definition, Field, Type }
import ../building/graph { Node, TypeId, is_valid }
import ../building/marks { Mark, are_marks_of, is_mark_of, is_well_marked }
import ../building/members { are_apart, case_members, field_members }
import ../schema { defaults_are_valid }
import ./faithful { is_faithful, is_node_of, stands_for }
import ./meaning { graph_has_same_values, is_value_of }
import ./type_names { shape_of }

pub spec fn is_well_formed(root: Type, definitions: [Definition]) -> Bool {
  is_sound(definitions, root) and are_well_formed(definitions)
}

pub spec fn are_well_formed(definitions: [Definition]) -> Bool {
  definitions.all_distinct(definition => definition.name)
    and every definition in definitions { is_sound(definitions, definition.type) }
}

// In all that's written inside this type, each name leads to a type, no two members answer to one
// name, each default is valid, and the marks and catch-alls are in order.
pub spec fn is_sound(definitions: [Definition], type: Type) -> Bool {
  is_well_marked(type) and marks_end(definitions, type) and match type {
    :primitive(_) => true
    :named(_) => shape_of(definitions, type) is not none
    :list(item) | :wrapper_list(item) => is_sound(definitions, item)
    :record(fields) => are_apart(field_members(fields)) and every field in fields {
      is_sound(definitions, field.type) and default_fits(definitions, field)
    }
    :variant(cases) => are_apart(case_members(cases))
      and has_one_catch_all_at_most(type)
      and every case in cases {
        is_sound(definitions, case.payload) and payload_fits(definitions, case)
      }
  }
}

spec fn default_fits(definitions: [Definition], field: Field) -> Bool {
  default = field.default else return true
  is_value_of(definitions, field.type, default)
}

// A catch-all carries nothing.
spec fn payload_fits(definitions: [Definition], case: Case) -> Bool {
  if not case.is_catch_all { return true }
  shape_of(definitions, case.payload) is some(:record(fields)) and fields.is_empty()
}

// Following marks and names from this type comes to one without a mark. A description only has so
// many types, so that's the same as never coming back to one.
spec fn marks_end(definitions: [Definition], type: Type) -> Bool {
  opaque
  any count: Int { marks_end_within(definitions, type, count) }
}

spec fn marks_end_within(definitions: [Definition], type: Type, count: Int) -> Bool {
  decreases count

  shape = shape_of(definitions, type) else return true
  inner = behind_mark(shape) else return true
  count > 0 and marks_end_within(definitions, inner, count - 1)
}

pub spec fn behind_mark(type: Type) -> Type? {
  match type {
    :wrapper_list(item) => item
    :record(fields) => fields[try fields.find_where(field => field.is_wrapper)].type
    :variant(cases) => cases[try cases.find_where(case => case.is_wrapper)].payload
    else => none
  }
}

// The rest of this file is the proof.

pub spec fn are_sound(definitions: [Definition], types: [Type]) -> Bool {
  every type in types { is_sound(definitions, type) }
}

// Each definition has its own name, and a node, even if the root doesn't use it.
pub spec fn covers_definitions(definitions: [Definition], types: [Type]) -> Bool {
  opaque
  definitions.all_distinct(definition => definition.name) and every definition in definitions {
    any id in 0..types.size { stands_for(definitions, types, id, definition.type) }
  }
}

// Once a description has a faithful graph, only its defaults, its catch-alls' payloads and circles
// of marks can be wrong.
pub proof fn only_faults_in_the_graph_are_left(
  root: Type,
  definitions: [Definition],
  root_id: Int,
  types: [Type],
  nodes: [Node],
  marks: Map<TypeId, Mark>,
  catch_alls: Map<TypeId, Text>,
) {
  require is_faithful(definitions, types, nodes), covers_definitions(definitions, types)
  require stands_for(definitions, types, root_id, root), are_marks_of(marks, types)
  require are_catch_alls_of(catch_alls, types)

  spec has_no_faults = (every node in nodes { defaults_are_valid(nodes, node) })
    and catch_alls_are_empty(nodes, catch_alls)
    and has_no_circles(nodes, marks)

  claim if has_no_faults { is_well_formed(root, definitions) }
  claim if are_sound(definitions, types) { has_no_faults }

  if has_no_faults {
    numbered_type_is_sound(definitions, types, nodes, marks, catch_alls, root_id, root)

    // The same goes for each definition, through its own node.
    prove every definition in definitions {
      every id in 0..types.size {
        if stands_for(definitions, types, id, definition.type) {
          is_sound(definitions, definition.type)
        }
      }
    } by {
      numbered_type_is_sound(definitions, types, nodes, marks, catch_alls, id, definition.type)
    }
  }

  if are_sound(definitions, types) {
    prove every id, node in nodes { defaults_are_valid(nodes, node) } by {
      defaults_agree(definitions, types, nodes, id)
    }

    prove every id in 0..nodes.size { ends(nodes, marks, id) } by {
      ends_agree(definitions, types, nodes, marks, id, types[id])
    }
  }
}

proof fn numbered_type_is_sound(
  definitions: [Definition],
  types: [Type],
  nodes: [Node],
  marks: Map<TypeId, Mark>,
  catch_alls: Map<TypeId, Text>,
  id: Int,
  type: Type,
) {
  require is_faithful(definitions, types, nodes), stands_for(definitions, types, id, type)
  require every node in nodes { defaults_are_valid(nodes, node) }
  require are_marks_of(marks, types), has_no_circles(nodes, marks)
  require are_catch_alls_of(catch_alls, types), catch_alls_are_empty(nodes, catch_alls)
  decreases type.weight()
  claim is_sound(definitions, type)

  ends_agree(definitions, types, nodes, marks, id, type)
  match (type, nodes[id]) {
    (:list(item) | :wrapper_list(item), :list(item_id)) =>
      numbered_type_is_sound(definitions, types, nodes, marks, catch_alls, item_id, item)
    (:record(fields), :record(field_nodes)) => {
      defaults_agree(definitions, types, nodes, id)
      prove every at, field in fields { is_sound(definitions, field.type) } by {
        numbered_type_is_sound(
          definitions,
          types,
          nodes,
          marks,
          catch_alls,
          field_nodes.value_at(at).type,
          field.type,
        )
      }
    }
    (:variant(cases), :variant(case_nodes)) => {
      prove every at, case in cases { is_sound(definitions, case.payload) } by {
        payload_id = case_nodes.payloads.value_at(at)
        numbered_type_is_sound(
          definitions, types, nodes, marks, catch_alls, payload_id, case.payload,
        )
      }
    }
    else => {}
  }
}

proof fn defaults_agree(definitions: [Definition], types: [Type], nodes: [Node], id: Int) {
  require is_faithful(definitions, types, nodes), 0 <= id < nodes.size
  claim defaults_are_valid(nodes, nodes[id]) == match types[id] {
    :record(fields) => every field in fields { default_fits(definitions, field) }
    else => true
  }

  if types[id] is :record(fields) and nodes[id] is :record(field_nodes) {
    prove every at, field in fields {
      if field.default is some(default) {
        is_valid(nodes, field_nodes.value_at(at).type, default) == default_fits(definitions, field)
      }
    } by {
      if field.default is some(default) {
        field_id = field_nodes.value_at(at).type
        graph_has_same_values(definitions, types, nodes, field_id, field.type, default)
      }
    }
  }
}

// A node's mark leads to the type that was written behind it.
pub proof fn mark_leads_as_written(
  definitions: [Definition],
  types: [Type],
  nodes: [Node],
  marks: Map<TypeId, Mark>,
  id: TypeId,
) {
  require is_faithful(definitions, types, nodes), are_marks_of(marks, types), id < nodes.size
  claim match behind_mark(types[id]) {
    some(type) =>
      inner_of(nodes, marks, id) is some(inner) and stands_for(definitions, types, inner, type)
    none => inner_of(nodes, marks, id) is none
  }
}

proof fn ends_agree(
  definitions: [Definition],
  types: [Type],
  nodes: [Node],
  marks: Map<TypeId, Mark>,
  id: TypeId,
  type: Type,
) {
  require is_faithful(definitions, types, nodes), are_marks_of(marks, types)
  require stands_for(definitions, types, id, type)
  claim ends(nodes, marks, id) == marks_end(definitions, type)

  prove every count: Int {
    ends_within(nodes, marks, id, count) == marks_end_within(definitions, type, count)
  } by {
    counts_agree(definitions, types, nodes, marks, id, type, count)
  }
}

proof fn counts_agree(
  definitions: [Definition],
  types: [Type],
  nodes: [Node],
  marks: Map<TypeId, Mark>,
  id: TypeId,
  type: Type,
  count: Int,
) {
  require is_faithful(definitions, types, nodes), are_marks_of(marks, types)
  require stands_for(definitions, types, id, type)
  decreases count
  claim ends_within(nodes, marks, id, count) == marks_end_within(definitions, type, count)

  if count > 0
      and behind_mark(types[id]) is some(next)
      and inner_of(nodes, marks, id) is some(inner) {
    counts_agree(definitions, types, nodes, marks, inner, next, count - 1)
  }
}
