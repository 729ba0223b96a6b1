// A schema that's known to be well formed.

import ./building/catch_all_declarations {
  are_catch_alls_of, catch_alls_are_empty, refuse_catch_all_payloads,
}
import ./building/circles { are_ranks, rank_wrappers }
import ./building/description { Definition, Description, MalformedSchema, Type }
import ./building/graph {
  InvalidValue, Node, TypeId, aliases_are_not_names, find_invalid, is_closed, is_valid,
}
import ./building/marks { Mark, are_marks_of, is_mark_of }
import ./building/places { Origin, Places }
import ./building/resolve { Resolved, resolve }
import ./building/samples { Sample, are_samples, find_samples, valid_value_has_sample }
import ./spec/faithful { is_faithful, is_node_of, stands_for }
import ./spec/finite_values { has_finite_values }
import ./spec/meaning { graph_has_same_values, is_value_of }
import ./spec/well_formed { is_well_formed, only_faults_in_the_graph_are_left }
import ./values/value { Value }

pub type Schema {
  internal readonly root: TypeId,
  internal readonly nodes: List<Node>,
  internal readonly marks: Map<TypeId, Mark>,
  internal readonly catch_alls: Map<TypeId, Text>,
  internal readonly samples: List<Sample?>,
  places: Places,
  // What the user wrote, and the part of it that each node was made from.
  internal readonly description: ProofOnly<Description>,
  internal readonly types: ProofOnly<List<Type>>,
  // The wrappers, each after the one behind its mark.
  internal readonly ranks: ProofOnly<Map<TypeId, Size>>,
}
  claim is_faithful(@description.definitions, @types, @nodes)
  claim are_marks_of(@marks, @types) and are_ranks(@nodes, @marks, @ranks)
  claim are_catch_alls_of(@catch_alls, @types) and catch_alls_are_empty(@nodes, @catch_alls)
  claim stands_for(@description.definitions, @types, @root, @description.root)
  claim are_samples(@nodes, @samples)
  claim @root < @nodes.size == @places.size() and is_closed(@nodes)
  claim every node in @nodes {
    aliases_are_not_names(node) and defaults_are_valid(@nodes, node)
  }

internal spec fn defaults_are_valid(nodes: [Node], node: Node) -> Bool {
  :record(fields) = node else return true
  every _, field in fields {
    if field.default is some(default) { is_valid(nodes, field.type, default) }
  }
}

// The schema's values are those of `root`. Every definition has to be well formed, even one that
// the root doesn't use.
pub fn Schema.new(take root: Type, take definitions: List<Definition> = []) -> Schema
    fails MalformedSchema {
  // Every malformed description is refused, and no other.
  claim succeeds == is_well_formed(root, definitions)
  claim if succeeds {
    identical(result.description, Description { root, definitions })
  }

  claim terminates
  claim never panics

  description: ProofOnly<Description> = proof_only(Description { root, definitions })
  resolved = resolve(root, definitions)
  proof only_faults_in_the_graph_are_left(
    description.root, description.definitions, resolved.root, resolved.types, resolved.nodes,
    resolved.marks, resolved.catch_alls,
  )
  refuse_invalid_defaults(resolved.nodes, resolved.places)
  refuse_catch_all_payloads(resolved.nodes, resolved.catch_alls, resolved.places)
  ranks = rank_wrappers(resolved.nodes, resolved.marks, resolved.places)
  samples = find_samples(resolved.nodes)
  Schema {
    root: resolved.root,
    nodes: resolved.nodes,
    marks: resolved.marks,
    catch_alls: resolved.catch_alls,
    samples,
    places: resolved.places,
    description,
    types: resolved.types,
    ranks: proof_only(ranks),
  }
}

fn refuse_invalid_defaults(nodes: [Node], places: Places) fails MalformedSchema {
  proved require is_closed(nodes) and places.size() == nodes.size
  claim succeeds == every node in nodes { defaults_are_valid(nodes, node) }

  for id, node in nodes {
    :record(fields) = node else continue
    for name, field in fields {
      default = field.default else continue
      if find_invalid(nodes, field.type, default) is some(invalid) {
        place = places.of(Origin.field(id, name))
        fail MalformedSchema { place, fault: :invalid_default(invalid) }
      }
    }
  }
}

pub spec fn Schema.holds(self, value: Value) -> Bool {
  // A schema has just the values that its description says.
  claim result == is_value_of(@description.definitions, @description.root, value) by {
    graph_has_same_values(@description.definitions, @types, @nodes, @root, @description.root, value)
  }

  is_valid(@nodes, @root, value)
}

pub fn Schema.validate(self, value: Value) fails InvalidValue {
  claim succeeds == @holds(value)
  claim terminates
  claim never panics

  if find_invalid(@nodes, @root, value) is some(invalid) { fail invalid }
}

// Returns a smallest valid value, or none if the schema has no finite values.
pub fn Schema.sample(self) -> Value? {
  claim if result is some(value) { @holds(value) }
  claim every value: Value {
    if @holds(value) { result is not none }
  } by {
    valid_value_has_sample(@nodes, @samples, @root, value)
  }

  @sample_of(@root)
}

internal fn Schema.has_finite_values(self, id: TypeId) -> Bool {
  claim result == has_finite_values(self, id)

  @samples.get(id) is some(some(_))
}

// Returns a smallest value of this type, if it has finite values.
internal fn Schema.sample_of(self, id: TypeId) -> read Value? {
  proved require id < @nodes.size
  claim (result is not none) == has_finite_values(self, id)

  (try @samples[id]).value
}

// Says where one of this schema's types was written, as in `Player.bag[]:potion`.
pub fn Schema.place(self, id: TypeId) -> Text {
  require id < @nodes.size

  @places.of_type(id)
}

internal proof fn marked_field_has_no_default(schema: Schema, id: TypeId) {
  require id < schema.nodes.size
  claim if schema.nodes[id] is :record(fields) and schema.marks.get(id) is some(:field(name)) {
    fields.get(name) is some(field) and field.default is none
  }
}
