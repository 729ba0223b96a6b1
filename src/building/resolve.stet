// Turns a description into a graph, by giving each type a number and resolving each name.

import ../spec/faithful {
  are_case_aliases, are_field_nodes, are_payloads, are_same_aliases, is_faithful, is_node_of,
  node_stays_faithful, stands_for, starts_with,
}
import ../spec/type_names {
  definition_of, name_means_its_definition, shape_named, followed, synonym_count,
}
import ../spec/well_formed {
  are_sound, are_well_formed, covers_definitions, is_sound, is_well_formed,
}
import ./catch_all_declarations { are_catch_alls_of, find_catch_all, is_catch_all_of }
import ./description { Case, Definition, Field, MalformedSchema, Type }
import ./graph { Cases, FieldNode, Node, TypeId, aliases_are_not_names, is_closed, refers_below }
import ./marks { Mark, are_marks_of, find_mark, is_mark_of }
import ./members { MemberNames, added_members_are_apart, are_apart, case_members, field_members }
import ./places { Origin, Places, place_of_definition }

pub data Resolved {
  root: TypeId,
  nodes: List<Node>,
  marks: Map<TypeId, Mark>,
  catch_alls: Map<TypeId, Text>,
  places: Places,
  types: ProofOnly<List<Type>>,
}

// Types are numbered as they're found, and become nodes in that order.
type Numbering {
  named: Map<Text, TypeId>,
  places: Places,
  waiting: Deque<Type>,
  definitions: ProofOnly<List<Definition>>,
  // Every type that has a number, of which the last are those that are waiting.
  types: ProofOnly<List<Type>>,
}
  claim @types.size == @places.size() and ends_with(@types, @waiting.items())
  claim every type in @types { type is not :named(_) }
  claim are_numbered(@definitions, @types, @named)
  claim every definition in @definitions { @named.has(definition.name) }

spec fn ends_with(types: [Type], last: [Type]) -> Bool {
  last.size <= types.size
    and every at, type in last { identical(types[types.size - last.size + at], type) }
}

spec fn are_numbered(definitions: [Definition], types: [Type], named: Map<Text, TypeId>) -> Bool {
  every name, id in named {
    id < types.size and identical(shape_named(definitions, name), some(types[id]))
  }
}

pub fn resolve(take root: Type, take definitions: List<Definition>) -> Resolved {
  claim if succeeds { result.root < result.nodes.size == result.places.size() }
  claim if succeeds { is_closed(result.nodes) }

  claim if succeeds {
    every node in result.nodes { aliases_are_not_names(node) }
  }

  // Nothing that was written is lost or misplaced.
  claim if succeeds { is_faithful(definitions, result.types, result.nodes) }
  claim if succeeds { are_marks_of(result.marks, result.types) }
  claim if succeeds { are_catch_alls_of(result.catch_alls, result.types) }
  claim if succeeds { stands_for(definitions, result.types, result.root, root) }
  claim if succeeds { covers_definitions(definitions, result.types) }

  // A well-formed description is never refused.
  claim if is_well_formed(root, definitions) { succeeds and are_sound(definitions, result.types) }
  claim terminates

  var numbering = number_definitions(definitions), nodes = List<Node>()
  var marks = Map<TypeId, Mark>(), catch_alls = Map<TypeId, Text>()
  root_id = numbering.id_of(root, Origin.root())
  while numbering.waiting.pop_front() is some(type) {
    invariant root_id < numbering.places.size() == nodes.size + numbering.waiting.size
    invariant every node in nodes {
      refers_below(node, numbering.places.size()) and aliases_are_not_names(node)
    }

    invariant if is_well_formed(old root, old definitions) { numbering.has_sound_types() }

    // Each node so far says just what its type does.
    invariant every id, node in nodes {
      is_node_of(old definitions, numbering.types, node, numbering.types[id])
    }

    invariant every id in 0..nodes.size { is_mark_of(marks.get(id), numbering.types[id]) }
    invariant every id, _ in marks { id < nodes.size }
    invariant every id in 0..nodes.size { is_catch_all_of(catch_alls.get(id), numbering.types[id]) }
    invariant every id, _ in catch_alls { id < nodes.size }
    decreases numbering.work_left()

    spec earlier: List<Type> = numbering.types
    prove identical(earlier[nodes.size], type)
    if find_mark(type, nodes.size, numbering.places) is some(mark) { marks[nodes.size] = mark }
    if find_catch_all(type, nodes.size, numbering.places) is some(name) {
      catch_alls[nodes.size] = name
    }

    next = numbering.node_of(type, nodes.size)
    prove every id, node in nodes {
      is_node_of(old definitions, numbering.types, node, numbering.types[id])
    } by {
      node_stays_faithful(old definitions, earlier, numbering.types, node, earlier[id])
    }

    nodes.push(next)
  }

  Resolved {
    root: root_id,
    nodes,
    marks,
    catch_alls,
    types: numbering.types,
    places: take numbering.places,
  }
}

// A definition that's only another name, as in `Id = Count`, shares that type's number.
fn number_definitions(take definitions: List<Definition>) -> Numbering {
  claim if succeeds { result.places.size() == result.waiting.size }
  claim if succeeds { identical(result.definitions, definitions) }
  claim if succeeds { covers_definitions(definitions, result.types) }
  claim if are_well_formed(definitions) { succeeds and result.has_sound_types() }

  spec written = definitions
  var named = Map<Text, TypeId>(), synonyms = Map<Text, Text>()
  var places = Places.new(), waiting = Deque<Type>()
  for at, definition in take definitions {
    invariant places.size() == waiting.size
    invariant every numbered in waiting.items() { numbered is not :named(_) }
    invariant every done in written[..at] { named.has(done.name) or synonyms.has(done.name) }
    invariant are_synonyms(written, synonyms) and synonyms.size == synonym_count(written[..at])
    invariant every done in written[..at] {
      identical(definition_of(written, done.name), some(done.type))
    }

    invariant written[..at].all_distinct(done => done.name)
    invariant every name: Text {
      if named.has(name) or synonyms.has(name) {
        any done in written[..at] { done.name == name }
      }
    }

    Definition { name, type } = take definition
    if named.has(name) or synonyms.has(name) {
      fail MalformedSchema { place: place_of_definition(name), fault: :duplicate_type }
    }

    proof name_means_its_definition(written, name)
    if type is :named(other) {
      synonyms[name] = other
    } else {
      named[name] = places.add(Origin.definition(name))
      waiting.push_back(type)
    }
  }

  for name, _ in synonyms {
    invariant are_numbered(written, waiting.items(), named)
    invariant every definition in written {
      named.has(definition.name) or _rest.has(definition.name)
    }

    follow_synonyms(name, synonyms, edit named, proof_only(written), proof_only(waiting.items()))
  }

  types: ProofOnly<List<Type>> = proof_only(waiting.items())
  prove every definition in written {
    stands_for(written, types, named[definition.name], definition.type)
  } by {
    name_means_its_definition(written, definition.name)
  }

  Numbering { named, places, waiting, definitions: proof_only(written), types }
}

spec fn are_synonyms(definitions: [Definition], synonyms: Map<Text, Text>) -> Bool {
  every name, other in synonyms {
    definition_of(definitions, name) is some(:named(next)) and next == other
  }
}

// Numbers every name along the chain from `start`, so that no chain is followed twice.
fn follow_synonyms(
  start: Text,
  synonyms: Map<Text, Text>,
  edit named: Map<Text, TypeId>,
  definitions: ProofOnly<List<Definition>>,
  types: ProofOnly<List<Type>>,
) {
  proved require are_synonyms(definitions, synonyms) and are_numbered(definitions, types, named)
  proved require synonyms.size == synonym_count(definitions)
  proved require every definition in definitions {
    named.has(definition.name) or synonyms.has(definition.name)
  }

  claim are_numbered(definitions, types, named)
  claim every name, _ in old named { named.has(name) }
  claim if succeeds { named.has(start) } else { shape_named(definitions, start) is none }

  var chain = List<Text>(), name = copy start
  for _hops in 0..synonyms.size + 1 {
    invariant name == start or chain.has(start)
    invariant identical(
      shape_named(definitions, start),
      followed(definitions, name, synonyms.size - _hops),
    )
    invariant every synonym in chain {
      identical(shape_named(definitions, synonym), shape_named(definitions, name))
    }

    proof name_means_its_definition(definitions, name)
    if named.get(name) is some(id) {
      for synonym in take chain { named[synonym] = id }
      return
    }

    next = synonyms.get(name) else fail MalformedSchema {
      place: place_of_definition(chain.last() else start),
      fault: :unknown_type(name),
    }

    chain.push(replace(edit name, next))
  }

  fail MalformedSchema { place: place_of_definition(start), fault: :circular_name }
}

spec fn Numbering.work_left(self) -> Int { @waiting.items().sum(type => type.weight()) }

spec fn Numbering.has_sound_types(self) -> Bool { are_sound(@definitions, @types) }

// Nothing is wrong with the types so far, or with this one.
spec fn Numbering.can_take(self, type: Type) -> Bool {
  @has_sound_types() and is_sound(@definitions, type)
}

// Finding more types numbers each of them, and leaves it waiting.
spec fn Numbering.grew_from(self, before: Numbering) -> Bool {
  @places.size() - before.places.size() == @waiting.size - before.waiting.size >= 0
    and identical(@definitions, before.definitions)
    and starts_with(@types, before.types)
}

fn Numbering.id_of(edit self, take type: Type, take origin: Origin) -> TypeId {
  proved require (origin.parent else -1) < @places.size()
  claim if succeeds { result < @places.size() and @grew_from(old self) }
  claim if succeeds { stands_for(@definitions, @types, result, type) }
  claim if (old self).can_take(type) { succeeds and @has_sound_types() }
  claim @work_left() <= (old self).work_left() + (old type).weight()

  if type is :named(name) {
    return @named.get(name)
      else fail MalformedSchema { place: @places.of(origin), fault: :unknown_type(name) }
  }

  @types = proof_only(@types + [type])
  @waiting.push_back(type)
  @places.add(origin)
}

fn Numbering.node_of(edit self, take type: Type, id: TypeId) -> Node {
  proved require id < @places.size() and type is not :named(_)
  claim if succeeds {
    refers_below(result, @places.size()) and aliases_are_not_names(result)
  }

  claim if succeeds { @grew_from(old self) }
  claim if succeeds { is_node_of(@definitions, @types, result, type) }
  claim if (old self).can_take(type) { succeeds and @has_sound_types() }
  claim if succeeds { @work_left() < (old self).work_left() + (old type).weight() }

  match take type {
    :primitive(primitive) => :primitive(primitive)
    :list(item) | :wrapper_list(item) => :list(@id_of(item, Origin.item(id)))
    :record(fields) => :record(@fields_of(fields, id))
    :variant(cases) => :variant(@cases_of(cases, id))
    :named(_) => panic("a name is looked up, and never waits")
  }
}

fn Numbering.fields_of(edit self, take fields: List<Field>, id: TypeId) -> Map<Text, FieldNode> {
  proved require id < @places.size()
  claim if succeeds { are_field_nodes(@definitions, @types, result, fields) }
  claim if succeeds { are_apart(field_members(fields)) }
  claim if (old self).can_take(:record(fields)) { succeeds and @has_sound_types() }
  claim if succeeds { @grew_from(old self) }
  claim if succeeds {
    every _, field in result {
      field.type < @places.size() and every alias in field.aliases { not result.has(alias) }
    }
  }

  claim if succeeds {
    @work_left() <= (old self).work_left() + (old fields).sum(field => field.type.weight())
  }

  spec members = field_members(fields)
  var names = MemberNames { id, members: proof_only(members) }, nodes = Map<Text, FieldNode>()
  for at, field in fields { names.add(field.name, @places, proof_only(at)) }

  for at, field in take fields {
    invariant @work_left()
      <= (old self).work_left() + (old fields)[..at].sum(done => done.type.weight())
    invariant every name, node in nodes {
      node.type < @places.size()
        and names.own.has(name)
        and every alias in node.aliases { not names.own.has(alias) }
    }

    // Every name is known before any alias is added, so an alias can't take a later field's name.
    invariant names.has_names(members.size) and names.has_aliases(at)
    invariant if (old self).can_take(:record(old fields)) { @has_sound_types() }
    invariant are_field_nodes(@definitions, @types, nodes, (old fields)[..at])

    Field { name, type, default, aliases, .. } = take field
    prove not nodes.has(name)
    nodes[name] = FieldNode {
      type: @id_of(type, Origin.field(id, name)),
      aliases: names.add_aliases(name, aliases, @places, proof_only(at)),
      default,
    }
  }

  nodes
}

fn Numbering.cases_of(edit self, take cases: List<Case>, id: TypeId) -> Cases {
  proved require id < @places.size()
  claim if succeeds { are_payloads(@definitions, @types, result.payloads, cases) }
  claim if succeeds { are_case_aliases(result, cases) }
  claim if succeeds { are_apart(case_members(cases)) }
  claim if (old self).can_take(:variant(cases)) { succeeds and @has_sound_types() }
  claim if succeeds { @grew_from(old self) }
  claim if succeeds {
    every _, payload in result.payloads { payload < @places.size() }
  }

  claim if succeeds {
    @work_left() <= (old self).work_left() + (old cases).sum(case => case.payload.weight())
  }

  spec members = case_members(cases)
  var names = MemberNames { id, members: proof_only(members) }, payloads = Map<Text, TypeId>()
  for at, case in cases {
    invariant identical(names.members, members) and names.has_names(at) and names.aliases.is_empty()

    names.add(case.name, @places, proof_only(at))
  }

  for at, case in take cases {
    invariant @work_left()
      <= (old self).work_left() + (old cases)[..at].sum(done => done.payload.weight())
    invariant names.has_names(members.size) and names.has_aliases(at)
    invariant are_payloads(@definitions, @types, payloads, (old cases)[..at])

    Case { name, payload, aliases, .. } = take case
    prove every earlier in 0..at { payloads.key_at(earlier) == members[earlier].name }
    _ = names.add_aliases(name, aliases, @places, proof_only(at))
    payloads[name] = @id_of(payload, Origin.case(id, name))
  }

  proof added_members_are_apart(names)
  Cases { payloads, aliases: take names.aliases }
}
