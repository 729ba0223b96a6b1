// Turns a description into a graph, by giving each type a number and resolving each name.

import ./description { Case, Definition, Field, MalformedSchema, Type }
import ./graph { Cases, FieldNode, Node, TypeId, aliases_are_not_names, is_closed, refers_below }

// Where a type was written: at the top of a description, or inside an earlier type.
pub data Origin { parent: TypeId?, label: Text }

pub data Resolved { root: TypeId, nodes: List<Node>, origins: List<Origin> }

// Types are numbered as they're found, and become nodes in that order.
type Numbering { named: Map<Text, TypeId>, origins: List<Origin>, waiting: Deque<Type> }
  claim every _, id in @named { id < @origins.size }

pub fn resolve(take root: Type, take definitions: List<Definition>) -> Resolved {
  claim if succeeds { result.root < result.nodes.size == result.origins.size }
  claim if succeeds { is_closed(result.nodes) }
  claim if succeeds {
    every node in result.nodes { aliases_are_not_names(node) }
  }

  claim terminates

  var numbering = number_definitions(definitions), nodes = List<Node>()
  root_id = numbering.id_of(root, Origin { parent: none, label: "$" })
  while numbering.waiting.pop_front() is some(type) {
    invariant root_id < numbering.origins.size == nodes.size + numbering.waiting.size
    invariant every node in nodes {
      refers_below(node, numbering.origins.size) and aliases_are_not_names(node)
    }

    decreases numbering.work_left()

    nodes.push(numbering.node_of(type, nodes.size))
  }

  Resolved { root: root_id, nodes, origins: take numbering.origins }
}

// A definition that's only another name, as in `Id = Count`, shares that type's number.
fn number_definitions(take definitions: List<Definition>) -> Numbering {
  claim if succeeds { result.origins.size == result.waiting.size }

  var named = Map<Text, TypeId>(), synonyms = Map<Text, Text>()
  var origins = List<Origin>(), waiting = Deque<Type>()
  for definition in take definitions {
    Definition { name, type } = take definition
    if named.has(name) or synonyms.has(name) {
      fail MalformedSchema { place: name, fault: :duplicate_type }
    }

    if type is :named(other) {
      synonyms[name] = other
    } else {
      named[name] = origins.size
      origins.push(Origin { parent: none, label: name })
      waiting.push_back(type)
    }
  }

  for name, _ in synonyms { follow_synonyms(name, synonyms, edit named) }
  Numbering { named, origins, waiting }
}

// Numbers every name along the chain from `start`, so that no chain is followed twice.
fn follow_synonyms(start: Str, synonyms: Map<Text, Text>, edit named: Map<Text, TypeId>) {
  var chain = List<Text>(), name: Text = start
  for _ in 0..=synonyms.size {
    if named.get(name) is some(id) {
      for synonym in take chain { named[synonym] = id }
      return
    }

    next = synonyms.get(name)
      else fail MalformedSchema { place: chain.last() else start, fault: :unknown_type(name) }

    chain.push(replace(edit name, next))
  }

  fail MalformedSchema { place: start, fault: :circular_name }
}

spec fn Numbering.work_left(self) -> Int { @waiting.items().sum(type => type.weight()) }

// Finding more types numbers each of them, and leaves it waiting.
spec fn Numbering.grew_from(self, before: Numbering) -> Bool {
  @origins.size - before.origins.size == @waiting.size - before.waiting.size >= 0
}

fn Numbering.id_of(edit self, take type: Type, take origin: Origin) -> TypeId {
  claim if succeeds { result < @origins.size and @grew_from(old self) }
  claim @work_left() <= (old self).work_left() + (old type).weight()

  if type is :named(name) {
    return @named.get(name)
      else fail MalformedSchema { place: place_of(@origins, origin), fault: :unknown_type(name) }
  }

  @origins.push(origin)
  @waiting.push_back(type)
  @origins.size - 1
}

fn Numbering.node_of(edit self, take type: Type, id: TypeId) -> Node {
  claim if succeeds {
    refers_below(result, @origins.size) and aliases_are_not_names(result)
  }

  claim if succeeds { @grew_from(old self) }
  claim if succeeds { @work_left() < (old self).work_left() + (old type).weight() }

  match take type {
    :primitive(primitive) => :primitive(primitive)
    :list(item) => :list(@id_of(item, Origin { parent: id, label: "[]" }))
    :record(fields) => :record(@fields_of(fields, id))
    :variant(cases) => :variant(@cases_of(cases, id))
    :named(_) => panic("a name is looked up, and never waits")
  }
}

fn Numbering.fields_of(edit self, take fields: List<Field>, id: TypeId) -> Map<Text, FieldNode> {
  claim if succeeds { @grew_from(old self) }
  claim if succeeds {
    every _, field in result {
      field.type < @origins.size and every alias in field.aliases { not result.has(alias) }
    }
  }

  claim if succeeds {
    @work_left() <= (old self).work_left() + (old fields).sum(field => field.type.weight())
  }

  var names = Names { of_type: id }, nodes = Map<Text, FieldNode>()
  for field in fields { names.add(field.name, @origins) }
  for at, field in take fields {
    invariant @work_left()
      <= (old self).work_left() + (old fields)[..at].sum(done => done.type.weight())
    invariant every name, node in nodes {
      node.type < @origins.size
        and names.own.has(name)
        and every alias in node.aliases { not names.own.has(alias) }
    }

    invariant every each_field in old fields { names.own.has(each_field.name) }

    Field { name, type, default, aliases } = take field
    nodes[name] = FieldNode {
      type: @id_of(type, Origin { parent: id, label: ".{name}" }),
      aliases: names.add_aliases(name, aliases, @origins),
      default,
    }
  }

  nodes
}

fn Numbering.cases_of(edit self, take cases: List<Case>, id: TypeId) -> Cases {
  claim if succeeds { @grew_from(old self) }
  claim if succeeds {
    every _, payload in result.payloads { payload < @origins.size }
  }

  claim if succeeds {
    @work_left() <= (old self).work_left() + (old cases).sum(case => case.payload.weight())
  }

  var names = Names { of_type: id }, payloads = Map<Text, TypeId>()
  for case in cases { names.add(case.name, @origins) }
  for at, case in take cases {
    invariant @work_left()
      <= (old self).work_left() + (old cases)[..at].sum(done => done.payload.weight())

    Case { name, payload, aliases } = take case
    _ = names.add_aliases(name, aliases, @origins)
    payloads[name] = @id_of(payload, Origin { parent: id, label: ":{name}" })
  }

  Cases { payloads, aliases: take names.aliases }
}

// The names that the members of one record or variant answer to. No two members may share one, or
// a schema couldn't tell where even its own values belong.
type Names { of_type: TypeId, own: Set<Text> = Set(), aliases: Map<Text, Text> = Map() }

fn Names.add(edit self, name: Str, origins: [Origin]) {
  if @own.has(name) {
    fail MalformedSchema {
      place: place_of(origins, origins[@of_type]),
      fault: :duplicate_name(name),
    }
  }

  @own.add(name)
}

// Returns the aliases without those that say nothing new: repeats, and the member's own name.
fn Names.add_aliases(edit self, name: Str, aliases: [Text], origins: [Origin]) -> List<Text> {
  claim identical(@own, old @own)
  claim if succeeds {
    every alias in result { not @own.has(alias) }
  }

  var added = List<Text>()
  for alias in aliases {
    if alias == name or @aliases.get(alias) == name { continue }
    if @own.has(alias) or @aliases.has(alias) {
      place = place_of(origins, origins[@of_type])
      fail MalformedSchema { place, fault: :ambiguous_alias(alias) }
    }

    @aliases[alias] = name
    added.push(alias)
  }

  added
}

// Says where a type was written, as in `Player.bag[]:potion`.
pub fn place_of(origins: [Origin], origin: Origin) -> Text {
  var labels: List<Text> = [origin.label], parent = origin.parent
  while parent is some(id) {
    decreases parent else -1

    labels.push(origins[id].label)
    parent = origins[id].parent
    if parent is some(above) and above >= id { panic("a type is numbered after its parent") }
  }

  labels.reversed().join("")
}
