// Finds out which types have a finite value at all, and a smallest one for each that does.

import ../values/primitive { Primitive }
import ../values/value { Value }
import ./graph { Cases, FieldNode, Node, TypeId, is_closed, is_valid }

// `size` is the number of values in the tree. It only serves to prefer small samples, so it
// saturates.
pub data Sample { value: Value, size: Int }

// Each sample is valid, and each type without one needs a value of another type without one.
pub spec fn are_samples(nodes: [Node], samples: [Sample?]) -> Bool {
  all_valid(nodes, samples)
    and every id, node in nodes { samples[id] is not none or is_blocked(node, samples) }
}

spec fn all_valid(nodes: [Node], samples: [Sample?]) -> Bool {
  samples.size == nodes.size and every id, sample in samples {
    if sample is some(found) { is_valid(nodes, id, found.value) }
  }
}

spec fn lacks(samples: [Sample?], id: Int) -> Bool {
  0 <= id < samples.size and samples[id] is none
}

spec fn is_blocked(node: Node, samples: [Sample?]) -> Bool {
  match node {
    :primitive(_) | :list(_) => false
    :record(fields) => any _, field in fields { lacks(samples, field.type) }
    :variant(cases) => every _, payload in cases.payloads { lacks(samples, payload) }
  }
}

// A type without a sample really has no finite value.
pub proof fn valid_value_has_sample(nodes: [Node], samples: [Sample?], id: Int, value: Value) {
  require are_samples(nodes, samples), is_valid(nodes, id, value)
  claim samples[id] is not none

  if nodes[id] is :record(fields) and value is :record(entries) {
    prove every name, entry in entries { samples[fields[name].type] is not none } by {
      valid_value_has_sample(nodes, samples, fields[name].type, entry)
    }
  }

  if nodes[id] is :variant(cases) and value is :case(name, payload) {
    valid_value_has_sample(nodes, samples, cases.payloads[name], payload)
  }
}

// A type that's due to be tried, once everything smaller than `size` has been.
data Attempt { id: TypeId, size: Int }

fn is_sooner(a: Attempt, b: Attempt) -> Bool { a.size < b.size }

spec fn is_due(queue: Heap<Attempt>, id: Int) -> Bool {
  any attempt in queue.items() { attempt.id == id }
}

// A type is tried once, and then again whenever a type that it needs gets a sample. Variants wait
// their turn by size, so that each gets its smallest case.
pub fn find_samples(nodes: [Node]) -> List<Sample?> {
  proved require is_closed(nodes)
  claim are_samples(nodes, result)
  claim terminates

  users = users_of(nodes)
  var samples = List<Sample?>.filled(nodes.size, none), queue = Heap<Attempt>()
  var ready_fields = List<Size>.filled(nodes.size, 0)
  for id, node in nodes {
    invariant every at in 0..id { is_due(queue, at) }

    schedule(edit queue, [id], if node is :variant(_) { Int.max_value() } else { 0 })
  }

  while queue.pop(is_sooner) is some(Attempt { id, .. }) {
    invariant every attempt in queue.items() { attempt.id < nodes.size }

    // The samples so far are valid, and a type without one is either due or still blocked.
    invariant all_valid(nodes, samples) and ready_fields.size == nodes.size
    invariant every at, node in nodes { are_ready(node, ready_fields[at], samples) }
    invariant every at, node in nodes {
      samples[at] is not none or is_due(queue, at) or is_blocked(node, samples)
    }

    decreases (samples.count(sample => sample is none), queue.size)

    if samples[id] is not none { continue }
    sample = try_sample(nodes, id, samples, edit ready_fields[id]) else continue
    schedule(edit queue, users[id], sample.size)
    samples[id] = sample
  }

  samples
}

fn schedule(edit queue: Heap<Attempt>, ids: [TypeId], size: Int) {
  claim every id: TypeId { is_due(queue, id) == (is_due(old queue, id) or ids.has(id)) }

  for id in ids { queue.push(Attempt { id, size }, is_sooner) }
}

// A list needs no other type, since it can be empty.
fn needs_of(node: Node) -> List<TypeId> {
  claim every id: TypeId { result.has(id) == needs(node, id) }

  match node {
    :primitive(_) | :list(_) => []
    :record(fields) => fields.map((_, field) => field.type)
    :variant(cases) => cases.payloads.values()
  }
}

spec fn needs(node: Node, id: Int) -> Bool {
  match node {
    :primitive(_) | :list(_) => false
    :record(fields) => any _, field in fields { field.type == id }
    :variant(cases) => any _, payload in cases.payloads { payload == id }
  }
}

// For each type, the types that need it.
fn users_of(nodes: [Node]) -> List<List<TypeId>> {
  proved require is_closed(nodes)
  claim result.size == nodes.size
  claim every id, users in result {
    (every user in users { user < nodes.size }) and every user, node in nodes {
      if needs(node, id) { users.has(user) }
    }
  }

  var users = List.filled(nodes.size, List<TypeId>())
  for user, node in nodes {
    invariant every id, listed in users {
      (every other in listed { other < nodes.size }) and every other in 0..user {
        if needs(nodes[other], id) { listed.has(other) }
      }
    }

    add_user(edit users, user, needs_of(node))
  }

  users
}

fn add_user(edit users: [List<TypeId>], user: TypeId, needed: [TypeId]) {
  claim every id, listed in users {
    every other: TypeId {
      listed.has(other) == ((old users)[id].has(other) or (other == user and needed.has(id)))
    }
  }

  for id in needed { users[id].push(user) }
}

// A record's first `count` fields have samples.
spec fn are_ready(node: Node, count: Int, samples: [Sample?]) -> Bool {
  :record(fields) = node else return true
  count <= fields.size and every at in 0..count { not lacks(samples, fields.value_at(at).type) }
}

// A record resumes at the field where it last stopped, so that a wide one isn't scanned once for
// each of its fields.
fn try_sample(nodes: [Node], id: TypeId, samples: [Sample?], edit ready_fields: Size) -> Sample? {
  proved require is_closed(nodes) and id < nodes.size and all_valid(nodes, samples)
  proved require are_ready(nodes[id], ready_fields, samples)
  claim are_ready(nodes[id], ready_fields, samples)
  claim if result is some(sample) {
    is_valid(nodes, id, sample.value)
  } else {
    is_blocked(nodes[id], samples)
  }

  match nodes[id] {
    :primitive(primitive) => Sample { value: zero_of(primitive), size: 1 }
    :list(_) => Sample { value: Value.list_of([]), size: 1 }
    :variant(cases) => smallest_case(cases, samples)
    :record(fields) => {
      while ready_fields < fields.size {
        if samples[fields.value_at(ready_fields).type] is none { return none }
        ready_fields += 1
      }

      record_sample(fields, samples)
    }
  }
}

table zero_of(primitive: Primitive) -> Value {
  :bool    => :bool(false)
  :int8 or :int16 or :int32 or :int64 or :uint8 or :uint16 or :uint32 or :uint64 => :int(0)
  :float32 => :float32(0.0)
  :float64 => :float64(0.0)
  :text    => :text("")
  :bytes   => :bytes([])
}

fn smallest_case(cases: Cases, samples: [Sample?]) -> Sample? {
  var best: Sample? = none
  for name, payload in cases.payloads {
    sample = samples[payload] else continue
    size = sample.size.saturating_add(1)
    if best is some(earlier) and earlier.size <= size { continue }
    best = Sample { value: Value.case_of(name, sample.value), size }
  }

  best
}

fn record_sample(fields: Map<Text, FieldNode>, samples: [Sample?]) -> Sample {
  var entries = Map<Text, Value>(), size = 1
  for name, field in fields {
    sample = samples[field.type] else panic("every field has a sample by now")
    entries[name] = sample.value
    size = size.saturating_add(sample.size)
  }

  Sample { value: :record(Frozen.of(entries)), size }
}
