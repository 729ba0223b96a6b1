// Refuses marks that lead round in a circle, since they would wrap a value forever.

import ./description { MalformedSchema }
import ./graph { Node, TypeId, is_closed }
import ./marks { Mark, marked_type }
import ./resolve { Origin, parents_come_first, place_of }

// The type behind this one's mark, if it has one.
pub spec fn inner_of(nodes: [Node], marks: Map<TypeId, Mark>, id: TypeId) -> TypeId? {
  marked_type(try nodes.get(id), try marks.get(id))
}

// Following marks from this type comes to one without a mark, in at most `count` steps.
pub spec fn ends_within(nodes: [Node], marks: Map<TypeId, Mark>, id: TypeId, count: Int) -> Bool {
  decreases count

  inner = inner_of(nodes, marks, id) else return true
  count > 0 and ends_within(nodes, marks, inner, count - 1)
}

pub spec fn never_ends(nodes: [Node], marks: Map<TypeId, Mark>, id: TypeId) -> Bool {
  every count: Size { not ends_within(nodes, marks, id, count) }
}

// A wrapper's rank is above that of the type behind its mark, which shows that wrapping ends.
pub spec fn are_ranks(nodes: [Node], marks: Map<TypeId, Mark>, ranks: Map<TypeId, Size>) -> Bool {
  every id: TypeId {
    if inner_of(nodes, marks, id) is some(inner) { rank_of(ranks, inner) < rank_of(ranks, id) }
  }
}

pub spec fn rank_of(ranks: Map<TypeId, Size>, id: TypeId) -> Int {
  claim result >= 0

  if ranks.get(id) is some(position) { position + 1 } else { 0 }
}

// Lists the wrappers, each after the one behind its mark. No mark is followed twice.
pub fn rank_wrappers(
  nodes: [Node],
  marks: Map<TypeId, Mark>,
  origins: [Origin],
) -> Map<TypeId, Size> fails MalformedSchema {
  proved require is_closed(nodes) and nodes.size == origins.size
  proved require parents_come_first(origins)
  claim if succeeds { are_ranks(nodes, marks, result) }
  claim if fails {
    any id in 0..nodes.size { never_ends(nodes, marks, id) }
  }

  var ranks = Map<TypeId, Size>()
  for start in 0..nodes.size {
    if not marks.has(start) { continue }
    chain = unranked_chain(nodes, marks, origins, ranks, start)
    for id in reverse chain { ranks[id] = ranks.size }
  }

  ranks
}

// The wrappers that marks lead through from `start`, up to one that's already ranked.
fn unranked_chain(
  nodes: [Node],
  marks: Map<TypeId, Mark>,
  origins: [Origin],
  ranks: Map<TypeId, Size>,
  start: TypeId,
) -> List<TypeId> {
  proved require is_closed(nodes) and nodes.size == origins.size
  proved require parents_come_first(origins) and start < nodes.size

  var chain = List<TypeId>(), seen = Set<TypeId>(), id = start
  while not ranks.has(id)
      and marks.get(id) is some(mark)
      and marked_type(nodes[id], mark) is some(inner) {
    if seen.has(id) {
      fail MalformedSchema { place: place_of(origins, origins[id]), fault: :circular_marks }
    }

    seen.add(id)
    chain.push(id)
    id = inner
  }

  chain
}
