// Refuses marks that lead round in a circle, since they would wrap a value forever.

import ./description { MalformedSchema }
import ./graph { Node, TypeId, is_closed }
import ./marks { Mark, marked_type }
import ./places { Places }

// The type behind this one's mark, if it has one.
pub spec fn inner_of(nodes: [Node], marks: Map<TypeId, Mark>, id: TypeId) -> TypeId? {
  marked_type(try nodes.get(id), try marks.get(id))
}

// Following marks from this type comes to one without a mark, in at most `count` steps.
pub spec fn ends_within(nodes: [Node], marks: Map<TypeId, Mark>, id: TypeId, count: Int) -> Bool {
  decreases count

  inner = inner_of(nodes, marks, id) else return true
  count > 0 and ends_within(nodes, marks, inner, count - 1)
}

pub spec fn ends(nodes: [Node], marks: Map<TypeId, Mark>, id: TypeId) -> Bool {
  opaque
  any count: Int { ends_within(nodes, marks, id, count) }
}

pub spec fn has_no_circles(nodes: [Node], marks: Map<TypeId, Mark>) -> Bool {
  every id in 0..nodes.size { ends(nodes, marks, id) }
}

// A wrapper's rank is above that of the type behind its mark, which shows that wrapping ends.
pub spec fn are_ranks(nodes: [Node], marks: Map<TypeId, Mark>, ranks: Map<TypeId, Size>) -> Bool {
  every id: TypeId {
    if inner_of(nodes, marks, id) is some(inner) { rank_of(ranks, inner) < rank_of(ranks, id) }
  }
}

pub spec fn rank_of(ranks: Map<TypeId, Size>, id: TypeId) -> Int {
  claim result >= 0

  if ranks.get(id) is some(position) { position + 1 } else { 0 }
}

// Lists the wrappers, each after the one behind its mark. No mark is followed twice.
pub fn rank_wrappers(nodes: [Node], marks: Map<TypeId, Mark>, places: Places) -> Map<TypeId, Size>
    fails MalformedSchema {
  proved require is_closed(nodes) and nodes.size == places.size()
  claim if succeeds { are_ranks(nodes, marks, result) }
  claim succeeds == has_no_circles(nodes, marks)

  var ranks = Map<TypeId, Size>()
  for start in 0..nodes.size {
    invariant are_in_order(nodes, marks, ranks)
    invariant every done in 0..start { is_settled(nodes, marks, ranks, done) }

    if not marks.has(start) { continue }
    chain = unranked_chain(nodes, marks, places, ranks, start)
    spec before = ranks
    for at, id in reverse chain {
      invariant are_in_order(nodes, marks, ranks)
      invariant every ranked, _ in before { ranks.has(ranked) }
      invariant every other in 0..chain.size { ranks.has(chain[other]) == (other >= at) }

      ranks[id] = ranks.size
    }
  }

  prove every id in 0..nodes.size { ends(nodes, marks, id) } by {
    ranked_type_ends(nodes, marks, ranks, id, rank_of(ranks, id))
  }

  ranks
}

// The wrappers that marks lead through from `start`, up to one that's already ranked.
fn unranked_chain(
  nodes: [Node],
  marks: Map<TypeId, Mark>,
  places: Places,
  ranks: Map<TypeId, Size>,
  start: TypeId,
) -> List<TypeId> {
  proved require is_closed(nodes) and nodes.size == places.size()
  proved require start < nodes.size
  claim if fails { not has_no_circles(nodes, marks) }
  claim if succeeds {
    result.all_distinct(id => id)
      and (every id in result { not ranks.has(id) })
      and (is_settled(nodes, marks, ranks, start) or result.first() == start)
      and every at, id in result {
        inner_of(nodes, marks, id) is some(inner)
          and (result.get(at + 1) == inner or is_settled(nodes, marks, ranks, inner))
      }
  }

  var chain = List<TypeId>(), seen = Set<TypeId>(), id = start
  while not ranks.has(id)
      and marks.get(id) is some(mark)
      and marked_type(nodes[id], mark) is some(inner) {
    invariant id < nodes.size and (chain.first() else id) == start
    invariant chain.all_distinct(passed => passed)
    invariant every other: TypeId { seen.has(other) == chain.has(other) }
    invariant every at, passed in chain {
      passed < nodes.size
        and not ranks.has(passed)
        and inner_of(nodes, marks, passed) == (chain.get(at + 1) else id)
    }

    decreases nodes.size + 1 - chain.size

    proof pigeonhole_in_range(chain, passed => passed, 0, nodes.size)
    if seen.has(id) {
      prove every count: Int { not ends_within(nodes, marks, id, count) } by {
        circle_never_ends(nodes, marks, chain, id, count)
      }

      prove not ends(nodes, marks, id)
      fail MalformedSchema { place: places.of_type(id), fault: :circular_marks }
    }

    seen.add(id)
    chain.push(id)
    id = inner
  }

  chain
}

// The rest of this file is for the proof.

spec fn is_settled(
  nodes: [Node],
  marks: Map<TypeId, Mark>,
  ranks: Map<TypeId, Size>,
  id: TypeId,
) -> Bool {
  ranks.has(id) or inner_of(nodes, marks, id) is none
}

spec fn are_in_order(nodes: [Node], marks: Map<TypeId, Mark>, ranks: Map<TypeId, Size>) -> Bool {
  every id, position in ranks {
    position < ranks.size
      and inner_of(nodes, marks, id) is some(inner)
      and is_settled(nodes, marks, ranks, inner)
      and rank_of(ranks, inner) <= position
  }
}

proof fn ranked_type_ends(
  nodes: [Node],
  marks: Map<TypeId, Mark>,
  ranks: Map<TypeId, Size>,
  id: TypeId,
  count: Int,
) {
  require are_ranks(nodes, marks, ranks), rank_of(ranks, id) <= count
  decreases count
  claim ends_within(nodes, marks, id, count)

  if inner_of(nodes, marks, id) is some(inner) {
    ranked_type_ends(nodes, marks, ranks, inner, count - 1)
  }
}

proof fn circle_never_ends(
  nodes: [Node],
  marks: Map<TypeId, Mark>,
  circle: [TypeId],
  id: TypeId,
  count: Int,
) {
  require circle.has(id)
  require every member in circle {
    inner_of(nodes, marks, member) is some(inner) and circle.has(inner)
  }

  decreases count
  claim not ends_within(nodes, marks, id, count)

  if count > 0 and inner_of(nodes, marks, id) is some(inner) {
    circle_never_ends(nodes, marks, circle, inner, count - 1)
  }
}
