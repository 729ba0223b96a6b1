// A value that would break, and how to grow one from the place where the trouble was found.

import ../building/graph { is_valid }
import ../comparison { Comparison, Pair, sources_of, target_of }
import ../spec/finite_values { has_finite_values }
import ../spec/step_rules { is_trouble }
import ../values/value { Part, Value, path_text }
import ./reason { Reason, Trouble }

// `value` is a whole value of the old schema, and `path`, in the old schema's names, leads to the
// part of it that `reason` is about.
pub data Example { value: Value, path: List<Part>, reason: Reason }

// The value is abbreviated, since written out it can be exponentially larger than its schema.
Example is Shown {
  fn text(self) -> Text {
    "{@value.abbreviated(500)} breaks at {path_text(@path)}: {@reason}"
  }
}

// The example is valid under the old schema, the new one can't read it, and its path says where.
pub spec fn is_example(comparison: Comparison, example: Example) -> Bool {
  comparison.older.holds(example.value)
    and (every output: Value {
      not comparison.reads_as(comparison.root(), example.value, output)
    })
    and leads_to_trouble(comparison, comparison.root(), example.value, example.path, example.reason)
}

pub spec fn leads_to_trouble(
  comparison: Comparison,
  pair: Pair,
  value: Value,
  path: [Part],
  reason: Reason,
) -> Bool {
  decreases (path.size, comparison.rank(pair))

  // A wrap adds no part to the path.
  if comparison.inner_pair(pair) is some(inner)
      and leads_to_trouble(comparison, inner, value, path, reason) {
    return true
  }

  part = path.first() else return is_trouble(comparison, pair, value, reason)
  value.child(part) is some(inner) and any child: Pair {
    descends(comparison, pair, part, child)
      and leads_to_trouble(comparison, child, inner, path[1..], reason)
  }
}

// When a value is read by `pair`, this part of it is read by `child`.
pub spec fn descends(comparison: Comparison, pair: Pair, part: Part, child: Pair) -> Bool {
  if not comparison.has(pair) or comparison.inner_pair(pair) is not none { return false }
  match (comparison.older.nodes[pair.older], comparison.newer.nodes[pair.newer], part) {
    (:list(older), :list(newer), :item(_)) => child == Pair { older, newer }
    (:record(old_fields), :record(new_fields), :field(source)) => old_fields.get(source)
        is some(old_field)
      and old_field.type == child.older
      and any name, field in new_fields {
        sources_of(name, field, old_fields) == [source] and field.type == child.newer
      }
    (:variant(old_cases), :variant(new_cases), :case(name)) => old_cases.payloads.get(name)
        == child.older
      and target_of(name, new_cases) is some(new_name)
      and new_cases.payloads.get(new_name) == child.newer
    else => false
  }
}

// How the search first came to a pair: through this part of the pair at position `parent`, or with
// no part if that pair wraps this one.
pub data Arrival { parent: Size, part: Part?, depth: ProofOnly<Int> }

// The length of the path by which the search came to a pair.
pub spec fn depth_of(arrival: Arrival?) -> Int {
  if arrival is some(last) { last.depth } else { 0 }
}

// The pairs that a search has come to, in order. Only the root has no Arrival.
pub spec fn is_trail(comparison: Comparison, trail: Map<Pair, Arrival?>) -> Bool {
  every at in 0..trail.size {
    arrives(comparison, trail, at, trail.key_at(at), trail.value_at(at))
  }
}

pub spec fn arrives(
  comparison: Comparison,
  trail: Map<Pair, Arrival?>,
  at: Int,
  pair: Pair,
  arrival: Arrival?,
) -> Bool {
  last = arrival else return pair == comparison.root()
  last.parent < at
    and last.parent < trail.size
    and 0 <= last.depth <= at
    and if last.part is some(part) {
      last.depth == depth_of(trail.value_at(last.parent)) + 1
        and can_hold(comparison, trail.key_at(last.parent), part, pair)
    } else {
      last.depth == depth_of(trail.value_at(last.parent))
        and comparison.inner_pair(trail.key_at(last.parent)) == pair
    }
}

// Code reads the trail through this, since the prover only shows that `key_at` is in range when it
// has a function to itself.
pub fn pair_at(trail: Map<Pair, Arrival?>, at: Size) -> Pair {
  proved require at < trail.size
  claim result == trail.key_at(at)
  claim never panics

  trail.key_at(at)
}

// The pair's old type has a value with this part, whatever the child is.
pub spec fn can_hold(comparison: Comparison, pair: Pair, part: Part, child: Pair) -> Bool {
  descends(comparison, pair, part, child)
    and has_finite_values(comparison.older, pair.older)
    and if part is :item(index) { index == 0 }
}

// The value shows that the pair's types don't agree.
spec fn breaks(
  comparison: Comparison,
  pair: Pair,
  value: Value,
  path: [Part],
  reason: Reason,
) -> Bool {
  is_valid(comparison.older.nodes, pair.older, value)
    and (every output: Value { not comparison.reads_as(pair, value, output) })
    and leads_to_trouble(comparison, pair, value, path, reason)
}

// Puts the troublesome value in one parent after another, from the pair at `start` to the root.
pub fn example_of(
  comparison: Comparison,
  trail: Map<Pair, Arrival?>,
  start: Size,
  trouble: Trouble,
) -> Example {
  proved require is_trail(comparison, trail) and start < trail.size
  proved require is_valid(comparison.older.nodes, trail.key_at(start).older, trouble.value)
  proved require is_trouble(comparison, trail.key_at(start), trouble.value, trouble.reason)
  claim is_example(comparison, result)
  claim result.path.size == depth_of(trail.value_at(start))

  // The troublesome value is already an example for its own pair.
  proof trouble_is_unreadable(comparison, trail.key_at(start), trouble.value, trouble.reason)
  var value = copy trouble.value, upward = List<Part>(), at = start
  while trail.value_at(at) is some(arrival) {
    // The value so far is an example for the pair that the walk has got up to.
    invariant breaks(comparison, trail.key_at(at), value, upward.reversed(), trouble.reason)
    invariant upward.size + depth_of(trail.value_at(at)) == depth_of(trail.value_at(start))
    decreases at

    parent = pair_at(trail, arrival.parent)
    if arrival.part is some(part) {
      outer = enclosing(comparison, parent, part, value, proof_only(trail.key_at(at)))
      proof parent_breaks(
        comparison,
        parent,
        part,
        trail.key_at(at),
        outer,
        value,
        upward.reversed(),
        trouble.reason,
      )

      value = outer
      upward.push(part)
    }

    at = arrival.parent
  }

  Example { value, path: upward.reversed(), reason: trouble.reason }
}

// Returns a small value of the pair's old type, with `inner` as one of its parts.
fn enclosing(
  comparison: Comparison,
  pair: Pair,
  part: Part,
  inner: Value,
  child: ProofOnly<Pair>,
) -> Value {
  proved require can_hold(comparison, pair, part, child)
  proved require is_valid(comparison.older.nodes, child.older, inner)
  claim is_valid(comparison.older.nodes, pair.older, result)
  claim identical(result.child(part), some(inner))

  match part {
    :item(_) => Value.list_of([inner])
    :case(name) => Value.case_of(name, inner)
    :field(name) => {
      sample =
        comparison.older.sample_of(pair.older) else panic("only a type with values is entered")
      :record(others) = sample else panic("a field's parent is a record")
      var entries = copy others.value
      entries[name] = inner
      :record(Frozen.of(entries))
    }
  }
}

proof fn trouble_is_unreadable(comparison: Comparison, pair: Pair, value: Value, reason: Reason) {
  require is_trouble(comparison, pair, value, reason)
  claim every output: Value { not comparison.reads_as(pair, value, output) }
}

proof fn parent_breaks(
  comparison: Comparison,
  pair: Pair,
  part: Part,
  child: Pair,
  outer: Value,
  inner: Value,
  path: [Part],
  reason: Reason,
) {
  require descends(comparison, pair, part, child), breaks(comparison, child, inner, path, reason)
  require is_valid(comparison.older.nodes, pair.older, outer)
  require identical(outer.child(part), some(inner))
  claim breaks(comparison, pair, outer, [part] + path, reason)
}
