// Proves that the first trouble that the search meets is one nearest the root. Nothing here runs.

import ../building/graph { is_valid }
import ../checking/example { Arrival, Example, depth_of, descends, is_example, leads_to_trouble }
import ../checking/reason { Reason }
import ../checking/step { Step }
import ../comparison { Comparison, Pair }
import ../plan { refers_to }
import ../spec/finite_values { has_finite_values, valid_value_shows_finite }
import ../spec/step_rules { is_step, is_trouble }
import ../values/value { Part, Value }

// No example has a shorter path than this one.
pub spec fn is_nearest(comparison: Comparison, example: Example) -> Bool {
  is_clear_above(comparison, example.path.size)
}

pub spec fn is_clear_above(comparison: Comparison, depth: Int) -> Bool {
  opaque
  every other: Example {
    if is_example(comparison, other) { other.path.size >= depth }
  }
}

// The trail is in order of depth, and goes at most one level past the pair at `next`.
pub spec fn is_breadth_first(trail: Map<Pair, Arrival?>, next: Size) -> Bool {
  (every later in 0..trail.size {
    every at in 0..later {
      depth_of(trail.value_at(at)) <= depth_of(trail.value_at(later))
    }
  })
    and every at in next..trail.size {
      depth_of(trail.value_at(at)) <= depth_of(trail.value_at(next)) + 1
    }
}

// The search has come to the pair by a path of at most `depth` parts.
pub spec fn is_within(trail: Map<Pair, Arrival?>, pair: Pair, depth: Int) -> Bool {
  trail.has(pair) and depth_of(trail[pair]) <= depth
}

// No step offers a shorter way to a pair than the one on the trail.
pub spec fn has_no_shortcuts(trail: Map<Pair, Arrival?>, steps: Map<Pair, Step>) -> Bool {
  every pair, step in steps {
    trail.has(pair) and every child: Pair {
      if refers_to(step, child) { is_within(trail, child, depth_of(trail[pair]) + 1) }
    }
  }
}

// The pair inside each wrapper is on the trail, and no farther from the root. `open` is let off.
pub spec fn has_inner_pairs(
  comparison: Comparison,
  trail: Map<Pair, Arrival?>,
  open: Pair?,
) -> Bool {
  every pair, arrival in trail {
    if open != pair
        and comparison.inner_pair(pair) is some(inner)
        and has_finite_values(comparison.older, pair.older) {
      is_within(trail, inner, depth_of(arrival))
    }
  }
}

// Every pair that's less than `depth` from the root has a step.
spec fn is_searched(
  comparison: Comparison,
  trail: Map<Pair, Arrival?>,
  steps: Map<Pair, Step>,
  depth: Int,
) -> Bool {
  has_no_shortcuts(trail, steps)
    and has_inner_pairs(comparison, trail, none)
    and every pair, arrival in trail {
      depth_of(arrival) >= depth
        or (steps.get(pair) is some(step) and is_step(comparison, pair, step))
    }
}

pub proof fn nothing_breaks_sooner(
  comparison: Comparison,
  trail: Map<Pair, Arrival?>,
  steps: Map<Pair, Step>,
  next: Size,
) {
  require next < trail.size, is_within(trail, comparison.root(), 0)
  require is_breadth_first(trail, next), has_no_shortcuts(trail, steps)
  require has_inner_pairs(comparison, trail, none)
  require every at in 0..next { steps.has(trail.key_at(at)) }
  require every pair, step in steps { is_step(comparison, pair, step) }
  claim is_clear_above(comparison, depth_of(trail.value_at(next)))

  depth = depth_of(trail.value_at(next))
  prove every other: Example {
    if is_example(comparison, other) { other.path.size >= depth }
  } by {
    root = comparison.root()
    short_path_is_clear(
      comparison, trail, steps, depth, root, other.value, other.path, other.reason,
    )
  }
}

// A path that ends above `depth` only passes through pairs that have steps.
proof fn short_path_is_clear(
  comparison: Comparison,
  trail: Map<Pair, Arrival?>,
  steps: Map<Pair, Step>,
  depth: Int,
  pair: Pair,
  value: Value,
  path: [Part],
  reason: Reason,
) {
  require is_searched(comparison, trail, steps, depth),
    is_within(trail, pair, depth - path.size - 1)
  require is_valid(comparison.older.nodes, pair.older, value)
  decreases (path.size, comparison.rank(pair))
  claim not leads_to_trouble(comparison, pair, value, path, reason)

  step_rules_out_trouble(comparison, pair, steps[pair], value, reason)
  if comparison.inner_pair(pair) is some(inner) {
    valid_value_shows_finite(comparison.older, pair.older, value)
    short_path_is_clear(comparison, trail, steps, depth, inner, value, path, reason)
  }

  if path.first() is some(part) and value.child(part) is some(inner) {
    prove every child: Pair {
      if descends(comparison, pair, part, child) {
        not leads_to_trouble(comparison, child, inner, path[1..], reason)
      }
    } by {
      step_covers_child(comparison, pair, steps[pair], value, part, child, inner)
      short_path_is_clear(comparison, trail, steps, depth, child, inner, path[1..], reason)
    }
  }
}

proof fn step_rules_out_trouble(
  comparison: Comparison,
  pair: Pair,
  step: Step,
  value: Value,
  reason: Reason,
) {
  require is_step(comparison, pair, step), is_valid(comparison.older.nodes, pair.older, value)
  claim not is_trouble(comparison, pair, value, reason)

  valid_value_shows_finite(comparison.older, pair.older, value)
}

proof fn step_covers_child(
  comparison: Comparison,
  pair: Pair,
  step: Step,
  value: Value,
  part: Part,
  child: Pair,
  inner: Value,
) {
  require is_step(comparison, pair, step), is_valid(comparison.older.nodes, pair.older, value)
  require descends(comparison, pair, part, child), identical(value.child(part), some(inner))
  claim refers_to(step, child) and is_valid(comparison.older.nodes, child.older, inner)

  valid_value_shows_finite(comparison.older, pair.older, value)
  valid_value_shows_finite(comparison.older, child.older, inner)
}
