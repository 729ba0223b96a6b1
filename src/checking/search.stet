// Visits every pair of types that reading an old value can come to, nearest first.

import ../comparison { Comparison, Pair }
import ../plan { Plan, is_for, is_plan, refers_to }
import ../proofs/identity { is_mirror, type_is_not_wrapped_in_itself, type_matches_itself }
import ../proofs/nearest {
  has_inner_pairs, has_no_shortcuts, is_breadth_first, is_nearest, is_within, nothing_breaks_sooner,
}
import ../spec/step_rules { is_step }
import ../values/value { Part }
import ./compare { compare }
import ./example {
  Arrival, Example, arrives, can_hold, depth_of, example_of, is_example, is_trail, pair_at,
}
import ./matching { Wrapping, find_wrapping }
import ./step { Step, changes_nothing }

pub type Verdict = compatible(Plan) | breaking(Example)

// Each pair is compared once, which is why recursive types can't keep this going.
pub fn search(take comparison: Comparison) -> Verdict {
  claim match result {
    :compatible(plan) => is_for(plan, old comparison)
    :breaking(example) =>
      is_example(old comparison, example) and is_nearest(old comparison, example)
  }

  claim if is_mirror(old comparison) { result is :compatible(plan) and plan.is_identity }
  claim terminates
  claim never panics

  var trail = Map<Pair, Arrival?>(), steps = Map<Pair, Step>(), done: Size = 0
  visit(comparison, edit trail, comparison.root(), none)
  while done < trail.size {
    invariant done <= trail.size and is_within(trail, comparison.root(), 0)
    invariant is_trail(comparison, trail) and are_pairs(comparison, trail)
    invariant is_breadth_first(trail, done)
    invariant has_no_shortcuts(trail, steps) and has_inner_pairs(comparison, trail, none)
    invariant every at in 0..done { steps.has(trail.key_at(at)) }
    invariant every pair, step in steps {
      is_step(comparison, pair, step) and every child: Pair {
        if refers_to(step, child) { trail.has(child) }
      }
    }

    invariant if is_mirror(comparison) {
      is_diagonal(trail) and every _, step in steps { changes_nothing(step) }
    }

    decreases comparison.older.nodes.size * comparison.newer.nodes.size - done

    proof pairs_are_finite(comparison, trail)
    proof nothing_breaks_sooner(comparison, trail, steps, done)
    next = pair_at(trail, done)
    outcome = compare(comparison, next)
    proof type_matches_itself(comparison, next, outcome)
    match take outcome {
      :trouble(trouble) => return :breaking(example_of(comparison, trail, done, trouble))
      :step(found) => {
        spec before = trail
        visit_children(comparison, edit trail, done, found)

        // The prover finds this by itself, but only after a long search.
        proof visit_adds_no_shortcut(before, trail, steps, done, found)
        steps[next] = found
      }
    }

    done += 1
  }

  prove every pair, _ in trail { steps.has(pair) }
  :compatible(Plan.of(comparison, steps))
}

spec fn are_pairs(comparison: Comparison, trail: Map<Pair, Arrival?>) -> Bool {
  every pair, _ in trail { comparison.has(pair) }
}

spec fn is_diagonal(trail: Map<Pair, Arrival?>) -> Bool {
  every pair, _ in trail { pair.older == pair.newer }
}

spec fn is_no_deeper(trail: Map<Pair, Arrival?>, depth: Int) -> Bool {
  every at in 0..trail.size { depth_of(trail.value_at(at)) <= depth }
}

proof fn pairs_are_finite(comparison: Comparison, trail: Map<Pair, Arrival?>) {
  require are_pairs(comparison, trail)
  claim trail.size <= comparison.older.nodes.size * comparison.newer.nodes.size

  width = comparison.newer.nodes.size
  count = comparison.older.nodes.size * width
  pigeonhole_in_range(
    trail.entry_list(),
    entry => entry.key.older * width + entry.key.newer,
    0,
    count,
  )
}

// Adds the pairs that a step refers to, apart from those that the trail already has.
fn visit_children(
  comparison: Comparison,
  edit trail: Map<Pair, Arrival?>,
  parent: Size,
  step: Step,
) {
  proved require is_trail(comparison, trail) and are_pairs(comparison, trail)
  proved require parent < trail.size and is_step(comparison, trail.key_at(parent), step)
  proved require has_inner_pairs(comparison, trail, none)
  proved require is_no_deeper(trail, depth_of(trail.value_at(parent)) + 1)
  claim is_trail(comparison, trail) and are_pairs(comparison, trail)
  claim has_inner_pairs(comparison, trail, none)
  claim extends(trail, old trail, depth_of((old trail).value_at(parent)) + 1)
  claim every child: Pair {
    if refers_to(step, child) { trail.has(child) }
  }

  spec stays_diagonal = is_mirror(comparison) and is_diagonal(old trail) and every child: Pair {
    if refers_to(step, child) { child.older == child.newer }
  }

  claim if stays_diagonal { is_diagonal(trail) }

  spec depth = depth_of(trail.value_at(parent)) + 1
  links = links_of(step, proof_only(comparison), proof_only(trail.key_at(parent)))
  for at, link in links {
    invariant extends(trail, old trail, depth) and is_no_deeper(trail, depth)
    invariant is_trail(comparison, trail) and are_pairs(comparison, trail)
    invariant has_inner_pairs(comparison, trail, none)
    invariant every earlier in links[..at] { trail.has(earlier.child) }

    if not trail.has(link.child) {
      arrival = Arrival { parent, part: link.part, depth: proof_only(depth) }
      visit(comparison, edit trail, link.child, arrival)
    }
  }
}

// Adds a new pair, and then the pairs inside its wrappers. A wrap adds nothing to a path, so those
// have to come before any pair that's farther from the root.
fn visit(
  comparison: Comparison,
  edit trail: Map<Pair, Arrival?>,
  pair: Pair,
  take arrival: Arrival?,
) {
  proved require is_trail(comparison, trail) and are_pairs(comparison, trail)
  proved require has_inner_pairs(comparison, trail, none) and is_no_deeper(trail, depth_of(arrival))
  proved require comparison.has(pair) and not trail.has(pair)
  proved require arrives(comparison, trail, trail.size, pair, arrival)
  claim is_trail(comparison, trail) and are_pairs(comparison, trail)
  claim has_inner_pairs(comparison, trail, none)
  claim extends(trail, old trail, depth_of(arrival)) and is_within(trail, pair, depth_of(arrival))
  claim if is_mirror(comparison) and is_diagonal(old trail) and pair.older == pair.newer {
    is_diagonal(trail)
  }

  proof type_is_not_wrapped_in_itself(comparison, pair)
  depth: ProofOnly<Int> = proof_only(depth_of(arrival))
  trail[pair] = arrival
  var outer = pair
  while find_wrapping(comparison, outer) is some(Wrapping { inner, .. }) and not trail.has(inner) {
    invariant trail.size > (old trail).size and trail.key_at(trail.size - 1) == outer
    invariant has_inner_pairs(comparison, trail, outer) and is_no_deeper(trail, depth)
    invariant extends(trail, old trail, depth) and is_within(trail, pair, depth)
    invariant if is_mirror(comparison) and is_diagonal(old trail) and pair.older == pair.newer {
      outer == pair and is_diagonal(trail)
    }

    decreases comparison.rank(outer)

    if not comparison.older.has_finite_values(outer.older) { return }
    trail[inner] = Arrival { parent: trail.size - 1, part: none, depth }
    outer = inner
  }
}

// The trail has only gained pairs at its end, and those are all at this depth.
spec fn extends(trail: Map<Pair, Arrival?>, before: Map<Pair, Arrival?>, depth: Int) -> Bool {
  trail.size >= before.size
    and (every at in 0..before.size {
      trail.key_at(at) == before.key_at(at) and identical(trail.value_at(at), before.value_at(at))
    })
    and (every at in before.size..trail.size { depth_of(trail.value_at(at)) == depth })
    and every pair, _ in before { trail.has(pair) }
}

proof fn visit_adds_no_shortcut(
  before: Map<Pair, Arrival?>,
  trail: Map<Pair, Arrival?>,
  steps: Map<Pair, Step>,
  parent: Size,
  step: Step,
) {
  require parent < before.size, has_no_shortcuts(before, steps)
  require is_no_deeper(before, depth_of(before.value_at(parent)) + 1)
  require extends(trail, before, depth_of(before.value_at(parent)) + 1)
  require every child: Pair {
    if refers_to(step, child) { trail.has(child) }
  }

  claim has_no_shortcuts(trail, steps) and trail.has(before.key_at(parent))
  claim every child: Pair {
    if refers_to(step, child) {
      is_within(trail, child, depth_of(trail[before.key_at(parent)]) + 1)
    }
  }

  // A pair that was on the trail keeps its depth.
  prove every pair, arrival in before { depth_of(trail[pair]) == depth_of(arrival) }
}

data Link { part: Part, child: Pair }

fn links_of(step: Step, comparison: ProofOnly<Comparison>, pair: ProofOnly<Pair>) -> List<Link> {
  proved require is_step(comparison, pair, step)
  claim every link in result {
    refers_to(step, link.child)
      and comparison.has(link.child)
      and can_hold(comparison, pair, link.part, link.child)
  }

  claim every child: Pair {
    if refers_to(step, child) and step is not :wrap(_) {
      any link in result { link.child == child }
    }
  }

  match step {
    :keep | :widen(_, _) | :no_values => []
    // Its inner pair was visited along with it.
    :wrap(_) => []
    :list(child) => [Link { part: :item(0), child }]
    :record(record) => record.fields.filter_map((_, field) => {
      :convert(source, child) = field else return none
      Link { part: :field(source), child }
    })
    :variant(cases) =>
      cases.filter_map((name, case) => Link { part: :case(name), child: try case.payload })
  }
}
