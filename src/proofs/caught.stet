// Proves that a catch-all only discards what it has to, and never in silence. Nothing here runs.

import ../checking/step { Step }
import ../comparison { Comparison, Pair }
import ../plan { Plan, is_plan }
import ../plans/changes { changes_of, does }
import ../spec/finite_values { finite_variant_has_finite_case, has_finite_values }
import ../spec/reading { node_is_as_written }
import ../spec/step_rules { is_step }

// The old variant has a case of this name, with values, and no new case has it as a name or an
// alias.
spec fn is_unanswered(comparison: Comparison, pair: Pair, name: Text) -> Bool {
  comparison.older.nodes.get(pair.older) is some(:variant(old_cases))
    and comparison.newer.nodes.get(pair.newer) is some(:variant(new_cases))
    and old_cases.payloads.get(name) is some(payload)
    and has_finite_values(comparison.older, payload)
    and not new_cases.payloads.has(name)
    and not new_cases.aliases.has(name)
}

// Wherever a plan reads a variant as one with a catch-all, it catches just the unanswered cases.
// `changes_of` claims to list just what each step does.
pub proof fn just_unanswered_cases_are_caught(plan: Plan, pair: Pair, name: Text, catch_all: Text) {
  require plan.steps.has(pair)
  claim does(plan.comparison.older, plan.steps[pair], :catch_case(name, catch_all))
    == (is_unanswered(plan.comparison, pair, name)
      and plan.steps[pair] is not :wrap(_)
      and plan.comparison.newer.catch_alls.get(pair.newer) == catch_all)

  prove is_step(plan.comparison, pair, plan.steps[pair])

  node_is_as_written(plan.comparison.newer, pair.newer)
}

// No variant is swallowed whole: wherever a plan reads one, it keeps some case that has values.
pub proof fn some_case_is_kept(plan: Plan, pair: Pair) {
  claim if plan.steps.get(pair) is some(:variant(cases)) {
    any _, case in cases {
      case.payload is some(kept) and has_finite_values(plan.comparison.older, kept.older)
    }
  }

  step = plan.steps.get(pair) else return
  prove is_step(plan.comparison, pair, step)
  finite_variant_has_finite_case(plan.comparison.older, pair.older)
}

// The two compare the same graphs and marks, but the new schema in `plain` has no catch-alls.
pub spec fn is_without_catch_alls(plain: Comparison, catching: Comparison) -> Bool {
  identical(plain.older, catching.older)
    and identical(plain.widenings, catching.widenings)
    and identical(plain.newer.nodes, catching.newer.nodes)
    and identical(plain.newer.marks, catching.newer.marks)
    and plain.newer.root == catching.newer.root
    and plain.newer.catch_alls.is_empty()
}

// Declaring a catch-all never costs data that a plan would have kept: the same steps still apply.
pub proof fn plan_survives_catch_alls(plan: Plan, catching: Comparison) {
  require is_without_catch_alls(plan.comparison, catching)
  claim is_plan(catching, plan.steps)

  prove every pair, step in plan.steps { is_step(catching, pair, step) } by {
    prove is_step(plan.comparison, pair, step)
  }
}

// A user who forbids catches is safe: a plan that lists none follows the rules with no catch-alls.
pub proof fn plan_with_no_catch_needs_no_catch_all(plan: Plan, plain: Comparison) {
  require is_without_catch_alls(plain, plan.comparison)
  claim if every change in changes_of(plan) { change.action is not :catch_case(_, _) } {
    is_plan(plain, plan.steps)
  }

  if every change in changes_of(plan) { change.action is not :catch_case(_, _) } {
    prove every pair, step in plan.steps { is_step(plain, pair, step) } by {
      if step is :variant(cases) {
        prove every name, case in cases { case.payload is not none } by {
          prove not does(plan.comparison.older, step, :catch_case(name, case.new_name))
        }
      }

      step_needs_no_catch_all(plain, plan.comparison, pair, step)
    }
  }
}

proof fn step_needs_no_catch_all(plain: Comparison, catching: Comparison, pair: Pair, step: Step) {
  require is_without_catch_alls(plain, catching), is_step(catching, pair, step)
  require if step is :variant(cases) {
    every _, case in cases { case.payload is not none }
  }

  claim is_step(plain, pair, step)

  // A case with finite values wasn't caught, so the variants share it, and a mark wouldn't wrap
  // them.
  finite_variant_has_finite_case(plain.older, pair.older)
}
