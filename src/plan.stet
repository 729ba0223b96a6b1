// A conversion plan: a step for each pair of types that a conversion can come to.

import ./building/graph { InvalidValue }
import ./checking/step { Step, changes_nothing }
import ./comparison { Comparison, Pair, reading_is_valid }
import ./plans/changes { Change, changes_of }
import ./plans/convert { run }
import ./proofs/identity { reads_as_itself }
import ./spec/reading { graphs_read_as_described, is_reading }
import ./spec/step_rules { is_step }
import ./values/value { Value }

pub type Plan {
  internal readonly comparison: Comparison,
  pub readonly steps: Map<Pair, Step>,
  pub readonly is_identity: Bool,
}
  claim is_plan(@comparison, @steps)
  claim @is_identity == every _, step in @steps { changes_nothing(step) }

internal spec fn is_plan(comparison: Comparison, steps: Map<Pair, Step>) -> Bool {
  steps.has(comparison.root()) and every pair, step in steps {
    is_step(comparison, pair, step) and every child: Pair {
      if refers_to(step, child) { steps.has(child) }
    }
  }
}

internal spec fn refers_to(step: Step, child: Pair) -> Bool {
  match step {
    :keep | :widen(_, _) | :no_values => false
    :list(item) => item == child
    :wrap(wrap) => wrap.inner == child
    :record(record) => any _, field in record.fields {
      field is :convert(_, pair) and pair == child
    }
    :variant(cases) => any _, case in cases { case.payload == child }
  }
}

pub spec fn is_for(plan: Plan, comparison: Comparison) -> Bool {
  identical(plan.comparison, comparison)
}

internal fn Plan.of(take comparison: Comparison, take steps: Map<Pair, Step>) -> Plan {
  proved require is_plan(comparison, steps)

  is_identity = steps.all((_, step) => changes_nothing(step))
  Plan { comparison, steps, is_identity }
}

// The pair whose step converts a whole value.
pub fn Plan.root(self) -> Pair { @comparison.root() }

// Converts a value of the old schema into one of the new.
pub fn Plan.convert(self, value: Value) -> Value fails InvalidValue {
  // Every valid old value is converted, and nothing else is.
  claim succeeds == @comparison.older.holds(value)
  claim terminates
  claim never panics

  // What comes out is a valid new value, and is what the rules read the old one as.
  claim if succeeds { @comparison.newer.holds(result) }
  claim if succeeds { @comparison.reads_as(@root(), value, result) }
  claim if succeeds { is_reading(@comparison, value, result) }
  claim if succeeds and @is_identity { identical(result, value) }

  @comparison.older.validate(value)
  output = if @is_identity {
    proof reads_as_itself(@comparison, @steps, @root(), value)
    value
  } else {
    run(@comparison, @steps, value)
  }

  proof reading_is_valid(@comparison, @root(), value, output)
  proof graphs_read_as_described(@comparison, value, output)
  output
}

// What the plan does to values, starting nearest the root. It's empty for an identity.
pub fn Plan.changes(self) -> List<Change> { changes_of(self) }
