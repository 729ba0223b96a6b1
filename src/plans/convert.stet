// Runs a plan on a value. It keeps its own stack, so that a value may be as deep as memory allows.

import ../building/graph { is_valid }
import ../checking/step { Step, WrapStep }
import ../comparison { Comparison, Pair }
import ../plan { is_plan, refers_to }
import ../spec/finite_values { valid_value_shows_finite }
import ../spec/step_rules { is_step, is_wrap_step }
import ../values/primitive { widened }
import ../values/value { Value, weight_of_record }

// An old value, and the pair whose step converts it.
data Job { pair: Pair, value: Value }

// A job that has been started, with the parts of its output that are ready. A wrap moves the job
// on to its inner pair, so that the value isn't copied for each one. `wrappers` has the pairs that
// it has left, outermost first.
data Frame { job: Job, outputs: List<Value> = [], wrappers: List<Pair> = [] }

// Where one part of an output comes from.
type Source = job(Job) | default(Value)

pub fn run(comparison: Comparison, steps: Map<Pair, Step>, value: Value) -> Value {
  proved require is_plan(comparison, steps) and comparison.older.holds(value)
  claim comparison.reads_as(comparison.root(), value, result)
  claim terminates
  claim never panics

  var top = Frame { job: Job { pair: comparison.root(), value } }, parents = List<Frame>()
  loop {
    invariant is_frame(comparison, steps, top)
    invariant every parent in parents { is_frame(comparison, steps, parent) }
    invariant are_nested(steps, Job { pair: comparison.root(), value }, parents, first_job(top))
    decreases work_left(comparison, steps, top.job, top.outputs.size)
      + parents.sum(parent => 1 + work_left(comparison, steps, parent.job, parent.outputs.size + 1))

    step = steps[top.job.pair]
    proof step_applies(comparison, steps, top.job, top.outputs.size)
    if step is :wrap(wrap) {
      top.wrappers.push(replace(edit top.job.pair, wrap.inner))
      continue
    }

    match next_source(step, top.job.value, top.outputs.size) {
      some(:job(job)) => parents.push(replace(edit top, Frame { job }))
      some(:default(default)) => top.outputs.push(default)
      none => {
        Frame { job, outputs, wrappers } = take top
        content = assemble(step, job.value, outputs, proof_only(comparison), proof_only(job.pair))
        output = wrap_all(steps, wrappers, content, proof_only(comparison), proof_only(job))
        top = parents.pop() else return output
        top.outputs.push(output)
      }
    }
  }
}

// Returns the source of an output's part, or none if it has no more parts.
fn next_source(step: Step, value: Value, at: Size) -> Source? {
  proved require applies(step, value)
  claim identical(result, source_at(step, value, at))

  match (step, value) {
    (:list(pair), :list(items)) => :job(Job { pair, value: try items.get(at) })
    (:record(record), :record(entries)) if at < record.fields.size => match record.fields.value_at(
      at
    ) {
      :convert(name, pair) => :job(Job { pair, value: entries.value[name] })
      :fill(default) => :default(default)
    }
    (:variant(cases), :case(name, payload)) if at == 0 =>
      :job(Job { pair: try cases[name].payload, value: payload.value })
    else => none
  }
}

fn assemble(
  step: Step,
  value: Value,
  take outputs: List<Value>,
  comparison: ProofOnly<Comparison>,
  pair: ProofOnly<Pair>,
) -> Value {
  proved require is_step(comparison, pair, step) and applies(step, value)
  proved require outputs.size == part_count(step, value)
  proved require are_outputs(comparison, step, value, outputs)
  claim comparison.reads_as(pair, value, result)

  match (step, value) {
    (:widen(_, target), _) => widened(value, target)
    (:list(_), _) => Value.list_of(outputs)
    (:record(record), _) => {
      var entries = Map<Text, Value>()
      for at, output in take outputs {
        invariant entries.size == at
        invariant every done in 0..at {
          entries.key_at(done) == record.fields.key_at(done)
            and identical(entries.value_at(done), (old outputs)[done])
        }

        entries[record.fields.key_at(at)] = output
      }

      :record(Frozen.of(entries))
    }
    (:variant(cases), :case(name, _)) => match cases[name].payload {
      some(_) => Value.case_of(cases[name].new_name, outputs[0])
      none => Value.case_of(cases[name].new_name)
    }
    else => value
  }
}

fn wrap_all(
  steps: Map<Pair, Step>,
  wrappers: [Pair],
  take content: Value,
  comparison: ProofOnly<Comparison>,
  job: ProofOnly<Job>,
) -> Value {
  proved require are_wrappers(comparison, steps, wrappers, job.pair)
  proved require comparison.reads_as(job.pair, job.value, content)
  claim comparison.reads_as(wrappers.first() else job.pair, job.value, result)

  var output = content
  for at, pair in reverse wrappers {
    invariant comparison.reads_as(wrappers.get(at) else job.pair, job.value, output)

    :wrap(wrap) = steps[pair] else panic("a wrapper's step is a wrap")
    output = wrapped(wrap, output, proof_only(comparison), proof_only(pair))
  }

  output
}

fn wrapped(
  step: WrapStep,
  take content: Value,
  comparison: ProofOnly<Comparison>,
  pair: ProofOnly<Pair>,
) -> Value {
  proved require is_wrap_step(comparison, pair, step)
  claim identical(comparison.content(pair, result), some(content))

  match step.mark {
    :list => Value.list_of([content])
    :case(name) => Value.case_of(name, content)
    :field(_) => {
      var entries = Map<Text, Value>()
      for name, default in step.defaults {
        invariant every done, _ in step.defaults { _rest.has(done) or entries.has(done) }
        invariant every done, entry in entries {
          step.defaults.get(done) is some(listed) and identical(entry, listed else content)
        }

        entries[name] = default else content
      }

      :record(Frozen.of(entries))
    }
  }
}

// The rest of this file is for the proof.

// The value has the shape that the step expects.
spec fn applies(step: Step, value: Value) -> Bool {
  match step {
    :keep | :widen(_, _) => true
    :list(_) => value is :list(_)
    :record(record) => value is :record(entries) and every _, field in record.fields {
      if field is :convert(name, _) { entries.has(name) }
    }
    :variant(cases) => value is :case(name, _) and cases.has(name)
    :wrap(_) | :no_values => false
  }
}

spec fn part_count(step: Step, value: Value) -> Int {
  match (step, value) {
    (:list(_), :list(items)) => items.size
    (:record(record), :record(_)) => record.fields.size
    (:variant(cases), :case(name, _)) if cases.get(name)?.payload is not none => 1
    else => 0
  }
}

spec fn source_at(step: Step, value: Value, at: Int) -> Source? {
  if not 0 <= at < part_count(step, value) { return none }
  match (step, value) {
    (:list(pair), :list(items)) => :job(Job { pair, value: items[at] })
    (:record(record), :record(entries)) => match record.fields.value_at(at) {
      :convert(name, pair) => :job(Job { pair, value: try entries.get(name) })
      :fill(default) => :default(default)
    }
    (:variant(cases), :case(name, payload)) =>
      :job(Job { pair: try (try cases.get(name)).payload, value: payload })
    else => none
  }
}

spec fn are_outputs(comparison: Comparison, step: Step, value: Value, outputs: [Value]) -> Bool {
  every at, output in outputs {
    match source_at(step, value, at) {
      some(:job(job)) => comparison.reads_as(job.pair, job.value, output)
      some(:default(default)) => identical(output, default)
      none => false
    }
  }
}

spec fn is_job(comparison: Comparison, steps: Map<Pair, Step>, job: Job) -> Bool {
  steps.has(job.pair) and is_valid(comparison.older.nodes, job.pair.older, job.value)
}

spec fn is_frame(comparison: Comparison, steps: Map<Pair, Step>, frame: Frame) -> Bool {
  is_job(comparison, steps, frame.job)
    and frame.outputs.size <= part_count(steps[frame.job.pair], frame.job.value)
    and are_outputs(comparison, steps[frame.job.pair], frame.job.value, frame.outputs)
    and are_wrappers(comparison, steps, frame.wrappers, frame.job.pair)
}

// Each pair's step wraps the pair after it, and the last one's wraps `inner`.
spec fn are_wrappers(
  comparison: Comparison,
  steps: Map<Pair, Step>,
  wrappers: [Pair],
  inner: Pair,
) -> Bool {
  every at, pair in wrappers {
    steps.get(pair) is some(:wrap(wrap))
      and is_wrap_step(comparison, pair, wrap)
      and wrap.inner == (wrappers.get(at + 1) else inner)
  }
}

// The job that a frame was started for.
spec fn first_job(frame: Frame) -> Job {
  Job { pair: frame.wrappers.first() else frame.job.pair, value: frame.job.value }
}

// The first job is the root's, and each parent is waiting for the job after it.
spec fn are_nested(steps: Map<Pair, Step>, root: Job, parents: [Frame], top: Job) -> Bool {
  parent = parents.last() else return identical(top, root)
  steps.get(parent.job.pair) is some(step)
    and source_at(step, parent.job.value, parent.outputs.size) is some(:job(awaited))
    and identical(awaited, top)
    and are_nested(steps, root, parents[..parents.size - 1], first_job(parent))
}

// How many more passes of the loop a job needs, when its first `done` parts are ready.
spec fn work_left(comparison: Comparison, steps: Map<Pair, Step>, job: Job, done: Int) -> Int {
  decreases (
    job.value.weight(),
    comparison.rank(job.pair),
    (steps.get(job.pair).map(step => part_count(step, job.value)) else 0) - done,
  )
  claim result >= 0

  step = steps.get(job.pair) else return 0
  if step is :wrap(wrap) and comparison.rank(wrap.inner) < comparison.rank(job.pair) {
    return 1 + work_left(comparison, steps, Job { pair: wrap.inner, value: job.value }, 0)
  }

  source = source_at(step, job.value, done) else return 0
  rest = work_left(comparison, steps, job, done + 1)
  if source is :job(child) and child.value.weight() < job.value.weight() {
    2 + work_left(comparison, steps, child, 0) + rest
  } else {
    1 + rest
  }
}

// A plan's step fits any valid value, and each of the value's parts is a smaller job.
proof fn step_applies(comparison: Comparison, steps: Map<Pair, Step>, job: Job, at: Int) {
  require is_plan(comparison, steps), is_job(comparison, steps, job), at >= 0

  spec step = steps[job.pair]

  claim is_step(comparison, job.pair, step)
  claim if step is :wrap(wrap) {
    is_wrap_step(comparison, job.pair, wrap) and steps.has(wrap.inner)
  } else {
    applies(step, job.value)
  }

  claim (source_at(step, job.value, at) is none) == (at >= part_count(step, job.value))
  claim if source_at(step, job.value, at) is some(:job(child)) {
    is_job(comparison, steps, child) and child.value.weight() < job.value.weight()
  }

  valid_value_shows_finite(comparison.older, job.pair.older, job.value)
  weight_of_record(job.value)
}
