// A summary of what a plan does, for a person to review or a policy to test.

import ../building/marks { Mark }
import ../checking/step { CaseStep, FieldStep, Step }
import ../comparison { Pair }
import ../plan { Plan }
import ../schema { Schema }
import ../spec/finite_values { has_finite_values }
import ../values/primitive { Primitive }
import ../values/spelling { spelled }
import ../values/value { Value }

// Each rename has the old name and then the new, a catch has the old case and then the catch-all,
// and a merge has the old cases and then the one that they all become.
pub type Action =
  | widen(Primitive, Primitive)
  | rename_field(Text, Text)
  | add_field(Text, Value)
  | drop_field(Text)
  | rename_case(Text, Text)
  | catch_case(Text, Text)
  | merge_cases(List<Text>, Text)
  | wrap(Mark)

// The places say where the two types were written in their schemas, as in `Player.bag[]:potion`.
pub data Change { old_place: Text, new_place: Text, action: Action }

Change is Shown {
  fn text(self) -> Text {
    place = if @old_place == @new_place { @new_place } else { "{@old_place} -> {@new_place}" }
    summary = match @action {
      :widen(narrow, wide) => "widen {narrow.name} to {wide.name}"
      :rename_field(older, newer) => "rename field {spelled(older)} to {spelled(newer)}"
      :add_field(name, default) => "add field {spelled(name)} = {default.abbreviated(100)}"
      :drop_field(name) => "drop field {spelled(name)}"
      :rename_case(older, newer) => "rename case {spelled(older)} to {spelled(newer)}"
      :catch_case(older, catch_all) => "catch case {spelled(older)} as {spelled(catch_all)}"
      :merge_cases(older, newer) =>
        "merge cases {older.map(name => spelled(name)).join(", ")} into {spelled(newer)}"
      :wrap(:list) => "wrap in a list"
      :wrap(:field(name)) => "wrap in field {spelled(name)}"
      :wrap(:case(name)) => "wrap in case {spelled(name)}"
    }

    "{place}: {summary}"
  }
}

// The step does this to the old schema's values.
pub spec fn does(old_schema: Schema, step: Step, action: Action) -> Bool {
  match (step, action) {
    (:widen(source, target), :widen(narrow, wide)) => narrow == source and wide == target
    (:record(record), :rename_field(older, newer)) =>
      older != newer and record.fields.get(newer) is some(:convert(source, _)) and source == older
    (:record(record), :add_field(name, default)) =>
      record.fields.get(name) is some(:fill(value)) and identical(value, default)
    (:record(record), :drop_field(name)) => record.dropped.has(name)
    (:variant(cases), :rename_case(older, newer)) => older != newer
      and cases.get(older) is some(case)
      and case.new_name == newer
      and case.payload is not none
    (:variant(cases), :catch_case(older, catch_all)) =>
      cases.get(older) is some(case) and case.new_name == catch_all and case.payload is none
    (:variant(cases), :merge_cases(older, newer)) =>
      older.size > 1 and older == cases_read_as(old_schema, cases.entry_list(), newer)
    (:wrap(wrap), :wrap(mark)) => mark == wrap.mark
    (:wrap(wrap), :add_field(name, default)) =>
      wrap.defaults.get(name) is some(some(value)) and identical(value, default)
    else => false
  }
}

// The old cases that have finite values and that this new one answers to.
pub spec fn cases_read_as(
  old_schema: Schema,
  cases: [MapEntry<Text, CaseStep>],
  new_name: Text,
) -> [Text] {
  cases
    .filter(case => case.value.new_name == new_name and keeps_values(old_schema, case.value))
    .map(case => case.key)
}

pub spec fn keeps_values(old_schema: Schema, case: CaseStep) -> Bool {
  case.payload is some(pair) and has_finite_values(old_schema, pair.older)
}

// The change says what this pair's step does, and where the pair's types were written.
spec fn reports(plan: Plan, change: Change, pair: Pair, action: Action) -> Bool {
  plan.comparison.has(pair)
    and change.old_place == plan.comparison.older.place(pair.older)
    and change.new_place == plan.comparison.newer.place(pair.newer)
    and identical(change.action, action)
}

// Lists each change once, however many values it applies to, starting nearest the root.
pub fn changes_of(plan: Plan) -> List<Change> {
  // Whatever a step does is listed at that step's place, so no field is dropped in silence, even if
  // another record drops one of the same name.
  claim every pair, step in plan.steps {
    every action: Action {
      if does(plan.comparison.older, step, action) {
        any change in result { reports(plan, change, pair, action) }
      }
    }
  }

  // Nothing else is listed.
  claim every change in result {
    any pair, step in plan.steps {
      does(plan.comparison.older, step, change.action)
        and reports(plan, change, pair, change.action)
    }
  }

  claim terminates
  claim never panics

  var changes = List<Change>()
  for pair, step in plan.steps {
    invariant every change in changes {
      any done, listed in plan.steps {
        does(plan.comparison.older, listed, change.action)
          and reports(plan, change, done, change.action)
      }
    }

    invariant every done, listed in plan.steps {
      every action: Action {
        if not _rest.has(done) and does(plan.comparison.older, listed, action) {
          any change in changes { reports(plan, change, done, action) }
        }
      }
    }

    changes.append(actions_of(plan.comparison.older, step).map(action => Change {
      old_place: plan.comparison.older.place(pair.older),
      new_place: plan.comparison.newer.place(pair.newer),
      action,
    }))
  }

  changes
}

fn actions_of(old_schema: Schema, step: Step) -> List<Action> {
  claim every action in result { does(old_schema, step, action) }
  claim every action: Action {
    if does(old_schema, step, action) {
      any listed in result { identical(listed, action) }
    }
  }

  match step {
    :keep | :list(_) | :no_values => []
    :widen(narrow, wide) => [:widen(narrow, wide)]
    :record(record) => record.fields.filter_map((name, field) => field_action(name, field))
      + record.dropped.map(name => Action.drop_field(name))
    :variant(cases) =>
      cases.filter_map((name, case) => case_action(name, case)) + merges_of(old_schema, cases)
    :wrap(wrap) => [Action.wrap(wrap.mark)]
      + wrap.defaults.filter_map((name, default) => Action.add_field(name, try default))
  }
}

fn field_action(name: Text, field: FieldStep) -> Action? {
  match field {
    :convert(source, _) => if source == name { none } else { :rename_field(source, name) }
    :fill(default) => :add_field(name, default)
  }
}

fn case_action(name: Text, case: CaseStep) -> Action? {
  if case.payload is none { return :catch_case(name, case.new_name) }
  if case.new_name == name { none } else { :rename_case(name, case.new_name) }
}

// They come in the order of their first old cases.
fn merges_of(old_schema: Schema, cases: Map<Text, CaseStep>) -> List<Action> {
  claim every action in result {
    action is :merge_cases(_, _) and does(old_schema, :variant(cases), action)
  }

  claim every action: Action {
    if action is :merge_cases(_, _) and does(old_schema, :variant(cases), action) {
      any listed in result { identical(listed, action) }
    }
  }

  var sources = Map<Text, List<Text>>()
  for at in 0..cases.size {
    invariant every new_name: Text {
      (sources.get(new_name) else [])
        == cases_read_as(old_schema, cases.entry_list()[..at], new_name)
    }

    case = cases.value_at(at)
    if case.payload is some(pair) and old_schema.has_finite_values(pair.older) {
      sources.get_or_insert(case.new_name, []).push(cases.key_at(at))
    }
  }

  sources.filter_map((new_name, names) => if names.size > 1 {
    Action.merge_cases(names, new_name)
  } else {
    none
  })
}
