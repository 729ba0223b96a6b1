// A summary of what a plan does, for a person to review or a policy to test.

import ./plan { Plan }
import ./primitive { Primitive }
import ./step { Step }
import ./value { Value }

// Each rename has the old name and then the new.
pub type Action =
  | widen(Primitive, Primitive)
  | rename_field(Text, Text)
  | add_field(Text, Value)
  | drop_field(Text)
  | rename_case(Text, Text)

// The places say where the two types were written in their schemas, as in `Player.bag[]:potion`.
pub data Change { old_place: Text, new_place: Text, action: Action }

Change is Shown {
  fn text(self) -> Text {
    place = if @old_place == @new_place { @new_place } else { "{@old_place} -> {@new_place}" }
    summary = match @action {
      :widen(narrow, wide) => "widen {narrow.name} to {wide.name}"
      :rename_field(older, newer) => "rename field {older} to {newer}"
      :add_field(name, default) => "add field {name} = {default.abbreviated(100)}"
      :drop_field(name) => "drop field {name}"
      :rename_case(older, newer) => "rename case {older} to {newer}"
    }

    "{place}: {summary}"
  }
}

// Lists each change once, however many values it applies to, starting nearest the root.
pub fn changes_of(plan: Plan) -> List<Change> {
  var changes = List<Change>()
  for pair, step in plan.steps {
    for action in actions_of(step) {
      old_place = plan.comparison.older.place(pair.older)
      new_place = plan.comparison.newer.place(pair.newer)
      changes.push(Change { old_place, new_place, action })
    }
  }

  changes
}

fn actions_of(step: Step) -> List<Action> {
  match step {
    :keep | :list(_) | :no_values => []
    :widen(narrow, wide) => [:widen(narrow, wide)]
    :record(record) => {
      var actions = List<Action>()
      for name, field in record.fields {
        match field {
          :convert(source, _) => if source != name { actions.push(:rename_field(source, name)) }
          :fill(default) => actions.push(:add_field(name, default))
        }
      }

      for name in record.dropped { actions.push(:drop_field(name)) }
      actions
    }
    :variant(cases) => {
      var actions = List<Action>()
      for name, case in cases {
        if case.new_name != name { actions.push(:rename_case(name, case.new_name)) }
      }

      actions
    }
  }
}
