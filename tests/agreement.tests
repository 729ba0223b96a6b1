// Compares the package with the model, on random schemas and random revisions of them.

import evolution { Schema, Value, Widenings, check }
import ./model { Description, Reader, permitted }
import ./random_schemas { Family }

type Ending = malformed | no_values | identity | converting | breaking

// Returns none if the description is refused, and expects the model to agree.
pub fn schema_of(description: Description) -> Schema? {
  schema: Schema? = Schema.new(description.root, description.definitions) catch _ { none }
  expect (schema is not none) == description.is_well_formed()
  schema
}

fn size_of(value: Value) -> Int {
  match value {
    :list(items) => 1 + items.sum(item => size_of(item))
    :record(fields) => 1 + fields.values().sum(field => size_of(field))
    :case(_, payload) => 1 + size_of(payload)
    else => 1
  }
}

fn expect_same_validity(schema: Schema, description: Description, value: Value) {
  schema.validate(value) catch invalid {
    expect not description.holds(description.root, value)
    expect description.has_flaw(description.root, value, invalid.path, invalid.flaw)
    return
  }

  expect description.holds(description.root, value)
}

fn compare_with_model(older: Description, newer: Description) -> Ending {
  old_schema = schema_of(older) else return :malformed
  new_schema = schema_of(newer) else return :malformed
  values = older.values(older.root, 7)
  for value in values {
    expect_same_validity(new_schema, newer, value)
    expect old_schema.sample() is some(sample) and size_of(sample) <= size_of(value)
  }

  var reader = Reader { older, newer }
  match check(old_schema, new_schema, Widenings.of(permitted)) {
    :breaking(example) => {
      expect older.holds(older.root, example.value)
      expect reader.read_whole(example.value) is none and reader.troubles.has(example.path)
      expect example.value.at(example.path) is not none
      for value in values { _ = reader.read_whole(value) }
      expect reader.troubles.all(path => path.size >= example.path.size)
      :breaking
    }
    :compatible(plan) => {
      for value in values {
        output = plan.convert(value)
        expected = reader.read_whole(value) else panic("the model can't read what the plan can")
        expect output == expected and newer.holds(newer.root, output)

        // Unlike ==, the text shows the order of a record's fields.
        expect "{output}" == "{if plan.is_identity { value } else { expected }}"
      }

      actions = plan.changes().map(change => change.action)
      expect plan.is_identity == actions.is_empty()
      expect reader.losses.all(loss => actions.has(loss))
      if values.is_empty() {
        :no_values
      } else if plan.is_identity {
        :identity
      } else {
        :converting
      }
    }
  }
}

test "the package agrees with the model" (seed: u64) {
  for family in Family.all {
    (older, newer) = family.draw(seed)
    _ = compare_with_model(older, newer)

    // Here it's the old schema that has the aliases, defaults, marks and catch-alls, which mustn't
    // count.
    _ = compare_with_model(newer, older)
    expect compare_with_model(newer, newer) is :malformed | :no_values | :identity
  }
}

test "the random schemas reach every ending often" {
  (family, count) = each((Family.plain, 3000), (Family.marked, 3000), (Family.catching, 4000))
  endings = List.filled_by(count, seed => {
    (older, newer) = family.draw(u64(seed))
    compare_with_model(older, newer)
  })

  for ending in Ending.all { expect endings.count(reached => reached == ending) >= 100 }
}
