// A game upgrades a saved file from version 1 to version 2, and then vets a draft of version 3.

import evolution { Case, Definition, Field, Schema, Type, Value, Widenings, check, path_text }

const text: Type = :primitive(:text)
const items: Type = :list(:named("Item"))

fn save_schema(fields: [Field], item_cases: [Case]) -> Schema {
  save = Definition { name: "Save", type: :record(fields) }
  item = Definition { name: "Item", type: :variant(item_cases) }
  Schema.new(:named("Save"), [save, item])
}

fn version_1() -> Schema {
  save_schema(
    [Field { name: "nick", type: text }, Field { name: "bag", type: items }],
    [
      Case { name: "key" },
      Case { name: "gold", payload: :primitive(:uint8) },
      Case { name: "chest", payload: items },
    ],
  )
}

// Later versions differ only in how they count coins.
fn later_version(coins: Type) -> Schema {
  save_schema(
    [
      Field { name: "name", type: text, aliases: ["nick"] },
      Field { name: "lives", type: :primitive(:uint8), default: :int(3) },
      Field { name: "bag", type: items },
    ],
    [
      Case { name: "key" },
      Case { name: "coins", payload: coins, aliases: ["gold"] },
      Case { name: "chest", payload: items },
    ],
  )
}

fn upgrade(older: Schema, newer: Schema, saved: Value) -> Value? {
  match check(older, newer, Widenings.of([(:uint8, :uint32)])) {
    :compatible(plan) => {
      for change in plan.changes() { Console.print("  {change}") }
      plan.convert(saved)
    }
    :breaking(example) => {
      Console.print("  this would break: {example.value.abbreviated(200)}")
      Console.print("  at {path_text(example.path)}, {example.reason}")
      none
    }
  }
}

fn main() {
  chest = Value.case_of("chest", Value.list_of([Value.case_of("gold", :int(250))]))
  bag = Value.list_of([Value.case_of("key"), chest])
  saved = Value.record_of([("nick", :text("Ada")), ("bag", bag)])
  version_2 = later_version(:primitive(:uint32))
  Console.print("Version 1 to 2, of {saved}")
  upgraded = upgrade(version_1(), version_2, saved) else return
  Console.print("Version 2 to 3, of {upgraded}")
  _ = upgrade(version_2, later_version(:primitive(:uint16)), upgraded)
}
