import /tests/helpers {
  case, catch_all, chain, change_lines, define, endless, field, int32, int8, plan_for, text,
  upgrade,
}
import ../building/description { Case, Field, Type }
import ../schema { Schema }
import ../values/primitive { Widenings }

test "a plan lists each change once, with where it is in both schemas" {
  scores: Type = :named("Scores")
  older = Schema.new(
    :record([
      field("nick", text),
      field("fax", text),
      field("won", scores),
      field("lost", scores),
      field("modes", :list(:variant([case("easy"), case("hard")]))),
    ]),
    [chain("Scores", int8)],
  )

  newer = Schema.new(:named("Player"), [
    chain("Scores", int32),
    define("Player", :record([
      field("name", text, ["nick"]),
      Field { name: "lives", type: int8, default: :int(3) },
      field("won", scores),
      field("lost", scores),
      field("modes", :list(:variant([case("story", aliases: ["easy"]), case("hard")]))),
    ])),
  ])

  expect change_lines(plan_for(older, newer, Widenings.all_lossless())) == [
    "$ -> Player: rename field nick to name",
    "$ -> Player: add field lives = 3",
    "$ -> Player: drop field fax",
    "$.modes[] -> Player.modes[]: rename case easy to story",
    "Scores:link.item: widen int8 to int32",
  ]

  expect plan_for(older, older, Widenings.all_lossless()).changes() == []
}

fn home_and_work(address: Type) -> Schema {
  Schema.new(:record([field("home", address), field("work", address)]))
}

test "the same change in two places is listed for each" {
  plan = plan_for(home_and_work(:record([field("fax", text)])), home_and_work(:record([])))
  expect change_lines(plan) == ["$.home: drop field fax", "$.work: drop field fax"]
}

fn changes_between(older: [Case], newer: [Case]) -> List<Text> {
  plan = plan_for(Schema.new(:variant(older), [endless()]), Schema.new(:variant(newer)))
  change_lines(plan)
}

test "a new case that answers to several old ones with finite values is listed as a merge" {
  (debit, entry) = (case("debit", int32), case("entry", int32, ["debit", "credit"]))
  renames: List<Text> = ["$: rename case debit to entry", "$: rename case credit to entry"]
  expect changes_between([debit, case("credit", int32)], [entry])
    == renames + ["$: merge cases debit, credit into entry"]
  expect changes_between([case("entry", int32), debit], [entry])
    == ["$: rename case debit to entry", "$: merge cases entry, debit into entry"]
  expect changes_between([debit, case("credit", :named("Endless"))], [entry]) == renames
}

test "a merge follows the renames and catches, and leaves out the caught cases" {
  older = ["a", "b", "c", "d"].map(name => case(name))
  expect changes_between(older, [Case { ..catch_all("other"), aliases: ["c", "a"] }]) == [
    "$: rename case a to other",
    "$: catch case b as other",
    "$: rename case c to other",
    "$: catch case d as other",
    "$: merge cases a, c into other",
  ]
}

test "merges come in the order of their first old cases that have finite values" {
  older = [case("void", :named("Endless"))] + ["y", "a", "x", "b", "c"].map(name => case(name))
  newer: List<Case> = [case("x", aliases: ["b", "a", "void"]), case("y", aliases: ["c"])]
  expect changes_between(older, newer).last_items(2)
    == ["$: merge cases y, c into y", "$: merge cases a, x, b into x"]
}

test "a long default is cut short in its change, but not in the converted value" {
  letters = "a".repeat(200)
  newer = Schema.new(:record([Field { name: "note", type: text, default: :text(letters) }]))
  expect upgrade(Schema.new(:record([])), newer, Value.record_of([]))
    == ["\{note: \"{letters}\"}", "$: add field note = \"{"a".repeat(99)}..."]
}
