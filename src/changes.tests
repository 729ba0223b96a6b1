import ./description { Field, Type }
import ./helpers { case, chain, define, field, int32, int8, plan_for, text }
import ./schema { Schema }

test "a plan lists each change once, with where it is in both schemas" {
  scores: Type = :named("Scores")
  older = Schema.new(
    :record([
      field("nick", text),
      field("fax", text),
      field("won", scores),
      field("lost", scores),
      field("modes", :list(:variant([case("easy"), case("hard")]))),
    ]),
    [chain("Scores", int8)],
  )

  newer = Schema.new(:named("Player"), [
    chain("Scores", int32),
    define("Player", :record([
      field("name", text, ["nick"]),
      Field { name: "lives", type: int8, default: :int(3) },
      field("won", scores),
      field("lost", scores),
      field("modes", :list(:variant([case("story", aliases: ["easy"]), case("hard")]))),
    ])),
  ])

  expect plan_for(older, newer).changes().map(change => "{change}") == [
    "$ -> Player: rename field nick to name",
    "$ -> Player: add field lives = 3",
    "$ -> Player: drop field fax",
    "$.modes[] -> Player.modes[]: rename case easy to story",
    "Scores:link.item: widen int8 to int32",
  ]

  expect plan_for(older, older).changes() == []
}

fn home_and_work(address: Type) -> Schema {
  Schema.new(:record([field("home", address), field("work", address)]))
}

test "the same change in two places is listed for each" {
  plan = plan_for(home_and_work(:record([field("fax", text)])), home_and_work(:record([])))
  expect plan.changes().map(change => "{change}")
    == ["$.home: drop field fax", "$.work: drop field fax"]
}
