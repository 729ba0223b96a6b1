import /tests/helpers { case, chain, define, endless, field, int8, text }
import ../schema { Schema }
import ./description { Definition, Type }

fn sample_of(root: Type, definitions: [Definition] = []) -> Text {
  value = Schema.new(root, definitions).sample() else return "no values"
  "{value}"
}

test "a type that can never be finished has no values" {
  expect sample_of(:variant([])) == "no values"
  expect sample_of(:named("Endless"), [endless()]) == "no values"
  expect sample_of(:record([field("a", int8), field("b", :named("Endless"))]), [endless()])
    == "no values"

  ping = define("Ping", :variant([case("to", :named("Pong"))]))
  pong = define("Pong", :record([field("back", :named("Ping"))]))
  expect sample_of(:named("Ping"), [ping, pong]) == "no values"
}

test "an empty list or another case is a way out" {
  expect sample_of(:list(:named("Endless")), [endless()]) == "[]"
  expect sample_of(:variant([case("a", :named("Endless")), case("b", text)]), [endless()])
    == `b("")`
  expect sample_of(:record([field("xs", :named("Chain"))]), [chain("Chain", int8)]) == `{xs: end}`
}

test "a smaller case is preferred" {
  point = define("Point", :record([field("x", :named("N")), field("y", :named("N"))]))
  root: Type = :variant([case("some", :named("Point")), case("none")])
  expect sample_of(root, [define("N", int8), point]) == "none"
}
