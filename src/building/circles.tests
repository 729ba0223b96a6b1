import /tests/helpers { case, define, field, int32, marked_case, marked_field, optional, refusal }
import ../schema { Schema }
import ./description { Field, Type }

const circle = "its marks lead back to it, so it would wrap a value forever"

test "marks can't lead back to a type, even one that the root doesn't use" {
  expect refusal(int32, [
    define("A", :wrapper_list(:named("B"))),
    define("B", optional(:named("A"))),
  ]) == "A: {circle}"

  back: Type = :named(each("A", "Synonym"))
  type = each(Type.wrapper_list(back), optional(back), Type.record([marked_field("a", back)]))
  expect refusal(int32, [define("Synonym", :named("A")), define("A", type)]) == "A: {circle}"
}

test "the place is on the circle, and not on the way to it" {
  expect refusal(:named("Way"), [
    define("Way", optional(:wrapper_list(:named("Round")))),
    define("Round", optional(:wrapper_list(:named("Round")))),
  ]) == "Round: {circle}"
}

test "a recursion is fine if any part of it is unmarked" {
  back: Type = :named("A")
  type = each(
    optional(:list(back)),
    Type.wrapper_list(:variant([case("again", back), marked_case("done", int32)])),
    Type.wrapper_list(:record([field("again", back), marked_field("done", int32)])),
  )

  _ = Schema.new(back, [define("A", type)])
}

test "marks that meet aren't a circle" {
  shared = define("Shared", optional(:wrapper_list(int32)))
  users = [define("A", optional(:named("Shared"))), define("B", :wrapper_list(:named("Shared")))]
  _ = Schema.new(int32, [users[0], shared, users[1]])
}
