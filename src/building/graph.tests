// Tree = leaf(uint8) | branch({ children: [Tree] })
fn tree_nodes() -> List<Node> {
  [
    :variant(Cases { payloads: Map.of_pairs([("leaf", 1), ("branch", 2)]) }),
    :primitive(:uint8),
    :record(Map.of_pairs([("children", FieldNode { type: 3 })])),
    :list(0),
  ]
}

fn leaf(number: Int) -> Value { Value.case_of("leaf", :int(number)) }

fn branch(children: [Value]) -> Value {
  Value.case_of("branch", Value.record_of([("children", Value.list_of(children))]))
}

fn complaint(value: Value) -> Text {
  invalid = find_invalid(tree_nodes(), 0, value) else return "valid"
  "{invalid}"
}

expect complaint(branch([leaf(0), branch([]), branch([leaf(255)])])) == "valid"

test "an invalid value is refused with its path" {
  expect complaint(:bool(true)) == "at $, expected a value of type variant"
  expect complaint(Value.case_of("twig")) == "at $, the type has no case twig"
  expect complaint(Value.case_of("branch")) == "at $:branch, the field children is missing"
  expect complaint(branch([branch([leaf(1)]), leaf(256), branch([leaf(2)])]))
    == "at $:branch.children[1]:leaf, expected a value of type uint8"

  extra = Value.record_of([("children", Value.list_of([])), ("age", :int(1))])
  expect complaint(Value.case_of("branch", extra)) == "at $:branch, the type has no field age"
}
