// The form that a schema takes once its names are resolved: a list of types that refer to each
// other by position. This module says what it means for a value to be valid, and tests that.

import ../values/primitive { Primitive }
import ../values/spelling { spelled }
import ../values/value { Part, Value, path_text, weight_of_record }

pub type TypeId = Size

pub data FieldNode { type: TypeId, aliases: List<Text> = [], default: Value? = none }

// `aliases` leads from a former name to the case that now stands for it.
pub data Cases { payloads: Map<Text, TypeId>, aliases: Map<Text, Text> = Map() }

pub type Node = primitive(Primitive) | list(TypeId) | record(Map<Text, FieldNode>) | variant(Cases)

// The definition of a valid value. A record has exactly the fields of its type: defaults and
// aliases play no part until a value is converted.
pub spec fn is_valid(nodes: [Node], id: Int, value: Value) -> Bool {
  node = nodes.get(id) else return false
  match node {
    :primitive(primitive) => primitive.holds(value)
    :list(item_type) => value is :list(items)
      and every item in items { is_valid(nodes, item_type, item) }
    :record(fields) => value is :record(entries)
      and (every name, _ in fields { entries.has(name) })
      and every name, entry in entries {
        fields.get(name) is some(field) and is_valid(nodes, field.type, entry)
      }
    :variant(cases) => value is :case(name, payload)
      and cases.payloads.get(name) is some(payload_type)
      and is_valid(nodes, payload_type, payload)
  }
}

// Every type that this one refers to is among the first `count`.
pub spec fn refers_below(node: Node, count: Int) -> Bool {
  match node {
    :primitive(_) => true
    :list(item_type) => item_type < count
    :record(fields) => every _, field in fields { field.type < count }
    :variant(cases) => every _, payload_type in cases.payloads { payload_type < count }
  }
}

pub spec fn is_closed(nodes: [Node]) -> Bool {
  every node in nodes { refers_below(node, nodes.size) }
}

// No field of a record has another's name as an alias.
pub spec fn aliases_are_not_names(node: Node) -> Bool {
  :record(fields) = node else return true
  every _, field in fields {
    every alias in field.aliases { not fields.has(alias) }
  }
}

// The type's name in a message.
pub fn Node.kind(self) -> Text {
  match self {
    :primitive(primitive) => primitive.name
    :list(_) => "list"
    :record(_) => "record"
    :variant(_) => "variant"
  }
}

pub type Flaw = expected(Text) | missing_field(Text) | unknown_field(Text) | unknown_case(Text)

pub data InvalidValue { path: List<Part>, flaw: Flaw }

InvalidValue is Shown {
  fn text(self) -> Text {
    flaw = match @flaw {
      :expected(kind) => "expected a value of type {kind}"
      :missing_field(name) => "the field {spelled(name)} is missing"
      :unknown_field(name) => "the type has no field {spelled(name)}"
      :unknown_case(name) => "the type has no case {spelled(name)}"
    }

    "at {path_text(@path)}, {flaw}"
  }
}

// A value that still has to be tested. Its path is its parent's, of `depth` parts, and then `part`.
data Pending { type: TypeId, value: Value, depth: Size, part: Part? }

spec fn all_valid(nodes: [Node], pending: [Pending]) -> Bool {
  every next in pending { is_valid(nodes, next.type, next.value) }
}

// Returns a place where the value isn't valid, if there is one. It keeps its own stack, so that a
// long linked list is no harder than a short one.
pub fn find_invalid(nodes: [Node], root: TypeId, value: Value) -> InvalidValue? {
  proved require is_closed(nodes) and root < nodes.size
  claim (result is none) == is_valid(nodes, root, value)
  claim terminates
  claim never panics

  var pending: List<Pending> = [Pending { type: root, value, depth: 0, part: none }]
  var path = List<Part>()
  while pending.pop() is some(next) {
    invariant every each_one in pending { each_one.type < nodes.size }
    invariant is_valid(nodes, root, value) == all_valid(nodes, pending)
    decreases pending.sum(each_one => each_one.value.weight())

    path.truncate(next.depth)
    if next.part is some(part) { path.push(part) }
    if outer_flaw(nodes[next.type], next.value) is some(flaw) { return InvalidValue { path, flaw } }
    pending.append(children(nodes, next.type, next.value, path.size))
  }

  none
}

// Tests a value without looking inside its children.
fn outer_flaw(node: Node, value: Value) -> Flaw? {
  match (node, value) {
    (:primitive(primitive), _) if primitive.holds(value) => none
    (:list(_), :list(_)) => none
    (:record(fields), :record(entries)) => {
      for name, _ in fields {
        if not entries.has(name) { return :missing_field(name) }
      }

      for name, _ in entries {
        if not fields.has(name) { return :unknown_field(name) }
      }

      none
    }
    (:variant(cases), :case(name, _)) => if cases.payloads.has(name) {
      none
    } else {
      :unknown_case(name)
    }
    else => :expected(node.kind())
  }
}

fn children(nodes: [Node], id: TypeId, value: Value, depth: Size) -> List<Pending> {
  proved require is_closed(nodes) and id < nodes.size and outer_flaw(nodes[id], value) is none
  claim every child in result { child.type < nodes.size }
  claim is_valid(nodes, id, value) == all_valid(nodes, result)
  claim result.sum(child => child.value.weight()) < value.weight()

  proof weight_of_record(value)
  match (nodes[id], value) {
    (:list(type), :list(items)) =>
      List.filled_by(items.size, at => Pending { type, value: items[at], depth, part: :item(at) })
    (:record(fields), :record(entries)) => entries.map((name, entry) => Pending {
      type: fields[name].type,
      value: entry,
      depth,
      part: :field(name),
    })
    (:variant(cases), :case(name, payload)) => [
      Pending { type: cases.payloads[name], value: payload.value, depth, part: :case(name) },
    ]
    else => []
  }
}
