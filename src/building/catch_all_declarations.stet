// Finds the catch-all that each variant declares, and refuses a malformed one. Like marks, they're
// kept beside the graph, since they play no part in which values are valid. `find_catcher`, in
// matching.stet, decides when one catches.

import ./description { MalformedSchema, Type }
import ./graph { Node, TypeId }
import ./places { Origin, Places }

pub spec fn has_one_catch_all_at_most(type: Type) -> Bool {
  :variant(cases) = type else return true
  every at, case in cases {
    if case.is_catch_all {
      every earlier in 0..at { not cases[earlier].is_catch_all }
    }
  }
}

// This is the name of the catch-all that was declared in the type, or none was.
pub spec fn is_catch_all_of(catch_all: Text?, type: Type) -> Bool {
  has_one_catch_all_at_most(type) and match (type, catch_all) {
    (:variant(cases), some(name)) => any case in cases { case.is_catch_all and case.name == name }
    (:variant(cases), none) => every case in cases { not case.is_catch_all }
    else => catch_all is none
  }
}

pub spec fn are_catch_alls_of(catch_alls: Map<TypeId, Text>, types: [Type]) -> Bool {
  every id, type in types { is_catch_all_of(catch_alls.get(id), type) }
}

pub fn find_catch_all(type: Type, id: TypeId, places: Places) -> Text? fails MalformedSchema {
  proved require id < places.size()
  claim succeeds == has_one_catch_all_at_most(type)
  claim if succeeds { is_catch_all_of(result, type) }

  :variant(cases) = type else return none
  var found: Text? = none
  for case in cases {
    if not case.is_catch_all { continue }
    if found is some(first) {
      fail MalformedSchema { place: places.of_type(id), fault: :two_catch_alls(first, case.name) }
    }

    found = case.name
  }

  found
}

// The node is a variant, and its case of this name holds the empty record.
pub fn carries_nothing(nodes: [Node], node: Node, name: Text) -> Bool {
  node is :variant(cases)
    and cases.payloads.get(name) is some(payload)
    and nodes.get(payload) is some(:record(fields))
    and fields.is_empty()
}

pub spec fn catch_alls_are_empty(nodes: [Node], catch_alls: Map<TypeId, Text>) -> Bool {
  every id, node in nodes {
    if catch_alls.get(id) is some(name) { carries_nothing(nodes, node, name) }
  }
}

// This waits for the whole graph, since a payload may be a name.
pub fn refuse_catch_all_payloads(nodes: [Node], catch_alls: Map<TypeId, Text>, places: Places)
    fails MalformedSchema {
  proved require nodes.size == places.size()
  claim succeeds == catch_alls_are_empty(nodes, catch_alls)

  for id, node in nodes {
    name = catch_alls.get(id) else continue
    if not carries_nothing(nodes, node, name) {
      place = places.of(Origin.case(id, name))
      fail MalformedSchema { place, fault: :catch_all_payload }
    }
  }
}
