// Matches old fields and cases to new ones, and decides from that whether an old type is wrapped
// and whether a catch-all catches.

import ../building/graph { Cases, FieldNode, Node, TypeId }
import ../building/marks { Mark, marked_type }
import ../comparison { Comparison, Pair, share_a_case, share_a_field, sources_of, target_of }
import ../schema { Schema }

// The old fields that a new field answers to, by its name and then by its aliases.
pub fn find_sources(name: Text, field: FieldNode, old_fields: Map<Text, FieldNode>) -> List<Text> {
  claim result == sources_of(name, field, old_fields)

  var sources = List<Text>(), tried: Size = 0
  while next_source(name, field, old_fields, edit tried) is some(source) {
    invariant sources == sources_among(tried, name, field, old_fields)
    decreases field.aliases.size + 1 - tried

    sources.push(source)
  }

  sources
}

// Skips the first `tried` of the field's name and aliases, and returns the next that an old field
// has. It finds one at a time so that `has_shared_field` needs no list and can stop at the first.
fn next_source(
  name: Text,
  field: FieldNode,
  old_fields: Map<Text, FieldNode>,
  edit tried: Size,
) -> read Text? {
  proved require tried <= field.aliases.size + 1

  spec before = sources_among(old tried, name, field, old_fields)

  claim tried <= field.aliases.size + 1
  claim match result {
    some(source) =>
      tried > old tried and sources_among(tried, name, field, old_fields) == before + [source]
    none => sources_of(name, field, old_fields) == before
  }

  while tried <= field.aliases.size {
    invariant old tried <= tried <= field.aliases.size + 1
    invariant sources_among(tried, name, field, old_fields) == before

    source = if tried == 0 { name } else { field.aliases[tried - 1] }
    tried += 1
    if old_fields.has(source) { return source }
  }

  none
}

spec fn sources_among(
  count: Int,
  name: Text,
  field: FieldNode,
  old_fields: Map<Text, FieldNode>,
) -> [Text] {
  ([name] + field.aliases).first_items(count).filter(source => old_fields.has(source))
}

pub data Target { name: read Text, payload: TypeId }

// The new case that answers to an old case's name, as its own name or as an alias.
pub fn find_target(name: Text, new_cases: Cases) -> Target? {
  claim match target_of(name, new_cases) {
    some(new_name) => result is some(target)
      and target.name == new_name
      and new_cases.payloads.get(new_name) == target.payload
    none => result is none
  }

  if new_cases.payloads.get(name) is some(payload) { return Target { name, payload } }
  new_name = try new_cases.aliases.get(name)
  Target { name: new_name, payload: try new_cases.payloads.get(new_name) }
}

// The old value goes where `mark` says, and `inner` is the pair that reads it there.
pub data Wrapping { mark: read Mark, inner: Pair }

// Returns none if the pair's old type isn't wrapped.
pub fn find_wrapping(comparison: Comparison, pair: Pair) -> Wrapping? {
  proved require comparison.has(pair)
  claim match result {
    some(wrapping) => comparison.inner_pair(pair) == wrapping.inner
      and comparison.newer.marks.get(pair.newer) == wrapping.mark
    none => comparison.inner_pair(pair) is none
  }

  mark = try comparison.newer.marks.get(pair.newer)
  new_node = comparison.newer.nodes[pair.newer]
  inner = try marked_type(new_node, mark)
  have_nothing_in_common = match (comparison.older.nodes[pair.older], new_node) {
    (:list(_), :list(_)) => false
    (:record(older), :record(newer)) => not has_shared_field(older, newer)
    (:variant(older), :variant(newer)) => not has_shared_case(older, newer, comparison.older)
    else => true
  }

  if not have_nothing_in_common { return none }
  Wrapping { mark, inner: Pair { older: pair.older, newer: inner } }
}

// The pair's types are variants, with these cases.
pub spec fn are_variants_of(
  comparison: Comparison,
  pair: Pair,
  old_cases: Cases,
  new_cases: Cases,
) -> Bool {
  comparison.has(pair)
    and identical(comparison.older.nodes[pair.older], :variant(old_cases))
    and identical(comparison.newer.nodes[pair.newer], :variant(new_cases))
}

// Returns the catch-all that takes this pair's unanswered cases, if one does.
pub fn find_catcher(
  comparison: Comparison,
  pair: Pair,
  old_cases: Cases,
  new_cases: Cases,
) -> Text? {
  proved require are_variants_of(comparison, pair, old_cases, new_cases)
  claim result == comparison.catch_all(pair)

  catch_all = try comparison.newer.catch_alls.get(pair.newer)
  if has_shared_case(old_cases, new_cases, comparison.older) { catch_all } else { none }
}

fn has_shared_field(old_fields: Map<Text, FieldNode>, new_fields: Map<Text, FieldNode>) -> Bool {
  claim result == share_a_field(old_fields, new_fields)

  new_fields.any((name, field) => {
    var tried: Size = 0
    next_source(name, field, old_fields, edit tried) is not none
  })
}

// It goes through the smaller variant, so that a wide one isn't scanned for each of many wrappers.
fn has_shared_case(old_cases: Cases, new_cases: Cases, old_schema: Schema) -> Bool {
  claim result == share_a_case(old_cases, new_cases, old_schema)

  if old_cases.payloads.size <= new_cases.payloads.size + new_cases.aliases.size {
    old_cases.payloads.any((name, _) => is_shared_case(name, old_cases, new_cases, old_schema))
  } else {
    new_cases.payloads.any((name, _) => is_shared_case(name, old_cases, new_cases, old_schema))
      or new_cases.aliases.any(
        (alias, _) => is_shared_case(alias, old_cases, new_cases, old_schema)
      )
  }
}

fn is_shared_case(name: Text, old_cases: Cases, new_cases: Cases, old_schema: Schema) -> Bool {
  old_cases.payloads.get(name) is some(payload)
    and old_schema.has_finite_values(payload)
    and find_target(name, new_cases) is not none
}
