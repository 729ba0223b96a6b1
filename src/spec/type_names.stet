// What a type's name means in a description. These are definitions for claims, and never run.

import ../building/description { Definition, Type }

// The type itself or, if it's a name, the first type that it leads to which isn't one. It's none if
// the name is unknown, or only leads round in a circle.
pub spec fn shape_of(definitions: [Definition], type: Type) -> Type? {
  if type is :named(name) { shape_named(definitions, name) } else { type }
}

pub spec fn shape_named(definitions: [Definition], name: Text) -> Type? {
  opaque
  followed(definitions, name, synonym_count(definitions))
}

pub spec fn definition_of(definitions: [Definition], name: Text) -> Type? {
  definitions[try definitions.find_where(definition => definition.name == name)].type
}

// A synonym is a definition that's only another name.
pub spec fn synonym_count(definitions: [Definition]) -> Int {
  definitions.count(definition => definition.type is :named(_))
}

// Follows a name through at most `hops` synonyms.
pub spec fn followed(definitions: [Definition], name: Text, hops: Int) -> Type? {
  decreases hops + 1

  if hops < 0 { return none }
  type = try definition_of(definitions, name)
  if type is :named(next) { followed(definitions, next, hops - 1) } else { type }
}

// A name means whatever its definition does, so the limit on hops never cuts a chain short.
pub proof fn name_means_its_definition(definitions: [Definition], name: Text) {
  claim match definition_of(definitions, name) {
    some(type) => identical(shape_named(definitions, name), shape_of(definitions, type))
    none => shape_named(definitions, name) is none
  }

  if definition_of(definitions, name) is some(:named(next)) {
    count = synonym_count(definitions)
    spare_hop_changes_nothing(definitions, next, count - 1)
    each_hop_is_another_synonym(definitions, name, count + 1)
    prove synonyms_within(definitions, count + 1) <= count
  }
}

proof fn spare_hop_changes_nothing(definitions: [Definition], name: Text, hops: Int) {
  decreases hops + 1
  claim if followed(definitions, name, hops) is not none {
    identical(followed(definitions, name, hops + 1), followed(definitions, name, hops))
  }

  if hops >= 0 and definition_of(definitions, name) is some(:named(next)) {
    spare_hop_changes_nothing(definitions, next, hops - 1)
  }
}

spec fn synonyms_within(definitions: [Definition], hops: Int) -> Int {
  definitions.count(definition => is_synonym_within(definitions, definition, hops))
}

spec fn is_synonym_within(definitions: [Definition], definition: Definition, hops: Int) -> Bool {
  definition.type is :named(_) and followed(definitions, definition.name, hops) is not none
}

proof fn each_hop_is_another_synonym(definitions: [Definition], name: Text, hops: Int) {
  require hops >= 0
  decreases hops
  claim if followed(definitions, name, hops) is not none
      and followed(definitions, name, hops - 1) is none {
    synonyms_within(definitions, hops) >= hops
  }

  if hops > 0 and definition_of(definitions, name) is some(:named(next)) {
    each_hop_is_another_synonym(definitions, next, hops - 1)
    prove every definition in definitions {
      if is_synonym_within(definitions, definition, hops - 1) {
        is_synonym_within(definitions, definition, hops)
      }
    } by {
      spare_hop_changes_nothing(definitions, definition.name, hops - 1)
    }
  }
}
