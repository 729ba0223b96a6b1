// The names that the members of one record or variant answer to. No two members may share one, or
// a schema couldn't tell where even its own values belong.

import ../spec/faithful { are_same_aliases }
import ./description { Case, Field, MalformedSchema }
import ./graph { TypeId }
import ./places { Places }

// A field or a case.
pub data Member { name: Text, aliases: List<Text> }

pub spec fn field_members(fields: [Field]) -> [Member] {
  fields.map(field => Member { name: field.name, aliases: field.aliases })
}

pub spec fn case_members(cases: [Case]) -> [Member] {
  cases.map(case => Member { name: case.name, aliases: case.aliases })
}

pub spec fn are_apart(members: [Member]) -> Bool {
  opaque
  every at, member in members {
    every other_at, other in members { at == other_at or not clash(member, other) }
  }
}

spec fn clash(member: Member, other: Member) -> Bool {
  member.name == other.name
    or any alias in member.aliases { alias == other.name or other.aliases.has(alias) }
}

// Every member's name is added in order, and then every member's aliases. `id` is the record's or
// the variant's.
pub data MemberNames {
  id: TypeId,
  members: ProofOnly<List<Member>>,
  own: Set<Text> = Set(),
  aliases: Map<Text, Text> = Map(),
}

// `own` has just the names of the first `count` members, which all differ.
pub spec fn MemberNames.has_names(self, count: Int) -> Bool {
  0 <= count <= @members.size
    and (every at in 0..count {
      @own.has(@members[at].name)
        and every earlier in 0..at { @members[earlier].name != @members[at].name }
    })
    and every name in @own {
      any at in 0..count { @members[at].name == name }
    }
}

// `aliases` has just the aliases of the first `count` members, and each leads to its member.
pub spec fn MemberNames.has_aliases(self, count: Int) -> Bool {
  0 <= count <= @members.size
    and (every at in 0..count { @lead_to(@members[at].aliases, @members[at].name) })
    and every alias, name in @aliases {
      not @own.has(alias) and any at in 0..count {
        @members[at].name == name and @members[at].aliases.has(alias)
      }
    }
}

spec fn MemberNames.lead_to(self, aliases: [Text], name: Str) -> Bool {
  every alias in aliases { alias == name or @aliases.get(alias) == name }
}

pub fn MemberNames.add(edit self, name: Str, places: Places, at: ProofOnly<Size>) {
  proved require @id < places.size()
  proved require at < @members.size and @members[at].name == name and @has_names(at)
  claim if succeeds { @has_names(at + 1) } else { not are_apart(@members) }

  if @own.has(name) {
    fail MalformedSchema { place: places.of_type(@id), fault: :duplicate_name(name) }
  }

  @own.add(name)
}

// Returns the aliases without those that say nothing new: repeats, and the member's own name.
pub fn MemberNames.add_aliases(
  edit self,
  name: Str,
  aliases: [Text],
  places: Places,
  at: ProofOnly<Size>,
) -> List<Text> {
  proved require @id < places.size()
  proved require at < @members.size
    and @members[at].name == name
    and @members[at].aliases == aliases
  proved require @has_names(@members.size) and @has_aliases(at)
  claim identical(@own, old @own) and identical(@members, old @members)
  claim if succeeds { @has_aliases(at + 1) }
  claim if fails { not are_apart(@members) }
  claim if succeeds {
    are_same_aliases(result, name, aliases) and every alias in result { not @own.has(alias) }
  }

  var added = List<Text>()
  for done, alias in aliases {
    invariant @lead_to(aliases[..done], name) and added.all_distinct(kept => kept)
    invariant every other, owner in old @aliases { owner != name and @aliases.get(other) == owner }
    invariant every other, owner in @aliases {
      (old @aliases).get(other) == owner or (owner == name and added.has(other))
    }

    invariant every kept in added {
      kept != name and aliases.has(kept) and @aliases.get(kept) == name and not @own.has(kept)
    }

    if alias == name or @aliases.get(alias) == name { continue }
    if @own.has(alias) or @aliases.has(alias) {
      fail MalformedSchema { place: places.of_type(@id), fault: :ambiguous_alias(alias) }
    }

    @aliases[alias] = name
    added.push(alias)
  }

  added
}

pub proof fn added_members_are_apart(names: MemberNames) {
  require names.has_names(names.members.size), names.has_aliases(names.members.size)
  claim are_apart(names.members)
}
