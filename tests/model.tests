// A slow and plain version of the rules, written on descriptions. It calls none of the package's
// logic, so it also checks the definitions that the proofs rest on.

import evolution { Action, Definition, Flaw, Part, Primitive, Type, Value }

pub data Description { root: Type, definitions: List<Definition> }

// The model's widenings. Others, such as int8 to float32, are lossless too, but aren't permitted.
pub const permitted: List<(Primitive, Primitive)> = [
  (:int8, :int16),
  (:int16, :float32),
  (:int32, :float64),
  (:uint8, :int32),
  (:uint16, :uint64),
  (:uint32, :int64),
  (:float32, :float64),
  (:text, :bytes),
]

// The least and the greatest value of an integer type, and two values of any other.
table extremes_of(primitive: Primitive) -> (Value, Value) {
  :bool    => (:bool(false), :bool(true))
  :int8    => (:int(-128), :int(127))
  :int16   => (:int(-32_768), :int(32_767))
  :int32   => (:int(-2_147_483_648), :int(2_147_483_647))
  :int64   => (:int(-9_223_372_036_854_775_808), :int(9_223_372_036_854_775_807))
  :uint8   => (:int(0), :int(255))
  :uint16  => (:int(0), :int(65_535))
  :uint32  => (:int(0), :int(4_294_967_295))
  :uint64  => (:int(0), :int(18_446_744_073_709_551_615))
  :float32 => (:float32(-0.1), :float32(0.5))
  :float64 => (:float64(-0.1), :float64(1e300))
  :text    => (:text(""), :text("é"))
  :bytes   => (:bytes([]), :bytes([0, 255]))
}

fn primitive_holds(primitive: Primitive, value: Value) -> Bool {
  (least, greatest) = extremes_of(primitive)
  match (least, value, greatest) {
    (:int(low), :int(number), :int(high)) => low <= number <= high
    (:bool(_), :bool(_), _) | (:text(_), :text(_), _) | (:bytes(_), :bytes(_), _) => true
    (:float32(_), :float32(_), _) | (:float64(_), :float64(_), _) => true
    else => false
  }
}

// The type as it is without a list's mark, which only matters where a value is wrapped.
fn Description.shape(self, type: Type) -> Type? {
  found = try @followed(type)
  if found is :wrapper_list(item) { :list(item) } else { found }
}

// Follows names to a type that isn't one, and returns none if there is none.
fn Description.followed(self, type: Type) -> Type? {
  var found = copy type
  for _ in 0..=@definitions.size {
    :named(name) = found else return found
    found = (try @definitions.first_where(definition => definition.name == name)).type
  }

  none
}

pub fn Description.is_well_formed(self) -> Bool {
  types = [@root] + @definitions.map(definition => definition.type)
  Set.of(@definitions.map(definition => definition.name)).size == @definitions.size
    and types.all(type => @is_sound(type))
}

// The type that a mark on this one leads to.
fn Description.behind_mark(self, type: Type) -> Type? {
  match try @followed(type) {
    :wrapper_list(item) => item
    :record(fields) => (try fields.first_where(field => field.is_wrapper)).type
    :variant(cases) => (try cases.first_where(case => case.is_wrapper)).payload
    else => none
  }
}

fn Description.marks_go_round(self, type: Type) -> Bool {
  var passed: List<Type> = [type]
  while @behind_mark(passed[passed.size - 1]) is some(next) {
    if passed.has(next) { return true }
    passed.push(next)
  }

  false
}

fn Description.is_sound(self, type: Type) -> Bool {
  not @marks_go_round(type) and match type {
    :primitive(_) => true
    :named(_) => @shape(type) is not none
    :list(item) | :wrapper_list(item) => @is_sound(item)
    :record(fields) => are_apart(fields.map(field => [field.name] + field.aliases))
      and fields.count(field => field.is_wrapper) <= 1
      and not fields.any(field => field.is_wrapper and field.default is not none)
      and fields.all(field => {
        @is_sound(field.type)
          and (field.default.map(default => @holds(field.type, default)) else true)
      })
    :variant(cases) => are_apart(cases.map(case => [case.name] + case.aliases))
      and cases.count(case => case.is_wrapper) <= 1
      and cases.count(case => case.is_catch_all) <= 1
      and cases.all(case => not case.is_catch_all or @shape(case.payload) == :record([]))
      and cases.all(case => @is_sound(case.payload))
  }
}

fn are_apart(members: [List<Text>]) -> Bool {
  members.all(names => members.count(other => other.any(name => names.has(name))) == 1)
}

pub fn Description.holds(self, type: Type, value: Value) -> Bool {
  shape = @shape(type) else return false
  match (shape, value) {
    (:primitive(primitive), _) => primitive_holds(primitive, value)
    (:list(item_type), :list(items)) => items.all(item => @holds(item_type, item))
    (:record(fields), :record(entries)) => entries.size == fields.size
      and fields.all(field => entries.get(field.name) is some(entry) and @holds(field.type, entry))
    (:variant(cases), :case(name, payload)) =>
      cases.any(case => case.name == name and @holds(case.payload, payload))
    else => false
  }
}

// The flaw is true of the part of the value that the path leads to.
pub fn Description.has_flaw(self, type: Type, value: Value, path: [Part], flaw: Flaw) -> Bool {
  shape = @shape(type) else return false
  part = path.first() else return is_flaw_of(shape, value, flaw)
  match (shape, value, part) {
    (:list(item_type), :list(items), :item(at)) => @has_flaw(item_type, items[at], path[1..], flaw)
    (:record(fields), :record(entries), :field(name)) => fields.any(field => {
      field.name == name and @has_flaw(field.type, entries.value[name], path[1..], flaw)
    })
    (:variant(cases), :case(held, payload), :case(name)) => held == name
      and cases.any(case => case.name == name and @has_flaw(case.payload, payload, path[1..], flaw))
    else => false
  }
}

fn is_flaw_of(shape: Type, value: Value, flaw: Flaw) -> Bool {
  match (shape, value, flaw) {
    (:record(fields), :record(entries), :missing_field(name)) =>
      fields.any(field => field.name == name) and not entries.has(name)
    (:record(fields), :record(entries), :unknown_field(name)) =>
      fields.all(field => field.name != name) and entries.has(name)
    (:variant(cases), :case(held, _), :unknown_case(name)) =>
      cases.all(case => case.name != name) and held == name
    (:primitive(primitive), _, :expected(kind)) =>
      kind == primitive.name and not primitive_holds(primitive, value)
    (:list(_), _, :expected("list")) => value is not :list(_)
    (:record(_), _, :expected("record")) => value is not :record(_)
    (:variant(_), _, :expected("variant")) => value is not :case(_, _)
    else => false
  }
}

// Values of the type that are no deeper than `depth`. Between them they use every part of the type
// that so shallow a value can, since each field of a record is varied in turn.
pub fn Description.values(self, type: Type, depth: Int) -> List<Value> {
  shape = @shape(type) else return []
  if depth == 0 { return [] }
  match shape {
    :primitive(primitive) => [extremes_of(primitive).0, extremes_of(primitive).1]
    :list(item_type) => {
      items = @values(item_type, depth - 1)
      [Value.list_of([]), Value.list_of(items)]
    }
    :variant(cases) => cases.flat_map(case => {
      @values(case.payload, depth - 1).map(payload => Value.case_of(case.name, payload))
    })
    :record(fields) => {
      choices = fields.map(field => @values(field.type, depth - 1))
      if choices.any(values => values.is_empty()) { return [] }
      count = choices.map(values => values.size).max() else 1
      List.filled_by(count, pick => Value.record_of(List.filled_by(fields.size, at => {
        (fields[at].name, choices[at][pick % choices[at].size])
      })))
    }
    :named(_) | :wrapper_list(_) => panic("a shape is never a name or a marked list")
  }
}

// A smallest value never needs a name inside itself, so those in `entered` are dead ends.
fn Description.has_values(self, type: Type, entered: List<Text> = []) -> Bool {
  match type {
    :primitive(_) | :list(_) | :wrapper_list(_) => true
    :record(fields) => fields.all(field => @has_values(field.type, entered))
    :variant(cases) => cases.any(case => @has_values(case.payload, entered))
    :named(name) => not entered.has(name)
      and @definitions.any(
        found => found.name == name and @has_values(found.type, entered + [name])
      )
  }
}

// Reads old values as new ones, and notes the path of each part that can't be read, and each case
// that's caught or merged.
pub data Reader {
  older: Description,
  newer: Description,
  troubles: List<List<Part>> = [],
  losses: List<Action> = [],
}

pub fn Reader.read_whole(edit self, value: Value) -> Value? {
  output = @read(@older.root, @newer.root, value, [])
  if @troubles.is_empty() { output } else { none }
}

fn Reader.give_up(edit self, path: [Part]) -> Value {
  @troubles.push(path)
  :text("unreadable")
}

fn Reader.have_nothing_in_common(self, old_type: Type, new_type: Type) -> Bool {
  match (@older.shape(old_type), @newer.shape(new_type)) {
    (some(:primitive(_)), some(:primitive(_))) | (some(:list(_)), some(:list(_))) => false
    (some(:record(older)), some(:record(newer))) => {
      names = newer.flat_map(field => [field.name] + field.aliases)
      not older.any(field => names.has(field.name))
    }
    (some(:variant(older)), some(:variant(newer))) => {
      names = newer.flat_map(case => [case.name] + case.aliases)
      not older.any(case => names.has(case.name) and @older.has_values(case.payload))
    }
    else => true
  }
}

fn Reader.wrap(edit self, wrapper: Type, content: Value, path: [Part]) -> Value {
  match @newer.followed(wrapper) {
    some(:record(fields)) => Value.record_of(fields.map(field => {
      (field.name, if field.is_wrapper { content } else { field.default else @give_up(path) })
    }))
    some(:variant(cases)) => Value.case_of(cases.filter(case => case.is_wrapper)[0].name, content)
    else => Value.list_of([content])
  }
}

fn Reader.read(edit self, old_type: Type, new_type: Type, value: Value, path: List<Part>) -> Value {
  if @newer.behind_mark(new_type) is some(inner) and @have_nothing_in_common(old_type, new_type) {
    return @wrap(new_type, @read(old_type, inner, value, path), path)
  }

  match (@older.shape(old_type), @newer.shape(new_type), value) {
    (some(:primitive(older)), some(:primitive(newer)), _) => {
      if older != newer and not permitted.has((older, newer)) { return @give_up(path) }
      match (newer, value) {
        (:float32, :int(number)) => :float32(F32(number))
        (:float64, :int(number)) => :float64(F64(number))
        (:float64, :float32(number)) => :float64(F64(number))
        (:bytes, :text(text)) => :bytes(copy text.bytes)
        else => value
      }
    }
    (some(:list(older)), some(:list(newer)), :list(items)) => {
      var outputs = List<Value>()
      for at, item in items.value { outputs.push(@read(older, newer, item, path + [:item(at)])) }
      Value.list_of(outputs)
    }
    (some(:record(older)), some(:record(newer)), :record(entries)) => {
      var outputs = List<(Text, Value)>()
      for field in newer {
        sources =
          older.filter(source => source.name == field.name or field.aliases.has(source.name))
        outputs.push(
          (
            field.name,
            match (sources, field.default) {
              ([], some(default)) => default
              ([source], _) => @read(
                source.type,
                field.type,
                entries.value[source.name],
                path + [:field(source.name)],
              )
              else => @give_up(path)
            },
          )
        )
      }

      Value.record_of(outputs)
    }
    (some(:variant(older)), some(:variant(newer)), :case(name, payload)) => {
      source = older.first_where(case => case.name == name) else panic("the value is valid")
      [target] = newer.filter(case => case.name == name or case.aliases.has(name)) else {
        if @have_nothing_in_common(old_type, new_type) { return @give_up(path) }
        catch_all = newer.first_where(case => case.is_catch_all) else return @give_up(path)
        @losses.push(:catch_case(name, catch_all.name))
        return Value.case_of(catch_all.name)
      }

      merged = older
        .filter(case => case.name == target.name or target.aliases.has(case.name))
        .filter(case => @older.has_values(case.payload))

      if merged.size > 1 {
        @losses.push(:merge_cases(merged.map(case => case.name), target.name))
      }

      Value.case_of(
        target.name,
        @read(source.payload, target.payload, payload, path + [:case(name)]),
      )
    }
    else => @give_up(path)
  }
}
