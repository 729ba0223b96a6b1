// The primitive types, and the widenings between them that lose nothing.

import ./value { Value }

pub type Primitive =
  | bool
  | int8
  | int16
  | int32
  | int64
  | uint8
  | uint16
  | uint32
  | uint64
  | float32
  | float64
  | text
  | bytes

data Span { low: i128, high: i128 }

// The numbers that an integer type holds.
table integer_span(primitive: Primitive) -> Span? {
  :int8   => Span { low: -0x80, high: 0x7f }
  :int16  => Span { low: -0x8000, high: 0x7fff }
  :int32  => Span { low: -0x8000_0000, high: 0x7fff_ffff }
  :int64  => Span { low: -0x8000_0000_0000_0000, high: 0x7fff_ffff_ffff_ffff }
  :uint8  => Span { low: 0, high: 0xff }
  :uint16 => Span { low: 0, high: 0xffff }
  :uint32 => Span { low: 0, high: 0xffff_ffff }
  :uint64 => Span { low: 0, high: 0xffff_ffff_ffff_ffff }
  :bool or :float32 or :float64 or :text or :bytes => none
}

// The longest run of integers that a type holds exactly.
fn exact_span(primitive: Primitive) -> Span? {
  match primitive {
    :float32 => Span { low: -0x100_0000, high: 0x100_0000 }
    :float64 => Span { low: -0x20_0000_0000_0000, high: 0x20_0000_0000_0000 }
    else => integer_span(primitive)
  }
}

// What each primitive's name promises. It shares nothing with the table of spans, so that a slip in
// either one is caught.
spec fn is_of_type(value: Value, primitive: Primitive) -> Bool {
  match primitive {
    :bool => value is :bool(_)
    :int8 => is_signed(value, 8)
    :int16 => is_signed(value, 16)
    :int32 => is_signed(value, 32)
    :int64 => is_signed(value, 64)
    :uint8 => is_unsigned(value, 8)
    :uint16 => is_unsigned(value, 16)
    :uint32 => is_unsigned(value, 32)
    :uint64 => is_unsigned(value, 64)
    :float32 => value is :float32(_)
    :float64 => value is :float64(_)
    :text => value is :text(_)
    :bytes => value is :bytes(_)
  }
}

spec fn is_signed(value: Value, bits: u8) -> Bool {
  count: Int = 1 << bits
  value is :int(number) and -count <= 2 * number < count
}

spec fn is_unsigned(value: Value, bits: u8) -> Bool {
  count: Int = 1 << bits
  value is :int(number) and 0 <= number < count
}

pub fn Primitive.holds(self, value: Value) -> Bool {
  claim result == is_of_type(value, self)

  match value {
    :bool(_) => self is :bool
    :int(number) => integer_span(self) is some(span) and span.low <= number <= span.high
    :float32(_) => self is :float32
    :float64(_) => self is :float64
    :text(_) => self is :text
    :bytes(_) => self is :bytes
    :list(_) | :record(_) | :case(_, _) => false
  }
}

// Whether every value of this type has an exact counterpart in the other.
pub fn Primitive.widens_to(self, target: Primitive) -> Bool {
  if integer_span(self) is some(span) {
    return exact_span(target) is some(room) and room.low <= span.low and span.high <= room.high
  }

  self == target or (self, target) is (:float32, :float64) | (:text, :bytes)
}

// Returns a value's counterpart in a type that its own type widens to.
pub fn widened(value: Value, target: Primitive) -> Value {
  // An integer stays the same number in a wider integer type, and text becomes its own bytes.
  claim if target.holds(value) { identical(result, value) }
  claim if value is :int(_) and target is not (:float32 | :float64) { identical(result, value) }
  claim if value is :text(text) and target is :bytes {
    result is :bytes(bytes) and bytes == text.bytes
  }

  match (value, target) {
    (:int(number), :float32) => :float32(F32(number))
    (:int(number), :float64) => :float64(F64(number))
    (:float32(number), :float64) => :float64(F64(number))
    (:text(text), :bytes) => :bytes(copy text.bytes)
    else => value
  }
}

// The harm that a widening must never do: two different old values becoming one new value. The
// prover can't follow a conversion to a float, so those are left to the tests.
pub proof fn widening_merges_nothing(source: Primitive, target: Primitive, a: Value, b: Value) {
  require source.widens_to(target), source.holds(a), source.holds(b)
  require target is not (:float32 | :float64)
  claim if identical(widened(a, target), widened(b, target)) { identical(a, b) }
}

pub proof fn widened_value_is_valid(source: Primitive, target: Primitive, value: Value) {
  require source.widens_to(target), source.holds(value)
  claim target.holds(widened(value, target))
}

// Returns a value of this type that the target would lose, if there is one, so that an example
// shows why the change is refused.
pub fn Primitive.hardest_for(self, target: Primitive) -> Value {
  claim @holds(result)

  // That settles it between integer types. A float or bytes could still have a counterpart that's
  // held in another way, so the tests try every pair.
  claim @widens_to(target) or not target.holds(result)

  if integer_span(self) is some(span) {
    is_too_low = integer_span(target) is some(room) and span.low < room.low
    return :int(if is_too_low { span.low } else { span.high })
  }

  match self {
    :float32 => :float32(0.5)
    :float64 => :float64(0.1)
    :text => :text("a")
    :bytes => :bytes([0xff])
    else => :bool(true)
  }
}

pub data Widening { source: Primitive, target: Primitive }

// The widenings that the user permits. They don't chain: each pair has to be listed.
pub type Widenings { permitted: List<Widening> }
  claim every widening in @permitted { widening.source.widens_to(widening.target) }

pub data LossyWidening { source: Primitive, target: Primitive }

LossyWidening is Shown {
  fn text(self) -> Text { "{@source.name} to {@target.name} isn't a lossless widening" }
}

pub fn Widenings.of(pairs: [(Primitive, Primitive)]) -> Widenings fails LossyWidening {
  claim fails == pairs.any(((source, target)) => not source.widens_to(target))
  claim if succeeds {
    every source: Primitive {
      every target: Primitive {
        result.permits(source, target) == pairs.has((source, target))
      }
    }
  }

  for (source, target) in pairs {
    if not source.widens_to(target) { fail LossyWidening { source, target } }
  }

  Widenings { permitted: pairs.map(((source, target)) => Widening { source, target }) }
}

pub fn Widenings.nothing() -> Widenings {
  claim every source: Primitive {
    every target: Primitive { not result.permits(source, target) }
  }

  Widenings { permitted: [] }
}

pub fn Widenings.all_lossless() -> Widenings {
  pairs = Primitive.all.flat_map(source => Primitive.all.map(target => Widening { source, target }))
  Widenings { permitted: pairs.filter(pair => pair.source.widens_to(pair.target)) }
}

pub fn Widenings.permits(self, source: Primitive, target: Primitive) -> Bool {
  claim if result { source.widens_to(target) }

  @permitted.has(Widening { source, target })
}
