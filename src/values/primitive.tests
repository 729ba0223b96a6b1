test "an integer type holds its own range and no more" {
  (primitive, low, high) = each(
    (Primitive.int8, i128(i8.min_value()), i128(i8.max_value())),
    (Primitive.int16, i128(i16.min_value()), i128(i16.max_value())),
    (Primitive.int32, i128(i32.min_value()), i128(i32.max_value())),
    (Primitive.int64, i128(Int.min_value()), i128(Int.max_value())),
    (Primitive.uint8, i128(0), i128(u8.max_value())),
    (Primitive.uint16, i128(0), i128(u16.max_value())),
    (Primitive.uint32, i128(0), i128(u32.max_value())),
    (Primitive.uint64, i128(0), i128(u64.max_value())),
  )

  expect primitive.holds(:int(low)) and primitive.holds(:int(high))
  expect not primitive.holds(:int(low - 1)) and not primitive.holds(:int(high + 1))
}

fn holders_of(value: Value) -> Text {
  Primitive.all.filter(primitive => primitive.holds(value)).map(holder => holder.name).join(" ")
}

test holders_of {
  :bool(false)             => "bool"
  :int(0)                  => "int8 int16 int32 int64 uint8 uint16 uint32 uint64"
  :float32(0.0)            => "float32"
  :float32(F32.nan())      => "float32"
  :float64(0.0)            => "float64"
  :float64(F64.infinity()) => "float64"
  :text("")                => "text"
  :bytes([])               => "bytes"
  Value.list_of([])        => ""
  Value.record_of([])      => ""
  Value.case_of("a")       => ""
}

table wider_than(source: Primitive) -> Str {
  :int8    => "int16 int32 int64 float32 float64"
  :int16   => "int32 int64 float32 float64"
  :int32   => "int64 float64"
  :uint8   => "int16 int32 int64 uint16 uint32 uint64 float32 float64"
  :uint16  => "int32 int64 uint32 uint64 float32 float64"
  :uint32  => "int64 uint64 float64"
  :float32 => "float64"
  :text    => "bytes"
  else     => ""
}

test "these are all the lossless widenings" {
  source = each(Primitive.all)
  all = Widenings.all_lossless()
  targets = Primitive.all.filter(target => target != source and all.permits(source, target))
  expect targets.map(target => target.name).join(" ") == wider_than(source)
}

test "only the listed widenings are permitted, and they don't chain" {
  widenings = Widenings.of([(:int8, :int16), (:int16, :int32)])
  expect widenings.permits(:int8, :int16) and not widenings.permits(:int8, :int32)
  expect not Widenings.nothing().permits(:int8, :int16)
}

expect Widenings.of([(:int8, :int16), (:int64, :float64)]) fails LossyWidening {
  source: :int64,
  target: :float64,
}

test "the first lossy widening is the one that's refused" {
  _ = Widenings.of([(:int8, :int16), (:int64, :float64), (:bytes, :text)]) catch lossy {
    expect "{lossy}" == "int64 to float64 isn't a lossless widening"
    return
  }

  panic("expected a refusal")
}

test "an integer can be recovered from the float that it's widened to" (small: u16, large: u32) {
  for number in [Int(small), -Int(small)] {
    expect widened(:int(number), :float32) is :float32(float) and float.to_int() == number
  }

  for number in [Int(large), -Int(large)] {
    expect widened(:int(number), :float64) is :float64(float) and float.to_int() == number
  }
}

test "a float32 can be recovered from its float64" (number: F32) {
  expect widened(:float32(number), :float64) is :float64(wide)
    and if number.is_nan() { wide.is_nan() } else { F32(wide).bits() == number.bits() }
}

test "text can be recovered from its bytes" (text: Text) {
  expect widened(:text(text), :bytes) is :bytes(bytes) and bytes.utf8() == text
}
