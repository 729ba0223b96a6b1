// Writes a value as text, in full or abbreviated.

part of value

Value is Shown {
  fn text(self) -> Text { @abbreviated(Int.max_value()) }
}

// What's still to be written. A value is borrowed, and a list or a record goes on from the child at
// that position, so that nothing past the limit is copied or visited.
type Piece = literal(Text) | value(read Value, Size)

// Writes the value out, or if that takes more than max_size bytes, as much as fits and then "...".
pub fn Value.abbreviated(self, max_size: Int) -> Text {
  claim result.size <= max(max_size, 0) + "...".size

  var out = "", pending: List<Piece> = [:value(self, 0)]
  while pending.pop() is some(piece) {
    match piece {
      :literal(text) => out.add(text)
      :value(value, at) => pending.append(pieces_of(value, at, max(max_size, 0)).reversed())
    }

    if out.size > max_size { return out.first_bytes(max_size) + "..." }
  }

  out
}

// A piece may be cut short, but only after its first max_size bytes.
fn pieces_of(value: Value, at: Size, max_size: Int) -> List<Piece> {
  match value {
    :bool(flag) => [:literal("{flag}")]
    :int(number) => [:literal("{number}")]
    :float32(number) => [:literal("{number}")]
    :float64(number) => [:literal("{number}")]
    :text(text) => [:literal(json.quote(start_of(text, max_size)))]
    :bytes(bytes) => [:literal("<{codec.hex(bytes.first_items(max_size))}>")]
    :list(items) => {
      item = items.get(at) else return [:literal(if at == 0 { "[]" } else { "]" })]
      [:literal(if at == 0 { "[" } else { ", " }), :value(item, 0), :value(value, at + 1)]
    }
    :record(fields) => {
      if at == fields.size {
        return [:literal(if at == 0 { "\{}" } else { "}" })]
      }

      label = "{if at == 0 { "\{" } else { ", " }}{spelled_start(fields.key_at(at), max_size)}: "
      [:literal(label), :value(fields.value_at(at), 0), :value(value, at + 1)]
    }
    :case(name, :record(fields)) if fields.is_empty() => [:literal(spelled_start(name, max_size))]
    :case(name, payload) => [
      :literal("{spelled_start(name, max_size)}("),
      :value(payload.value, 0),
      :literal(")"),
    ]
  }
}

// It's the whole name that says whether its start is quoted.
fn spelled_start(name: Str, max_size: Int) -> Text {
  start = start_of(name, max_size)
  if is_plain(name) { start } else { json.quote(start) }
}

// The whole text, or more than max_size bytes of it. A character takes up to four.
fn start_of(text: Str, max_size: Int) -> Str { text.first_bytes(min(max_size, text.size) + 4) }
