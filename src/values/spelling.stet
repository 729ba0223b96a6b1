// How a name is written into text, so that it can't pass for a place, another name or another line.

import json

const plain_characters = ascii_set_where(c => c.is_letter() or c.is_digit() or c is '_' | '-')

pub fn is_plain(name: Str) -> Bool {
  not name.is_empty() and name.bytes.skip(0, plain_characters) == name.size
}

// A plain name as it is, and any other as a text value is written.
pub fn spelled(name: Str) -> Text {
  if is_plain(name) { name } else { json.quote(name) }
}

// How a member follows its parent, in a place or a path.
pub fn field_label(name: Str) -> Text { ".{spelled(name)}" }

pub fn case_label(name: Str) -> Text { ":{spelled(name)}" }
