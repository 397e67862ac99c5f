// What people call an account, a gauge, a road or a culvert.
import unicode

pub type Name = Text
  where 1 <= it.char_count() <= 100 and unicode.trim(it) == it,
    "must have 1 to 100 characters, with no space at either end"

// The tables' unique indexes aren't enough, since `lower` tells "Straße" from "STRASSE".
pub fn is_among(name: Str, others: [Text]) -> Bool {
  key = key_of(name)
  others.any(other => key_of(other) == key)
}

// `name_key` turns İ into an i with a second dot, where `lower` gives a plain i.
fn key_of(name: Str) -> Text { unicode.name_key(name).replace("i\u{307}", "i") }
