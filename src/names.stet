// What people call an account, a gauge, a road or a culvert.
import unicode

pub type Name = Text
  where 1 <= it.char_count() <= 100 and unicode.trim(it) == it,
    "must have 1 to 100 characters, with no space at either end"

// The tables' unique indexes aren't enough, since `lower` tells "Straße" from "STRASSE".
pub fn is_among(name: Str, others: [Text]) -> Bool {
  key = key_of(name)
  others.any(other => key_of(other) == key)
}

// Adds two rules to `name_key`'s: i, I, ı and İ are one letter, and a run of white space is one
// space.
fn key_of(name: Str) -> Text {
  var key = "", base: Char = ' '
  for c in unicode.nfd(unicode.name_key(name)).chars {
    // An İ is now an i with a second dot, which may come after another accent.
    if c == '\u{307}' and base == 'i' { continue }

    plain: Char = if c == 'ı' { 'i' } else if c.is_space() { ' ' } else { c }
    if plain == ' ' and key.ends_with(" ") { continue }

    key.push_char(plain)
    if unicode.category(plain) is not :nonspacing_mark { base = plain }
  }

  key
}
