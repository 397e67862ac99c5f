// What people call an account, a gauge, a road or a culvert.
import unicode

pub type Name = Text
  where 1 <= it.char_count() <= 100 and unicode.trim(it) == it,
    "must have 1 to 100 characters, with no space at either end"
