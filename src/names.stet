// How a name looks to the people who read it.
import unicode

// A name that's being given to a season, a squad or a meet.
pub type NewName = Text
  where is_legible(it) and it.char_count() <= 60,
    "must be 1 to 60 characters, with something to see and no control characters"

pub fn is_legible(name: Str) -> Bool {
  not name.chars.any(c => c.is_unsafe_to_print()) and not as_seen(name).is_empty()
}

// Whether two names differ only in case, spacing, invisible characters or the width of a letter.
pub fn look_alike(one: Str, other: Str) -> Bool { as_seen(one) == as_seen(other) }

// Unicode counts this as a symbol, though it's drawn as a space.
const braille_blank = "\u{2800}"

// The text that all names which look like this one have in common.
pub fn as_seen(name: Str) -> Text {
  var visible = ""
  for c in name.replace(braille_blank, " ").chars {
    if not unicode.is_default_ignorable(c) { visible.push_char(c) }
  }

  unicode.name_key(unicode.words(unicode.nfkc(visible)).join(" "))
}
