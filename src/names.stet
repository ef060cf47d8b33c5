// How a name looks to the people who read it.
import unicode

// A name that's being given to a season, a squad or a meet.
pub type NewName = Text
  where is_legible(it) and it.char_count() <= 60,
    "must be 1 to 60 characters, with something to see and no control characters"

pub fn is_legible(name: Str) -> Bool {
  not name.chars.any(c => c.is_unsafe_to_print()) and not as_seen(name).is_empty()
}

// Whether two names differ only in case, spacing, invisible characters or the width of a letter.
pub fn look_alike(one: Str, other: Str) -> Bool { as_seen(one) == as_seen(other) }

// The text that all names which look like this one have in common.
pub fn as_seen(name: Str) -> Text {
  // NFKC writes some characters with spaces of its own, such as a lone accent.
  unicode.name_key(without_blanks(unicode.nfkc(without_blanks(name))))
}

fn without_blanks(text: Str) -> Text {
  var visible = ""
  for c in text.chars {
    if not is_blank(c) { visible.push_char(c) }
  }

  visible
}

// Unicode doesn't count these last ones as spaces or as ignorable: the blank braille pattern, the
// two blank hieroglyphs, the Khitan filler and the null notehead.
fn is_blank(c: Char) -> Bool {
  c.is_space()
    or unicode.is_default_ignorable(c)
    or c is '\u{2800}' | '\u{13441}' | '\u{13442}' | '\u{16fe4}' | '\u{1d159}'
}
