test "names that a reader can tell apart are different" {
  expect not look_alike("Owls", "Owls 2") and not look_alike("Night Owls", "Night-Owls")
  expect not look_alike("Rosé", "Rose") and not look_alike("🦉", "🦅")
  expect look_alike("Rosé", "ROSE\u{301}") and look_alike("Owls", "\u{ff2f}wls")
}

test "names in other scripts, and emoji, may have the joiners that they need" {
  for name in ["🏃\u{200d}♀\u{fe0f}", "جغد\u{200c}ها", "ふくろう", "O'Neil & Co."] {
    expect is_legible(name)
  }
}

// Unicode has these as symbols, letters or marks, though it means them to be drawn as nothing.
const blank_by_design = [
  '\u{2800}',   // braille pattern blank
  '\u{13441}',  // Egyptian hieroglyph full blank
  '\u{13442}',  // Egyptian hieroglyph half blank
  '\u{16fe4}',  // Khitan small script filler
  '\u{1d159}',  // musical symbol null notehead
]

fn unseen_chars() -> List<Char> {
  var found: List<Char> = copy blank_by_design[..]
  for code in 0..0xe_1000 {
    c = Char.of(u32(code)) else continue
    if c.is_space() or unicode.is_default_ignorable(c) { found.push(c) }
  }

  found
}

test "no invisible character or space makes a new name, wherever it's put, or is a name by itself" {
  for c in unseen_chars() {
    expect not is_legible("{c}") and look_alike("{c}Night{c}{c}Owls{c}", "Night Owls")

    // The last three have letters that change with their neighbors.
    for name in ["Night Owls", "Rose\u{301}", "\u{1107}\u{116e}", "ΟΔΟΣ Α"] {
      for (at, _) in unicode.char_indices(name) {
        disguised = "{name[..at]}{c}{name[at..]}"
        expect look_alike(disguised, name) and look_alike(unicode.lower(disguised), name)
      }
    }
  }
}

test "case makes no new name, except by Turkish rules" {
  expect not look_alike("Işık", "IŞIK")
  for code in 0..0x2_0000 {
    c = Char.of(u32(code)) else continue
    for other in [unicode.upper("{c}"), unicode.lower("{c}")] {
      if other != "{c}" and c != 'ı' { expect look_alike("a{c}a", "a{other}a") }
    }
  }
}

test "names that the store's index would confuse look alike" {
  for code in 0..0x2_0000 {
    c = Char.of(u32(code)) else continue
    key = unicode.name_key("a{c}a")
    if key != "a{c}a" { expect look_alike("a{c}a", key) }
  }
}

test "a legible name is never blank, so it can be saved" (name: Text) {
  expect not is_legible(name) or not name.is_blank()
}
