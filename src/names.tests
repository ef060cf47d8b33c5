test "names that a reader can tell apart are different" {
  expect not look_alike("Owls", "Owls 2") and not look_alike("Night Owls", "NightOwls")
  expect not look_alike("Rosé", "Rose") and not look_alike("🦉", "🦅")
  expect look_alike("Rosé", "ROSE\u{301}") and look_alike("Owls", "\u{ff2f}wls")
}

test "names in other scripts, and emoji, may have the joiners that they need" {
  for name in ["🏃\u{200d}♀\u{fe0f}", "جغد\u{200c}ها", "ふくろう", "O'Neil & Co."] {
    expect is_legible(name)
  }
}

test "no invisible character or space makes a new name, or is a name by itself" {
  for code in 0..0xe_1000 {
    c = Char.of(u32(code)) else continue
    if c.is_space() {
      expect look_alike("{c}Night{c}{c}Owls{c}", "Night Owls") and not is_legible("{c}")
    } else if unicode.is_default_ignorable(c) {
      expect look_alike("{c}Night {c} Ow{c}ls", "Night Owls") and not is_legible("{c}")
    }
  }
}

test "names that the store's index would confuse look alike" {
  for code in 0..0x2_0000 {
    c = Char.of(u32(code)) else continue
    key = unicode.name_key("a{c}a")
    if key != "a{c}a" { expect look_alike("a{c}a", key) }
  }
}

test "a legible name is never blank, so it can be saved" (name: Text) {
  expect not is_legible(name) or not name.is_blank()
}
