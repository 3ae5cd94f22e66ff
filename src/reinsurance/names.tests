import ./samples { blank_symbols, chars_with }

test "a name may have accents, spaces and punctuation" {
  for name in ["Viña Curicó", "O'Higgins 1.250, Depto. Nº 3", "Münchener Rück", "東京海上"] {
    expect Name.of(name) == name
  }
}

// The command respells the first two as it reads them, but a caller of the library might not.
test "a look-alike of a name can't be built" {
  for typed in ["Vin\u{303}a Sur", "Viña\u{a0}Sur", "Viña Sur\u{200b}", "\u{feff}Viña Sur"] {
    expect Name.of(typed) is none
  }
}

// The list is README.md's.
test "a name is refused for just the characters that users are told of" {
  listed = Set.of(chars_with(["White_Space", "Default_Ignorable_Code_Point"]) + blank_symbols)
  var wrong = List<Text>()
  for code in 0..0x110000 {
    c = Char.of(u32(code)) else continue
    typed = "1{c}2"
    is_control = code is 0..=0x1f | 0x7f..=0x9f | 0x10fe80..=0x10feff
    is_refused = is_control or (listed.has(c) and c != ' ') or unicode.nfc(typed) != typed
    if (Name.of(typed) is none) != is_refused { wrong.push(code.hex(4)) }
  }

  expect wrong == []
}
