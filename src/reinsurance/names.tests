test "a name may have accents, spaces and punctuation" {
  for name in ["Viña Curicó", "O'Higgins 1.250, Depto. Nº 3", "Münchener Rück", "東京海上"] {
    expect Name.of(name) == name
  }
}

// The command respells the first two as it reads them, but a caller of the library might not.
test "a look-alike of a name can't be built" {
  for typed in ["Vin\u{303}a Sur", "Viña\u{a0}Sur", "Viña Sur\u{200b}", "\u{feff}Viña Sur"] {
    expect Name.of(typed) is none
  }
}
