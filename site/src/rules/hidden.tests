test "every character that's drawn as nothing or as a space has a name, apart from ASCII's spaces" {
  for code in 0x7F..=0xFFFF {
    char = Char.of(u32(code)) else continue
    is_hidden =
      unicode.is_default_ignorable(char) or char.is_space() or unicode.category(char) == :control
    expect (char, pieces_of("{char}")[0] is :named(_)) == (char, is_hidden)
  }
}

test "ASCII's white space is only named if that's asked for" {
  expect pieces_of("a \t\n\r\u{1a}b") == [:shown("a \t\n\r"), :named("SUB"), :shown("b")]
  expect pieces_of(" \t\n\r", names_spaces: true)
    == [:named("SPACE"), :named("TAB"), :named("LF"), :named("CR")]
}

expect in_a_label("Pr\u{1a}nom\u{a0}") == "Pr[SUB]nom\u{a0}"
