test "ordinary writing has no sign of damage" {
  expect plausibility(
    each("", "McDonald", "José Muñoz", "SÃO PAULO", "“it’s”", "Иван", "山田さんPC", "€5", "Ștefan")
  ) == 100
}

test "each sign of damage adds its points" {
  expect oddness("a&amp;b%20c") == 10  // Two escapes.
  expect oddness("it\u{92}s") == 8  // A control character, which touches two letters.
  expect oddness("JosÃ©") == 9  // A capital inside a word, a symbol after it, and a footprint.
  expect oddness("Ãœber") == 3  // Only a footprint.
  expect oddness("Èâàí") == 4  // A run of accents.
  expect oddness("Ivaн") == 5  // Two scripts in one word.
}

expect plausibility("a&amp;b%20c") == 50

test "the accents that may be excused are just the small letters from à to ÿ" {
  char = Char(u8(each(0..256)))
  expect is_small_accent(char) == (char >= 'à' and unicode.category(char) == :lowercase_letter)
}

test oddness_of_capitals {
  "KöLN"        => 3
  "KöLN MáLAGA" => 6
  "JOSé"        => 0
  "PčDESIAT"    => 0
  "KöLN &amp;"  => 3
}
