fn utf8_read_as(page: CodePage) -> Misreading { Misreading { saved_as: :utf8, read_as: page } }

// These garbled forms come from Python's codecs, and not from this project's tables.
test "each code page garbles in its own way" {
  cases: List<(CodePage, Text)> = [
    (:windows_1252, "ZoÃ«â€™s"),
    (:latin_1, "ZoÃ«â\u{80}\u{99}s"),
    (:mac_roman, "Zo√´‚Äôs"),
    (:windows_1250, "ZoĂ«â€™s"),
    (:windows_1251, "ZoГ«вЂ™s"),
    (:dos_437, "Zo├½ΓÇÖs"),
    (:dos_850, "Zo├½ÔÇÖs"),
  ]
  for (page, garbled) in cases {
    expect utf8_read_as(page).apply("Zoë’s") == garbled
    expect utf8_read_as(page).undo(garbled) == "Zoë’s"
  }
}

test "a byte that Windows leaves undefined still comes back" {
  expect utf8_read_as(:windows_1252).undo("Ã\u{81}lvaro") == "Álvaro"
}

test "one code page can be misread as another" {
  cyrillic = Misreading { saved_as: :legacy(:windows_1251), read_as: :windows_1252 }
  expect cyrillic.undo("Èâàí") == "Иван"
  expect cyrillic.apply("José") is none
}

test "text that is healthy, half garbled or cut short can't be undone" {
  expect utf8_read_as(:windows_1252).undo(each("José", "José MuÃ±oz", "itâ€", "王", "Ã\u{fffd}"))
    is none
}
