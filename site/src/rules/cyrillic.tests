test "a word of accents may be Cyrillic, unless it's stumps or its text repeats one" {
  expect misread_words("é Èâàí ÐÑÑÐ".char_list()) == [Stretch { start: 2, end: 6 }]
  expect misread_words(each("Ëåâ", "ÐÑÑÐ", "Èâàí ÕÕÕÕ").char_list()).is_empty()
}
