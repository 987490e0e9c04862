test "lost characters are flagged" {
  expect flag_of(each("M\u{fffd}ller", "\u{fffd}", "M?ller \u{fffd}")) == :replaced
  expect flag_of(each("M?ller", "?ukasz", "O?Brien", "Jos? Garcia", "Ana Jos?", "???? ??????"))
    == :question_mark
  expect flag_of(each("voilÃ ", "JosÃ", "â€œhiâ€ she said")) == :cut_short
}

test "what is garbled past an exact repair is flagged" {
  expect flag_of(
    each(
      "José MuÃ±oz",
      "José Ãœber",
      "Peña NÃºmero",
      "José Mu√±oz",
      "a\u{81}b",
      "Jos%E9",
      "&eacute;",
    )
  ) == :unexplained
}

test "real questions, links and accents aren't flagged" {
  text = each(
    "",
    "?",
    "Paid?",
    "Really?? I doubt it",
    "¿Qué tal?",
    "Ça va ?",
    "https://example.com/?q=a",
    "SÃO PAULO",
    "IRMÃ",
    "château",
    "SPÓŁKA",
    "l’école",
    "100%COTTON",
    "10%DE",
  )
  expect flag_of(text) is none
}

test "the marks point at the damage" {
  expect marks("M?l\u{fffd}é nÃ±o").map(mark => mark?.name else "-").join(" ")
    == "- question_mark - replaced - - - unexplained unexplained -"
}

test "a question in capitalized words can't be told from a name, so it's flagged to be safe" {
  expect flag_of(each("Jos?? Garcia", "Really?? No")) == :question_mark
}
