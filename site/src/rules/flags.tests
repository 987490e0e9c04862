import unicode

test "lost characters are flagged" {
  expect flag_of(each("M\u{fffd}ller", "\u{fffd}", "M?ller \u{fffd}")) == :replaced
  expect flag_of(each("M?ller", "?ukasz", "O?Brien", "Jos? Garcia", "Ana Jos?", "???? ??????"))
    == :question_mark
  expect flag_of(each("voilÃ ", "JosÃ", "â€œhiâ€ she said")) == :cut_short
}

test "what is garbled past an exact repair is flagged" {
  expect flag_of(
    each(
      "José MuÃ±oz",
      "José Ãœber",
      "Peña NÃºmero",
      "José Mu√±oz",
      "a\u{81}b",
      "Jos%E9",
      "&eacute;",
    )
  ) == :unexplained
}

test "real questions, links and accents aren't flagged" {
  text = each(
    "",
    "?",
    "Has she paid?",
    "Oh really? I doubt it",
    "¿Qué tal?",
    "Ça va ?",
    "https://example.com/?q=a",
    "SÃO PAULO",
    "IRMÃ",
    "château",
    "SPÓŁKA",
    "l’école",
    "100%COTTON",
    "10%DE",
  )
  expect flag_of(text) is none
}

test "the flags point at the damage" {
  expect by_character("M?l\u{fffd}é nÃ±o").map(flag => flag?.name else "-").join(" ")
    == "- question_mark - replaced - - - unexplained unexplained -"
}

test "a lone stump gives way to a footprint that it's part of, and a run of stumps doesn't" {
  expect flag_of("é aÄ") == :cut_short and flag_of("é aÄŚ") == :unexplained
  expect by_character("ÃÂÃÂ©").map(flag => flag?.name else "-").join(" ")
    == "cut_short cut_short cut_short cut_short unexplained"
}

test "a question in capitalized words can't be told from a name, so it's flagged to be safe" {
  expect flag_of(each("Jos?? Garcia", "Really?? No")) == :question_mark
}

test "a question is only spared if it has two words, one ?, and then a capital or nothing" {
  expect flag_of(
    each("Paid?", "Really?? I doubt it", "Has she paid? no", "Has she paid? ", "(has she paid?)")
  ) == :question_mark
}

table Word | text: Str                      | has_letter: Bool | is_capitalized: Bool {
  name     | "Andr"                         | true             | true
  accented | "École"                        | true             | true
  small    | "de"                           | true             | false
  caseless | "山田"                         | true             | false
  link     | "https://example.com/find?q=a" | true             | false
  figure   | "12"                           | false            | false
}

table Gap  | text: Str {
  space    | " "
  no_break | "\u{a0}"
  wide     | " \n"
}

type AtMostTwo = Size where it <= 2
data Part { word: Word, question_marks: AtMostTwo, gap: Gap }
type Parts = List<Part> where it.size <= 5

test "a ? after a letter is flagged, unless it's in a link or ends a question" (parts: Parts) {
  is_name = parts.all(part => part.word.is_capitalized or not part.word.has_letter)
  var text = "", expected = List<Flag?>()
  for index, part in parts {
    next = parts.get(index + 1)
    is_question = part.question_marks == 1
      and parts[..index + 1].count(earlier => earlier.word.has_letter) >= 2
      and (next?.word.is_capitalized else true)
      and not is_name
    is_lost = part.word.has_letter and part.word != :link and not is_question
    gap = if next is none { "" } else { part.gap.text }
    text.add(part.word.text + "?".repeat(part.question_marks) + gap)
    expected.grow_by(part.word.text.char_count(), none)
    expected.grow_by(part.question_marks, if is_lost { :question_mark } else { none })
    expected.grow_by(gap.char_count(), none)
  }

  expect by_character(text) == expected
  expect flag_of(text) == expected.filter_map(flag => flag).first()
}

test "something with no letter in it, put before a text's last word, never changes its flag" {
  words = each("Rue Andr?", "éRIC DUPR?", "Has she paid?", "Paid?").words().list()
  for extra in ["12", "&", "-", "(3)", "№5", "1½"] {
    for at in 0..words.size {
      expect flag_of((words[..at] + [extra] + words[at..]).join(" ")) == flag_of(words.join(" "))
    }
  }
}

test "a word with a ? in place of any of its letters is flagged" {
  letters = each("Andrée", "MÜLLER", "Иванов").char_list()
  lost = each(1..63)  // A bit for each letter, with at least one kept.
  damaged = List.filled_by(6, at => if ((lost >> at) & 1) == 1 { '?' } else { letters[at] })
  expect flag_of(Text.from_chars(damaged) + each("", " de la Cruz", " example.com/a"))
    == :question_mark
}

test "a garbled letter is flagged as cut short just if its second half was dropped" {
  page = each(CodePage.windows_1252, CodePage.latin_1)
  for code in 0xA0..0x180 {
    garbled = page.decode("{Char.of(u32(code)) else panic("these are all characters")}").char_list()
    expect flag_of("Apa{garbled[0]}{garbled[1]}e") != :cut_short
    expect ["Apa{garbled[0]}e", "Apa{garbled[0]}", "Apé{garbled[0]} Li"].all(
      text => flag_of(text) == :cut_short
    )

    // "Ângela", "Änne" and "Åsa" are names, so only an "Ã" gives itself away here.
    expected: Flag? = if garbled[0] == 'Ã' { :cut_short } else { none }
    expect flag_of("{garbled[0]}az") == expected and flag_of("D{garbled[0]}za") == expected
  }
}

test "the start of a garbled letter is an ordinary letter among capitals" {
  expect flag_of(each("MÃLLER", "CÂMARA", "HÄKKINEN", "UMEÅ", "Is it in UMEÅ?")) is none
}

test "a letter that was garbled twice is flagged if it lost its invisible characters" {
  (before, after) = each(("D", "n"), ("D", "N"), ("d", "n"), ("", "n"), ("a ", " b"))
  for code in 0xC0..0x180 {
    letter = Char.of(u32(code)) else panic("these are all characters")
    garbled = CodePage.latin_1.decode(CodePage.latin_1.decode("{letter}"))
    kept = garbled.char_list().filter(char => unicode.category(char) != :control)
    expect flag_of("{before}{Text.from_chars(kept)}{after}") == :cut_short
  }
}

test "a garbled character that stands alone is flagged if its second half is gone" {
  (before, after) = (each("", "Parti ", "10", "("), each("", " ", "  Paris"))
  for code in 0xA0..0x100 {
    garbled = CodePage.windows_1252.decode("{Char(u8(code))}").char_list()
    expect flag_of("{before}{garbled[0]}{after}") == :cut_short
  }
}

test "any byte outside ASCII is flagged as a lone percent code, unless it's in a link" {
  (before, after) = each(("", "ric"), ("Jos", ""), ("M", "LLER"), ("Jean ", "mile"), ("d'", "t"))
  for byte in 0x80..=0xFF {
    for digits in [byte.hex(2), byte.hex(2).upper_ascii()] {
      expect flag_of("{before}%{digits}{after}") == :unexplained
      expect flag_of("https://example.com/a%{digits}{after}") is none
    }
  }
}

test "a percentage isn't taken for a code" {
  expect flag_of(each("100%cacao", "5%de", "%80 indirim", "KDV %80", "%90'a", "10%-90%")) is none
}

// reference/make.py writes this from Python's table.
const reference_names: [u8] = embed "reference/html_names.txt"

fn starts_of_html_names() -> Set<Text> {
  var starts = Set<Text>()
  for entry in reference_names.words() {
    name = entry.cut('=').0.utf8_lossy()
    for size in 1..=name.size { starts.add(name[..size]) }
  }

  starts
}

test "a text that ends in a name after & is flagged just if three or more of it start one of HTML's" {
  set_time_limit(120s)
  starts = starts_of_html_names()
  for start in starts {
    for name in [start, "{start}e", "{start}Z", "{start}1"] {
      expected: Flag? = if name.size >= 3 and starts.has(name) { :cut_short } else { none }
      expect flag_of("Jos&{name}") == expected
    }
  }
}

test "an escape that's cut off is flagged from its start, if it ends its text outside a link" {
  (escape, shortest) = each(
    ("&eacute;", 4),
    ("&frac12;", 4),
    ("&#233;", 2),
    ("&#xe9;", 2),
    ("&#X0E9;", 2),
    ("%C3", 2),
    ("%2c", 2),
    (`\u00e9`, 2),
    (`\uD83D`, 2),
  )
  for size in 1..escape.size {
    stump = escape[..size]
    expected: Flag? = if size >= shortest { :cut_short } else { none }
    for before in ["Jos", "Иван", "R&D 5% Zoë", "example.com/a Jos", "example.com/a\u{a0}Jos"] {
      expect flag_of(before + stump) == expected
      var each_flag: List<Flag?> = List.filled(before.char_count(), none)
      each_flag.grow_by(size, expected)
      expect by_character(before + stump) == each_flag
    }

    for text in ["Jos{stump} Li", "Jos{stump} ", "https://a.b/Jos{stump}", "see a.b/Jos{stump}"] {
      expect flag_of(text) is none
    }
  }
}

test "an ending that no escape starts with isn't flagged" {
  expect flag_of(each("Jos&#2a", "Jos&#xg", "Jos&#-1", "5%C", "%C", "Jos%G", `Jos\u0g`, `Jos\U00`))
    is none
}
