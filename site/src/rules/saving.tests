import ./cell { Separator }
import ./helpers { approving_all, text_from }
import ./sheet { Sheet }

test "UTF-8 keeps the list's own byte order mark, and For Excel adds one only if there's none" {
  expect file_bytes("Zoë", :utf8, false) == concat(["Zoë"])
  expect file_bytes("Zoë", :utf8, true) == concat(["\u{feff}Zoë"])
  expect file_bytes("\u{feff}Zoë", :utf8, each(false, true)) == concat(["\u{feff}Zoë"])
}

test "a code page has one byte for each character, and no byte order mark" {
  list = each("", "\u{feff}") + "\"Łódź\";€\r\n"
  expect file_bytes(list, :legacy(:windows_1250), each(false, true))
    == concat(["\"", [0xA3, 0xF3], "d", [0x9F], "\";", [0x80], "\r\n"])
}

test "nothing stands in for a character that the code page lacks" {
  list = each("Łódź", "€5", "M\u{fffd}ller", "Rene\u{301}e", "😀", "a\u{feff}", "\u{feff}\u{feff}a")
  expect file_bytes(list, :legacy(:latin_1), false) is none
}

test "the misfits are the cells as they'd be exported, each with its first such character" {
  survey = Survey(Sheet("Köln,Łódź\n&#321;ukasz,Ren√©e", :comma))
  expect misfits(survey, Choices {}, :windows_1252)
    == [Misfit { index: 1, char: 'Ł' }, Misfit { index: 3, char: '√' }]
  expect misfits(survey, approving_all(survey), :windows_1252)
    == [Misfit { index: 1, char: 'Ł' }, Misfit { index: 2, char: 'Ł' }]
  expect misfits(survey, approving_all(survey), :windows_1250).is_empty()
}

test "a restored byte order mark is only a misfit if it doesn't start the list" {
  (list, cells): (Str, List<Size>) =
    each(("ï»¿a,b", []), ("\u{feff}ï»¿a,b", [0]), ("a,ï»¿b", [1]), ("\u{feff}", []), ("", []))
  survey = Survey(Sheet(list, :comma))
  expect misfits(survey, approving_all(survey), :latin_1).map(misfit => misfit.index) == cells
}

const scraps = ["a", "é", "Ł", "Ã©", "&euro;", "%2C", "\u{feff}", "ï»¿", "\"", ",", "\n"]

type Picks = List<u8> where it.size <= 6

test "a list has misfits just when it can't be saved" (
  picks: Picks,
  separator: Separator,
  page: CodePage,
  is_approved: Bool,
) {
  survey = Survey(Sheet(text_from(scraps, picks), separator))
  chosen = if is_approved { approving_all(survey) } else { Choices {} }
  expect misfits(survey, chosen, page).is_empty()
    == (file_bytes(chosen.write_list(survey), :legacy(page), false) is not none)
}
