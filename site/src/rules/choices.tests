import ./cell { Separator }
import ./sheet { Sheet }

fn approving_all(survey: Survey) -> Choices {
  Choices { approved: Set.of(survey.groups().map(group => group.chain)) }
}

test "only the approved group changes, and a skipped cell doesn't" {
  survey = Survey(Sheet("\u{feff}\"ZoÃ«\",a&amp;b\r\n \"x\" ,RenÃ©e\nJosÃ©,M?ller", :comma))
  choices = Choices { approved: Set.of([survey.groups()[0].chain]), skipped: Set.of([3]) }
  expect choices.write_list(survey) == "\u{feff}\"Zoë\",a&amp;b\r\n \"x\" ,RenÃ©e\nJosé,M?ller"
  expect choices.count_repairs(survey) == 2
}

test "a repair that uncovers a separator, a quote or a line break is quoted" {
  survey = Survey(Sheet("a%2Cb,&quot;c&quot;,d%0Ae,f%3Bg", :comma))
  expect approving_all(survey).write_list(survey) == "\"a,b\",\"\"\"c\"\"\",\"d\ne\",f;g"
}

test "quotes uncovered on two lines don't join them into one cell" {
  survey = Survey(Sheet("&quot;a\nb&quot;", :line))
  expect approving_all(survey).write_list(survey) == `"""a"` + "\n" + `b"`
}

const scraps = [
  "a", "é", "Ã©", "&amp;", "%2C", "%3B", "%09", "%0A", "&quot;", "?", ",", ";", "\t", "|", "\n",
  "\r\n",
]

test "the export reads back with every cell in its place" (picks: List<u8>, separator: Separator) {
  survey = Survey(Sheet(picks.map(pick => scraps[pick % 16]).join(""), separator))
  exported = Sheet(approving_all(survey).write_list(survey), separator)
  expect exported.cells.size == survey.sheet.cells.size
  for index, before in survey.sheet.cells {
    expect exported.cells[index].ending == before.ending
    expect exported.cells[index].value()
      == (survey.findings.get(index)?.best_text() else before.value())
  }
}
