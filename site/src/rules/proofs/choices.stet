part of choices

// What the export has in a cell's place.
spec fn Choices.stand_in(self, survey: Survey, index: Size) -> Rewrite {
  require index < survey.sheet.cells.size

  untouched = Rewrite { bom: "", cell: survey.sheet.cells[index] }
  value = @new_value(survey, index) else return untouched
  rewrite(survey.sheet, index, value) else untouched
}

spec fn Choices.stands_in(self, survey: Survey, index: Int, written: Rewrite) -> Bool {
  rewriting.may_replace(survey.sheet, index, written)
    and @value_of(survey, index)
      == if written.bom.is_empty() { written.cell.value() } else { written.bom + written.cell.raw }
}

proof fn stand_ins_read_back(chosen: Choices, survey: Survey, written: [Rewrite], again: Sheet) {
  require written.size == survey.sheet.cells.size
  require every at in 0..written.size { chosen.stands_in(survey, at, written[at]) }
  require again.separator == survey.sheet.separator
  require again.pasted.bytes
    == survey.sheet.bom.bytes + written.flat_map(item => rewriting.bytes_of(item))
  claim chosen.is_read_back(survey, again)

  rewriting.rewrites_read_back(survey.sheet, written, again)
  sheet.endings_decide_places(again, survey.sheet)
}
