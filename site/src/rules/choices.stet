// What the person has approved, and the list that comes of it.
import ./repair { Chain, Repair }
import ./rewriting { rewrite }
import ./survey { Survey }

// `skipped` has the indexes of cells to leave as they are, even if their group is approved.
pub data Choices { approved: Set<Chain> = Set(), skipped: Set<Size> = Set() }

// Returns the cell's repair if it's to be made.
pub fn Choices.repair_for(self, survey: Survey, index: Size) -> Repair? {
  cure = try survey.findings.get(index)?.repair
  if @approved.has(cure.chain()) and not @skipped.has(index) { cure } else { none }
}

// Returns what the cell will say in the export.
pub fn Choices.value_of(self, survey: Survey, index: Size) -> Text {
  @repair_for(survey, index)?.text else survey.sheet.cells[index].value()
}

pub fn Choices.count_repairs(self, survey: Survey) -> Int {
  survey.findings.count((index, _) => @repair_for(survey, index) is not none)
}

// What the export has for one cell, with its quotes and its ending.
fn Choices.write_cell(self, survey: Survey, index: Size) -> Text {
  require index < survey.sheet.cells.size
  spec original = survey.sheet.cells[index]
  spec offered = survey.findings.get(index)?.repair
  claim if offered is some(cure) and @approved.has(cure.chain()) and not @skipped.has(index) {
    cure.pasted == original.value()
      and result == rewrite(survey.sheet, index, cure.text)?.as_written()
  } else {
    result == original.as_written()
  }

  chosen = @repair_for(survey, index) else return survey.sheet.cells[index].as_written()
  rewrite(survey.sheet, index, chosen.text)?.as_written()
    else panic("a survey's repairs can all be written")
}

pub fn Choices.write_list(self, survey: Survey) -> Text {
  spec indexes = range_list(0, survey.sheet.cells.size)
  claim result.bytes
    == survey.sheet.mark.bytes + indexes.flat_map(at => @write_cell(survey, at).bytes)

  // Approving nothing changes nothing, down to the quotes and the line endings.
  claim if @approved.is_empty() { result == survey.sheet.pasted }

  var list = copy survey.sheet.mark
  for index in 0..survey.sheet.cells.size {
    invariant if @approved.is_empty() {
      list.bytes
        == survey.sheet.mark.bytes
          + survey.sheet.cells[..index].flat_map(item => item.as_written().bytes)
    }

    list.add(@write_cell(survey, index))
  }

  list
}
