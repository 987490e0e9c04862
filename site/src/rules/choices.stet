// What the person has approved and corrected, and the list that comes of it.
import ./flags { Flag }
import ./repair { Chain, Repair }
import ./rewriting { Rewrite, rewrite }
import ./sheet { Sheet }
import ./survey { Survey }

part proofs/choices

pub const corrected_label = "Corrected by hand"

// `skipped` has the indexes of cells to leave as they are, even if their group is approved.
// `corrections` has the text that she typed for a cell, by its index.
pub data Choices {
  approved: Set<Chain> = Set(),
  skipped: Set<Size> = Set(),
  corrections: Map<Size, Text> = Map(),
  approves_corrections: Bool = false,
}

// Returns the cell's repair if it's to be made.
pub fn Choices.repair_for(self, survey: Survey, index: Size) -> Repair? {
  if @corrections.has(index) { return none }
  cure = try survey.findings.get(index)?.repair
  if @approved.has(cure.chain()) and not @skipped.has(index) { cure } else { none }
}

// Returns the cell's correction if it's to be made.
pub fn Choices.correction_for(self, index: Size) -> Text? {
  if @approves_corrections { @corrections.get(index) } else { none }
}

// Returns none for a cell that's exported as it was pasted.
fn Choices.new_value(self, survey: Survey, index: Size) -> Text? {
  @correction_for(index) else try @repair_for(survey, index)?.text
}

// Returns what the cell will say in the export.
pub fn Choices.value_of(self, survey: Survey, index: Size) -> Text {
  require index < survey.sheet.cells.size
  spec offered = survey.findings.get(index)?.repair
  claim result
    == if @corrections.get(index) is some(typed) {
      if @approves_corrections { typed } else { survey.sheet.cells[index].value() }
    } else if offered is some(cure) and @approved.has(cure.chain()) and not @skipped.has(index) {
      cure.text
    } else {
      survey.sheet.cells[index].value()
    }

  @new_value(survey, index) else survey.sheet.cells[index].value()
}

// What the cell would say if everything were approved, and it weren't left out.
pub fn Choices.best_text(self, survey: Survey, index: Size) -> Text {
  require index < survey.sheet.cells.size

  if @corrections.get(index) is some(typed) { return typed }
  survey.findings.get(index)?.best_text() else survey.sheet.cells[index].value()
}

// A correction settles whatever the cell was flagged for.
pub fn Choices.flag_of(self, survey: Survey, index: Size) -> Flag? {
  if @corrections.has(index) { none } else { survey.findings.get(index)?.flag }
}

pub fn Choices.count_repairs(self, survey: Survey) -> Int {
  survey.findings.count((index, _) => @repair_for(survey, index) is not none)
}

// What the export has for one cell, with its quotes and its ending.
pub fn Choices.write_cell(self, survey: Survey, index: Size) -> Text {
  require index < survey.sheet.cells.size
  spec original = survey.sheet.cells[index]
  spec offered = survey.findings.get(index)?.repair
  claim if @corrections.get(index) is some(typed) {
    if @approves_corrections and typed != original.value() {
      result == rewrite(survey.sheet, index, typed)?.as_written()
    } else {
      result == original.as_written()
    }
  } else if offered is some(cure) and @approved.has(cure.chain()) and not @skipped.has(index) {
    cure.pasted == original.value()
      and result == rewrite(survey.sheet, index, cure.text)?.as_written()
  } else {
    result == original.as_written()
  }

  claim result.bytes == rewriting.bytes_of(@stand_in(survey, index))
  claim @stands_in(survey, index, @stand_in(survey, index))

  value = @new_value(survey, index) else return survey.sheet.cells[index].as_written()
  rewrite(survey.sheet, index, value)?.as_written()
    else panic("a survey's repairs and a job's corrections can all be written")
}

pub fn Choices.write_list(self, survey: Survey) -> Text {
  spec indexes = range_list(0, survey.sheet.cells.size)
  claim result.bytes
    == survey.sheet.bom.bytes + indexes.flat_map(at => @write_cell(survey, at).bytes)

  // Approving nothing changes nothing, down to the quotes and the line endings.
  claim if @approved.is_empty() and not @approves_corrections { result == survey.sheet.pasted }

  // Whatever is approved or typed, no cell moves.
  claim every again: Sheet {
    if again.pasted == result and again.separator == survey.sheet.separator {
      @is_read_back(survey, again)
    }
  }

  var list = copy survey.sheet.bom
  spec var written: List<Rewrite> = []
  for index in 0..survey.sheet.cells.size {
    invariant if @approved.is_empty() and not @approves_corrections {
      list.bytes
        == survey.sheet.bom.bytes
          + survey.sheet.cells[..index].flat_map(item => item.as_written().bytes)
    }

    invariant list.bytes
      == survey.sheet.bom.bytes + written.flat_map(item => rewriting.bytes_of(item))

    // Each cell so far has its own value, and is written so as to leave the others alone.
    invariant written.size == index and every at in 0..index { @stands_in(survey, at, written[at]) }

    list.add(@write_cell(survey, index))
    spec written = written + [@stand_in(survey, index)]
  }

  prove every again: Sheet {
    if again.pasted == list and again.separator == survey.sheet.separator {
      @is_read_back(survey, again)
    }
  } by {
    stand_ins_read_back(self, survey, written, again)
  }

  list
}

// `again` has the same cells in the same rows and columns, each with the text that was chosen.
// The first cell's new text may start with a byte order mark, which is then read as the list's.
spec fn Choices.is_read_back(self, survey: Survey, again: Sheet) -> Bool {
  again.cells.size == survey.sheet.cells.size and every at in 0..again.cells.size {
    (item, value) = (again.cells[at], @value_of(survey, at))
    gains_a_bom = at == 0 and survey.sheet.bom.is_empty() and not again.bom.is_empty()
    again.place_of(at) == survey.sheet.place_of(at)
      and item.ending == survey.sheet.cells[at].ending
      and value == if gains_a_bom { again.bom + item.raw } else { item.value() }
  }
}
