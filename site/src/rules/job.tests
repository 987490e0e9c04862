import csv
import ./cell { Separator }
import ./helpers { nth_choice, picked }

fn job_of(pasted: Str, separator: Separator) -> Job {
  Job(Source.pasted(pasted), Survey(Sheet(pasted, separator)))
}

fn Job.exported(self) -> Text { @chosen.write_list(@surveyed) }

test "a corrected cell is exported as pasted until it's approved, and never gets its repair" {
  var job = job_of("ZoÃ«,JosÃ©", :comma)
  job.set_approved(job.surveyed.groups()[0].chain, true)
  expect job.correct(0, " Zoe ", false) is none
  expect job.exported() == "ZoÃ«,José"
  job.set_corrections_approved(true)
  expect job.exported() == " Zoe ,José"
  job.remove_correction(0)
  expect job.exported() == "Zoë,José" and not job.chosen.approves_corrections
}

test "equal cells are those of one column, quoted or not, that have no correction" {
  var job = job_of("a?,a?\n\"a?\"\nb,a?\na?,c,a?\na? \na?", :comma)
  expect job.equal_cells(2) == [0, 5, 9]
  expect job.correct(5, "x", false) is none
  expect job.equal_cells(2) == [0, 9] and job.equal_cells(5) == [0, 2, 9]
}

test "the first cell that can't take a correction is named, whichever was opened" {
  var job = job_of("b\n\"a\nb\nb", :comma)
  expect job.correct(each(0, 2, 3), ",", true) == :would_move_cells(2)
  expect job.chosen.corrections.is_empty()
}

test "a lost character is refused, even if it's what was pasted" {
  lost = each("K\u{fffd}ln", "K\u{1a}ln")
  var job = job_of(lost, :line)
  expect job.correct(0, lost, false) == :has_lost_character and job.chosen.corrections.is_empty()
}

const hazards = [`"`, "a", "&amp", ";", "\n", "\r", "\t", ""]

test "no cell moves, whatever is typed in whichever cells" (
  picks: u32,
  corrections: List<(u8, u16)>,
  separator: Separator,
) {
  var job = job_of("a" + nth_choice(hazards, 10, picks).join(""), separator)
  cells = copy job.surveyed.sheet.cells
  var expected = cells.map(item => item.value())
  for (pick, typing) in corrections {
    (index, typed) = (pick % cells.size, nth_choice(hazards, pick % 4, typing).join(""))
    if job.correct(index, typed, false) is none { expected[index] = typed }
    job.set_corrections_approved(true)
    exported = Sheet(job.exported(), separator)
    expect exported.cells.map(item => item.value()) == expected
    expect exported.cells.map(item => item.ending) == cells.map(item => item.ending)
  }
}

const pasted_values = ["ZoÃ«", "K?ln", "a,b", "Al"]
const typed_values = ["Köln", "", " \"x\", y\r\n", "ZoÃ«", "K\u{fffd}ln"]

// One cell of a table of two columns.
data ModelCell { pasted: Text, repaired: Text, typed: Text? = none, is_left_out: Bool = false }

type Step =
  | correct(cell: u8, text: u8, with_equal_cells: Bool)
  | remove(cell: u8)
  | include(cell: u8, Bool)
  | approve_repairs(Bool)
  | approve_corrections(Bool)

test "Stet's CSV reader finds what a plain model says, after any steps" (
  picks: u16,
  steps: List<Step>,
) {
  var cells = nth_choice(pasted_values, 8, picks)
    .map(pasted => ModelCell { pasted, repaired: pasted.replace("ZoÃ«", "Zoë") })
  var writer = csv.Writer.for_programs(',')
  for row in cells.chunks(2) { writer.write_row(row.map(item => item.pasted)) }
  var job = job_of(writer.take_text(), :comma)
  var approves_repairs = false, approves_corrections = false
  for step in steps {
    match step {
      :correct(cell, text, with_equal_cells) => {
        (index, typed) = (cell % cells.size, picked(typed_values, text))
        is_saved = job.correct(index, typed, with_equal_cells) is none
        expect is_saved == (typed != "K\u{fffd}ln")
        for at in 0..cells.size {
          is_equal = at % 2 == index % 2
            and cells[at].pasted == cells[index].pasted
            and cells[at].typed is none
          if is_saved and (at == index or (with_equal_cells and is_equal)) {
            cells[at].typed = typed
          }
        }
      }
      :remove(cell) => {
        job.remove_correction(cell % cells.size)
        cells[cell % cells.size].typed = none
      }
      :include(cell, is_included) => {
        job.set_included(cell % cells.size, is_included)
        cells[cell % cells.size].is_left_out = not is_included
      }
      :approve_repairs(is_approved) => {
        for group in job.surveyed.groups() { job.set_approved(group.chain, is_approved) }
        approves_repairs = is_approved
      }
      :approve_corrections(is_approved) => {
        job.set_corrections_approved(is_approved)
        approves_corrections = is_approved
      }
    }

    if cells.all(item => item.typed is none) { approves_corrections = false }
    expected = cells.map(item => match item.typed {
      some(typed) if approves_corrections => typed
      none if approves_repairs and not item.is_left_out => item.repaired
      else => item.pasted
    })

    expect csv.rows(job.exported(), ',').flat_map(row => row) == expected
  }
}
