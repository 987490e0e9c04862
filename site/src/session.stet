// The page's state. Nothing here is saved or sent, since a list may hold people's details.
import router
import widgets/dialog
import ./rules/cell { Separator }
import ./rules/encoding { Encoding }
import ./rules/file_text { Decoding, Source }
import ./rules/hidden
import ./rules/job { Job, Refusal }
import ./rules/repair { Chain }
import ./rules/saving { Misfit }
import ./rules/sheet { Sheet }
import ./rules/survey { Scan, Survey }

pub type Stage = pasting | scanning(percent: Int) | reviewing

pub var stage = Stage.pasting
pub var draft = ""
var current = Job(Source.pasted(""), Survey(Sheet("", :line)))
pub var has_header = false
pub var inspected: Size? = none

// These two stay as she set them from one list to the next. For Excel adds a byte order mark,
// without which Excel misreads a UTF-8 file and garbles it all over again.
pub var save_as = Encoding.utf8
pub var is_for_excel = false

pub live source = @current.source
pub live surveyed = @current.surveyed
pub live chosen = @current.chosen
pub live corrections = @chosen.corrections
pub live groups = @surveyed.groups()
pub live tally = @surveyed.tally(corrections: @corrections)
pub live repair_count = @chosen.count_repairs(@surveyed)

pub live misfits: List<Misfit> = match @save_as {
  :utf8 => []
  :legacy(page) => saving.misfits(@surveyed, @chosen, page)
}

live has_choices =
  not @chosen.approved.is_empty() or not @chosen.skipped.is_empty() or not @corrections.is_empty()

pub live column_names = List.filled_by(@surveyed.sheet.column_count(), column => {
  is_named = @has_header and column < @surveyed.sheet.cells_in_row(0).size
  name = if is_named { @chosen.value_of(@surveyed, column) } else { "" }
  if name.is_blank() { "Column {column + 1}" } else { hidden.in_a_label(name) }
})

// The page's claims name this function, so its claim stops it from drifting from the proved export.
pub fn exported_list() -> Text {
  claim result == @current.chosen.write_list(@current.surveyed)
  claim if @current.chosen.approved.is_empty() and not @current.chosen.approves_corrections {
    result == @current.source.text
  }

  @current.chosen.write_list(@current.surveyed)
}

pub fn place_name(index: Size) -> Text {
  place = @surveyed.sheet.place_of(index)
  row = "Row {place.row + 1}"
  if @column_names.size > 1 and @column_names.get(place.column) is some(name) {
    "{row}, {name}"
  } else {
    row
  }
}

const cells_per_step = 2000

// Choices are about one survey's cells, so a new survey always starts with none.
action scan(list: Source, separator: Separator, has_same_rows: Bool = false) {
  restart if running

  if @has_choices and not await may_drop_choices() { return }
  var progress = Scan(Sheet(list.text, separator))
  progress.advance(cells_per_step)
  while not progress.is_done() {
    @stage = :scanning(progress.cells_done * 100 / progress.sheet.cells.size)
    await sleep(1ms)
    progress.advance(cells_per_step)
  }

  @current = Job(list, progress.finish())
  if not has_same_rows {
    @has_header = separator != :line and @surveyed.sheet.row_count() > 1
  }

  @stage = :reviewing
}

fn may_drop_choices() -> Bool {
  await dialog.confirm(
    "Start the review again?",
    detail: "Your approvals, your corrections and the cells that you’ve left out will be forgotten.",
    accept: "Start again",
  )
}

task ask_before_leaving {
  run while @has_choices

  await router.ask_before_leaving("Leave this review? Your choices will be forgotten.")
}

pub fn set_draft(text: Str) { @draft = text }

// Coming back to the list that's already under review, read in the same way, keeps its approvals.
pub fn examine(list: Source) {
  if list.is_same_list(@source) { resume() } else { scan(list, list.guess_separator()) }
}

pub fn resume() {
  scan.stop()
  @stage = :reviewing
}

pub fn go_back() {
  scan.stop()
  @stage = :pasting
}

pub fn split_at(separator: Separator) { scan(@source, separator) }

pub fn read_as(decoding: Decoding) {
  again = @source.decoded_as(decoding) else panic("only an ambiguous file has this choice")
  scan(again, @surveyed.sheet.separator, has_same_rows: true)
}

pub fn inspect(index: Size?) { @inspected = index }

pub fn set_has_header(is_header: Bool) { @has_header = is_header }

pub fn set_save_as(chosen_encoding: Encoding) { @save_as = chosen_encoding }

pub fn set_for_excel(is_ticked: Bool) { @is_for_excel = is_ticked }

pub fn set_approved(chain: Chain, is_approved: Bool) { @current.set_approved(chain, is_approved) }

pub fn set_included(index: Size, is_included: Bool) { @current.set_included(index, is_included) }

pub fn equal_cells(index: Size) -> List<Size> { @current.equal_cells(index) }

pub fn correct(index: Size, typed: Str, with_equal_cells: Bool) -> Refusal? {
  @current.correct(index, typed, with_equal_cells)
}

pub fn remove_correction(index: Size) { @current.remove_correction(index) }

pub fn set_corrections_approved(is_approved: Bool) {
  @current.set_corrections_approved(is_approved)
}
