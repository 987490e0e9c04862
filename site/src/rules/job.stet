// One list, read and split in one way, together with what the person has chosen about it. They're
// one value so that no part can be replaced without the others.
import ./characters { has_lost_character }
import ./choices { Choices }
import ./file_text { Source }
import ./repair { Chain }
import ./rewriting { rewrite }
import ./sheet { Sheet }
import ./survey { Survey }

pub type Job {
  pub readonly source: Source,
  pub readonly surveyed: Survey,
  pub readonly chosen: Choices,
}
  claim @surveyed.sheet.pasted == @source.text
  claim every method {
    identical(@source, old @source) and identical(@surveyed, old @surveyed)
  }
  claim every method except [set_approved] { identical(@chosen.approved, old @chosen.approved) }
  claim every method except [set_included] { identical(@chosen.skipped, old @chosen.skipped) }
  claim every method except [correct, remove_correction] {
    identical(@chosen.corrections, old @chosen.corrections)
  }
  claim every method except [set_corrections_approved, remove_correction] {
    @chosen.approves_corrections == old @chosen.approves_corrections
  }
  // No correction has a lost character, and each one can be written.
  claim every index, typed in @chosen.corrections {
    index < @surveyed.sheet.cells.size
      and not has_lost_character(typed)
      and rewrite(@surveyed.sheet, index, typed) is not none
  }
  // An approval doesn't outlast the corrections that it was given for.
  claim if @chosen.corrections.is_empty() { not @chosen.approves_corrections }

pub fn Job.new(take source: Source, take surveyed: Survey) -> Job {
  proved require surveyed.sheet.pasted == source.text
  claim identical(result.source, source) and identical(result.surveyed, surveyed)
  claim result.chosen.approved.is_empty() and result.chosen.skipped.is_empty()
  claim result.chosen.corrections.is_empty() and not result.chosen.approves_corrections

  Job { source, surveyed, chosen: Choices {} }
}

pub fn Job.set_approved(edit self, chain: Chain, is_approved: Bool) {
  claim @chosen.approved.has(chain) == is_approved
  claim every other: Chain {
    other == chain or @chosen.approved.has(other) == (old @chosen).approved.has(other)
  }

  claim identical(@chosen.skipped, old @chosen.skipped)

  if is_approved { @chosen.approved.add(chain) } else { @chosen.approved.swap_remove(chain) }
}

pub fn Job.set_included(edit self, index: Size, is_included: Bool) {
  claim @chosen.skipped.has(index) == not is_included
  claim every other: Size {
    other == index or @chosen.skipped.has(other) == (old @chosen).skipped.has(other)
  }

  if is_included { @chosen.skipped.swap_remove(index) } else { @chosen.skipped.add(index) }
}

// Returns the other cells in this one's column that were pasted alike and have no correction.
pub fn Job.equal_cells(self, index: Size) -> List<Size> {
  require index < @surveyed.sheet.cells.size
  claim every other: Size { result.has(other) == @is_equal_cell(index, other) }

  cells = @surveyed.sheet.cells
  pasted = cells[index].value()
  @surveyed.sheet.column_of(index).filter(
    other => other != index
      and cells[other].value() == pasted
      and not @chosen.corrections.has(other)
  )
}

spec fn Job.is_equal_cell(self, index: Size, other: Size) -> Bool {
  require index < @surveyed.sheet.cells.size

  list = @surveyed.sheet
  other != index
    and other < list.cells.size
    and list.column_number(other) == list.column_number(index)
    and list.cells[other].value() == list.cells[index].value()
    and @chosen.corrections.get(other) is none
}

pub type Refusal = has_lost_character | would_move_cells(index: Size)

// Gives the cell a correction, and perhaps its equal cells too. If it's refused, none of them gets
// it.
pub fn Job.correct(edit self, index: Size, typed: Str, with_equal_cells: Bool) -> Refusal? {
  require index < @surveyed.sheet.cells.size
  spec before = old self
  claim every other: Size {
    @chosen.corrections.get(other)
      == if result is none and before.is_given(other, index, with_equal_cells) {
        some(typed)
      } else {
        before.chosen.corrections.get(other)
      }
  }

  // Nothing is refused without cause, and the cell that's named is the first that can't take it.
  claim (result == :has_lost_character) == (typed.contains("\u{fffd}") or typed.contains("\u{1a}"))
  claim if result is some(:would_move_cells(named)) {
    before.is_given(named, index, with_equal_cells)
      and rewrite(@surveyed.sheet, named, typed) is none
      and every earlier in 0..named {
        if before.is_given(earlier, index, with_equal_cells) {
          rewrite(@surveyed.sheet, earlier, typed) is not none
        }
      }
  }

  if has_lost_character(typed) { return :has_lost_character }
  var cells: List<Size> = if with_equal_cells { @equal_cells(index) } else { [] }
  cells.push(index)
  if first_unwritable(@surveyed.sheet, cells, typed) is some(first) {
    return :would_move_cells(first)
  }

  for done, at in cells {
    invariant every other: Size {
      @chosen.corrections.get(other)
        == if cells[..done].has(other) { some(typed) } else { before.chosen.corrections.get(other) }
    }

    @chosen.corrections[at] = typed
  }

  none
}

fn first_unwritable(list: Sheet, cells: [Size], typed: Str) -> Size? {
  require every at in cells { at < list.cells.size }
  claim if result is some(first) { cells.has(first) and rewrite(list, first, typed) is none }
  claim every at in cells {
    rewrite(list, at, typed) is not none or (result is some(first) and first <= at)
  }

  cells.filter(at => rewrite(list, at, typed) is none).min()
}

spec fn Job.is_given(self, other: Size, index: Size, with_equal_cells: Bool) -> Bool {
  require index < @surveyed.sheet.cells.size

  other == index or (with_equal_cells and @is_equal_cell(index, other))
}

pub fn Job.remove_correction(edit self, index: Size) {
  claim every other: Size {
    @chosen.corrections.get(other)
      == if other == index { none } else { (old @chosen).corrections.get(other) }
  }

  claim @chosen.approves_corrections
    == (old @chosen.approves_corrections and not @chosen.corrections.is_empty())

  @chosen.corrections.swap_remove(index)
  if @chosen.corrections.is_empty() { @chosen.approves_corrections = false }
}

pub fn Job.set_corrections_approved(edit self, is_approved: Bool) {
  claim @chosen.approves_corrections == (is_approved and not @chosen.corrections.is_empty())

  @chosen.approves_corrections = is_approved and not @chosen.corrections.is_empty()
}
