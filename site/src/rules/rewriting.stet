// Writes a new value in one cell's place, in such a way that no cell moves.
import ./cell { Cell, Separator }
import ./grammar { closes_a_cell, joined }
import ./sheet { Sheet, byte_order_mark }

part proofs/rewriting

// `bom` is a byte order mark that was garbled at the very start of the list, and is one again.
pub data Rewrite { bom: Text, cell: Cell }

pub fn Rewrite.as_written(self) -> Text { @bom + @cell.as_written() }

// What's asked of each cell's stand-in. `rewrites_read_back` proves that it's enough.
pub spec fn may_replace(list: Sheet, index: Int, written: Rewrite) -> Bool {
  0 <= index < list.cells.size
    and grammar.is_cell(written.cell, list.separator)
    and written.cell.ending == list.cells[index].ending
    and leaves_others_alone(list, index, written.cell)
    and if index == 0 and list.bom.is_empty() {
      written.bom == byte_order_mark
        or (written.bom.is_empty() and not written.cell.raw.starts_with(byte_order_mark))
    } else {
      written.bom.is_empty()
    }
}

spec fn leaves_others_alone(list: Sheet, index: Int, new: Cell) -> Bool {
  require 0 <= index < list.cells.size

  original = list.cells[index]
  opens_a_quote =
    grammar.leaves_a_quote_open(new.raw) and not grammar.leaves_a_quote_open(original.raw)
  joins_two_endings =
    new.raw.is_empty() and new.ending == "\n" and index > 0 and list.cells[index - 1].ending == "\r"
  extends_a_quote =
    grammar.has_no_lone_quote(new.raw) and not grammar.has_no_lone_quote(original.raw)
  upsets_a_quote = list.follows_an_open_quote[index]
    and (extends_a_quote or closes_a_cell(new.raw, list.separator))
  new == original or not (opens_a_quote or joins_two_endings or upsets_a_quote)
}

// Returns none if the value would run into another cell, both with quotes and without them.
pub fn rewrite(list: Sheet, index: Size, value: Str) -> Rewrite? {
  require index < list.cells.size
  claim if result is some(written) { may_replace(list, index, written) }
  claim if result is some(written) {
    value
      == if written.bom.is_empty() { written.cell.value() } else { written.bom + written.cell.raw }
  }

  // A cell's own value changes no byte.
  claim if value == list.cells[index].value() {
    result == Rewrite { bom: "", cell: list.cells[index] }
  }

  // In a list with columns, only a stray quote or a byte order mark can stand in the way.
  claim if result is none and list.separator != :line {
    list.follows_an_open_quote[index] or (index == 0 and value.starts_with(byte_order_mark))
  }

  // The same goes for a single column, if the cell still has some text.
  claim if result is none and not value.is_empty() {
    list.follows_an_open_quote[index] or (index == 0 and value.starts_with(byte_order_mark))
  }

  original = list.cells[index]
  if value == original.value() { return Rewrite { bom: "", cell: original } }
  if not original.wants_quotes_for(value, list.separator) {
    starts_the_list = index == 0 and list.bom.is_empty()
    bom = if starts_the_list and value.starts_with(byte_order_mark) { byte_order_mark } else { "" }
    if original.with_raw(value[bom.size..], list.separator) is some(bare)
        and not (bare.is_quoted and bom.is_empty())
        and suits_its_neighbors(list, index, bare) {
      return Rewrite { bom, cell: bare }
    }

    // Quotes would hide the byte order mark inside the first column's name.
    if not bom.is_empty() { return none }
  }

  quoted = try original.with_quoted(value, list.separator)
  if suits_its_neighbors(list, index, quoted) { Rewrite { bom: "", cell: quoted } } else { none }
}

// This has to hold whichever other cells are repaired. So a cell may cancel an open quote that it
// used to pass on, but may never let one reach further than it did.
fn suits_its_neighbors(list: Sheet, index: Size, new: Cell) -> Bool {
  require index < list.cells.size
  claim if result { leaves_others_alone(list, index, new) }

  original = list.cells[index]
  if new.leaves_a_quote_open() and not original.leaves_a_quote_open() { return false }
  if new.as_written() == "\n" and list.cells.get(index - 1)?.ending == "\r" { return false }
  if not list.follows_an_open_quote[index] { return true }
  match new.effect_on_an_open_quote(list.separator) {
    :passes_on => original.effect_on_an_open_quote(list.separator) == :passes_on
    :cancels => true
    :closes => false
  }
}
