// Writes a new value in one cell's place, in such a way that no cell moves.
import ./cell { Cell }
import ./sheet { Sheet, byte_order_mark }

// `mark` is a byte order mark that was garbled at the very start of the list, and is one again.
pub data Rewrite { mark: Text, cell: Cell }

pub fn Rewrite.as_written(self) -> Text { @mark + @cell.as_written() }

// Returns none if the value would run into another cell, both with quotes and without them.
pub fn rewrite(list: Sheet, index: Size, value: Str) -> Rewrite? {
  require index < list.cells.size

  original = list.cells[index]
  if not original.wants_quotes_for(value, list.separator) {
    starts_the_list = index == 0 and list.mark.is_empty()
    mark = if starts_the_list and value.starts_with(byte_order_mark) { byte_order_mark } else { "" }
    if original.with_raw(value[mark.size..], list.separator) is some(bare)
        and not (bare.is_quoted and mark.is_empty())
        and suits_its_neighbors(list, index, bare) {
      return Rewrite { mark, cell: bare }
    }

    // Quotes would hide the mark inside the first column's name.
    if not mark.is_empty() { return none }
  }

  quoted = try original.with_quoted(value, list.separator)
  if suits_its_neighbors(list, index, quoted) { Rewrite { mark: "", cell: quoted } } else { none }
}

// This has to hold whichever other cells are repaired. So a cell may cancel an open quote that it
// used to pass on, but may never let one reach further than it did.
fn suits_its_neighbors(list: Sheet, index: Size, new: Cell) -> Bool {
  require index < list.cells.size

  original = list.cells[index]
  if new.leaves_a_quote_open() and not original.leaves_a_quote_open() { return false }
  if new.raw.is_empty() and list.cells.get(index - 1)?.ending == "\r" { return false }
  if not list.follows_an_open_quote[index] { return true }
  effect = new.effect_on_an_open_quote(list.separator)
  effect == :cancels or effect == original.effect_on_an_open_quote(list.separator)
}
