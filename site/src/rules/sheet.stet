// A pasted list, cut into cells with nothing dropped. Stet's own CSV reader isn't used, since a
// damaged list is often not valid CSV, and it still has to be written back byte for byte.
import ./cell { Cell, Separator }
import ./grammar { joined }
import ./short_rows

pub const byte_order_mark = "\u{feff}"

pub type Sheet {
  pub readonly pasted: Text,
  pub readonly separator: Separator,
  pub readonly bom: Text,  // The byte order mark, if the list starts with one.
  pub readonly cells: List<Cell>,
  pub readonly follows_an_open_quote: List<Bool>,  // One for each cell.
  row_starts: List<Size>,
  pub readonly row_widths: List<Size>,
  pub readonly full_width: Size,  // The fewest cells that a row can have and not be short.
}
  // The cells add up to the very text that was pasted.
  claim @bom.bytes + @cells.flat_map(item => item.as_written().bytes) == @pasted.bytes
  // They end where the grammar says, and a row starts after each line break.
  claim @bom == if @pasted.starts_with(byte_order_mark) { byte_order_mark } else { "" }
  claim @bom.bytes + joined(@cells) == @pasted.bytes and grammar.is_split(@cells, @separator)
  claim @row_starts == row_starts_of(@cells, @cells.size)
  claim tracks_open_quotes(@follows_an_open_quote, @cells)
    and @follows_an_open_quote.size == @cells.size
  claim @row_widths.size == @row_starts.size
  claim every width in @row_widths {
    short_rows.is_short(width, @row_widths, @pasted) == (width < @full_width)
  }

pub spec fn is_open_after(item: Cell, was_open: Bool) -> Bool {
  grammar.leaves_a_quote_open(item.raw) or (was_open and grammar.has_no_lone_quote(item.raw))
}

spec fn tracks_open_quotes(is_open: [Bool], cells: [Cell]) -> Bool {
  is_open.size <= cells.size and every at in 0..is_open.size {
    is_open[at] == (at > 0 and is_open_after(cells[at - 1], is_open[at - 1]))
  }
}

spec fn row_starts_of(cells: [Cell], count: Int) -> [Int] {
  range_list(0, count).filter(
    at => at == 0
      or (cells.get(at - 1) is some(item) and item.ending.bytes.any(byte => byte is '\n' | '\r'))
  )
}

pub fn Sheet.new(pasted: Str, separator: Separator) -> Sheet {
  claim result.pasted == pasted and result.separator == separator

  bom = if pasted.starts_with(byte_order_mark) { byte_order_mark } else { "" }
  cells = read_cells(pasted[bom.size..], separator)
  follows_an_open_quote = find_open_quotes(cells, separator)
  row_starts = find_row_starts(cells)
  row_widths = find_row_widths(cells, row_starts)
  full_width = short_rows.full_width(row_widths, pasted)
  Sheet { pasted, separator, bom, cells, follows_an_open_quote, row_starts, row_widths, full_width }
}

fn read_cells(text: Str, separator: Separator) -> List<Cell> {
  claim result.flat_map(item => item.as_written().bytes) == text.bytes
  claim joined(result) == text.bytes and grammar.is_split(result, separator)

  var cells = List<Cell>(), at = 0
  while at < text.size {
    invariant at <= text.size and joined(cells) == text.bytes[..at]
    invariant every index in 0..cells.size {
      grammar.is_cell(cells[index], separator)
        and grammar.may_precede(
          cells[index],
          joined(cells[index + 1..]) + text.bytes[at..],
          separator,
        )
    }

    next = cell.read_cell(text[at..], separator)
    at += next.raw.size + next.ending.size
    cells.push(next)
  }

  cells
}

fn find_open_quotes(cells: [Cell], separator: Separator) -> List<Bool> {
  claim tracks_open_quotes(result, cells) and result.size == cells.size

  var found = List<Bool>(), is_open = false
  for at, item in cells {
    // `is_open` says whether the cells before this one left a quote open.
    invariant is_open == (at > 0 and is_open_after(cells[at - 1], found[at - 1]))

    found.push(is_open)
    is_open = item.leaves_a_quote_open()
      or (is_open and item.effect_on_an_open_quote(separator) == :passes_on)
  }

  found
}

fn find_row_starts(cells: [Cell]) -> List<Size> {
  claim result == row_starts_of(cells, cells.size)

  var starts = List<Size>()
  for index in 0..cells.size {
    if index == 0 or cells[index - 1].ends_row() { starts.push(index) }
  }

  starts
}

fn count_cells(cells: [Cell], row_starts: [Size], row: Size) -> Size {
  (row_starts.get(row + 1) else cells.size) - row_starts[row]
}

// A row's width is its count of cells, with one exception. A separator at the list's very end has
// an empty cell after it, which widens the last row, although it isn't among `cells` to be shown.
fn find_row_widths(cells: [Cell], row_starts: [Size]) -> List<Size> {
  var widths = List.filled_by(row_starts.size, row => count_cells(cells, row_starts, row))
  if cells.last() is some(last) and not last.ending.is_empty() and not last.ends_row() {
    widths[widths.size - 1] += 1
  }

  widths
}

// Rows and columns count from 0.
pub data Place { row: Int, column: Int }

pub fn Sheet.row_count(self) -> Size { @row_starts.size }

pub fn Sheet.place_of(self, index: Size) -> Place {
  claim result.column == @column_number(index)

  row = @row_starts.partition_point(start => start <= index) - 1
  Place { row, column: index - @row_starts[row] }
}

// Claims use this where they can't suppose that `place_of` returns.
pub spec fn Sheet.column_number(self, index: Int) -> Int? {
  index - try @row_starts.get(@row_starts.partition_point(start => start <= index) - 1)
}

pub proof fn endings_decide_places(a: Sheet, b: Sheet) {
  require a.cells.size == b.cells.size,
    every at in 0..a.cells.size { a.cells[at].ending == b.cells[at].ending }
  claim every at in 0..a.cells.size { a.place_of(at) == b.place_of(at) }

  endings_decide_rows(a.cells, b.cells, a.cells.size)
}

proof fn endings_decide_rows(a: [Cell], b: [Cell], count: Int) {
  require 0 <= count <= a.size,
    a.size == b.size,
    every at in 0..a.size { a[at].ending == b[at].ending }
  claim row_starts_of(a, count) == row_starts_of(b, count)

  if count > 0 { endings_decide_rows(a, b, count - 1) }
}

// Returns the indexes of the row's cells.
pub fn Sheet.cells_in_row(self, row: Size) -> List<Size> {
  start = @row_starts[row]
  List.filled_by(count_cells(@cells, @row_starts, row), column => start + column)
}

// Returns the indexes of the cells in the same column as this one, from the top down.
pub fn Sheet.column_of(self, index: Size) -> List<Size> {
  claim every other: Size {
    result.has(other) == (other < @cells.size and @column_number(other) == @column_number(index))
  }

  column = @place_of(index).column
  var found = List<Size>()
  for other in 0..@cells.size {
    if @place_of(other).column == column { found.push(other) }
  }

  found
}

// The columns that have a cell to show.
pub fn Sheet.column_count(self) -> Size {
  List.filled_by(@row_count(), row => count_cells(@cells, @row_starts, row)).max() else 0
}
