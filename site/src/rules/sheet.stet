// A pasted list, cut into cells with nothing dropped. Stet's own CSV reader isn't used, since a
// damaged list is often not valid CSV, and it still has to be written back byte for byte.
import ./cell { Cell, Separator }
import ./grammar { joined }
import ./sep_line

pub const byte_order_mark = "\u{feff}"

pub type Sheet {
  pub readonly pasted: Text,
  pub readonly separator: Separator,
  pub readonly mark: Text,  // The byte order mark, if the list starts with one.
  pub readonly cells: List<Cell>,
  pub readonly follows_an_open_quote: List<Bool>,  // One for each cell.
  row_starts: List<Size>,
}
  // The cells add up to the very text that was pasted.
  claim @mark.bytes + @cells.flat_map(item => item.as_written().bytes) == @pasted.bytes
  // They end where the grammar says, and a row starts after each line break.
  claim @mark == if @pasted.starts_with(byte_order_mark) { byte_order_mark } else { "" }
  claim @mark.bytes + joined(@cells) == @pasted.bytes and grammar.is_split(@cells, @separator)
  claim @row_starts == row_starts_of(@cells, @cells.size)
  claim tracks_open_quotes(@follows_an_open_quote, @cells)
    and @follows_an_open_quote.size == @cells.size

pub spec fn is_open_after(item: Cell, was_open: Bool) -> Bool {
  grammar.leaves_a_quote_open(item.raw) or (was_open and grammar.has_no_lone_quote(item.raw))
}

spec fn tracks_open_quotes(is_open: [Bool], cells: [Cell]) -> Bool {
  is_open.size <= cells.size and every at in 0..is_open.size {
    is_open[at] == (at > 0 and is_open_after(cells[at - 1], is_open[at - 1]))
  }
}

spec fn row_starts_of(cells: [Cell], count: Int) -> [Int] {
  range_list(0, count).filter(
    at => at == 0
      or (cells.get(at - 1) is some(item) and item.ending.bytes.any(byte => byte is '\n' | '\r'))
  )
}

pub fn Sheet.new(pasted: Str, separator: Separator) -> Sheet {
  claim result.pasted == pasted and result.separator == separator

  mark = if pasted.starts_with(byte_order_mark) { byte_order_mark } else { "" }
  cells = read_cells(pasted[mark.size..], separator)
  follows_an_open_quote = find_open_quotes(cells, separator)
  Sheet {
    pasted,
    separator,
    mark,
    follows_an_open_quote,
    row_starts: find_row_starts(cells),
    cells,
  }
}

fn read_cells(text: Str, separator: Separator) -> List<Cell> {
  claim result.flat_map(item => item.as_written().bytes) == text.bytes
  claim joined(result) == text.bytes and grammar.is_split(result, separator)

  var cells = List<Cell>(), at = 0
  while at < text.size {
    invariant at <= text.size and joined(cells) == text.bytes[..at]
    invariant every index in 0..cells.size {
      grammar.is_cell(cells[index], separator)
        and grammar.may_precede(
          cells[index],
          joined(cells[index + 1..]) + text.bytes[at..],
          separator,
        )
    }

    next = cell.read_cell(text[at..], separator)
    at += next.raw.size + next.ending.size
    cells.push(next)
  }

  cells
}

fn find_open_quotes(cells: [Cell], separator: Separator) -> List<Bool> {
  claim tracks_open_quotes(result, cells) and result.size == cells.size

  var found = List<Bool>(), is_open = false
  for at, item in cells {
    // `is_open` says whether the cells before this one left a quote open.
    invariant is_open == (at > 0 and is_open_after(cells[at - 1], found[at - 1]))

    found.push(is_open)
    is_open = item.leaves_a_quote_open()
      or (is_open and item.effect_on_an_open_quote(separator) == :passes_on)
  }

  found
}

fn find_row_starts(cells: [Cell]) -> List<Size> {
  claim result == row_starts_of(cells, cells.size)

  var starts = List<Size>()
  for index in 0..cells.size {
    if index == 0 or cells[index - 1].ends_row() { starts.push(index) }
  }

  starts
}

// Rows and columns count from 0.
pub data Place { row: Int, column: Int }

pub fn Sheet.row_count(self) -> Size { @row_starts.size }

pub fn Sheet.place_of(self, index: Size) -> Place {
  claim result.column == @column_number(index)

  row = @row_starts.partition_point(start => start <= index) - 1
  Place { row, column: index - @row_starts[row] }
}

// Claims use this where they can't suppose that `place_of` returns.
pub spec fn Sheet.column_number(self, index: Int) -> Int? {
  index - try @row_starts.get(@row_starts.partition_point(start => start <= index) - 1)
}

pub proof fn endings_decide_places(a: Sheet, b: Sheet) {
  require a.cells.size == b.cells.size,
    every at in 0..a.cells.size { a.cells[at].ending == b.cells[at].ending }
  claim every at in 0..a.cells.size { a.place_of(at) == b.place_of(at) }

  endings_decide_rows(a.cells, b.cells, a.cells.size)
}

proof fn endings_decide_rows(a: [Cell], b: [Cell], count: Int) {
  require 0 <= count <= a.size,
    a.size == b.size,
    every at in 0..a.size { a[at].ending == b[at].ending }
  claim row_starts_of(a, count) == row_starts_of(b, count)

  if count > 0 { endings_decide_rows(a, b, count - 1) }
}

// Returns the indexes of the row's cells.
pub fn Sheet.cells_in_row(self, row: Size) -> List<Size> {
  start = @row_starts[row]
  List.filled_by((@row_starts.get(row + 1) else @cells.size) - start, column => start + column)
}

// Returns the indexes of the cells in the same column as this one, from the top down.
pub fn Sheet.column_of(self, index: Size) -> List<Size> {
  claim every other: Size {
    result.has(other) == (other < @cells.size and @column_number(other) == @column_number(index))
  }

  column = @place_of(index).column
  var found = List<Size>()
  for other in 0..@cells.size {
    if @place_of(other).column == column { found.push(other) }
  }

  found
}

pub fn Sheet.column_count(self) -> Size {
  List.filled_by(@row_count(), row => @cells_in_row(row).size).max() else 0
}

// A separator at the list's very end has an empty cell after it, which isn't among `cells`.
pub fn Sheet.width_of(self, row: Size) -> Size {
  end = @row_starts.get(row + 1) else @cells.size
  last = @cells[end - 1]
  end - @row_starts[row] + if last.ending.is_empty() or last.ends_row() { 0 } else { 1 }
}

// It has fewer cells than the first row, a "sep=" line aside, or than more than half of the rows.
pub spec fn Sheet.is_short(self, row: Size) -> Bool {
  widths = range_list(0, @row_count()).map(other => @width_of(other))
  has_sep_line = any named in Separator.all {
    named != :line and sep_line.starts_by_naming(@pasted.trim_prefix(byte_order_mark), named)
  }

  @width_of(row) < (widths.get(if has_sep_line { 1 } else { 0 }) else 0)
    or are_mostly_wider(widths, @width_of(row))
}

// Returns the fewest cells that a row can have and not be short.
pub fn Sheet.full_width(self) -> Size {
  claim every row in 0..@row_count() { @is_short(row) == (@width_of(row) < result) }

  widths = List.filled_by(@row_count(), row => @width_of(row))
  first_row = if sep_line.named_separator(@pasted.trim_prefix(byte_order_mark)) is none {
    0
  } else {
    1
  }

  prove widths == range_list(0, @row_count()).map(other => @width_of(other))
  max(widths.get(first_row) else 0, median(widths))
}

// Most rows have a cell for each pass that this makes, so its time is in step with the list's size.
fn median(widths: [Size]) -> Size {
  claim every width: Size { (width < result) == are_mostly_wider(widths, width) }

  var found: Size = 0
  while widths.count(other => found < other) * 2 > widths.size { found += 1 }
  found
}

spec fn are_mostly_wider(widths: [Size], width: Int) -> Bool {
  widths.count(other => width < other) * 2 > widths.size
}

// The reader takes the semicolon in "email&phone;Köln" for an escape's. If that leaves the row
// short, it may well have been a separator.
pub fn Sheet.may_be_several_cells(self, index: Size, full_width: Size) -> Bool {
  item = @cells[index]
  @separator == :semicolon
    and not item.is_quoted
    and item.raw.has(';')
    and @width_of(@place_of(index).row) < full_width
}
