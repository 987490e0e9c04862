// The reader takes the semicolon in "email&phone;Köln" for an escape's. If that leaves the row
// short, it may well have been a separator.
import ./cell { Separator }
import ./sep_line
import ./sheet { Sheet, byte_order_mark }

pub fn may_be_several_cells(list: Sheet, index: Size) -> Bool {
  item = list.cells[index]
  list.separator == :semicolon
    and not item.is_quoted
    and item.raw.has(';')
    and list.row_widths[list.place_of(index).row] < list.full_width
}

pub spec fn is_in_a_short_row(list: Sheet, index: Size) -> Bool {
  is_short(list.row_widths[list.place_of(index).row], list.row_widths, list.pasted)
}

// It has fewer cells than the first row, a "sep=" line aside, or than more than half of the rows.
pub spec fn is_short(width: Size, widths: [Size], pasted: Str) -> Bool {
  has_sep_line = any named in Separator.all {
    named != :line and sep_line.starts_by_naming(pasted.trim_prefix(byte_order_mark), named)
  }

  width < (widths.get(if has_sep_line { 1 } else { 0 }) else 0) or are_mostly_wider(widths, width)
}

spec fn are_mostly_wider(widths: [Size], width: Int) -> Bool {
  widths.count(other => width < other) * 2 > widths.size
}

// Returns the fewest cells that a row can have and not be short.
pub fn full_width(widths: [Size], pasted: Str) -> Size {
  claim every width: Size { is_short(width, widths, pasted) == (width < result) }

  first_row = if sep_line.named_separator(pasted.trim_prefix(byte_order_mark)) is none {
    0
  } else {
    1
  }

  max(widths.get(first_row) else 0, median(widths))
}

// Most rows have a cell for each pass that this makes, so its time is in step with the list's size.
fn median(widths: [Size]) -> Size {
  claim every width: Size { (width < result) == are_mostly_wider(widths, width) }

  var found: Size = 0
  while widths.count(other => found < other) * 2 > widths.size { found += 1 }
  found
}
