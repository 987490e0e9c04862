// Guesses what a list is split at.
import ./cell { Separator }
import ./sep_line
import ./sheet { Sheet, byte_order_mark }

const guessing_sample_size = 20_000

// `file_name` is empty for a pasted list.
pub fn guess_separator(pasted: Str, file_name: Str = "") -> Separator {
  // A list that names its separator, as Excel's "sep=;" does, is split at it.
  claim every named in Separator.all {
    if named != :line and sep_line.starts_by_naming(pasted.trim_prefix(byte_order_mark), named) {
      result == named
    }
  }

  // Under Lines only, a comma that a repair uncovered would start another column of a CSV file.
  claim if file_name.lower_ascii().ends_with(".csv") { result != :line }

  text = pasted.trim_prefix(byte_order_mark)
  if sep_line.named_separator(text) is some(named) { return named }

  // In a list of a few rows, a title can keep the rest from being more than half.
  for rows in [pasted, text[sep_line.first_line(text).size..]] {
    guess = guess_from_rows(rows)
    if guess != :line { return guess }
  }

  if file_name.lower_ascii().ends_with(".csv") { :comma } else { :line }
}

// Picks the separator that splits the most rows alike. If none does that for more than half of
// them, each line is a cell.
fn guess_from_rows(pasted: Str) -> Separator {
  var best = Separator.line, best_share = 0.5
  for separator in Separator.all {
    if separator == :line { continue }
    share = share_of_even_rows(Sheet(first_rows(pasted, separator), separator))
    if share > best_share { (best, best_share) = (separator, share) }
  }

  // Nobody types a tab inside a cell, so it's a separator however ragged the rows are.
  if best == :line and pasted.first_bytes(guessing_sample_size).has('\t') { :tab } else { best }
}

// Returns a sample of whole rows, since one that was cut off would count against its separator.
fn first_rows(pasted: Str, separator: Separator) -> Str {
  text = pasted.trim_prefix(byte_order_mark)
  var at = 0
  while at < text.size {
    next = cell.read_cell(text[at..], separator)
    at += next.raw.size + next.ending.size
    if at >= guessing_sample_size and next.ends_row() { break }
  }

  text[..at]
}

// This isn't rounded, since one row in a thousand can decide between two separators.
fn share_of_even_rows(list: Sheet) -> F64 {
  var rows = 0, rows_by_width = Map<Size, Int>()
  for row, width in list.row_widths {
    indexes = list.cells_in_row(row)
    if indexes.size == 1 and list.cells[indexes[0]].raw.is_blank() { continue }
    rows += 1
    if width > 1 { rows_by_width.increment(width) }
  }

  alike = rows_by_width.values().max() else return 0.0
  F64(alike) / F64(rows)
}
