import csv
import ./helpers { text_from }
import ./rewriting

fn rows_of(text: Str, separator: Separator) -> List<List<Text>> {
  sheet = Sheet(text, separator)
  List.filled_by(
    sheet.row_count(),
    row => sheet.cells_in_row(row).map(index => sheet.cells[index].value()),
  )
}

test "quotes, line endings and a byte order mark are understood" {
  expect rows_of("\u{feff}\"a,\"\"b\"\"\",c\r\n\"d\ne\",\n\nf\rg", :comma)
    == [[`a,"b"`, "c"], ["d\ne", ""], [""], ["f"], ["g"]]
  expect rows_of("", :comma).is_empty()
}

test "a stray quote doesn't swallow its neighbors" {
  expect rows_of("\"a,b\n5\" nail,\"c\"d", :comma) == [[`"a`, "b"], [`5" nail`, `"c"d`]]
}

test "an HTML escape's semicolon isn't a separator" {
  expect rows_of("Ren&eacute;e;Jos&amp;#233;;AT&T;x", :semicolon)
    == [["Ren&eacute;e", "Jos&amp;#233;", "AT&T", "x"]]
}

test "an escape keeps its semicolon however long it is, and however often it was escaped" {
  name = each("eacute", "#233", "#xE9", "#Xe9", "CounterClockwiseContourIntegral")
  escape = "&{each("", "amp;", "#38;", "amp;#38;", "#38;amp;")}{name};"
  expect rows_of("R&D {escape}copy;amp;x", :semicolon) == [["R&D {escape}copy", "amp", "x"]]
}

test "a semicolon stays in its cell after some escapes that no repair would read" {
  escape = each("&#e9;", "&#0;", "&#x110000;", "&fjlig;", "&#{"0".repeat(28)}65;")
  expect rows_of("{escape}b", :semicolon) == [["{escape}b"]]
  expect rows_of("&{each("#", "#x", "#g", "#{"0".repeat(29)}65")};b", :semicolon)[0].size == 2
}

test "a separator at the list's very end widens its row, but gives it no cell to show" {
  sheet = Sheet("a,b\nc,\nd,e,", :comma)
  expect sheet.row_widths == [2, 2, 3] and sheet.column_count() == 2
}

test "a single column keeps its quotes, unless they hold several lines" {
  expect rows_of("\"a\"\n\"b\nc\"", :line) == [[`"a"`], ["b\nc"]]
}

test "a cell knows its place among ragged rows" {
  sheet = Sheet("a\nb,c,d\ne,f", :comma)
  expect sheet.place_of(3) == Place { row: 1, column: 2 }
  expect sheet.place_of(4) == Place { row: 2, column: 0 }
  expect sheet.column_count() == 3
}

const scraps = ["a", "é", ",", ";", "\"", "\n", "\r\n", " "]

test "it reads what Stet's CSV writer wrote" (picks: List<(List<u8>, List<u8>)>) {
  rows: List<List<Text>> =
    picks.map(((left, right)) => [text_from(scraps, left), text_from(scraps, right)])
  var writer = csv.Writer.for_programs(',')
  for row in rows { writer.write_row(row) }
  expect rows_of(writer.take_text(), :comma) == rows
}

test "a rewritten cell stays one cell" (picks: List<u8>, separator: Separator) {
  value = text_from(scraps, picks)
  written = rewriting.rewrite(Sheet("old\n", separator), 0, value) else panic("it has no neighbors")
  expect rows_of("{written.as_written()}next", separator) == [[value], ["next"]]
}

test "each cell's place is the one that counting its way there gives" (
  picks: List<u8>,
  separator: Separator,
) {
  sheet = Sheet(text_from(scraps, picks), separator)
  var row = 0, column = 0
  for index, item in sheet.cells {
    expect sheet.place_of(index) == Place { row, column }
    expect sheet.cells_in_row(row)[column] == index
    (row, column) = if item.ending is "\n" | "\r\n" { (row + 1, 0) } else { (row, column + 1) }
  }
}
