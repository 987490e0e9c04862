import csv
import ./cell { Separator }
import ./helpers { approving_all, every_text, picked, text_from }
import ./separator_guess
import ./sheet { Sheet }

test "only the approved group changes, and a skipped cell doesn't" {
  survey = Survey(Sheet("\u{feff}\"ZoÃ«\",a&amp;b\r\n \"x\" ,RenÃ©e\nJosÃ©,M?ller", :comma))
  choices = Choices { approved: Set.of([survey.groups()[0].chain]), skipped: Set.of([3]) }
  expect choices.write_list(survey) == "\u{feff}\"Zoë\",a&amp;b\r\n \"x\" ,RenÃ©e\nJosé,M?ller"
  expect choices.count_repairs(survey) == 2
}

test "a repair that uncovers a separator, a quote or a line break is quoted" {
  survey = Survey(Sheet("a%2Cb,&quot;c&quot;,d%0Ae,f%3Bg", :comma))
  expect approving_all(survey).write_list(survey) == "\"a,b\",\"\"\"c\"\"\",\"d\ne\",f;g"
}

test "quotes uncovered on two lines don't join them into one cell" {
  survey = Survey(Sheet("&quot;a\nb&quot;", :line))
  expect approving_all(survey).write_list(survey) == `"""a"` + "\n" + `b"`
}

fn all_repaired(pasted: Str, separator: Separator) -> Text {
  survey = Survey(Sheet(pasted, separator))
  approving_all(survey).write_list(survey)
}

test "a repair that ends like an HTML escape doesn't swallow the semicolon after it" {
  expect all_repaired("Print%26copy;Leeds", :semicolon) == `"Print&copy";Leeds`
  expect all_repaired("Print%26copy,Leeds", :comma) == "Print&copy,Leeds"
}

test "a repair is quoted if it would otherwise close a stray quote in an earlier cell" {
  expect all_repaired("\"Al\nBo\nnail 5&quot;\nCy", :line) == "\"Al\nBo\n\"nail 5\"\"\"\nCy"
  expect all_repaired("Al\nBo\nnail 5&quot;\nCy", :line) == "Al\nBo\nnail 5\"\nCy"
}

test "a repair that would close a stray quote even so is held back, and the others aren't" {
  expect all_repaired(`"ZoÃ«,x,%2Cb,ZoÃ«,c%2Cd`, :comma) == `"Zoë,x,%2Cb,Zoë,"c,d"`
  expect all_repaired(`"a,5" nail,%2Cb`, :comma) == `"a,5" nail,",b"`
}

test "a garbled byte order mark is restored, unless that would open a quote" {
  expect all_repaired(`ï»¿"Name",ZoÃ«`, :comma) == "\u{feff}\"Name\",Zoë"
  expect all_repaired("ï»¿,ZoÃ«", :comma) == "\u{feff},Zoë"
  expect all_repaired(`ï»¿"Last, First",ZoÃ«`, :comma) == `ï»¿"Last, First",Zoë`
}

const scraps = [
  "a", "é", "Ã©", "&amp;", "%2C", "%3B", "%09", "%0A", "&quot;", "?", ",", ";", "\t", "|", "\n",
  "\r\n",
]

test "the export reads back with every cell in its place" (picks: List<u8>, separator: Separator) {
  survey = Survey(Sheet(text_from(scraps, picks), separator))
  exported = Sheet(approving_all(survey).write_list(survey), separator)
  expect exported.cells.size == survey.sheet.cells.size
  for index, before in survey.sheet.cells {
    expect exported.cells[index].ending == before.ending
    expect exported.cells[index].value()
      == (survey.findings.get(index)?.best_text() else before.value())
  }
}

const hazards = [`"`, "&quot;", "%3B", "%0A", "%26amp", "Ã©", ";", "\n"]

test "no cell moves in any short list of hazards, whichever of its repairs are made" {
  set_time_limit(120s)
  separator = each(Separator.semicolon, Separator.line)
  start = each("", `"`)
  for pasted in every_text(hazards, 4) {
    survey = Survey(Sheet(start + pasted, separator))
    repairable = survey.findings.keys()
    for left_out in 0..1 << repairable.size {
      var choices = approving_all(survey)
      for bit, index in repairable {
        if ((left_out >> bit) & 1) == 1 { choices.skipped.add(index) }
      }

      exported = Sheet(choices.write_list(survey), separator)
      expect exported.cells.map(item => item.ending) == survey.sheet.cells.map(item => item.ending)
      for index, item in exported.cells { expect item.value() == choices.value_of(survey, index) }
    }
  }
}

type Picks = List<u8> where it.size <= 4

// The proofs go by the page's own grammar, so this asks a reader that doesn't share it.
test "Stet's CSV reader finds the same cells in the export of a valid file" (
  picks: List<(Picks, Picks)>,
) {
  var writer = csv.Writer.for_programs(',')
  for (left, right) in picks {
    writer.write_row([text_from(scraps, left), text_from(scraps, right)])
  }

  survey = Survey(Sheet(writer.take_text(), :comma))
  choices = approving_all(survey)
  expected: List<List<Text>> = List.filled_by(picks.size, row => [
    choices.value_of(survey, 2 * row),
    choices.value_of(survey, 2 * row + 1),
  ])
  expect csv.rows(choices.write_list(survey), ',') == expected
  expect survey.findings.all((_, found) => found.flag != :held_back)
}

test "a spreadsheet finds one column in the export of one column" (picks: List<Picks>) {
  in_a_line = scraps.filter(scrap => scrap is not "\t" | "\n" | "\r\n")
  lines = picks.map(line => "a" + text_from(in_a_line, line))
  survey = Survey(Sheet(lines.join("\n"), :line))
  choices = approving_all(survey)
  pasted_back = Sheet(choices.write_list(survey), :tab)
  expect pasted_back.cells.map(item => item.value())
    == List.filled_by(lines.size, row => choices.value_of(survey, row))
}

test "a line isn't quoted for the tabs that it already had" {
  expect all_repaired("Al\tZoÃ«", :line) == "Al\tZoë"
}

type FewColumns = Int where 1 <= it <= 4
type Rows = List<u8> where 1 <= it.size <= 5
type Heading = sep_line | title(parts: FewColumns)

test "a table keeps its columns under any heading, when it's split as guessed" (
  heading: Heading,
  columns: FewColumns,
  rows: Rows,
  separator: Separator,
  has_bom: Bool,
  ending: u8,
) {
  // Only a sep= line says what would split a single column.
  if separator == :line or (columns == 1 and heading != :sep_line) { return }
  first_line = match heading {
    :sep_line => "sep={separator.text}"
    :title(parts) => List.filled(parts, "May").join(separator.text)
  }

  damaged = "Lee%{Int(separator.text[0]).hex(2)} Al"
  var lines: List<Text> = [if has_bom { "\u{feff}{first_line}" } else { first_line }]
  for pick in rows {
    cells = List.filled_by(columns, at => if ((pick >> at) & 1) == 0 { damaged } else { "Bo" })
    lines.push(cells.join(separator.text))
  }

  pasted = lines.join(picked(["\n", "\r\n", "\r"], ending))
  exported = Sheet(all_repaired(pasted, separator_guess.guess_separator(pasted)), separator)
  expect exported.cells.map(item => item.value()) == Sheet(pasted, separator).cells
    .map(item => item.value().replace(damaged, "Lee{separator.text} Al"))
}

// Her system would split a text at any semicolon that's outside quotes.
table Field | text: Str              | repaired: Str  | would_split: Bool {
  healthy   | "Köln"                 | "Köln"         | false
  empty     | ""                     | ""             | false
  misread   | "ZoÃ«"                 | "Zoë"          | false
  quoted    | `"fax &amp; post"`     | `"fax & post"` | false
  escaped   | "Bo &amp; Co"          | "Bo & Co"      | true
  two_cells | "email&phone;Köln"     | "email☎Köln"   | true
  layered   | "Zo&Atilde;&laquo; Li" | "Zoë Li"       | true
}

type Fields = List<Field> where 1 <= it.size <= 4
type Table = List<Fields> where 1 <= it.size <= 6

test "a short row keeps every semicolon, and every other repair is made" (
  rows: Table,
  has_sep_line: Bool,
  ends_in_a_break: Bool,
) {
  // A last row with nothing in it is no row at all, unless a line break ends it.
  end = if ends_in_a_break or rows.last() == [Field.empty] { "\n" } else { "" }
  top = if has_sep_line { "sep=;\n" } else { "" }
  widths: List<Int> = (if has_sep_line { [2] } else { [] }) + rows.map(row => row.size)
  pasted = rows.map(row => row.map(field => field.text).join(";"))
  expected = rows.map(row => {
    is_short = row.size < rows[0].size or widths.count(width => row.size < width) * 2 > widths.size
    row
      .map(field => if is_short and field.would_split { field.text } else { field.repaired })
      .join(";")
  })

  expect all_repaired(top + pasted.join("\n") + end, :semicolon) == top + expected.join("\n") + end
}
