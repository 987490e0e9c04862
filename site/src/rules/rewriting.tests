import ./helpers { every_text }

// The list with one cell's value replaced, or none if that can't be written.
fn with_value(pasted: Str, separator: Separator, index: Size, value: Str) -> Text? {
  list = Sheet(pasted, separator)
  var written = list.cells.map(item => item.as_written())
  written[index] = (try rewrite(list, index, value)).as_written()
  list.bom + written.join("")
}

const hazards = [`"`, "a", "&amp", ";", "\n", "\r", "\t", "\u{feff}"]

test "a cell's own value changes no byte, in any short list of hazards" {
  separator = each(Separator.semicolon, Separator.line)
  for pasted in every_text(hazards, 4) {
    for index, item in Sheet(pasted, separator).cells {
      expect with_value(pasted, separator, index, item.value()) == pasted
    }
  }
}

test "a quoted line loses its quotes once they'd be read as text" {
  expect with_value("\"Al\nLee\"\nBo", :line, 0, "Al Lee") == "Al Lee\nBo"
  expect with_value("\"Al\nLee\"\nBo", :line, 0, "") == "\nBo"
  expect with_value("\"Al\nLee\"\nBo", :line, 0, `5" nail`) == "\"5\"\" nail\"\nBo"
  expect with_value("\"Al\nLee\"\nBo", :comma, 0, "Al Lee") == "\"Al Lee\"\nBo"
}

test "an emptied cell is bare, unless its row would then be lost" {
  expect with_value("a\rb\rc", each(Separator.line, Separator.comma), 1, "") == "a\r\rc"
  expect with_value("a,b\rc,d", :comma, 2, "") == "a,b\r,d"
  expect with_value("a\rb\nc", :comma, 1, "") == "a\r\"\"\nc"
  expect with_value("a\nb", :comma, 1, "") == "a\n\"\""
  expect with_value(each("a\rb\nc", "a\nb"), :line, 1, "") is none
}
