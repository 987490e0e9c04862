expect decode("\u{feff}é\r\n") == FileText { text: "\u{feff}é\r\n", read_as: none }
expect decode([0xE9, 0x92]) == FileText { text: "é’", read_as: "Windows-1252" }
expect decode([0xFF, 0xFE, 0xE9, 0]) == FileText { text: "\u{feff}é", read_as: "UTF-16" }

test "a workbook, or broken UTF-16, is refused" {
  expect decode([0x50, 0x4B, 3, 4, 0]) is none
  expect decode([0xFF, 0xFE, 0xE9]) is none
  expect decode([0xFF, 0xFE, 0, 0xD8]) is none
}
