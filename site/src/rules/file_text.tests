import ./cell { Separator }

data Decoded { text: Text, read_as: Text? }

fn decoded(bytes: [u8]) -> Decoded? {
  decode(bytes).map(file => Decoded { text: file.text, read_as: file.read_as?.label() })
}

expect decoded("\u{feff}é\r\n") == Decoded { text: "\u{feff}é\r\n", read_as: none }
expect decoded([0xE9, 0x92]) == Decoded { text: "é’", read_as: "Windows-1252" }
expect decoded([0xFF, 0xFE, 0xE9, 0]) == Decoded { text: "\u{feff}é", read_as: "UTF-16" }

test "a workbook, or broken UTF-16, is refused" {
  expect decode([0x50, 0x4B, 3, 4, 0]) is none
  expect decode([0xFF, 0xFE, 0xE9]) is none
  expect decode([0xFF, 0xFE, 0, 0xD8]) is none
}

const names = ["José", "Łódź", "“Al”", "Иван", "山田", "MÃ¡laga", "ERITRėJA", "Zoë 👍"]

type Picks = List<u8> where 1 <= it.size <= 5
type HighByte = u8 where it >= 128

test "a stray byte in a UTF-8 file changes no cell but its own" (
  before: Picks,
  stray: HighByte,
  after: Picks,
  separator: Separator,
) {
  start = each("", "\u{feff}") + before.map(pick => "{names[pick % 8]}{separator.text}").join("")
  end = after.map(pick => "{separator.text}{names[pick % 8]}").join("")
  file = decode(concat([start, "Jos", [stray], end]))
  expect file?.text == "{start}Jos{CodePage.windows_1252.char_of(stray)}{end}"
  expect file?.read_as is not none
}

test "a Windows-1252 file is read as that, even where a cell would pass for UTF-8" {
  text = "José,NESTLÉ®\nZoë,Leeds"
  bytes = CodePage.windows_1252.encode(text) else panic("it has all of these")
  expect decoded(bytes) == Decoded { text, read_as: "Windows-1252" }
}
