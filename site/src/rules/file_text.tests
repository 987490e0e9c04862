import ./cell { Separator }
import ./helpers { picked }

data Decoded { text: Text, read_as: Text? }

fn decoded(bytes: [u8]) -> Decoded? {
  decode(bytes).map(file => Decoded { text: file.text, read_as: file.read_as?.label() })
}

expect decoded("\u{feff}é\r\n") == Decoded { text: "\u{feff}é\r\n", read_as: none }
expect decoded([0xE9, 0x92]) == Decoded { text: "é’", read_as: "Windows-1252" }
expect decoded([0xFF, 0xFE, 0xE9, 0]) == Decoded { text: "\u{feff}é", read_as: "UTF-16" }

test "a workbook, or broken UTF-16, is refused" {
  expect decode([0x50, 0x4B, 3, 4, 0]) is none
  expect decode([0xFF, 0xFE, 0xE9]) is none
  expect decode([0xFF, 0xFE, 0, 0xD8]) is none
}

const names = ["José", "Łódź", "“Al”", "Иван", "山田", "MÃ¡laga", "ERITRėJA", "Zoë 👍"]

type Picks = List<u8> where 1 <= it.size <= 5
type HighByte = u8 where it >= 128

test "a stray byte in a UTF-8 file changes no cell but its own" (
  before: Picks,
  stray: HighByte,
  after: Picks,
  separator: Separator,
) {
  start =
    each("", "\u{feff}") + before.map(pick => "{picked(names, pick)}{separator.text}").join("")
  end = after.map(pick => "{separator.text}{picked(names, pick)}").join("")
  file = decode(concat([start, "Jos", [stray], end]))
  expect file?.text == "{start}Jos{CodePage.windows_1252.char_of(stray)}{end}"
  expect file?.read_as is not none
}

test "a Windows-1252 file is read as that, even where a cell would pass for UTF-8" {
  text = "José,NESTLÉ®\nZoë,Leeds"
  bytes = CodePage.windows_1252.encode(text) else panic("it has all of these")
  expect decoded(bytes) == Decoded { text, read_as: "Windows-1252" }
}

// The slow way, which reads each cell's bytes in every way that's offered, and compares the texts.
fn cells_that_differ(file: AmbiguousFile, separator: Separator) -> List<Text> {
  list = Sheet(file.text(), separator)
  as_bytes = Sheet(list.bom + CodePage.latin_1.decode(file.bytes[list.bom.size..]), separator)
  var not_utf8 = List<Text>(), others = List<Text>()
  for index, item in list.cells {
    own = as_bytes.cells[index].raw.char_list().map(char => u8(u32(char)))
    bytes = if index == 0 { concat([list.bom, own]) } else { own }
    texts = file.decodings().map(decoding => AmbiguousFile { ..file, bytes, decoding }.text())
    if Set.of(texts).size == 1 { continue }
    if file.guess is :mix(_) and bytes.utf8() is none {
      not_utf8.push(item.value())
    } else {
      others.push(item.value())
    }
  }

  Set.of(not_utf8 + others).keys()
}

// In a file that's mostly UTF-8, an "é" or a "\u{fffd}" may be from either part.
const scraps = [
  "a",
  "é",
  "\u{fffd}",
  "\u{feff}",
  "&eacute;",
  "\"",
  ",",
  ";",
  "\t",
  "|",
  "\n",
  "\r\n",
]

type Scrap = text(u8) | e_acute | high(HighByte)

test "the telling cells are the first five different ones that another choice would change" (
  pieces: List<(Scrap, u8)>,
  is_mostly_utf8: Bool,
  separator: Separator,
) {
  var bytes = List<u8>()
  for (scrap, after) in pieces {
    match scrap {
      :text(pick) => bytes.extend(picked(scraps, pick))
      :e_acute => bytes.push(0xE9)
      :high(byte) => bytes.push(byte)
    }

    bytes.extend(if after % 2 == 0 { "{separator.text}" } else { picked(scraps, after / 2) })
  }

  guess: Decoding = if is_mostly_utf8 {
    :mix(:windows_1252)
  } else if bytes.utf8() is none {
    :alone(:legacy(:windows_1252))
  } else {
    :alone(:utf8)
  }

  for decoding in AmbiguousFile { bytes, guess, decoding: guess }.decodings() {
    file = AmbiguousFile { bytes, guess, decoding }
    expect file.telling_cells(Sheet(file.text(), separator))
      == cells_that_differ(file, separator).first_items(5)
  }
}

test "no byte above ASCII means the same in every code page" {
  for byte in 128..256 {
    expect Set.of(CodePage.all.map(page => page.char_of(u8(byte)))).size > 1
  }
}

test "in a mix, the cell after a byte order mark depends on the choice, even if it's quoted" {
  source = decode(concat(["\u{feff}\"a,b\",é\nü,", [0xE9, 'x']])) else panic("it's text")
  file = source.ambiguous_file() else panic("it's a mix")
  expect file.telling_cells(Sheet(source.text, :comma)) == ["éx", "a,b", "é", "ü"]
  alone = AmbiguousFile { ..file, decoding: :alone(:legacy(:windows_1252)) }
  expect alone.telling_cells(Sheet(alone.text(), :comma)) == ["éx", "ï»¿\"a", "Ã©", "Ã¼"]
}
