// Turns an opened file into text, without losing any of its characters on the way in.
import ./cell { Separator }
import ./characters
import ./code_page { CodePage }
import ./sheet { Sheet }

// A list's text and how it was read. `read_as` is none for pasted text or a UTF-8 file.
pub type Source { pub readonly text: Text, pub readonly read_as: ReadAs?, file_name: Text = "" }
  // The text is the file's own bytes, in the code page that goes with it.
  claim if @read_as is some(:legacy(file)) { @text == file.text() }

pub type ReadAs = utf16 | legacy(LegacyFile)

// A file that's wholly or partly in a code page. Its bytes can't say which, so the person chooses.
pub data LegacyFile { bytes: List<u8>, is_mostly_utf8: Bool, page: CodePage }

pub fn ReadAs.label(self) -> Text {
  match self {
    :utf16 => "UTF-16"
    :legacy(file) if file.is_mostly_utf8 => "a mix of UTF-8 and {file.page.label}"
    :legacy(file) => file.page.label
  }
}

pub fn Source.pasted(text: Str) -> Source {
  claim result.text == text and result.read_as is none

  Source { text, read_as: none }
}

// Reads a file's own bytes again. Returns none for a list that has no code page to choose.
pub fn Source.in_code_page(self, page: CodePage) -> Source? {
  claim result?.read_as == @legacy_file().map(file => ReadAs.legacy(LegacyFile { ..file, page }))

  // Every byte is read in the code page that she chose.
  claim if result is some(again) and @legacy_file() is some(file) {
    again.text == page.decode(file.bytes)
  }

  file = LegacyFile { ..try @legacy_file(), page }
  Source { text: file.text(), read_as: :legacy(file), file_name: @file_name }
}

pub fn Source.guess_separator(self) -> Separator {
  sheet.guess_separator(@text, file_name: @file_name)
}

// The same text may have been read in another way, or have a name that changes how it's split.
pub fn Source.is_same_list(self, other: Source) -> Bool {
  @text == other.text
    and @read_as == other.read_as
    and @guess_separator() == other.guess_separator()
}

pub fn Source.legacy_file(self) -> read LegacyFile? {
  if @read_as is some(:legacy(file)) { file } else { none }
}

// Returns none for a file that isn't text, such as a workbook.
pub fn decode(bytes: [u8], file_name: Str = "") -> Source? {
  // A UTF-8 file is taken byte for byte, and no other is read without saying how.
  claim if result is some(file) and file.read_as is none { file.text.bytes == bytes }
  claim if is_utf8(bytes) and not bytes.has(0) { result is some(file) and file.read_as is none }
  claim if result?.read_as is some(:legacy(file)) {
    file.bytes == bytes and file.page == :windows_1252
  }

  if bytes is [0xFF, 0xFE, ..] {
    return Source { text: try decode_utf16(bytes), read_as: :utf16, file_name }
  }

  if bytes.has(0) { return none }
  if bytes.utf8() is some(text) { return Source { text, read_as: none, file_name } }
  file = LegacyFile { bytes, is_mostly_utf8: is_mostly_utf8(bytes), page: :windows_1252 }
  Source { text: file.text(), read_as: :legacy(file), file_name }
}

const ends_a_piece = ascii_set("\t;,|\r\n")

// A code page keeps every byte, but would garble the healthy cells of a file that's mostly UTF-8.
// The separator isn't known yet, so such a file is read in pieces that are no larger than a cell.
fn pieces_of(bytes: [u8]) -> List<[u8]> { bytes.chunks_by(byte => ends_a_piece.has(byte)) }

fn is_mostly_utf8(bytes: [u8]) -> Bool {
  pieces = pieces_of(bytes)
  in_utf8 = pieces.count(piece => not piece.is_ascii() and piece.utf8() is not none)
  in_utf8 > pieces.count(piece => piece.utf8() is none)
}

fn LegacyFile.text(self) -> Text {
  claim @is_mostly_utf8 or result == @page.decode(@bytes)

  @text_by(bytes => @page.decode(bytes))
}

fn LegacyFile.text_by(self, decode_legacy: fn([u8]) -> Text) -> Text {
  if not @is_mostly_utf8 { return decode_legacy(@bytes) }
  var text = ""
  for piece in pieces_of(@bytes) {
    if piece.utf8() is some(valid) { text.add(valid) } else { text.add(decode_legacy(piece)) }
  }

  text
}

const max_telling_cells = 5

// Returns the first few different cells of `list`, which is this file as read, whose text depends
// on the code page. No byte above ASCII is the same in all of them, so those are the cells that
// change when such bytes are blotted out.
pub fn LegacyFile.telling_cells(self, list: Sheet) -> List<Text> {
  blotted = Sheet(@text_by(blot_out), list.separator)
  var found = List<Text>()
  for index, item in list.cells {
    if item == blotted.cells[index] or found.has(item.value()) { continue }
    found.push(item.value())
    if found.size == max_telling_cells { break }
  }

  found
}

fn blot_out(bytes: [u8]) -> Text {
  Text.from_chars(bytes.map(byte => if byte < 128 { Char(byte) } else { characters.replacement }))
}

// This is what Excel saves as "Unicode text".
fn decode_utf16(bytes: [u8]) -> Text? {
  if bytes.size % 2 != 0 { return none }
  units = bytes.load_le16s(unit => unit)
  text = Text.from_utf16(units)
  if text.to_utf16() == units { text } else { none }
}
