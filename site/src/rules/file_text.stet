// Turns an opened file into text, without losing any of its characters on the way in.
import ./cell { Separator }
import ./code_page { CodePage }
import ./encoding { Encoding }
import ./separator_guess
import ./sheet { Sheet, byte_order_mark }

// A list's text and how it was read. `read_as` is none for pasted text, and for a UTF-8 file that
// leaves no doubt.
pub type Source { pub readonly text: Text, pub readonly read_as: ReadAs?, file_name: Text = "" }
  // The text is the file's own bytes, in the decoding that goes with it.
  claim if @read_as is some(:ambiguous(file)) { @text == file.text() }
  // A code page alone reads every byte.
  claim if @read_as is some(:ambiguous(file)) and file.decoding is :alone(:legacy(page)) {
    @text == page.decode(file.bytes)
  }

pub type ReadAs = utf16 | ambiguous(AmbiguousFile)

// A file whose bytes can't say how to read them. `decoding` starts at `guess`, and she can overrule
// it.
pub data AmbiguousFile { bytes: List<u8>, guess: Decoding, decoding: Decoding }

// A mix keeps whatever is UTF-8, and has its code page for the rest.
pub type Decoding = alone(Encoding) | mix(CodePage)

pub fn Decoding.label(self) -> Text {
  match self {
    :alone(only) => only.label()
    :mix(page) => "UTF-8 and {page.label}"
  }
}

pub fn Decoding.id(self) -> Text {
  match self {
    :alone(only) => only.id()
    :mix(page) => "utf8_and_{page.name}"
  }
}

pub fn AmbiguousFile.decodings(self) -> List<Decoding> {
  claim every page in CodePage.all { result.has(:alone(:legacy(page))) }

  with_utf8: List<Decoding> = match @guess {
    :alone(:utf8) => [@guess]
    :mix(_) => CodePage.all.map(page => Decoding.mix(page))
    :alone(:legacy(_)) => []
  }

  with_utf8 + CodePage.all.map(page => Decoding.alone(:legacy(page)))
}

pub fn ReadAs.label(self) -> Text {
  match self {
    :utf16 => "UTF-16"
    :ambiguous(file) if file.decoding is :mix(_) => "a mix of {file.decoding.label()}"
    :ambiguous(file) => file.decoding.label()
  }
}

pub fn Source.pasted(text: Str) -> Source {
  claim result.text == text and result.read_as is none

  Source { text, read_as: none }
}

// Reads a file's own bytes again. Returns none for a list that leaves nothing to choose.
pub fn Source.decoded_as(self, decoding: Decoding) -> Source? {
  claim result?.read_as
    == @ambiguous_file().map(file => ReadAs.ambiguous(AmbiguousFile { ..file, decoding }))

  file = AmbiguousFile { ..try @ambiguous_file(), decoding }
  Source { text: file.text(), read_as: :ambiguous(file), file_name: @file_name }
}

pub fn Source.guess_separator(self) -> Separator {
  separator_guess.guess_separator(@text, file_name: @file_name)
}

// The same text may have been read in another way, or have a name that changes how it's split.
pub fn Source.is_same_list(self, other: Source) -> Bool {
  @text == other.text
    and @read_as == other.read_as
    and @guess_separator() == other.guess_separator()
}

pub fn Source.ambiguous_file(self) -> read AmbiguousFile? {
  if @read_as is some(:ambiguous(file)) { file } else { none }
}

// Returns none for a file that isn't text, such as a workbook.
pub fn decode(bytes: [u8], file_name: Str = "") -> Source? {
  // A UTF-8 file is taken byte for byte, and no other is read without saying how.
  claim if result is some(file) and file.read_as is none { file.text.bytes == bytes }
  claim if is_utf8(bytes) and not bytes.has(0) { result is some(file) and file.text.bytes == bytes }

  // Only a byte order mark, or having nothing outside ASCII, leaves her no choice.
  claim if result?.read_as is some(:utf16) { bytes is [0xFF, 0xFE, ..] }
  claim if result is some(file) {
    (file.read_as is none)
      == (is_utf8(bytes) and (bytes.is_ascii() or bytes.starts_with("\u{feff}")))
  }

  claim if result?.read_as is some(:ambiguous(file)) {
    file.bytes == bytes
      and file.decoding == file.guess
      and (file.guess == :alone(:utf8)) == is_utf8(bytes)
      and file.guess is :alone(:utf8) | :mix(:windows_1252) | :alone(:legacy(:windows_1252))
  }

  if bytes is [0xFF, 0xFE, ..] {
    return Source { text: try decode_utf16(bytes), read_as: :utf16, file_name }
  }

  if bytes.has(0) { return none }
  if (bytes.is_ascii() or bytes.starts_with(byte_order_mark)) and bytes.utf8() is some(text) {
    return Source { text, read_as: none, file_name }
  }

  guess = guess_decoding(bytes)
  file = AmbiguousFile { bytes, guess, decoding: guess }
  Source { text: file.text(), read_as: :ambiguous(file), file_name }
}

const ends_a_piece = ascii_set("\t;,|\r\n")

// A code page keeps every byte, but would garble the healthy cells of a file that's mostly UTF-8.
// The separator isn't known yet, so such a file is read in pieces that are no larger than a cell.
fn pieces_of(bytes: [u8]) -> List<[u8]> { bytes.chunks_by(byte => ends_a_piece.has(byte)) }

fn guess_decoding(bytes: [u8]) -> Decoding {
  if bytes.utf8() is not none { return :alone(:utf8) }
  pieces = pieces_of(bytes)
  in_utf8 = pieces.count(piece => not piece.is_ascii() and piece.utf8() is not none)
  is_mostly_utf8 = in_utf8 > pieces.count(piece => piece.utf8() is none)
  if is_mostly_utf8 { :mix(:windows_1252) } else { :alone(:legacy(:windows_1252)) }
}

fn AmbiguousFile.text(self) -> Text {
  if @decoding is :alone(_) { return @decoding.read_piece(@bytes) }
  var text = ""
  for piece in pieces_of(@bytes) { text.add(@decoding.read_piece(piece)) }
  text
}

// One encoding alone can take a whole file as its piece.
fn Decoding.read_piece(self, piece: [u8]) -> Text {
  match self {
    :alone(only) => only.decode(piece) else panic("only a valid file is offered as UTF-8")
    :mix(page) => piece.utf8() else page.decode(piece)
  }
}

const max_telling_cells = 5

// Returns the first few different cells of `list`, which is this file as read, whose text depends
// on the choice. No byte above ASCII is the same in all code pages, so those are the cells that
// have one. In a mix, those that aren't UTF-8 come first.
pub fn AmbiguousFile.telling_cells(self, list: Sheet) -> List<Text> {
  var found = Set<Text>()
  if @guess is :mix(_) {
    for index in @cells_outside_utf8(list) {
      if found.size == max_telling_cells { break }
      found.add(list.cells[index].value())
    }
  }

  for index, item in list.cells {
    if found.size == max_telling_cells { break }

    // A code page alone would make a byte order mark a part of the first cell.
    follows_a_bom = index == 0 and not list.bom.is_empty()
    if follows_a_bom or not item.raw.bytes.is_ascii() { found.add(item.value()) }
  }

  found.keys()
}

// Returns the index of the cell that each piece which isn't UTF-8 is in. The text no longer shows
// which those were, so this goes through the pieces and the cells together, by their sizes as read.
fn AmbiguousFile.cells_outside_utf8(self, list: Sheet) -> List<Size> {
  var found = List<Size>(), piece_start = 0, cells_passed = 0, cells_end = list.bom.size
  for piece in pieces_of(@bytes) {
    if piece.utf8() is none {
      while cells_end <= piece_start {
        cells_end += list.cells[cells_passed].as_written().size
        cells_passed += 1
      }

      found.push(cells_passed - 1)
    }

    piece_start += @decoding.read_piece(piece).size
  }

  found
}

// This is what Excel saves as "Unicode text".
fn decode_utf16(bytes: [u8]) -> Text? {
  if bytes.size % 2 != 0 { return none }
  units = bytes.load_le16s(unit => unit)
  text = Text.from_utf16(units)
  if text.to_utf16() == units { text } else { none }
}
