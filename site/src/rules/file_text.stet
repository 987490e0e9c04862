// Turns an opened file into text, without losing any of its characters on the way in.
import ./code_page { CodePage }

// `read_as` names the file's encoding if that isn't UTF-8.
pub data FileText { text: Text, read_as: Text? }

// Returns none for a file that isn't text, such as a workbook.
pub fn decode(bytes: [u8]) -> FileText? {
  // A UTF-8 file is taken byte for byte, and no other is read without saying how.
  claim if result is some(file) and file.read_as is none { file.text.bytes == bytes }
  claim if is_utf8(bytes) and not bytes.has(0) { result is some(file) and file.read_as is none }

  if bytes is [0xFF, 0xFE, ..] {
    return FileText { text: try decode_utf16(bytes), read_as: "UTF-16" }
  }

  if bytes.has(0) { return none }
  if bytes.utf8() is some(text) { return FileText { text, read_as: none } }
  decode_mixed(bytes)
}

const ends_a_piece = ascii_set("\t;,|\r\n")

// Windows-1252 keeps every byte, but would garble the healthy cells of a file that's mostly UTF-8.
// The separator isn't known yet, so such a file is read in pieces that are no larger than a cell.
fn decode_mixed(bytes: [u8]) -> FileText {
  page = CodePage.windows_1252
  pieces = bytes.chunks_by(byte => ends_a_piece.has(byte))
  in_utf8 = pieces.count(piece => not piece.is_ascii() and piece.utf8() is not none)
  if in_utf8 <= pieces.count(piece => piece.utf8() is none) {
    return FileText { text: page.decode(bytes), read_as: page.label }
  }

  var text = ""
  for piece in pieces {
    if piece.utf8() is some(valid) { text.add(valid) } else { text.add(page.decode(piece)) }
  }

  FileText { text, read_as: "a mix of UTF-8 and {page.label}" }
}

// This is what Excel saves as "Unicode text".
fn decode_utf16(bytes: [u8]) -> Text? {
  if bytes.size % 2 != 0 { return none }
  units = bytes.load_le16s(unit => unit)
  text = Text.from_utf16(units)
  if text.to_utf16() == units { text } else { none }
}
