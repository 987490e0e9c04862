// The old encodings that give each character one byte. They all agree with ASCII below 128.
import unicode
import ./code_page_tables { UpperHalf }

pub table CodePage | label: Str {
  windows_1252     | "Windows-1252"
  latin_1          | "Latin-1"
  mac_roman        | "Mac Roman"
  windows_1250     | "Windows-1250"
  windows_1251     | "Windows-1251"
  dos_437          | "DOS 437"
  dos_850          | "DOS 850"
}

fn CodePage.upper_half(self) -> read UpperHalf {
  match self {
    :windows_1252 => code_page_tables.windows_1252
    :latin_1 => code_page_tables.latin_1
    :mac_roman => code_page_tables.mac_roman
    :windows_1250 => code_page_tables.windows_1250
    :windows_1251 => code_page_tables.windows_1251
    :dos_437 => code_page_tables.dos_437
    :dos_850 => code_page_tables.dos_850
  }
}

pub fn CodePage.char_of(self, byte: u8) -> Char {
  if byte < 128 { Char(byte) } else { @upper_half()[byte - 128] }
}

// Returns none if the code page doesn't have the character.
pub fn CodePage.byte_of(self, char: Char) -> u8? {
  claim if result is some(byte) { @char_of(byte) == char }

  if u32(char) < 128 { return u8(u32(char)) }
  u8.of(128 + try @upper_half().find(char))
}

pub fn CodePage.decode(self, bytes: [u8]) -> Text {
  Text.from_chars(bytes.map(byte => @char_of(byte)))
}

// Returns none if the code page lacks any of the characters. It never puts a "?" in their place.
pub fn CodePage.encode(self, text: Str) -> List<u8>? {
  claim if result is some(bytes) { @decode(bytes) == text }
  claim if result is some(bytes) { bytes.map(byte => @char_of(byte)) == text.char_list() }
  claim if result is none {
    any char in text.char_list() { @byte_of(char) is none }
  }

  chars = text.char_list()
  var bytes = List<u8>()
  for at, char in chars {
    invariant bytes.map(byte => @char_of(byte)) == chars[..at]

    bytes.push(try @byte_of(char))
  }

  proof unicode.utf8_round_trips_text(text)
  proof unicode.utf8_round_trips_text(@decode(bytes))
  bytes
}

// No code page gives two bytes the same character, so bytes that were misread can be had back.
pub proof fn encode_undoes_decode(page: CodePage, bytes: [u8]) {
  claim page.encode(page.decode(bytes)) is some(found) and found == bytes

  prove every byte: u8 { page.byte_of(page.char_of(byte)) == byte }
  prove page.decode(bytes).char_list() == bytes.map(byte => page.char_of(byte))
}
