// reference/make.py writes this from Python's codecs.
const reference: [u8] = embed "reference/code_pages.txt"

// The character for each byte. One that Windows leaves undefined stands for its own number.
fn real_codes(page: CodePage) -> List<Int> {
  line = reference.utf8_lossy().lines().first_where(line => line.starts_with("{page.name} "))
    else panic("make.py lacks this code page")
  words = line.words().list()
  List.filled_by(256, byte => match words[byte + 1] {
    "undefined" => byte
    else => words[byte + 1].parse_digits(16) else panic("the codes are hexadecimal")
  })
}

test "every byte of every code page stands for the real character" {
  for page in CodePage.all {
    for byte, code in real_codes(page) { expect Int(u32(page.char_of(u8(byte)))) == code }
  }
}

test "a code page has a byte for each of its characters, and for no other" {
  for page in CodePage.all {
    codes = real_codes(page)
    for code in 0..=0xFFFF {
      char = Char.of(u32(code)) else continue
      expect page.byte_of(char).map(byte => Int(byte)) == codes.find(code)
    }
  }
}
