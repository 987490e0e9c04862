part of saving

proof fn has_code_by_byte(page: CodePage, char: Char) {
  claim has_code(page, Int(u32(char))) == (page.byte_of(char) is not none)

  prove every byte: u8 { page.byte_of(page.char_of(byte)) == byte }
}

proof fn fits_by_chars(page: CodePage, text: Str) {
  claim fits(page, text) == every char in text.char_list() { page.byte_of(char) is not none }

  prove every char in text.char_list() {
    has_code(page, Int(u32(char))) == (page.byte_of(char) is not none)
  } by {
    has_code_by_byte(page, char)
  }
}

proof fn fits_in_parts(page: CodePage, first: [u8], second: [u8]) {
  require is_utf8(first), is_utf8(second)
  claim is_utf8(first + second)
  claim fits(page, first + second) == (fits(page, first) and fits(page, second))
}

spec fn without_bom(text: [u8]) -> [u8] {
  if text.starts_with(byte_order_mark) { text[byte_order_mark.size..] } else { text }
}

// Only the first piece of a list can have the byte order mark that's left off.
proof fn fits_one_more(page: CodePage, start: [u8], next: Str) {
  require is_utf8(start)
  claim is_utf8(start + next.bytes)
  claim fits(page, without_bom(start + next.bytes))
    == (fits(page, without_bom(start))
      and fits(page, if start.size == 0 { without_bom(next) } else { next.bytes }))

  utf8_join(start, next)
  if start.size == 0 { return }
  prove without_bom(start + next.bytes) == without_bom(start) + next.bytes
  if start.starts_with(byte_order_mark) { utf8_chars_cut(start, 3) }
  fits_in_parts(page, without_bom(start), next)
}

proof fn no_code_page_gives_a_bom(page: CodePage, bytes: [u8]) {
  claim not page.decode(bytes).starts_with(byte_order_mark)

  prove page.decode(bytes).char_list() == bytes.map(byte => page.char_of(byte))

  if page.decode(bytes).starts_with(byte_order_mark) {
    prove page.decode(bytes).char_list()[0] == '\u{feff}'
  }
}

proof fn saving_undoes_reading(page: CodePage, file: [u8], list: Str, is_for_excel: Bool) {
  require list == page.decode(file)
  claim file_bytes(list, :legacy(page), is_for_excel) is some(bytes) and bytes == file

  code_page.encode_undoes_decode(page, file)
  no_code_page_gives_a_bom(page, file)
}
