// Turns the export into the bytes of a download. A `page` of none stands for UTF-8.
import ./choices { Choices }
import ./code_page { CodePage }
import ./sheet { byte_order_mark }
import ./survey { Survey }

// Returns none if the code page lacks a character, since any stand-in would change her list.
pub fn file_bytes(list: Str, page: CodePage?, is_for_excel: Bool) -> List<u8>? {
  if page is some(legacy) { return legacy.encode(list.trim_prefix(byte_order_mark)) }
  needs_mark = is_for_excel and not list.starts_with(byte_order_mark)
  concat([if needs_mark { byte_order_mark } else { "" }, list])
}

// A cell that can't be saved in a code page, and the first of its characters that's the cause.
pub data Misfit { index: Size, char: Char }

// Goes by the cells as they'd be exported now, in the list's order.
pub fn misfits(survey: Survey, chosen: Choices, page: CodePage) -> List<Misfit> {
  var found = List<Misfit>()
  for index in 0..survey.sheet.cells.size {
    if first_lacking(page, saved_cell(survey, chosen, index)) is some(char) {
      found.push(Misfit { index, char })
    }
  }

  found
}

// A mark that a repair or a correction puts at the very start is the list's, and so is left off.
fn saved_cell(survey: Survey, chosen: Choices, index: Size) -> Text {
  require index < survey.sheet.cells.size

  written = chosen.write_cell(survey, index)
  starts_the_list = index == 0 and survey.sheet.mark.is_empty()
  if starts_the_list { written.trim_prefix(byte_order_mark) } else { written }
}

fn first_lacking(page: CodePage, text: Str) -> Char? {
  text.char_list().first_where(char => page.byte_of(char) is none)
}
