// Turns the export into the bytes of a download.
import ./choices { Choices }
import ./code_page { CodePage }
import ./encoding { Encoding }
import ./job { Job }
import ./sheet { byte_order_mark }
import ./survey { Survey }

part proofs/saving

// Returns none if the code page lacks a character, since any stand-in would change her list.
pub fn file_bytes(list: Str, save_as: Encoding, is_for_excel: Bool) -> List<u8>? {
  spec after_bom = list.trim_prefix("\u{feff}")
  claim if save_as == :utf8 {
    result is some(bytes)
      and bytes
        == if is_for_excel and not list.starts_with("\u{feff}") {
          "\u{feff}{list}".bytes
        } else {
          list.bytes
        }
  }

  // Her system, reading the file in that code page, gets every character of the list and no other.
  claim if save_as is :legacy(page) and result is some(bytes) {
    page.decode(bytes) == after_bom and bytes.size == after_bom.char_list().size
  }

  claim if save_as is :legacy(page) { (result is not none) == fits(page, after_bom) }

  if save_as is :legacy(page) {
    proof fits_by_chars(page, list.trim_prefix(byte_order_mark))
    return page.encode(list.trim_prefix(byte_order_mark))
  }

  needs_bom = is_for_excel and not list.starts_with(byte_order_mark)
  concat([if needs_bom { byte_order_mark } else { "" }, list])
}

// If she chooses a code page alone, approves nothing and saves in that code page, she gets her file
// back byte for byte.
pub proof fn her_file_comes_back(job: Job, is_for_excel: Bool) {
  require job.chosen.approved.is_empty(), not job.chosen.approves_corrections
  claim if job.source.read_as is some(:ambiguous(file))
      and file.decoding is :alone(:legacy(page))
      and page.decode(file.bytes) returns _
      and job.chosen.write_list(job.surveyed) returns list {
    file_bytes(list, :legacy(page), is_for_excel) is some(bytes) and bytes == file.bytes
  }

  if job.source.read_as is some(:ambiguous(file))
      and file.decoding is :alone(:legacy(page))
      and page.decode(file.bytes) returns _ {
    saving_undoes_reading(page, file.bytes, job.source.text, is_for_excel)
  }
}

// Some byte of the code page stands for each character of the text.
spec fn fits(page: CodePage, text: [u8]) -> Bool {
  opaque
  every code in utf8_chars(text) { has_code(page, code) }
}

spec fn has_code(page: CodePage, code: Int) -> Bool {
  opaque
  any byte: u8 { Int(u32(page.char_of(byte))) == code }
}

// A cell that can't be saved in a code page, and the first of its characters that's the cause.
pub data Misfit { index: Size, char: Char }

// Goes by the cells as they'd be exported now, in the list's order.
pub fn misfits(survey: Survey, chosen: Choices, page: CodePage) -> List<Misfit> {
  claim result.map(misfit => misfit.index) == range_list(0, survey.sheet.cells.size)
    .filter(at => not fits(page, saved_cell(survey, chosen, at)))

  // Download is disabled by this, so it has to agree with `file_bytes` about the whole export.
  claim if chosen.write_list(survey) returns list {
    result.is_empty() == fits(page, list.trim_prefix("\u{feff}"))
  }

  var found = List<Misfit>()
  spec var start: [u8] = survey.sheet.bom.bytes
  for index in 0..survey.sheet.cells.size {
    invariant found.map(misfit => misfit.index)
      == range_list(0, index).filter(at => not fits(page, saved_cell(survey, chosen, at)))

    invariant start
      == survey.sheet.bom.bytes
        + range_list(0, index).flat_map(at => chosen.write_cell(survey, at).bytes)
    invariant is_utf8(start) and (start.size == 0) == (index == 0 and survey.sheet.bom.is_empty())
    invariant found.is_empty() == fits(page, without_bom(start))

    if first_lacking(page, saved_cell(survey, chosen, index)) is some(char) {
      found.push(Misfit { index, char })
    }

    proof fits_one_more(page, start, chosen.write_cell(survey, index))
    spec start = start + chosen.write_cell(survey, index).bytes
  }

  found
}

// A byte order mark that a repair or a correction puts at the very start is the list's, and so is
// left off.
fn saved_cell(survey: Survey, chosen: Choices, index: Size) -> Text {
  require index < survey.sheet.cells.size

  written = chosen.write_cell(survey, index)
  starts_the_list = index == 0 and survey.sheet.bom.is_empty()
  if starts_the_list { written.trim_prefix(byte_order_mark) } else { written }
}

fn first_lacking(page: CodePage, text: Str) -> Char? {
  claim (result is none) == fits(page, text)

  proof fits_by_chars(page, text)
  text.char_list().first_where(char => page.byte_of(char) is none)
}
