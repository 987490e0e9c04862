import test_tabs
import ../helpers { exported, review_file }
import ../rules/code_page { CodePage }

with test_tabs

// This is "Łódź" in Windows-1250.
const lodz: List<u8> = [0xA3, 0xF3, 0x64, 0x9F]

fn polish_file() -> List<u8> { concat(["Name,City\nRen&eacute;e,", lodz, "\n"]) }

test "a healthy Windows-1250 file can be exported as it was written" {
  tab = review_file("list.csv", polish_file())
  expect tab.value("Read as") == "windows_1252"
  tab.type("Read as", "Windows-1250")
  tab.click("Download")
  expect tab.downloads()[0].body == "Name,City\nRen&eacute;e,Łódź\n".bytes
  expect exported(tab) == "Name,City\nRen&eacute;e,Łódź\n"
}

test "every character of every code page can be exported, alone or among UTF-8" {
  set_time_limit(120s)
  page = CodePage.all[each(0..CodePage.all.size)]
  in_utf8 = each("", "Zoë\nKöln\n")
  upper_half = List.filled_by(128, at => u8(128 + at))
  tab = review_file("list.txt", concat([in_utf8, upper_half]))
  tab.type("Read as", page.label)
  how = if in_utf8.is_empty() { "{page.label}" } else { "a mix of UTF-8 and {page.label}" }
  expect tab.is_visible("This file isn’t UTF-8, so it was read as {how}. The export will be UTF-8.")
  expect exported(tab) == in_utf8 + page.decode(upper_half)
}
