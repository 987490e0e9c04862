import test_tabs { BrowserTab, css, wait }
import ../helpers { approve_misread, downloaded, exported, notices, open_file, review, review_file }
import ../rules/code_page { CodePage }

with test_tabs

// This is "Łódź" in Windows-1250.
const lodz: List<u8> = [0xA3, 0xF3, 0x64, 0x9F]

fn polish_file() -> List<u8> { concat(["Name,City\nRen&eacute;e,", lodz, "\n"]) }

fn telling(tab: BrowserTab) -> List<Text> { tab.texts(css(".read-as li")) }

fn offered(tab: BrowserTab) -> List<Text> { tab.texts(css(".read-as option")) }

const the_seven: List<Text> = [
  "Windows-1252", "Latin-1", "Mac Roman", "Windows-1250", "Windows-1251", "DOS 437", "DOS 850",
]

test "a healthy Windows-1250 file can be exported as it was written" {
  tab = review_file("list.csv", polish_file())
  expect tab.value("Read as") == "windows_1252" and telling(tab) == ["£ódŸ"]
  expect offered(tab) == the_seven
  tab.type("Read as", "Windows-1250")
  expect telling(tab) == ["Łódź"]
  expect downloaded(tab).body == "Name,City\nRen&eacute;e,Łódź\n".bytes
  expect exported(tab) == "Name,City\nRen&eacute;e,Łódź\n"
}

test "every character of every code page can be exported, alone or among UTF-8" {
  set_time_limit(120s)
  page = CodePage.all[each(0..CodePage.all.size)]
  in_utf8 = each("", "Zoë\nKöln\n")
  upper_half = List.filled_by(128, at => u8(128 + at))
  tab = review_file("list.txt", concat([in_utf8, upper_half]))
  tab.type("Read as", if in_utf8.is_empty() { "{page.label}" } else { "UTF-8 and {page.label}" })
  how = if in_utf8.is_empty() { "{page.label}" } else { "a mix of UTF-8 and {page.label}" }
  expect tab.is_visible(
    "This file isn’t UTF-8, so it was read as {how}. The download will be UTF-8."
  )
  expect exported(tab) == in_utf8 + page.decode(upper_half)
}

test "another code page forgets her approvals only if she agrees, and doesn't outlast its file" {
  tab = review_file("list.csv", polish_file())
  tab.click("Approve HTML escapes")
  tab.type("Read as", "Windows-1250")
  tab.click("Cancel")
  expect tab.value("Read as") == "windows_1252"
  expect exported(tab) == "Name,City\nRenée,£ódŸ\n"
  tab.type("Read as", "Windows-1250")
  tab.click("Start again")
  expect tab.is_visible("No cells will change.")
  expect exported(tab) == "Name,City\nRen&eacute;e,Łódź\n"
  tab.click("Change the list")
  open_file(tab, "mac.txt", [0x4B, 0x9A, 0x6C, 0x6E])
  expect tab.value("Read as") == "windows_1252" and exported(tab) == "Kšln"
  expect telling(tab) == ["Kšln"]
  tab.type("Read as", "Mac Roman")
  expect telling(tab) == ["Köln"] and exported(tab) == "Köln"
}

const utf8_rows = "Name,City\nRenée,Köln\nZoë,Málaga\n"

test "in a file that's mostly UTF-8, the code page is for the rest or for all, as she chooses" {
  tab = review_file("list.csv", concat([utf8_rows, "Al,", lodz, "\n"]))
  expect telling(tab) == ["£ódŸ", "Renée", "Köln", "Zoë", "Málaga"]
  tab.type("Read as", "UTF-8 and Windows-1250")
  expect exported(tab) == "{utf8_rows}Al,Łódź\n"
  tab.type("Read as", "Windows-1250")
  expect telling(tab) == ["Łódź", "RenĂ©e", "KĂ¶ln", "ZoĂ«", "MĂˇlaga"]
  expect exported(tab) == "Name,City\nRenĂ©e,KĂ¶ln\nZoĂ«,MĂˇlaga\nAl,Łódź\n"
}

fn in_utf16(list: Str) -> List<u8> {
  var bytes: List<u8> = [0xFF, 0xFE]
  for unit in list.to_utf16() { bytes.put_le16(unit) }
  bytes
}

test "a UTF-16 file keeps its byte order mark in UTF-8, and loses it in a code page" {
  tab = review_file("list.txt", in_utf16("Name\tCity\r\nZoÃ«\tUlm\r\n"))
  expect notices(tab)
    == ["This file isn’t UTF-8, so it was read as UTF-16. The download will be UTF-8."]
  tab.click(approve_misread)
  file = downloaded(tab)
  expect file.name == "repaired.tsv" and file.body == "\u{feff}Name\tCity\r\nZoë\tUlm\r\n".bytes
  tab.type("Save as", "Windows-1252")
  expect downloaded(tab).body == concat(["Name\tCity\r\nZo", [0xEB], "\tUlm\r\n"])
}

test "a mix keeps its byte order mark, and a code page alone reads that as three characters" {
  file = concat(["\u{feff}Name,City\nZoë,Köln\nAl,M", [0xE1], "laga\n"])
  tab = review_file("list.csv", file)
  expect tab.value("Read as") == "utf8_and_windows_1252"
  expect exported(tab) == "\u{feff}Name,City\nZoë,Köln\nAl,Málaga\n"
  tab.type("Read as", "Windows-1252")
  expect exported(tab) == "ï»¿Name,City\nZoÃ«,KÃ¶ln\nAl,Málaga\n"
  tab.type("Save as", "Windows-1252")
  expect downloaded(tab).body == file
}

test "a UTF-8 file of garbled cells is mended by approving their group, and not by Read as" {
  tab = review_file("list.txt", "RenÃ©e")
  tab.type("Read as", "Windows-1252")
  expect exported(tab) == "RenÃƒÂ©e"
  tab.type("Read as", "UTF-8")
  tab.click(approve_misread)
  expect exported(tab) == "Renée"
}

test "pasted text, ASCII, and UTF-8 or UTF-16 with a byte order mark have no code page to choose" {
  list = "{utf8_rows}Al,Łódź\n"
  files = [concat(["a,b\n".repeat(4)]), concat(["\u{feff}", list]), in_utf16(list)]
  for tab in [review(list)] + files.map(file => review_file("a.csv", file)) {
    expect tab.is_visible("No damage found in 8 cells") and not tab.is_visible("Read as")
  }
}

test "a long file keeps its old reading and approvals if the new one is canceled" {
  set_time_limit(120s)
  rows = "a,b\n".repeat(1500)
  tab = review_file("list.csv", concat([rows, polish_file()]))
  wait(1s)
  tab.click("Approve HTML escapes")
  tab.type("Read as", "Windows-1250")
  tab.click("Start again")
  expect tab.count(css("progress")) == 1
  tab.click("Cancel")
  tab.click("Back to my review")
  wait(1s)
  expect tab.value("Read as") == "windows_1252"
  expect exported(tab) == "{rows}Name,City\nRenée,£ódŸ\n"
}

test "another code page takes each group back to its first samples" {
  tab = review_file("list.txt", concat(["a%20b\n".repeat(6), lodz]))
  tab.click("Next page")
  tab.type("Read as", "Windows-1250")
  expect tab.texts(css(".place")) == ["Row 1", "Row 2", "Row 3", "Row 4", "Row 5"]
}

test "the first five different cells that depend on the code page are shown, as they're split" {
  bytes =
    CodePage.windows_1252.encode("Al,à\n\"à\",\"é,x\"\nà,ì\nò,Bo\nù,ñ\n") else panic("it has these")
  tab = review_file("list.csv", bytes)
  expect telling(tab) == ["à", "é,x", "ì", "ò", "ù"]
  tab.type("Split at", "Lines only")
  expect telling(tab)[2..] == ["à,ì", "ò,Bo", "ù,ñ"]
}

test "a code page that gives an invisible character shows that it's there" {
  tab = review_file("list.csv", polish_file())
  tab.type("Read as", "Latin-1")
  expect telling(tab) == ["£ód9F"]
}

test "the choice and its cells fit a phone" {
  tab = review_file("list.csv", concat([polish_file(), "a".repeat(300), lodz]))
  tab.resize(360, 740)
  expect telling(tab).size == 2 and not tab.overflows_horizontally(css("html"))
}

test "another code page keeps what she said about the first row" {
  tab = review_file("list.csv", polish_file())
  has_header = each(true, false)
  if not has_header { tab.click("Row 1 names the columns") }
  tab.type("Read as", "Windows-1250")
  expect tab.texts(css(".place")) == [if has_header { "Row 2, Name" } else { "Row 2, Column 1" }]
}

test "a Windows-1251 file whose words pass for UTF-8 can be read in Windows-1251 alone" {
  (ivan, no): (List<u8>, List<u8>) = ([0xB2, 0xE2, 0xE0, 0xED], [0xCD, 0xB3])
  file = concat(["Name;SMS;Post\n", ivan, ";", no, ";", no, "\n"])
  tab = review_file("list.csv", file)
  expect offered(tab) == the_seven.map(page => "UTF-8 and {page}") + the_seven
  expect tab.value("Read as") == "utf8_and_windows_1252" and telling(tab) == ["²âàí", "ͳ"]
  tab.type("Read as", "Windows-1251")
  expect telling(tab) == ["Іван", "Ні"]
  expect notices(tab)
    == ["This file isn’t UTF-8, so it was read as Windows-1251. The download will be UTF-8."]
  expect exported(tab) == "Name;SMS;Post\nІван;Ні;Ні\n"
  tab.type("Save as", "Windows-1251")
  expect downloaded(tab).body == file
}

// This is Windows-1250, and happens to be valid UTF-8 too.
fn polish_firm() -> List<u8> {
  concat(["Firma;Miasto\nALFA SP", [0xD3, 0xA3], "KA Z O.O.;Radom\n"])
}

test "a Windows-1250 file that's valid UTF-8 can be read in Windows-1250" {
  tab = review_file("list.csv", polish_firm())
  expect offered(tab) == ["UTF-8"] + the_seven
  expect tab.value("Read as") == "utf8" and telling(tab) == ["ALFA SPӣKA Z O.O."]
  expect notices(tab) == []
  tab.type("Read as", "Windows-1250")
  expect exported(tab) == "Firma;Miasto\nALFA SPÓŁKA Z O.O.;Radom\n"
  expect telling(tab) == ["ALFA SPÓŁKA Z O.O."]
  expect notices(tab)
    == ["This file was read as Windows-1250, as you chose. The download will be UTF-8."]
  tab.type("Read as", "UTF-8")
  expect exported(tab).bytes == polish_firm() and notices(tab) == []
}

test "a UTF-8 file's approvals are only forgotten for a code page if she agrees" {
  tab = review_file("list.txt", "Zoë\nA%26B")
  tab.click("Approve Percent codes")
  tab.type("Read as", "Latin-1")
  tab.click("Cancel")
  expect tab.value("Read as") == "utf8" and exported(tab) == "Zoë\nA&B"
  tab.type("Read as", "Latin-1")
  tab.click("Start again")
  expect tab.value("Read as") == "latin_1" and exported(tab) == "ZoÃ«\nA%26B"
}

test "a mix and its code page alone don't share a group's place among its samples" {
  tab = review_file("list.txt", concat(["a%20b\n".repeat(6), "é\nü\n", lodz]))
  tab.click("Next page")
  tab.type("Read as", "Windows-1252")
  expect tab.texts(css(".place"))[..2] == ["Row 1", "Row 2"]
}

// Bytes that are UTF-8, or are a part of it, or are neither.
type Scrap = utf8_letter | utf8_bom | high(HighByte) | letter | quote | comma | line_break
type HighByte = u8 where it >= 128
type Scraps = List<Scrap> where it.size <= 8
type Leaning = to_utf8 | to_a_mix | to_a_mix_with_bom | to_a_code_page

fn bytes_of(scrap: Scrap) -> List<u8> {
  match scrap {
    :utf8_letter => [0xCD, 0xB3]
    :utf8_bom => [0xEF, 0xBB, 0xBF]
    :high(byte) => [byte]
    :letter => ['a']
    :quote => ['"']
    :comma => [',']
    :line_break => ['\r', '\n']
  }
}

test "any file that's read and saved in one code page comes back, whatever it was taken for" (
  leaning: Leaning,
  scraps: Scraps,
  page: CodePage,
) {
  set_time_limit(120s)
  start = match leaning {
    :to_utf8 => concat(["Ні\n"])
    :to_a_mix => concat(["Ні,Ні\n", lodz, "\n"])
    :to_a_mix_with_bom => concat(["\u{feff}Ні,Ні\n", lodz, "\n"])
    :to_a_code_page => concat([lodz, "\n"])
  }

  file = start + scraps.flat_map(bytes_of)
  tab = review_file("list.csv", file)
  tab.type("Read as", page.label)
  expect exported(tab) == page.decode(file)
  tab.type("Save as", page.label)
  expect downloaded(tab).body == file
}
