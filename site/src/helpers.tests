import csv
import test_tabs { BrowserTab, TestFile, css, open_tab }

// Opens the page, pastes a list and has it examined.
pub fn review(list: Str) -> BrowserTab {
  tab = open_tab("/")
  tab.paste("Your list", list)
  tab.click("Find the damage")
  tab
}

// Opens a file from the first screen.
pub fn open_file(tab: BrowserTab, name: Str, bytes: [u8]) {
  tab.add_file(name, "text/plain", bytes)
  tab.type(css("input[type=file]"), name)
}

// Opens the page, and has a file examined.
pub fn review_file(name: Str, bytes: [u8]) -> BrowserTab {
  tab = open_tab("/")
  open_file(tab, name, bytes)
  tab
}

// Presses Copy, and returns what it copied.
pub fn exported(tab: BrowserTab) -> Text {
  tab.click("Copy")
  tab.copied() else panic("Copy puts the list on the clipboard")
}

// Presses the button, and returns the one file that it gives.
pub fn downloaded(tab: BrowserTab, button: Str = "Download") -> TestFile {
  earlier = tab.downloads().size
  tab.click(button)
  files = tab.downloads()
  expect files.size == earlier + 1
  files[earlier]
}

// The report's rows, without the one that names its columns.
pub fn reported(tab: BrowserTab) -> List<List<Text>> {
  csv.rows(downloaded(tab, button: "Report").body.utf8_lossy(), ',')[1..]
}

// Opens a cell by the button that has this label, and saves a correction for it.
pub fn save_correction(tab: BrowserTab, opener: Str, typed: Str) {
  tab.click(opener)
  tab.type("Correction", typed)
  tab.click("Save")
}

pub const approve_misread = "Approve UTF-8 read as Windows-1252"
pub const approve_corrections = "Approve Corrected by hand"

pub fn legend(tab: BrowserTab) -> Text { tab.texts(css(".legend li")).join(", ") }

// What the page says about how a file was read.
pub fn notices(tab: BrowserTab) -> List<Text> { tab.texts(css(".summary .verdict")) }

// 50,000 rows of five cells. Every so many rows have `town`, and the others have one of their own.
pub fn long_list(town: [u8], rows_apart: Size = 1) -> List<u8> {
  var list = List<u8>()
  for row in 0..50_000 {
    list.extend("{row},Name {row},")
    if row % rows_apart == 0 { list.extend(town) } else { list.extend("Town {row}") }
    list.extend(",Street {row},Paid\n")
  }

  list
}

// Five healthy cells, three of one chain, one of another, two beyond repair, and an empty one.
pub const customers =
  "Name,City\nRenÃ©e,MalmÃ¶\nAl &amp; Jo,K?ln\nMï¿½ller,Århus\nJosé MuÃ±oz,\nZoë,Leeds\n"
