import test_tabs { BrowserTab, css, open_tab }

// Opens the page, pastes a list and has it examined.
pub fn review(list: Str) -> BrowserTab {
  tab = open_tab("/")
  tab.paste("Your list", list)
  tab.click("Find the damage")
  tab
}

// Opens a file from the first screen.
pub fn open_file(tab: BrowserTab, name: Str, bytes: [u8]) {
  tab.add_file(name, "text/plain", bytes)
  tab.type(css("input[type=file]"), name)
}

// Opens the page, and has a file examined.
pub fn review_file(name: Str, bytes: [u8]) -> BrowserTab {
  tab = open_tab("/")
  open_file(tab, name, bytes)
  tab
}

pub fn exported(tab: BrowserTab) -> Text {
  tab.click("Copy")
  tab.copied() else panic("Copy puts the list on the clipboard")
}

// Opens a cell by the button that has this label, and saves a correction for it.
pub fn save_correction(tab: BrowserTab, opener: Str, typed: Str) {
  tab.click(opener)
  tab.type("Correction", typed)
  tab.click("Save")
}

pub const approve_corrections = "Approve Corrected by hand"

pub fn legend(tab: BrowserTab) -> Text { tab.texts(css(".legend li")).join(", ") }

// Five healthy cells, three of one chain, one of another, two beyond repair, and an empty one.
pub const customers =
  "Name,City\nRenÃ©e,MalmÃ¶\nAl &amp; Jo,K?ln\nMï¿½ller,Århus\nJosé MuÃ±oz,\nZoë,Leeds\n"
