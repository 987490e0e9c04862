import test_tabs { BrowserTab, css, open_tab }

// Opens the page, pastes a list and has it examined.
pub fn review(list: Str) -> BrowserTab {
  tab = open_tab("/")
  tab.paste("Your list", list)
  tab.click("Find the damage")
  tab
}

pub fn legend(tab: BrowserTab) -> Text { tab.texts(css(".legend li")).join(", ") }

// Five healthy cells, three of one chain, one of another, two beyond repair, and an empty one.
pub const customers =
  "Name,City\nRenÃ©e,MalmÃ¶\nAl &amp; Jo,K?ln\nMï¿½ller,Århus\nJosé MuÃ±oz,\nZoë,Leeds\n"
