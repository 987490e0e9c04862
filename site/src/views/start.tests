import test_tabs { css, open_tab }
import ../helpers { approve_misread, downloaded, exported, review, review_file }

with test_tabs

test "a file keeps its line endings and quotes, whether it's chosen or dropped" {
  tab = open_tab("/")
  tab.add_file("list.csv", "text/csv", "\"Al\";ZoÃ«\r\nBo;Cy\r\n".bytes)
  if each(true, false) {
    tab.type(css("input[type=file]"), "list.csv")
  } else {
    tab.drop_files("Your list", ["list.csv"])
  }

  tab.click(approve_misread)
  expect downloaded(tab).body == "\"Al\";Zoë\r\nBo;Cy\r\n".bytes
}

test "a file in two encodings is mended, with a note that goes when the list does" {
  note = "This file isn’t UTF-8, so it was read as Windows-1252. The download will be UTF-8."
  tab = open_tab("/")
  tab.add_file("old.txt", "text/plain", ['Z', 'o', 0xEB, '\n', 'J', 'o', 's', 0xC3, 0xA9])
  tab.drop_files("Your list", ["old.txt"])
  expect tab.is_visible(note)
  tab.click(approve_misread)
  expect exported(tab) == "Zoë\nJosé"
  tab.click("Change the list")
  tab.click("Try a sample list")
  expect not tab.is_visible(note)
}

test "a file that's empty or isn't text is turned away" {
  tab = open_tab("/")
  tab.add_file("list.xlsx", "application/zip", [0x50, 0x4B, 0])
  tab.add_file("empty.csv", "text/csv", [])
  tab.drop_files("Your list", ["list.xlsx"])
  expect tab.texts(css(".start [role=alert]"))
    == ["list.xlsx isn’t a text file. Save it as CSV, or paste its cells."]
  tab.drop_files("Your list", ["empty.csv"])
  expect tab.texts(css(".start [role=alert]")) == ["empty.csv is empty."]
}

test "one bad byte in a UTF-8 file doesn't garble its healthy cells" {
  tab = review_file("cut.csv", concat(["José,Malmö\nJos", [0xC3], ",Köln\n"]))
  expect exported(tab) == "José,Malmö\nJosÃ,Köln\n"
  expect tab.is_visible("Groups (0)") and tab.is_visible("Flagged (1)")
}

// Tidying a list on its way in would change one of these.
const fragile = [" ", "\n", "\t", "\u{a0}", "\u{81}", "\u{ad}", "\u{feff}", "e\u{301}", "ﬁ", "“"]

// The proofs start from the text that's split, so this covers how it gets there.
test "a list comes out as it went in, whether it's pasted or opened, and however it's split" {
  set_time_limit(120s)
  scrap = fragile[each(0..fragile.size)]
  list = "{scrap}a{scrap}{scrap}b{scrap}"
  tab = if each(true, false) { review(list) } else { review_file("list.csv", list) }
  expect exported(tab) == list
  tab.type("Split at", "Bars")
  expect downloaded(tab).body == list.bytes
}
