import test_tabs { BrowserTab, css, role, wait }
import ../helpers {
  approve_corrections, approve_misread, customers, downloaded, exported, legend, long_list, notices,
  open_file, reported, review, review_file, save_correction,
}
import ../rules/code_page { CodePage }

with test_tabs

test "with nothing approved, the export is what was pasted" {
  tab = review(customers)
  expect tab.is_visible("No cells will change.")
  file = downloaded(tab)
  expect file.name == "repaired.csv" and file.body == customers.bytes
}

test "the copy and the download have just the approved repairs" {
  tab = review(customers)
  tab.click(approve_misread)
  tab.click("Include Row 2, City")
  expect tab.is_visible("2 cells will be repaired.")
  repaired =
    "Name,City\nRenée,MalmÃ¶\nAl &amp; Jo,K?ln\nM\u{fffd}ller,Århus\nJosé MuÃ±oz,\nZoë,Leeds\n"
  expect exported(tab) == repaired
  expect tab.is_visible("Copied the list, with 2 repairs.")
  file = downloaded(tab)
  expect file.name == "repaired.csv" and file.body == repaired.bytes and tab.downloads().size == 1
}

test "a download for Excel has one byte order mark" {
  tab = review(each("a\tZoÃ«", "\u{feff}a\tZoÃ«", "ï»¿a\tZoÃ«"))
  tab.click(approve_misread)
  tab.click("For Excel")
  file = downloaded(tab)
  expect file.name == "repaired.tsv" and file.body == "\u{feff}a\tZoë".bytes
  expect tab.downloads().size == 1
}

test "the report says what became of each damaged cell" {
  tab = review("Al,ZoÃ«\na&amp;b,K?ln")
  tab.click("Approve HTML escapes")
  expect downloaded(tab, button: "Report").body.utf8_lossy().lines() == [
    "Row,Column,Pasted,Exported,Outcome,Damage,Flag",
    "1,2,ZoÃ«,ZoÃ«,Untouched,UTF-8 read as Windows-1252,",
    // Stet's writer quotes all of a row that has a semicolon.
    `"2","1","a&amp;b","a&b","Repaired","HTML escapes",""`,
    `2,2,K?ln,K?ln,Untouched,,"Probably lost, now a ?"`,
  ]
}

test "a cell that starts like a formula gains an apostrophe in the report, but not in the export" {
  tab = review("Name,Phone\nAl,+49 KÃ¶ln\n")
  tab.click(approve_misread)
  expect exported(tab) == "Name,Phone\nAl,+49 Köln\n"
  expect reported(tab).map(row => (row[2], row[3])) == [("'+49 KÃ¶ln", "'+49 Köln")]
}

test "a cell that's too long to show is still exported whole" {
  tab = review("ZoÃ« ".repeat(150))
  expect tab.is_visible("… (too long to show in full)")
  tab.click(approve_misread)
  expect exported(tab) == "Zoë ".repeat(150)
}

test "For Excel changes neither the copy, nor a download once it's unticked" {
  tab = review("a\tb")
  tab.click("For Excel")
  expect exported(tab) == "a\tb"
  tab.click("For Excel")
  file = downloaded(tab)
  expect file.name == "repaired.tsv" and file.body == "a\tb".bytes and tab.downloads().size == 1
}

test "a tab that's uncovered in a single column doesn't spill into the next one" {
  tab = review("Al&#9;Li\nBo")
  tab.click("Approve HTML escapes")
  expect exported(tab) == "\"Al\tLi\"\nBo"
}

test "the keyboard can find out what For Excel does" {
  tab = review("ZoÃ«")
  tab.focus("Report")
  tab.press("shift+tab")
  wait(1s)
  expect tab.is_focused("For Excel")
  expect tab.texts(role(:tooltip))
    == ["Adds a byte order mark to the download, so that Excel doesn't garble it again."]
}

test "the note that the list was copied doesn't cover the buttons" {
  tab = review(customers)
  tab.resize(each(1280, 360), 740)
  tab.click("Copy")
  wait(1s)
  note = tab.bounding_box(css(".toast"))
  expect note.y + note.height <= tab.bounding_box("Download").y
  expect note.y + note.height <= tab.bounding_box("Save as").y
}

fn status(tab: BrowserTab) -> List<Text> { tab.texts(css(".export p")) }

test "the bar counts corrections apart from repairs, and warns until they're approved" {
  tab = review(customers)
  save_correction(tab, "Row 4, Name", "Müller")
  expect status(tab) == ["No cells will change.", "1 correction isn’t approved."]
  tab.click(approve_corrections)
  expect status(tab) == ["1 correction will be made."]
  save_correction(tab, "Row 3, Name", "Al and Jo")
  tab.click(approve_misread)
  tab.click("Include Row 2, City")
  expect status(tab) == ["1 cell will be repaired.", "2 corrections will be made."]
  tab.click("Copy")
  expect tab.is_visible("Copied the list, with 1 repair and 2 corrections.")
  tab.click(approve_corrections)
  expect status(tab) == ["1 cell will be repaired.", "2 corrections aren’t approved."]
}

test "the export and the report follow her corrections as she approves and removes them" {
  set_time_limit(120s)
  lost = "Ren&eacute;e M\u{fffd}ller"
  tab = review("Name,City\nRenÃ©e,Bonn\n{lost},Ulm\nNESCAFÉ™,josã©\n")
  tab.click(approve_misread)
  tab.click("Approve HTML escapes")
  tab.click("Whole list")
  save_correction(tab, "Correct Row 4, City", "josé")
  save_correction(tab, "Correct Row 4, Name", "NESCAFÉ™")
  tab.click("Correct Row 3, Name")
  expect tab.value("Correction") == "Renée M\u{fffd}ller"
  tab.click("Save")
  expect tab.has_text(role(:alert), "Not saved.")
  tab.type("Correction", "Renée Müller")
  tab.click("Save")
  expect exported(tab) == "Name,City\nRenée,Bonn\n{lost},Ulm\nNESCAFÉ™,josã©\n"
  expect reported(tab)[1] == ["3", "1", lost, lost, "Untouched", "HTML escapes", "Lost character"]
  expect reported(tab)[3] == ["4", "2", "josã©", "josã©", "Untouched", "", ""]

  tab.click("Groups (3)")
  tab.click(approve_corrections)
  expect exported(tab) == "Name,City\nRenée,Bonn\nRenée Müller,Ulm\nNESCAFÉ™,josé\n"
  expect reported(tab) == [
    ["2", "1", "RenÃ©e", "Renée", "Repaired", "UTF-8 read as Windows-1252", ""],
    ["3", "1", lost, "Renée Müller", "Corrected by hand", "HTML escapes", "Lost character"],
    ["4", "1", "NESCAFÉ™", "NESCAFÉ™", "Corrected by hand", "UTF-8 read as Windows-1252", ""],
    ["4", "2", "josã©", "josé", "Corrected by hand", "", ""],
  ]

  expect tab.is_visible("Flagged (0)")
  tab.click("Remove Row 3, Name")
  expect tab.is_visible("Flagged (1)")
  expect exported(tab) == "Name,City\nRenée,Bonn\nRenée M\u{fffd}ller,Ulm\nNESCAFÉ™,josé\n"
  tab.click("Remove Row 4, Name")
  tab.click("Remove Row 4, City")
  expect not tab.is_visible(approve_corrections)
  repaired = "Name,City\nRenée,Bonn\nRenée M\u{fffd}ller,Ulm\nNESCAFə,"
  expect exported(tab) == "{repaired}josã©\n"
  tab.click("Whole list")
  save_correction(tab, "Correct Row 4, City", "josé")
  expect exported(tab) == "{repaired}josã©\n"
  tab.click("Groups (3)")
  tab.click(approve_corrections)
  expect exported(tab) == "{repaired}josé\n"
}

test "a healthy cell's correction has its own place in the report" {
  tab = review("Al\nK?ln")
  tab.click("Whole list")
  save_correction(tab, "Correct Row 1", "Alf")
  expect reported(tab).map(row => row[2]) == ["Al", "K?ln"]
}

test "Save as starts at UTF-8, and writes one byte for each character in a code page" {
  tab = review("Name,City\nRenÃ©e,KÃ¶ln\n")
  tab.click(approve_misread)
  expect tab.texts(css(".export option")) == [
    "UTF-8", "Windows-1252", "Latin-1", "Mac Roman", "Windows-1250", "Windows-1251", "DOS 437",
    "DOS 850",
  ]
  expect tab.value("Save as") == "utf8"
  expect downloaded(tab).body
    == concat(["Name,City\nRen", [0xC3, 0xA9], "e,K", [0xC3, 0xB6], "ln\n"])
  pages: List<(Str, u8, u8)> = [
    ("Windows-1252", 0xE9, 0xF6),
    ("Latin-1", 0xE9, 0xF6),
    ("Mac Roman", 0x8E, 0x9A),
    ("DOS 437", 0x82, 0x94),
    ("DOS 850", 0x82, 0x94),
  ]
  for (label, e_acute, o_umlaut) in pages {
    tab.type("Save as", label)
    expect downloaded(tab).body == concat(["Name,City\nRen", [e_acute], "e,K", [o_umlaut], "ln\n"])
  }

  expect tab.downloads().all(file => file.name == "repaired.csv")
}

test "Save as asks nothing, and Copy and Report don't follow it" {
  tab = review("Name,City\nRenÃ©e,KÃ¶ln\n")
  tab.click(approve_misread)
  in_utf8 = downloaded(tab, button: "Report").body
  tab.type("Save as", "DOS 850")
  expect tab.count(css("dialog")) == 0 and tab.browser_messages().is_empty()
  expect legend(tab) == "2 healthy, 2 repairs approved, 0 repairs not approved, 0 beyond repair"
  expect exported(tab) == "Name,City\nRenée,Köln\n"
  expect downloaded(tab, button: "Report").body == in_utf8
}

test "a Windows-1250 file can be saved as its own bytes, and the notice says so" {
  file = concat(["Name;City\r\nMa", [0xB3], "gorzata;", [0xA3, 0xF3], "d", [0x9F], "\r\n"])
  tab = review_file("list.csv", file)
  tab.type("Read as", "Windows-1250")
  how = "This file isn’t UTF-8, so it was read as Windows-1250."
  expect tab.value("Save as") == "utf8" and notices(tab) == ["{how} The download will be UTF-8."]
  tab.type("Save as", "Windows-1250")
  expect notices(tab) == ["{how} The download will be Windows-1250."]
  expect downloaded(tab).body == file
}

test "every byte above ASCII comes back when a file is read and saved in the same code page" {
  set_time_limit(120s)
  page = CodePage.all[each(0..CodePage.all.size)]
  upper_half = List.filled_by(128, at => u8(128 + at))
  tab = review_file("list.txt", upper_half)
  tab.type("Save as", page.label)
  tab.type("Read as", page.label)
  expect downloaded(tab).body == upper_half
}

test "a correction and a quoted repair are saved in the code page" {
  tab = review("Name,Note\nM\u{fffd}ller,Owes &euro;5&#44; due Monday\n")
  tab.click("Flagged (1)")
  save_correction(tab, "Row 2, Name", "Müller")
  expect legend(tab)
    == "2 healthy, 0 repairs approved, 1 repair not approved, 1 corrected by hand, 0 beyond repair"
  tab.click("Groups (2)")
  tab.click("Approve HTML escapes")
  tab.click(approve_corrections)
  tab.type("Save as", "Windows-1252")
  expect downloaded(tab).body
    == concat(["Name,Note\nM", [0xFC], "ller,\"Owes ", [0x80], "5, due Monday\"\n"])
}

test "a code page has no byte order mark, and For Excel keeps its tick for UTF-8" {
  file = "\u{feff}Name,City\nИван,Омск\n"
  tab = review_file("list.csv", file)
  tab.click("For Excel")
  tab.type("Save as", "Windows-1251")
  expect tab.is_disabled("For Excel")
  expect downloaded(tab).body
    == concat(["Name,City\n", [0xC8, 0xE2, 0xE0, 0xED], ",", [0xCE, 0xEC, 0xF1, 0xEA], "\n"])
  tab.type("Save as", "UTF-8")
  expect not tab.is_disabled("For Excel") and tab.is_checked("For Excel")
  expect downloaded(tab).body == file.bytes
}

test "Save as stays as she set it for a new list, split or file" {
  tab = review("Name,City\nRenÃ©e,KÃ¶ln\n")
  tab.type("Save as", "Windows-1252")
  tab.click("Change the list")
  tab.type("Your list", "Zoë\nSøren\n")
  tab.click("Find the damage")
  expect tab.value("Save as") == "windows_1252"
  expect downloaded(tab).body == concat(["Zo", [0xEB], "\nS", [0xF8], "ren\n"])
  tab.type("Split at", "Commas")
  tab.click("Change the list")
  open_file(tab, "mac.txt", [0x4B, 0x9A, 0x6C, 0x6E])
  tab.type("Read as", "Mac Roman")
  expect downloaded(tab).body == [0x4B, 0xF6, 0x6C, 0x6E]
}

fn misfit_note(tab: BrowserTab) -> Text { tab.texts(css(".misfits")).join("") }

test "there's no download until each cell that the code page can't hold is put right" {
  tab = review("Name,City\nZoë,Łódź\nM\u{fffd}ller,Ulm\n")
  tab.type("Save as", "Windows-1252")
  expect tab.is_disabled("Download")
  expect misfit_note(tab)
    == "2 cells can’t be saved as Windows-1252. The first is Row 2, City, which has “Ł” (U+0141). "
      + "To download, correct them or change Save as."
  expect exported(tab) == "Name,City\nZoë,Łódź\nM\u{fffd}ller,Ulm\n"
  expect downloaded(tab, button: "Report").body.contains("M\u{fffd}ller")

  tab.type("Save as", "Windows-1250")
  expect misfit_note(tab)
    == "1 cell can’t be saved as Windows-1250. It’s Row 3, Name, which has “\u{fffd}” (U+FFFD). "
      + "To download, correct it or change Save as."
  save_correction(tab, css(".misfits button"), "Müller")
  expect tab.is_disabled("Download")
  tab.click(approve_corrections)
  expect misfit_note(tab) == ""
  expect downloaded(tab).body == concat([
    "Name,City\nZo",
    [0xEB],
    ",",
    [0xA3, 0xF3],
    "d",
    [0x9F],
    "\nM",
    [0xFC],
    "ller,Ulm\n",
  ])
}

test "an approved repair can stop the download, until it's left out" {
  tab = review("&#321;ukasz\nRen&eacute;e")
  tab.type("Save as", "Latin-1")
  expect not tab.is_disabled("Download")
  tab.click("Approve HTML escapes")
  expect tab.is_disabled("Download")
  tab.click("Include Row 1")
  tab.type("Save as", "DOS 437")
  expect downloaded(tab).body == concat(["&#321;ukasz\nRen", [0x82], "e"])
}

test "a character that can't be seen is named when it stops the download" {
  tab = review("Al\u{200b}ex")
  tab.type("Save as", "Latin-1")
  expect misfit_note(tab).contains("“200B” (U+200B)")
}

test "the bar fits a narrow window, even when it names a cell in a column with a long name" {
  set_time_limit(120s)
  tab = review("{"Name ".repeat(60)},City\nŁukasz,Ulm\n")
  tab.type("Save as", "Windows-1252")
  for width in [320, 360, 720, 980] {
    tab.resize(width, 740)
    (choice, tick) = (tab.bounding_box("Save as"), tab.bounding_box("For Excel"))
    expect choice.x + choice.width < tick.x and tick.y < choice.y + choice.height
    expect tab.bounding_box(css(".export")).height < 740.0 * 0.4
    expect not tab.overflows_horizontally(css(".export"))
  }
}

test "50,000 rows are saved in a code page" {
  set_time_limit(120s)
  tab = review_file("list.csv", long_list("KÃ¶ln"))
  wait(1s)
  tab.click(approve_misread)
  tab.type("Save as", "Windows-1251")
  expect misfit_note(tab).starts_with("50,000 cells can’t be saved as Windows-1251.")
  tab.type("Save as", "Windows-1252")
  expect downloaded(tab).body == long_list([0x4B, 0xF6, 0x6C, 0x6E])
}
