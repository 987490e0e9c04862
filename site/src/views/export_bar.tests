import csv
import test_tabs { BrowserTab, css, role, wait }
import ../helpers { approve_corrections, customers, exported, review, save_correction }

with test_tabs

fn downloaded(tab: BrowserTab) -> List<(Text, Text)> {
  tab.downloads().map(file => (file.name, file.body.utf8_lossy()))
}

test "with nothing approved, the export is what was pasted" {
  tab = review(customers)
  expect tab.is_visible("No cells will change.")
  tab.click("Download")
  expect downloaded(tab) == [("repaired.csv", customers)]
}

test "the copy and the download have just the approved repairs" {
  tab = review(customers)
  tab.click("Approve UTF-8 read as Windows-1252")
  tab.click("Include Row 2, City")
  expect tab.is_visible("2 cells will be repaired.")
  tab.click("Copy")
  tab.click("Download")
  repaired =
    "Name,City\nRenée,MalmÃ¶\nAl &amp; Jo,K?ln\nM\u{fffd}ller,Århus\nJosé MuÃ±oz,\nZoë,Leeds\n"
  expect tab.copied() == repaired
  expect tab.is_visible("Copied the list, with 2 repairs.")
  expect downloaded(tab) == [("repaired.csv", repaired)]
}

test "a download for Excel has one byte order mark" {
  tab = review(each("a\tZoÃ«", "\u{feff}a\tZoÃ«", "ï»¿a\tZoÃ«"))
  tab.click("Approve UTF-8 read as Windows-1252")
  tab.click("For Excel")
  tab.click("Download")
  expect downloaded(tab) == [("repaired.tsv", "\u{feff}a\tZoë")]
}

test "the report says what became of each damaged cell" {
  tab = review("Al,ZoÃ«\na&amp;b,K?ln")
  tab.click("Approve HTML escapes")
  tab.click("Report")
  expect downloaded(tab)[0].1.lines() == [
    "Row,Column,Pasted,Exported,Outcome,Damage,Flag",
    "1,2,ZoÃ«,ZoÃ«,Untouched,UTF-8 read as Windows-1252,",
    // Stet's writer quotes all of a row that has a semicolon.
    `"2","1","a&amp;b","a&b","Repaired","HTML escapes",""`,
    `2,2,K?ln,K?ln,Untouched,,"Probably lost, now a ?"`,
  ]
}

test "a cell that's too long to show is still exported whole" {
  tab = review("ZoÃ« ".repeat(150))
  expect tab.is_visible("… (too long to show in full)")
  tab.click("Approve UTF-8 read as Windows-1252")
  tab.click("Copy")
  expect tab.copied() == "Zoë ".repeat(150)
}

test "For Excel changes neither the copy, nor a download once it's unticked" {
  tab = review("a\tb")
  tab.click("For Excel")
  tab.click("Copy")
  tab.click("For Excel")
  tab.click("Download")
  expect tab.copied() == "a\tb" and downloaded(tab) == [("repaired.tsv", "a\tb")]
}

test "a tab that's uncovered in a single column doesn't spill into the next one" {
  tab = review("Al&#9;Li\nBo")
  tab.click("Approve HTML escapes")
  tab.click("Copy")
  expect tab.copied() == "\"Al\tLi\"\nBo"
}

test "the keyboard can find out what For Excel does" {
  tab = review("ZoÃ«")
  tab.focus("Report")
  tab.press("shift+tab")
  wait(1s)
  expect tab.is_focused("For Excel")
  expect tab.texts(role(:tooltip))
    == ["Adds a byte order mark to the download, so that Excel doesn't garble it again."]
}

test "the note that the list was copied doesn't cover the buttons" {
  tab = review(customers)
  tab.resize(each(1280, 360), 740)
  tab.click("Copy")
  wait(1s)
  note = tab.bounding_box(css(".toast"))
  expect note.y + note.height <= tab.bounding_box("Download").y
}

fn status(tab: BrowserTab) -> List<Text> { tab.texts(css(".export p")) }

test "the bar counts corrections apart from repairs, and warns until they're approved" {
  tab = review(customers)
  save_correction(tab, "Row 4, Name", "Müller")
  expect status(tab) == ["No cells will change.", "1 correction isn’t approved."]
  tab.click(approve_corrections)
  expect status(tab) == ["1 correction will be made."]
  save_correction(tab, "Row 3, Name", "Al and Jo")
  tab.click("Approve UTF-8 read as Windows-1252")
  tab.click("Include Row 2, City")
  expect status(tab) == ["1 cell will be repaired.", "2 corrections will be made."]
  tab.click("Copy")
  expect tab.is_visible("Copied the list, with 1 repair and 2 corrections.")
  tab.click(approve_corrections)
  expect status(tab) == ["1 cell will be repaired.", "2 corrections aren’t approved."]
}

fn reported(tab: BrowserTab) -> List<List<Text>> {
  tab.click("Report")
  files = downloaded(tab)
  csv.rows(files[files.size - 1].1, ',')[1..]
}

test "the export and the report follow her corrections as she approves and removes them" {
  set_time_limit(120s)
  lost = "Ren&eacute;e M\u{fffd}ller"
  tab = review("Name,City\nRenÃ©e,Bonn\n{lost},Ulm\nNESCAFÉ™,josã©\n")
  tab.click("Approve UTF-8 read as Windows-1252")
  tab.click("Approve HTML escapes")
  tab.click("Whole list")
  save_correction(tab, "Correct Row 4, City", "josé")
  save_correction(tab, "Correct Row 4, Name", "NESCAFÉ™")
  tab.click("Correct Row 3, Name")
  expect tab.value("Correction") == "Renée M\u{fffd}ller"
  tab.click("Save")
  expect tab.has_text(role(:alert), "Not saved.")
  tab.type("Correction", "Renée Müller")
  tab.click("Save")
  expect exported(tab) == "Name,City\nRenée,Bonn\n{lost},Ulm\nNESCAFÉ™,josã©\n"
  expect reported(tab)[1] == ["3", "1", lost, lost, "Untouched", "HTML escapes", "Lost character"]
  expect reported(tab)[3] == ["4", "2", "josã©", "josã©", "Untouched", "", ""]

  tab.click("Groups (3)")
  tab.click(approve_corrections)
  expect exported(tab) == "Name,City\nRenée,Bonn\nRenée Müller,Ulm\nNESCAFÉ™,josé\n"
  expect reported(tab) == [
    ["2", "1", "RenÃ©e", "Renée", "Repaired", "UTF-8 read as Windows-1252", ""],
    ["3", "1", lost, "Renée Müller", "Corrected by hand", "HTML escapes", "Lost character"],
    ["4", "1", "NESCAFÉ™", "NESCAFÉ™", "Corrected by hand", "UTF-8 read as Windows-1252", ""],
    ["4", "2", "josã©", "josé", "Corrected by hand", "", ""],
  ]

  expect tab.is_visible("Flagged (0)")
  tab.click("Remove Row 3, Name")
  expect tab.is_visible("Flagged (1)")
  expect exported(tab) == "Name,City\nRenée,Bonn\nRenée M\u{fffd}ller,Ulm\nNESCAFÉ™,josé\n"
  tab.click("Remove Row 4, Name")
  tab.click("Remove Row 4, City")
  expect not tab.is_visible(approve_corrections)
  repaired = "Name,City\nRenée,Bonn\nRenée M\u{fffd}ller,Ulm\nNESCAFə,"
  expect exported(tab) == "{repaired}josã©\n"
  tab.click("Whole list")
  save_correction(tab, "Correct Row 4, City", "josé")
  expect exported(tab) == "{repaired}josã©\n"
  tab.click("Groups (3)")
  tab.click(approve_corrections)
  expect exported(tab) == "{repaired}josé\n"
}

test "a healthy cell's correction has its own place in the report" {
  tab = review("Al\nK?ln")
  tab.click("Whole list")
  save_correction(tab, "Correct Row 1", "Alf")
  expect reported(tab).map(row => row[2]) == ["Al", "K?ln"]
}
