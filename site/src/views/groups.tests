import test_tabs { css }
import ../helpers {
  approve_corrections, approve_misread, customers, exported, legend, review, save_correction,
}

with test_tabs

test "each group shows its cells before and after, with the riskiest first" {
  tab = review(customers)
  expect tab.texts(css(".group h2")) == ["UTF-8 read as Windows-1252", "HTML escapes"]
  expect tab.texts(css(".counts")) == ["3 cells · 1 to look at closely", "1 cell"]
  expect tab.texts(css(".tile")) == ["Ã©", "é", "&amp;", "&"]
  expect tab.texts(css(".place")) == ["Row 4, Name", "Row 2, Name", "Row 2, City", "Row 3, Name"]
  expect tab.texts(css(".tone-garbled")) == ["Mï¿½ller", "RenÃ©e", "MalmÃ¶", "Al &amp; Jo"]
  expect tab.texts(css(".tone-mended")) == ["M\u{fffd}ller", "Renée", "Malmö", "Al & Jo"]
  expect tab.texts(css(".group .badge")) == ["Lost character"]
}

test "approving twice takes the approval back" {
  tab = review(customers)
  tab.click(approve_misread)
  expect legend(tab) == "5 healthy, 3 repairs approved, 1 repair not approved, 2 beyond repair"
  tab.click(approve_misread)
  expect legend(tab) == "5 healthy, 0 repairs approved, 4 repairs not approved, 2 beyond repair"
}

test "a cell can be left out of its group, and put back" {
  tab = review(customers)
  tab.click("Include Row 2, City")
  tab.click(approve_misread)
  expect tab.is_visible("3 cells · 1 to look at closely · 1 left out")
  expect legend(tab) == "5 healthy, 2 repairs approved, 2 repairs not approved, 2 beyond repair"
  tab.click("Include Row 2, City")
  expect legend(tab) == "5 healthy, 3 repairs approved, 1 repair not approved, 2 beyond repair"
}

test "approvals last as long as their list does, and no longer" {
  tab = review(customers)
  tab.click(approve_misread)
  tab.click("Change the list")
  tab.click(each("Find the damage", "Back to my review"))
  expect legend(tab) == "5 healthy, 3 repairs approved, 1 repair not approved, 2 beyond repair"
  tab.click("Change the list")
  tab.type("Your list", "ZoÃ«")
  tab.click("Find the damage")
  tab.click("Start again")
  expect legend(tab) == "0 healthy, 0 repairs approved, 1 repair not approved, 0 beyond repair"
}

test "changing the separator asks first, and declining changes nothing" {
  tab = review(customers)
  tab.click(approve_misread)
  tab.type("Split at", "Tabs")
  tab.click("Cancel")
  expect tab.value("Split at") == "comma"
  expect legend(tab) == "5 healthy, 3 repairs approved, 1 repair not approved, 2 beyond repair"
}

test "repeats wait on a later page" {
  tab = review("ZoÃ«\n".repeat(6) + "RenÃ©e")
  expect tab.texts(css(".place")) == ["Row 1", "Row 7", "Row 2", "Row 3", "Row 4"]
  tab.click("Next page")
  expect tab.texts(css(".place")) == ["Row 5", "Row 6"]
}

test "columns are numbered when there's no header" {
  tab = review("a,b\nc,ZoÃ«")
  tab.click("Row 1 names the columns")
  expect tab.texts(css(".place")) == ["Row 2, Column 2"]
}

test "the buttons and the bar show what's approved" {
  tab = review(customers)
  tab.click(approve_misread)
  expect tab.texts(css(".approve")) == ["Approved", "Approve"]
  expect tab.attribute(approve_misread, "aria-pressed") == "true"
  (share, cells) = each(("healthy", 5), ("approved", 3), ("waiting", 1), ("beyond", 2))
  expect tab.attribute(css(".shares .share-{share}"), "style") == "flex-grow: {cells};"
}

test "a cell that was left out of one list isn't left out of the next" {
  tab = review("ZoÃ«")
  tab.click("Include Row 1")
  expect not tab.is_checked("Include Row 1")
  tab.click("Change the list")
  tab.type("Your list", "JosÃ©")
  tab.click("Find the damage")
  tab.click("Start again")
  expect tab.is_checked("Include Row 1")
}

test "garbled names in capitals make one group, together or alone" {
  pasted = ["JOSÃ© MUÃ±OZ", "KÃ¶LN", "MÃ¡LAGA", "MÃ¼LLER", "FRANÃ§OIS CÃ´TÃ©"]
  repaired = ["JOSé MUñOZ", "KöLN", "MáLAGA", "MüLLER", "FRANçOIS CôTé"]
  (from, to) = each((0, 5), (0, 1), (1, 2), (2, 3), (3, 4), (4, 5))
  tab = review(pasted[from..to].join("\n"))
  expect tab.texts(css(".group h2")) == ["UTF-8 read as Windows-1252"]
  expect tab.is_visible("Flagged (0)") and tab.count(css(".group .badge")) == 0
  tab.click(approve_misread)
  expect exported(tab) == repaired[from..to].join("\n")
}

test "healthy names in capitals aren't swept up with a group of garbled ones" {
  healthy = "VÍŠEK\nKNÍŽE\nRYCHNOV NAD KNĚŽNOU\nMARTÍ’S"
  tab = review("ZoÃ«\n{healthy}")
  tab.click(approve_misread)
  expect exported(tab) == "Zoë\n{healthy}"
  expect legend(tab) == "4 healthy, 1 repair approved, 0 repairs not approved, 0 beyond repair"
}

test "a garbled š or ń among capitals isn't called healthy" {
  tab = review("Å¡IMON\nGDAÅ„SK")
  expect tab.texts(css("h1")) == ["2 of 2 cells can be repaired"]
  tab.click(approve_misread)
  expect exported(tab) == "šIMON\nGDAńSK"
}

test "a repair that brings a dead formula to life is doubted, and shown first" {
  tab = review("Al%20Li\n=HYPERLINK%28%22x%22%29")
  expect tab.texts(css(".tone-mended")) == [`=HYPERLINK("x")`, "Al Li"]
  expect tab.texts(css(".group .badge")) == ["May run as a formula"]
}

test "a repair that gives an invisible character shows that it's there" {
  tab = review("â€ª555â€¬\na%0Ab")
  expect tab.texts(css(".tone-mended"))[0] == "202A555202C"
  expect tab.texts(css(".tile.mended")) == ["202A", "LF"]
}

test "a healthy name that's offered a repair is doubted, shown first, and can be left out" {
  tab = review("JosÃ©\nRenÃ©e\nZoÃ«\nKÃ¶ln\nMÃ¡laga\nNoÃ«l\nNESCAFÉ™\n")
  expect tab.texts(css(".counts")) == ["7 cells · 1 to look at closely"]
  expect tab.texts(css(".tone-garbled"))[0] == "NESCAFÉ™"
  expect tab.texts(css(".group .badge")) == ["Could be healthy"]
  tab.click("Include Row 7")
  tab.click(approve_misread)
  expect exported(tab) == "José\nRenée\nZoë\nKöln\nMálaga\nNoël\nNESCAFÉ™\n"
}

test "a repair that makes a Chinese character of what's left of a name is doubted" {
  tab = review("CiuvaÈ™Ä")
  expect tab.texts(css(".tone-mended")) == ["Ciuva骀"]
  expect tab.texts(css(".group .badge")) == ["Mixes scripts"]
  expect tab.texts(css(".counts")) == ["1 cell · 1 to look at closely"]
}

test "corrections have the first card, and stay on their chain's card with a label" {
  tab = review("ZoÃ«\nNESCAFÉ™\nJosÃ©")
  tab.click("Include Row 3")
  save_correction(tab, "Row 3", "Josef")
  save_correction(tab, "Row 2", "")
  expect tab.is_visible("Groups (2)")
  expect tab.texts(css(".group h2")) == ["Corrected by hand", "UTF-8 read as Windows-1252"]
  expect tab.texts(css(".counts")) == ["2 cells", "3 cells · 2 corrected by hand"]
  expect tab.texts(css(".group:first-child .cell-text")) == ["NESCAFÉ™", "EMPTY", "JosÃ©", "Josef"]
  expect tab.texts(css(".group .badge")) == ["Corrected by hand"; 2]
  expect tab.is_disabled("Include Row 2") and not tab.is_checked("Include Row 2")
  tab.click(approve_misread)
  expect exported(tab) == "Zoë\nNESCAFÉ™\nJosÃ©"
  tab.click(approve_corrections)
  expect exported(tab) == "Zoë\n\nJosef"
  tab.click("Remove Row 2")
  tab.click("Remove Row 3")
  expect tab.is_visible("Groups (1)")
  expect tab.texts(css(".counts")) == ["3 cells · 1 to look at closely · 1 left out"]
  expect exported(tab) == "Zoë\nNESCAFə\nJosÃ©"
}

test "the corrections stay approved as she adds more, until she takes that back" {
  tab = review("ZoÃ«\nJosÃ©")
  save_correction(tab, "Row 1", "Zoe")
  expect tab.attribute(approve_corrections, "aria-pressed") == "false"
  tab.click(approve_corrections)
  save_correction(tab, "Row 2", "Jo")
  expect exported(tab) == "Zoe\nJo"
  tab.click(approve_corrections)
  expect exported(tab) == "ZoÃ«\nJosÃ©"
}

test "removing the only correction on the card's last page shows the page before" {
  tab = review("K?ln\n".repeat(6))
  tab.click("Flagged (6)")
  tab.click("Row 1")
  tab.click(css("dialog input"))
  tab.click("Save")
  tab.click("Groups (1)")
  tab.click("Next page")
  tab.press_in("Remove Row 6", "enter")
  expect tab.texts(css(".place")) == ["Row 1", "Row 2", "Row 3", "Row 4", "Row 5"]
  expect tab.count(css(".group:focus-within")) == 1
}
