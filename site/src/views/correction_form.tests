import test_tabs { css, role, wait }
import ../helpers {
  approve_corrections, approve_misread, downloaded, exported, legend, long_list, reported, review,
  review_file, save_correction,
}

with test_tabs

test "a correction is exported just as it's typed, and quoted where it has to be" {
  set_time_limit(120s)
  tab = review("Name,City\nAndr?,Paid?\n")
  tab.click("Flagged (2)")
  save_correction(tab, "Row 2, Name", "André")
  tab.click("Groups (1)")
  tab.click(approve_corrections)
  expect exported(tab) == "Name,City\nAndré,Paid?\n"
  for (typed, row) in [
    (`André "Al", Jr`, `"André ""Al"", Jr",Paid?`),
    ("André\nLee", "\"André\nLee\",Paid?"),
    ("Ren&eacute;e", "Ren&eacute;e,Paid?"),
    ("", ",Paid?"),
  ] {
    save_correction(tab, "Change Row 2, Name", typed)
    expect exported(tab) == "Name,City\n{row}\n"
  }

  tab.click("Flagged (1)")
  tab.click("Row 2, City")
  tab.click("Save")
  expect exported(tab) == "Name,City\n,Paid?\n" and tab.is_visible("Flagged (0)")
}

test "the box starts with the cell's best text, and canceling changes nothing" {
  tab = review("ZoÃ«")
  tab.click("Row 1")
  expect tab.value("Correction") == "Zoë"
  tab.type("Correction", "Zoe")
  if each(true, false) { tab.click("Cancel") } else { tab.press("escape") }
  expect tab.is_visible("Groups (1)")
  save_correction(tab, "Row 1", " Zoey ")
  tab.click("Change Row 1")
  expect tab.value("Correction") == " Zoey "
}

test "a correction that still has a lost character is refused, and stays in the box" {
  tab = review("K\u{fffd}ln M\u{1a}ller")
  tab.click("Flagged (1)")
  typed = each("Köln M\u{1a}ller", "K\u{fffd}ln Müller")
  tab.click("Row 1")
  tab.type("Correction", "")
  tab.paste("Correction", typed)
  tab.click("Save")
  expect tab.texts(role(:alert)) == [
    "Not saved. It still has \u{fffd} or the substitute character (SUB), so type what was lost.",
  ]
  expect tab.value("Correction") == typed
  tab.type("Correction", "Köln")
  expect tab.count(role(:alert)) == 0
  tab.click("Cancel")
  expect tab.is_visible("Groups (0)")
}

test "an empty last line is refused, since its row would be lost" {
  tab = review("Al\nZoÃ«")
  save_correction(tab, "Row 2", "")
  expect tab.texts(role(:alert)) == ["Not saved. Row 2 can’t take this without moving a cell."]
}

test "saving the pasted text keeps its line breaks, even if she typed it again" {
  file = "Name,Note\r\nAl,\"Paid?\r\nNo\rYes\"\r\n"
  tab = review_file("list.csv", file)
  tab.click("Flagged (1)")
  tab.click("Row 2, Note")
  if each(false, true) { tab.type("Correction", "Paid?\nNo\nYes") }
  tab.click("Save")
  tab.click("Groups (1)")
  tab.click(approve_corrections)
  expect downloaded(tab).body == file.bytes
}

test "a cell can be corrected by keyboard alone" {
  tab = review("ZoÃ«")
  tab.press_in("Row 1", "enter")
  expect tab.is_focused("Correction")
  for key in ["end", "y", "tab", "enter"] { tab.press(key) }
  expect tab.texts(css(".tone-corrected mark")) == ["Zoëy"]
}

const tick_box = "Also correct 1 other cell with the same text in this column"

test "the equal cells in a column get a correction only if she ticks the box" {
  set_time_limit(120s)
  pasted = "Name,City\nM�ller,K�ln\n\"M�ller\",M�ller\nAl,Bonn\nM�ller,Ulm\n"
  tab = review(pasted)
  tab.click("Flagged (5)")
  tab.click("Row 5, Name")
  expect not tab.is_checked("Also correct 2 other cells with the same text in this column")
  tab.type("Correction", "Möller")
  tab.click("Save")
  tab.click("Row 2, Name")
  tab.click(tick_box)
  tab.type("Correction", "Müller")
  tab.click("Save")
  expect tab.is_visible("Flagged (2)") and tab.is_visible("3 corrections aren’t approved.")
  expect legend(tab)
    == "5 healthy, 0 repairs approved, 0 repairs not approved, 3 corrected by hand, 2 beyond repair"
  expect exported(tab) == pasted
  tab.click("Groups (1)")
  tab.click(approve_corrections)
  expect exported(tab) == "Name,City\nMüller,K�ln\n\"Müller\",M�ller\nAl,Bonn\nMöller,Ulm\n"

  // Each cell has its own correction.
  tab.click("Change Row 2, Name")
  expect tab.count(css("dialog input")) == 0
  tab.type("Correction", "Miller")
  tab.click("Save")
  expect tab.texts(css(".tone-corrected mark")) == ["Miller", "Müller", "Möller"]
}

test "if one of the equal cells can't take a correction, none does" {
  tab = review("Name,Note\nCy,%2Cb\nAl,\"big\nBo,%2Cb\n")
  tab.click("Row 2, Note")
  tab.type("Correction", ",b")
  tab.click(tick_box)
  tab.click("Save")
  expect tab.texts(role(:alert)) == [
    "Not saved. Row 4, Note can’t take this without moving a cell, because of a stray quote earlier in the list.",
  ]
  expect tab.value("Correction") == ",b" and not legend(tab).contains("corrected")
  tab.click(tick_box)
  tab.click("Save")
  tab.click("Flagged (1)")
  save_correction(tab, "Row 4, Note", "b")
  tab.click("Groups (2)")
  tab.click(approve_corrections)
  expect exported(tab) == "Name,Note\nCy,\",b\"\nAl,\"big\nBo,b\n"
}

test "matches come from the column's unflagged cells, and picking one only fills the box" {
  tab = review(
    "Name,City\nM�ller,Bonn\nMÃ¶ller,Jena\nMüller,Ulm\nMüller,Kiel\nMiller,Trier\nMueller,Mäller\n"
  )
  tab.click("Flagged (1)")
  tab.click("Row 2, Name")
  expect tab.value("Correction") == "M�ller"
  expect tab.texts(css(".matches li")) == ["Müller 2 cells", "Möller 1 cell"]
  tab.click("Möller")
  expect tab.value("Correction") == "Möller" and tab.is_focused("Correction")
  tab.click("Cancel")
  expect tab.is_visible("Flagged (1)") and tab.is_visible("Groups (1)")
}

test "a correction is a match for the other cells, before it's approved" {
  tab = review("Jos??\nJosÃ©\n??d?\nŁódź\n?d?\nK?ln\nK�ln\n")
  tab.click("Flagged (5)")
  tab.click("Row 6")
  expect tab.count(css(".matches")) == 0
  tab.click("Cancel")
  save_correction(tab, "Row 7", "Köln")
  tab.click("Row 6")
  expect tab.texts(css(".matches li")) == ["Köln 1 cell"]
}

test "a name that was cut off inside an escape has no matches, and can be corrected" {
  pasted = "Name,City\nJos&eac,Ulm\nJosé,Bonn\n"
  tab = review(pasted)
  tab.click("Flagged (1)")
  tab.click("Row 2, Name")
  expect tab.value("Correction") == "Jos&eac" and tab.count(css(".matches")) == 0
  tab.type("Correction", "José")
  tab.click("Save")
  expect tab.is_visible("Flagged (0)") and exported(tab) == pasted
  tab.click("Groups (1)")
  tab.click(approve_corrections)
  expect exported(tab) == "Name,City\nJosé,Ulm\nJosé,Bonn\n"
  expect reported(tab)
    == [["2", "1", "Jos&eac", "José", "Corrected by hand", "", "Part of a character lost"]]
}

test "the correction of a cell that may be several is written as one cell" {
  tab = review("Name;Contact;City\nAl;email&phone;Köln\nZoÃ«;post;Ulm\n")
  tab.click("Flagged (1)")
  save_correction(tab, "Row 2, Contact", "email;Köln")
  tab.click("Groups (2)")
  tab.click(approve_corrections)
  tab.click(approve_misread)
  expect tab.is_visible("Flagged (0)")
  expect exported(tab) == "Name;Contact;City\nAl;\"email;Köln\"\nZoë;post;Ulm\n"
}

test "one save corrects 10,000 equal cells in 50,000 rows" {
  set_time_limit(120s)
  tab = review_file("list.csv", long_list("K�ln", rows_apart: 5))
  wait(1s)
  tab.click("Row 1 names the columns")
  tab.click("Flagged (10,000)")
  tab.click("Row 6, Column 3")
  tab.click("Also correct 9,999 other cells with the same text in this column")
  tab.type("Correction", "Köln")
  tab.click("Save")
  expect tab.is_visible("Flagged (0)")
  tab.click("Groups (1)")
  expect tab.texts(css(".counts")) == ["10,000 cells"]
  tab.click("Next page")
  expect tab.texts(css(".place")) == [26, 31, 36, 41, 46].map(row => "Row {row}, Column 3")
  tab.click(approve_corrections)
  expect exported(tab).bytes == long_list("Köln", rows_apart: 5)
}
