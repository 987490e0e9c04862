import test_tabs { css, role, wait }
import ../helpers { approve_misread, customers, exported, review, save_correction }

with test_tabs

test "each flagged cell is listed with its problem, even after its group is approved" {
  tab = review(customers)
  if each(false, true) { tab.click(approve_misread) }
  tab.click("Flagged (3)")
  expect tab.texts(css(".place")) == ["Row 3, City", "Row 4, Name", "Row 5, Name"]
  expect tab.texts(css(".cell-text")) == ["K?ln", "M\u{fffd}ller", "José MuÃ±oz"]
  expect tab.texts(css("mark")) == ["?", "\u{fffd}", "Ã±"]
  expect tab.texts(css(".problem"))
    == ["Probably lost, now a ?", "Lost character", "No exact repair"]
}

test "a list with no flags says so" {
  tab = review("ZoÃ«")
  tab.click("Flagged (0)")
  expect tab.is_visible("No cells were flagged.")
}

test "a name whose last letter became a ? is flagged, and exported as it was" {
  names: List<Text> = [
    "Andr?", "Chlo??", "Jos? de la Cruz", "Citt? di Castello", "Ana Jos?", "Paid?",
  ]
  tab = review(names.join("\n"))
  expect tab.is_visible("Groups (0)")
  tab.click("Flagged (6)")
  expect tab.texts(css(".cell-text")) == names
  expect tab.texts(css("mark")) == ["?", "??", "?", "?", "?", "?"]
  expect tab.texts(css(".problem")) == ["Probably lost, now a ?"; 6]
  expect exported(tab) == names.join("\n")
}

test "a house number doesn't make a name with a lost letter pass for a question" {
  tab = review("12 Rue Andr?\nRue Andr?")
  tab.click("Flagged (2)")
  expect tab.texts(css(".problem")) == ["Probably lost, now a ?"; 2]
}

test "questions, links and real capitals aren't flagged" {
  cells = [
    "Has she paid?", "Has she paid? Call her", "¿Qué tal?", "Ça va ?",
    "https://example.com/find?q=a", "SÃO PAULO", "IRMÃ", "Åsa Öberg", "Ângela", "NESTLÉ®", "CAFÉ’S",
  ]
  expect review(cells.join("\n")).texts(css("h1")) == ["No damage found in 11 cells"]
}

test "a name that lost the invisible half of a garbled letter is flagged" {
  tab = review("Ãlvaro DÃaz\nÃmile Zola\nRÃos\nApaÄe\nPeña y NÃºÃ±ez")
  expect tab.is_visible("Groups (0)")
  tab.click("Flagged (5)")
  expect tab.texts(css("mark")) == ["Ã", "Ã", "Ã", "Ã", "Ä", "ÃºÃ±"]
  problems = tab.texts(css(".problem"))
  expect problems[..4] == ["Part of a character lost"; 4] and problems[4] == "No exact repair"
}

test "the substitute character is flagged as lost, with or without a repair" {
  tab = review("M\u{1a}ller\nJos\u{1a} MuÃ±oz")
  expect tab.texts(css("h1")) == ["1 of 2 cells can be repaired"]
  tab.click("Flagged (2)")
  expect tab.texts(css(".cell-text")) == ["MSUBller", "JosSUB Muñoz"]
  expect tab.texts(css("mark .hidden-char")) == ["SUB", "SUB"]
  expect tab.texts(css(".problem")) == ["Lost character"; 2]
  tab.click("Groups (1)")
  tab.click(approve_misread)
  expect exported(tab) == "M\u{1a}ller\nJos\u{1a} Muñoz"
}

test "the substitute character can be seen wherever its cell is shown" {
  tab = review("Pr\u{1a}nom,Nom\nJos\u{1a} MuÃ±oz,M\u{1a}ller")
  expect tab.texts(css(".cell-text")) == ["JosSUB MuÃ±oz", "JosSUB Muñoz"]
  expect tab.texts(css(".group .badge")) == ["Lost character"]
  tab.click("Row 2, Pr[SUB]nom")
  expect tab.texts(css("dialog .stage .cell-text")) == ["JosSUB MuÃ±oz", "JosSUB Muñoz"]
  expect tab.texts(css(".hidden-named .cell-text")) == ["JosSUB Muñoz"]
  expect tab.screen().lines().filter(line => line.contains("\u{1a}"))
    == ["Correction <Correction: \"Jos\u{1a} Muñoz\">"]
  tab.click("Close")
  tab.click("Whole list")
  expect tab.texts(css("thead th")) == ["Row", "Pr[SUB]nom", "Nom"]
  expect tab.texts(css(".cell-text")) == ["JosSUB MuÃ±oz", "MSUBller"]
}

test "a repair that would move other cells is flagged, shown and not made" {
  pasted = "\"Al\tx\n%09Bo\ty\n%09M?ller\tZoÃ«"
  tab = review(pasted)
  expect tab.texts(css(".group h2")) == ["UTF-8 read as Windows-1252"]
  tab.click("Flagged (2)")
  expect tab.texts(css(".problem")) == ["Repair would move other cells", "Probably lost, now a ?"]
  tab.click("Row 2, \"Al")
  expect tab.has_text(css("dialog"), "because of a stray quote")
  expect tab.texts(css(".others .cell-text")) == ["Bo"]
}

test "a cell that lost its invisible bytes is flagged, and isn't made into other letters" {
  tab = review("JosÃÂÃÂ©\nÃÂÃÂ©cole\nÃÂÃÂÃÂÃÂ\nÐÑÑÐ°Ð·Ð½Ð¾")
  expect tab.texts(css(".tone-mended")) == []
  tab.click("Flagged (4)")
  expect tab.texts(css(".problem")) == ["Part of a character lost"; 4]
}

test "a name that lost a byte between two migrations, or its no-break space, is flagged" {
  tab = review("DÃÂ¡nsky\nGÃÂ¡bor\nParti Ã  Paris\n10Â kg")
  expect tab.texts(css("h1")) == ["Nothing here can be repaired exactly"]
  tab.click("Flagged (4)")
  expect tab.texts(css(".problem")) == ["Part of a character lost"; 4]
}

test "a lost character that's escaped is flagged in markup and JSON, and left as it is" {
  cells = [`<b>M&#65533;ller</b>`, `<b>M&#26;ller</b>`, `{"name":"M\ufffdller"}`]
  tab = review(cells.join("\n"))
  expect tab.texts(css("h1")) == ["Nothing here can be repaired exactly"]
  tab.click("Flagged (3)")
  expect tab.texts(css("mark")) == ["&#65533;", "&#26;", `\ufffd`]
  expect tab.texts(css(".problem")) == ["Lost character"; 3]
}

test "a percent code that isn't UTF-8 is flagged, wherever it is in its word" {
  tab = review("%C9ric\nJos%e9\nit%92s\n%c3%A9cole")
  expect tab.texts(css("h1")) == ["Nothing here can be repaired exactly"]
  tab.click("Flagged (4)")
  expect tab.texts(css(".problem")) == ["No exact repair"; 4]
}

test "the table keeps her search, filter, order and page as corrected cells leave it" {
  set_time_limit(120s)
  towns = List.filled_by(27, at => "K?ln {at + 10}")
  tab = review((towns + ["M?ller", "K\u{fffd}ln"]).join("\n"))
  tab.click("Flagged (29)")
  tab.type(css("input[type=search]"), "ln")
  wait(1s)
  tab.click("Filter by Problem")
  tab.click(css("label", showing: "Probably lost"))
  tab.press("escape")
  for _ in 0..2 { tab.click(role(:button, "Text")) }
  tab.click("Next page")
  expect tab.texts(css(".cell-text")) == ["K?ln 11", "K?ln 10"]
  save_correction(tab, "Row 2", "Köln")
  expect tab.texts(css(".cell-text")) == ["K?ln 10"] and tab.is_visible("Flagged (28)")
  save_correction(tab, "Row 1", "Köln")
  expect tab.texts(css(".cell-text")) == towns[2..].reversed()
}

test "the keyboard goes on from the row that takes a corrected cell's place" {
  tab = review("K?ln\nM?ller\nAndr?")
  tab.click("Flagged (3)")
  tab.focus("Row 2")
  for next in ["Row 3", "Row 1", css("#flagged")] {
    tab.press("enter")
    tab.press_in("Save", "enter")
    expect tab.is_focused(next)
  }

  expect tab.is_visible("No flagged cells are left.")
}

test "her filter stays even when its last cell has been corrected" {
  tab = review("K?ln\nM\u{fffd}ller")
  tab.click("Flagged (2)")
  tab.click("Filter by Problem")
  tab.click(css("label", showing: "Probably lost"))
  tab.press("escape")
  save_correction(tab, "Row 1", "Köln")
  expect tab.is_visible("Flagged (1)") and tab.count(css(".place")) == 0
}

test "a healthy row doesn't lose a column to what looks like an HTML escape" {
  (top, healthy) = ("Name;Contact;City\nAl;email&phone;Köln\n", "Cy;post;Ulm\n")
  tab = review(top + "Bo &amp; Co;post;Bonn\n" + healthy + "ZoÃ«;\"fax &amp; post\"\n")
  tab.click("Approve HTML escapes")
  tab.click(approve_misread)
  expect exported(tab) == top + "Bo & Co;post;Bonn\n" + healthy + "Zoë;\"fax & post\"\n"
  expect tab.is_visible("Groups (2)")
  tab.click("Flagged (1)")
  expect tab.texts(css(".cell-text")) == ["email&phone;Köln"]
  expect tab.texts(css(".problem")) == ["Repair would move other cells"]
  tab.click("Row 2, Contact")
  expect tab.has_text(css("dialog"), "because its row is short")
}

test "no row loses a column even if most of them would" {
  tab = review("Name;Contact;City\nAl;email&phone;Köln\nBo;email&phone;Ulm\n")
  expect tab.is_visible("Groups (0)")
  tab.click("Flagged (2)")
  expect tab.texts(css(".problem")) == ["Repair would move other cells"; 2]
}

test "what's left of an Armenian or Georgian name is flagged, and real Cyrillic is still offered" {
  tab = review("ÕÕÕÕÕ\nSonghai ááááá\nÈâàí\nÎÎÎ Ðîìàøêà\nÀÍÍÀ")
  tab.click("Approve Windows-1251 read as Windows-1252")
  expect exported(tab) == "ÕÕÕÕÕ\nSonghai ááááá\nИван\nООО Ромашка\nАННА"
  tab.click("Flagged (2)")
  expect tab.texts(css("mark")) == ["ÕÕÕÕÕ", "ááááá"]
  expect tab.texts(css(".problem")) == ["Part of a character lost"; 2]
}

test "a name that was cut off inside an escape is flagged, and repaired as far as it goes" {
  unrepaired = "\nJos&eacut\nJos&#23\nDupr%C3"
  tab = review("M&uuml;ller Jos&eac\nRen%C3%A9e Dupr%C\nRen\\u00e9e Dupr\\u00" + unrepaired)
  for group in ["HTML escapes", "Percent codes", "Backslash escapes"] {
    tab.click("Approve {group}")
  }

  expect exported(tab) == "Müller Jos&eac\nRenée Dupr%C\nRenée Dupr\\u00" + unrepaired
  tab.click("Flagged (6)")
  expect tab.texts(css("mark")) == ["&eac", "%C", `\u00`, "&eacut", "&#23", "%"]
  problems = tab.texts(css(".problem"))
  expect problems[..5] == ["Part of a character lost"; 5] and problems[5] == "No exact repair"
}

test "firms, percentages and links aren't taken for cut-off escapes" {
  cells = [
    "R&D", "AT&T", "Smith&Co", "Black&Decker", "50%", "İndirim %5", "Has she paid?",
    "https://example.com/?a=1&copy",
  ]
  expect review(cells.join("\n")).texts(css("h1")) == ["No damage found in 8 cells"]
}
