import test_tabs { css, wait }
import ../helpers {
  approve_corrections, approve_misread, customers, exported, review, save_correction,
}

with test_tabs

test "the whole list shows what would be exported" {
  tab = review(customers)
  tab.click(approve_misread)
  tab.click("Include Row 2, City")
  tab.click("Whole list")
  expect tab.texts(css("thead th")) == ["Row", "Name", "City"]
  expect tab.texts(css(".cell-text")).filter(text => not text.is_empty()).join("|")
    == "Renée|MalmÃ¶|Al &amp; Jo|K?ln|M\u{fffd}ller|Århus|José MuÃ±oz|Zoë|Leeds"
  expect tab.texts(css(".tone-garbled")) == ["MalmÃ¶", "Al &amp; Jo"]
  expect tab.count(css(".flag")) == 3
}

test "the search finds a row by any of its cells" {
  tab = review(customers)
  tab.click("Whole list")
  tab.type("Search the list", "leeds")
  wait(1s)
  expect tab.texts(css(".place")) == ["6"]
}

test "ragged rows keep all their cells" {
  tab = review("a\tb\nc\nd\te\tf")
  tab.click("Whole list")
  expect tab.texts(css("thead th")) == ["Row", "a", "b", "Column 3"]
  expect tab.texts(css(".cell-text")) == ["c", "d", "e", "f"]
  tab.click("Row 1 names the columns")
  expect tab.texts(css(".cell-text")) == ["a", "b", "c", "d", "e", "f"]
}

test "a separator at the list's very end adds no column" {
  tab = review("a,b\nc,d\ne,f,")
  tab.click("Whole list")
  expect tab.texts(css("thead th")) == ["Row", "a", "b"]
}

test "the table follows a change of separator" {
  tab = review("a,\"b\nc\"\nd,e")
  tab.click("Whole list")
  tab.type("Split at", "Lines only")
  expect tab.texts(css(".cell-text")) == [`a,"b`, `c"`, "d,e"]
  tab.type("Split at", "Commas")
  expect tab.texts(css(".cell-text")) == ["d", "e"]
}

test "a wide list scrolls inside its own box" {
  tab = review("a long enough cell,".repeat(20) + "\n" + "b,".repeat(20))
  tab.click("Whole list")
  expect not tab.overflows_horizontally(css("html"))
}

test "a correction is told apart from a repair, and only shown once it will be exported" {
  tab = review("Name,City\nZoÃ«,K?ln\nJosÃ©,Ulm")
  tab.click(approve_misread)
  tab.click("Whole list")
  save_correction(tab, "Correct Row 2, City", "Köln")
  save_correction(tab, "Correct Row 3, Name", "Josef")
  save_correction(tab, "Correct Row 3, City", "")
  expect tab.texts(css(".cell-text")) == ["Zoë", "K?ln", "JosÃ©", "Ulm"]
  expect tab.texts(css(".badge")) == ["Correction not approved"; 3] and tab.count(css(".flag")) == 0
  tab.click("Groups (2)")
  tab.click(approve_corrections)
  tab.click("Whole list")
  expect tab.texts(css(".tone-mended")) == ["Zoë"]
  expect tab.texts(css(".cell-text.tone-corrected")) == ["Köln", "Josef", "EMPTY"]
  expect tab.texts(css(".badge")) == ["Corrected by hand"; 3]
  save_correction(tab, "Correct Row 3, City", "Kiel")
  expect exported(tab) == "Name,City\nZoë,Köln\nJosef,Kiel"
}

test "any cell that isn't empty can be opened, even one that names a column" {
  tab = review("Nme,\n\"\", \nAl,Ulm,x")
  tab.click("Whole list")
  expect tab.count(css("th .pencil")) == 1 and tab.count(css("td .pencil")) == 4
  save_correction(tab, "Correct Row 1, Nme", "Name")
  expect tab.texts(css("thead th"))[1] == "Nme Correction not approved"
  tab.click("Groups (1)")
  tab.click(approve_corrections)
  expect exported(tab) == "Name,\n\"\", \nAl,Ulm,x"
}
