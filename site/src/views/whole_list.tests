import test_tabs { css, wait }
import ../helpers { customers, review }

with test_tabs

test "the whole list shows what would be exported" {
  tab = review(customers)
  tab.click("Approve UTF-8 read as Windows-1252")
  tab.click("Include Row 2, City")
  tab.click("Whole list")
  expect tab.texts(css("thead th")) == ["Row", "Name", "City"]
  expect tab.texts(css(".cell-text")).filter(text => not text.is_empty()).join("|")
    == "Renée|MalmÃ¶|Al &amp; Jo|K?ln|M\u{fffd}ller|Århus|José MuÃ±oz|Zoë|Leeds"
  expect tab.texts(css(".tone-garbled")) == ["MalmÃ¶", "Al &amp; Jo"]
  expect tab.count(css(".flag")) == 3
}

test "the search finds a row by any of its cells" {
  tab = review(customers)
  tab.click("Whole list")
  tab.type("Search the list", "leeds")
  wait(1s)
  expect tab.texts(css(".place")) == ["6"]
}

test "ragged rows keep all their cells" {
  tab = review("a\tb\nc\nd\te\tf")
  tab.click("Whole list")
  expect tab.texts(css("thead th")) == ["Row", "a", "b", "Column 3"]
  expect tab.texts(css(".cell-text")) == ["c", "d", "e", "f"]
  tab.click("Row 1 names the columns")
  expect tab.texts(css(".cell-text")) == ["a", "b", "c", "d", "e", "f"]
}

test "the table follows a change of separator" {
  tab = review("a,\"b\nc\"\nd,e")
  tab.click("Whole list")
  tab.type(css(".settings select"), "Lines only")
  expect tab.texts(css(".cell-text")) == [`a,"b`, `c"`, "d,e"]
  tab.type(css(".settings select"), "Commas")
  expect tab.texts(css(".cell-text")) == ["d", "e"]
}

test "a wide list scrolls inside its own box" {
  tab = review("a long enough cell,".repeat(20) + "\n" + "b,".repeat(20))
  tab.click("Whole list")
  expect not tab.overflows_horizontally(css("html"))
}
