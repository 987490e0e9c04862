import test_tabs { css }
import ../helpers { customers, review }

with test_tabs

test "each flagged cell is listed with its problem, even after its group is approved" {
  tab = review(customers)
  if each(false, true) { tab.click("Approve UTF-8 read as Windows-1252") }
  tab.click("Flagged (3)")
  expect tab.texts(css(".place")) == ["Row 3, City", "Row 4, Name", "Row 5, Name"]
  expect tab.texts(css(".cell-text")) == ["K?ln", "M\u{fffd}ller", "José MuÃ±oz"]
  expect tab.texts(css("mark")) == ["?", "\u{fffd}", "Ã±"]
  expect tab.texts(css(".problem"))
    == ["Probably lost, now a ?", "Lost character", "No exact repair"]
}

test "a list with no flags says so" {
  tab = review("ZoÃ«")
  tab.click("Flagged (0)")
  expect tab.is_visible("No cells were flagged.")
}
