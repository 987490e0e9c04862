import test_tabs { css }
import ../helpers { review }

with test_tabs

test "a cell's working shows each layer, the replay and the runners-up" {
  tab = review("Al\nRen&Atilde;&copy;e")
  tab.click("Row 2")
  expect tab.texts(css("dialog .stage .cell-text")) == ["Ren&Atilde;&copy;e", "RenÃ©e", "Renée"]
  expect tab.texts(css("dialog .undo"))
    == ["Undo: HTML escapes", "Undo: UTF-8 read as Windows-1252"]
  expect tab.texts(css(".replayed")) == ["Ren&Atilde;&copy;e"]
  others = tab.texts(css(".others .cell-text"))
  expect others.has("RenÃ©e") and not others.has("Renée")
  if each(true, false) { tab.click("Close") } else { tab.press("escape") }
  expect tab.count(css("dialog")) == 0
}

test "a tie is owned up to, with the rival reading first" {
  tab = review("Dr┼¥ava")
  tab.click("Row 1")
  expect tab.texts(css("dialog .verdict.tone-flagged")) == ["Another reading fits too."]
  expect tab.texts(css(".others .cell-text"))[0] == "Država"
  expect tab.texts(css(".others .score b"))[0] == "100"
}

test "a lost character is explained, with no guess" {
  tab = review("K\u{fffd}ln")
  tab.click("Flagged (1)")
  tab.click("Row 1")
  expect tab.texts(css("dialog .cell-text")) == ["K\u{fffd}ln"]
  expect tab.has_text(css("dialog"), "Nothing says what it was.")
}

test "the scores don't hold capitals against a repair that the search excused them in" {
  tab = review("KÃ¶LN")
  tab.click("Row 1")
  expect tab.texts(css("dialog .stage .score b"))[1] == "100"
  expect tab.texts(css(".others .score b"))[0] == "76"
}

test "picking a reading that lost only fills the box" {
  tab = review("Dr┼¥ava")
  tab.click("Row 1")
  tab.click("Država")
  expect tab.value("Correction") == "Država" and tab.is_visible("Groups (1)")
  tab.click("Save")
  expect tab.texts(css(".tone-corrected mark")) == ["Država"]
}
