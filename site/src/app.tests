import test_tabs { css, open_tab, wait }
import ./helpers { approve_misread, customers, exported, legend, reported, review, save_correction }

with test_tabs

test "the first screen works an example, and waits for a list" {
  tab = open_tab("/")
  expect tab.texts(css(".stage .cell-text"))
    == ["Ren%26Atilde%3B%26copy%3Be", "Ren&Atilde;&copy;e", "RenÃ©e", "Renée"]
  expect tab.texts(css(".score b")) == ["33", "50", "50", "100"]
  tab.type("Your list", " \n")
  expect tab.is_disabled("Find the damage")
}

test "README.md's example goes as it says" {
  tab = review("Name,City\nRenÃ©e,K&ouml;ln\nM?ller,Málaga\n")
  expect tab.texts(css("h1")) == ["2 of 6 cells can be repaired"]
  expect tab.texts(css(".group h2")) == ["UTF-8 read as Windows-1252", "HTML escapes"]
  tab.click(approve_misread)
  expect exported(tab) == "Name,City\nRenée,K&ouml;ln\nM?ller,Málaga\n"
  expect reported(tab) == [
    ["2", "1", "RenÃ©e", "Renée", "Repaired", "UTF-8 read as Windows-1252", ""],
    ["2", "2", "K&ouml;ln", "K&ouml;ln", "Untouched", "HTML escapes", ""],
    ["3", "1", "M?ller", "M?ller", "Untouched", "", "Probably lost, now a ?"],
  ]
}

test "the summary counts each kind of cell" {
  tab = review(customers)
  expect tab.texts(css("h1")) == ["4 of 11 cells can be repaired"]
  expect legend(tab) == "5 healthy, 0 repairs approved, 4 repairs not approved, 2 beyond repair"
}

test "the summary counts a corrected cell once, whatever it was" {
  tab = review(customers)
  tab.click(approve_misread)
  save_correction(tab, "Row 4, Name", "Müller")
  tab.click("Flagged (2)")
  save_correction(tab, "Row 3, City", "")
  expect tab.texts(css("h1")) == ["3 of 11 cells can be repaired"]
  expect legend(tab)
    == "5 healthy, 2 repairs approved, 1 repair not approved, 2 corrected by hand, 1 beyond repair"
  expect tab.is_visible("Flagged (1)")
}

test "a list whose only damage is corrected isn't said to have had none" {
  tab = review("K?ln\nUlm")
  tab.click("Flagged (1)")
  save_correction(tab, "Row 1", "Köln")
  expect tab.texts(css("h1")) == ["1 of 2 cells corrected by hand"]
}

test "a list with nothing to repair says so" {
  expect review("Zoë\nAT&T").texts(css("h1")) == ["No damage found in 2 cells"]
  expect review("K?ln").texts(css("h1")) == ["Nothing here can be repaired exactly"]
}

test "trying the sample doesn't wipe what was pasted" {
  tab = review("ZoÃ«")
  tab.click("Change the list")
  tab.click("Try a sample list")
  expect tab.texts(css("h1")) == ["29 of 59 cells can be repaired"]
  tab.click("Change the list")
  expect tab.value("Your list") == "ZoÃ«"
}

test "a long list is scanned to its last cell" {
  tab = review("a,b\n".repeat(2500) + "c,ZoÃ«")
  wait(1s)
  expect tab.texts(css("h1")) == ["1 of 5,002 cells can be repaired"]
}

test "a scan that's canceled doesn't come back" {
  tab = review("a,b\n".repeat(2500))
  expect tab.attribute(css("progress"), "value") == "40"
  tab.click("Cancel")
  wait(1s)
  expect tab.is_visible("Find the damage")
}

test "every screen fits a phone" {
  tab = open_tab("/")
  tab.resize(360, 740)
  for next in ["Try a sample list", "Flagged (6)", "Whole list", "Change the list"] {
    tab.click(next)
    expect not tab.overflows_horizontally(css("html"))
  }
}

test "the correction box and the corrections' card fit a phone" {
  long = "ller".repeat(40)
  tab = review("M?{long}\nMü{long}\nM?{long}")
  tab.resize(360, 740)
  tab.click("Flagged (2)")
  tab.click("Row 1")
  expect tab.count(css(".matches li")) == 1 and not tab.overflows_horizontally(css("dialog"))
  tab.click("Save")
  tab.click("Groups (1)")
  expect not tab.overflows_horizontally(css("html"))
}

test "clicking about at random never breaks the page" {
  set_time_limit(120s)
  review(customers).run_random_steps(each(20, 80))
}

test "every tip is on something that the keyboard can reach" {
  tab = open_tab("/")
  for next in ["Try a sample list", "Flagged (6)", "Whole list", "Change the list"] {
    tab.click(next)
    reached = css("button[data-tip], input[data-tip], label[data-tip]:has(input[data-tip])")
    expect tab.count(css("[data-tip]")) == tab.count(reached)
  }
}
