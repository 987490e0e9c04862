import csv
import test_tabs { BrowserTab, css, open_tab }
import ../helpers { approve_misread, downloaded, exported, open_file, review, review_file }

with test_tabs

test "a file keeps its line endings and quotes, whether it's chosen or dropped" {
  tab = open_tab("/")
  tab.add_file("list.csv", "text/csv", "\"Al\";ZoÃ«\r\nBo;Cy\r\n".bytes)
  if each(true, false) {
    tab.type(css("input[type=file]"), "list.csv")
  } else {
    tab.drop_files("Your list", ["list.csv"])
  }

  tab.click(approve_misread)
  expect downloaded(tab).body == "\"Al\";Zoë\r\nBo;Cy\r\n".bytes
}

test "a file in two encodings is mended, with a note that goes when the list does" {
  note = "This file isn’t UTF-8, so it was read as Windows-1252. The download will be UTF-8."
  tab = open_tab("/")
  tab.add_file("old.txt", "text/plain", ['Z', 'o', 0xEB, '\n', 'J', 'o', 's', 0xC3, 0xA9])
  tab.drop_files("Your list", ["old.txt"])
  expect tab.is_visible(note)
  tab.click(approve_misread)
  expect exported(tab) == "Zoë\nJosé"
  tab.click("Change the list")
  tab.click("Try a sample list")
  expect not tab.is_visible(note)
}

test "a file that's empty or isn't text is turned away" {
  tab = open_tab("/")
  tab.add_file("list.xlsx", "application/zip", [0x50, 0x4B, 0])
  tab.add_file("empty.csv", "text/csv", [])
  tab.drop_files("Your list", ["list.xlsx"])
  expect tab.texts(css(".start [role=alert]"))
    == ["list.xlsx isn’t a text file. Save it as CSV, or paste its cells."]
  tab.drop_files("Your list", ["empty.csv"])
  expect tab.texts(css(".start [role=alert]")) == ["empty.csv is empty."]
}

test "one bad byte in a UTF-8 file doesn't garble its healthy cells" {
  tab = review_file("cut.csv", concat(["José,Malmö\nJos", [0xC3], ",Köln\n"]))
  expect exported(tab) == "José,Malmö\nJosÃ,Köln\n"
  expect tab.is_visible("Groups (0)") and tab.is_visible("Flagged (1)")
}

// Tidying a list on its way in would change one of these.
const fragile = [" ", "\n", "\t", "\u{a0}", "\u{81}", "\u{ad}", "\u{feff}", "e\u{301}", "ﬁ", "“"]

// The proofs start from the text that's split, so this covers how it gets there.
test "a list comes out as it went in, whether it's pasted or opened, and however it's split" {
  set_time_limit(120s)
  scrap = fragile[each(0..fragile.size)]
  list = "{scrap}a{scrap}{scrap}b{scrap}"
  tab = if each(true, false) { review(list) } else { review_file("list.csv", list) }
  expect exported(tab) == list
  tab.type("Split at", "Bars")
  expect downloaded(tab).body == list.bytes
}

fn split_of(tab: BrowserTab) -> Text { tab.value("Split at") }

fn approved_export(tab: BrowserTab, group: Str) -> Text {
  tab.click("Approve {group}")
  exported(tab)
}

const one_column = "Name\nSmith%2C John\nAl\n"

test "a repair adds no column to a CSV file that has only one" {
  tab = review_file("names.CSV", one_column)
  expect approved_export(tab, "Percent codes") == "Name\n\"Smith, John\"\nAl\n"
  expect split_of(tab) == "comma"
  quoted = review_file("a.csv", "\"Name\"\n\"Al &quot;Bo&quot; C\"\n")
  expect approved_export(quoted, "HTML escapes") == "\"Name\"\n\"Al \"\"Bo\"\" C\"\n"
}

test "one column that's pasted, or isn't a CSV file, gains no quotes" {
  tab = if each(true, false) { review(one_column) } else { review_file("names.txt", one_column) }
  expect split_of(tab) == "line"
  expect approved_export(tab, "Percent codes") == "Name\nSmith, John\nAl\n"
}

test "a repair adds no column under a sep= line" {
  tab = review("sep=;\nName;City;Zip\nLee%3B Al;Bonn;1\n")
  expect approved_export(tab, "Percent codes") == "sep=;\nName;City;Zip\n\"Lee; Al\";Bonn;1\n"
  expect split_of(tab) == "semicolon"
}

test "a repair adds no column under a title" {
  tab = review("Customers, May\nName,City,Zip\nLee%2C Al,Bonn,1\nBo,Ulm,2\n")
  expect approved_export(tab, "Percent codes")
    == "Customers, May\nName,City,Zip\n\"Lee, Al\",Bonn,1\nBo,Ulm,2\n"
  expect split_of(tab) == "comma"
}

test "a CSV reader finds one column in the export of one, whatever a repair uncovers" {
  set_time_limit(120s)
  signs = [",", ";", "|", "\t", "\n", "\""]
  quote = each("", "\"")
  list = signs.map(sign => "{quote}Al{sign.percent_encode()}Bo{quote}\n").join("")
  tab = review_file(each("a.csv", "A.CSV", "list.txt.Csv"), list)
  expect csv.rows(approved_export(tab, "Percent codes"), ',').map(row => row.join(" | "))
    == signs.map(sign => "Al{sign}Bo")
}

test "the same text under another name is split as that name says" {
  tab = review_file("names.txt", one_column)
  tab.click("Change the list")
  open_file(tab, "names.csv", one_column)
  expect split_of(tab) == "comma"
  tab.click("Change the list")
  tab.paste("Your list", one_column)
  tab.click("Find the damage")
  expect split_of(tab) == "line"
}

test "she can change the guess, and keeps her review if the same list comes under another name" {
  tab = review_file("names.csv", one_column)
  tab.type("Split at", "Lines only")
  tab.click("Approve Percent codes")
  tab.click("Change the list")
  open_file(tab, "copy.csv", one_column)
  expect split_of(tab) == "line" and exported(tab) == "Name\nSmith, John\nAl\n"
}

test "a CSV file's name counts whatever its encoding" {
  tab = review_file(
    "a.csv",
    if each(true, false) { concat(["Jos", [0xE9]]) } else { concat([[0xFF, 0xFE, 0xE9, 0]]) },
  )
  expect split_of(tab) == "comma"
}

test "a title doesn't make a list split at its decimal commas" {
  (top, bottom) = ("Export;2027-01-08\nName;City;Balance\n", "Cy;Ulm;3,20\n")
  tab = review(top + "Bar &quot;Sol&quot;;Ulm;12,50\nLee&#44; Al;Bonn;7,00\n" + bottom)
  expect split_of(tab) == "semicolon"
  expect approved_export(tab, "HTML escapes")
    == top + "\"Bar \"\"Sol\"\"\";Ulm;12,50\nLee, Al;Bonn;7,00\n" + bottom
}

test "a list isn't split at a sign that fewer of its rows have" {
  with_tabs = "Export\t2027\nName\tCity\tNo\nLee, Al\tUlm\t1\nDoe, Bo\tBonn\t2\nRoe, Cy\tUlm\t3\n"
  expect split_of(review(with_tabs)) == "tab"
  expect split_of(review("Name,Tags\nAl,a;b\nBo,c;d\n")) == "comma"
}
