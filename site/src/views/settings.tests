import csv
import test_tabs { BrowserTab, css }
import ../helpers { downloaded, exported, open_file, review, review_file }

with test_tabs

fn split_of(tab: BrowserTab) -> Text { tab.value("Split at") }

fn approved_export(tab: BrowserTab, group: Str) -> Text {
  tab.click("Approve {group}")
  exported(tab)
}

test "a wrong guess at the separator can be put right" {
  tab = review("Lee, ZoÃ«\nLi, Bo")
  expect tab.texts(css("h1")) == ["1 of 4 cells can be repaired"]
  tab.type("Split at", "Lines only")
  expect tab.texts(css("h1")) == ["1 of 2 cells can be repaired"]
}

test "a long list is split just as a short one is" {
  tab = review("Lee, Zoë\tMalmÃ¶ and a long way further along the coast\t12\n".repeat(400))
  expect tab.texts(css("h1")) == ["400 of 1,200 cells can be repaired"]
}

const one_column = "Name\nSmith%2C John\nAl\n"

test "a repair adds no column to a CSV file that has only one" {
  tab = review_file("names.CSV", one_column)
  expect approved_export(tab, "Percent codes") == "Name\n\"Smith, John\"\nAl\n"
  expect split_of(tab) == "comma"
  quoted = review_file("a.csv", "\"Name\"\n\"Al &quot;Bo&quot; C\"\n")
  expect approved_export(quoted, "HTML escapes") == "\"Name\"\n\"Al \"\"Bo\"\" C\"\n"
}

test "one column that's pasted, or isn't a CSV file, gains no quotes" {
  tab = if each(true, false) { review(one_column) } else { review_file("names.txt", one_column) }
  expect split_of(tab) == "line"
  expect approved_export(tab, "Percent codes") == "Name\nSmith, John\nAl\n"
}

test "a repair adds no column under a sep= line" {
  tab = review("sep=;\nName;City;Zip\nLee%3B Al;Bonn;1\n")
  expect approved_export(tab, "Percent codes") == "sep=;\nName;City;Zip\n\"Lee; Al\";Bonn;1\n"
  expect split_of(tab) == "semicolon"
}

test "a repair adds no column under a title" {
  tab = review("Customers, May\nName,City,Zip\nLee%2C Al,Bonn,1\nBo,Ulm,2\n")
  expect approved_export(tab, "Percent codes")
    == "Customers, May\nName,City,Zip\n\"Lee, Al\",Bonn,1\nBo,Ulm,2\n"
  expect split_of(tab) == "comma"
}

test "a CSV reader finds one column in the export of one, whatever a repair uncovers" {
  set_time_limit(120s)
  signs = [",", ";", "|", "\t", "\n", "\""]
  quote = each("", "\"")
  list = signs.map(sign => "{quote}Al{sign.percent_encode()}Bo{quote}\n").join("")
  tab = review_file(each("a.csv", "A.CSV", "list.txt.Csv"), list)
  expect csv.rows(approved_export(tab, "Percent codes"), ',').map(row => row.join(" | "))
    == signs.map(sign => "Al{sign}Bo")
}

test "the same text under another name is split as that name says" {
  tab = review_file("names.txt", one_column)
  tab.click("Change the list")
  open_file(tab, "names.csv", one_column)
  expect split_of(tab) == "comma"
  tab.click("Change the list")
  tab.paste("Your list", one_column)
  tab.click("Find the damage")
  expect split_of(tab) == "line"
}

test "she can change the guess, and keeps her review if the same list comes under another name" {
  tab = review_file("names.csv", one_column)
  tab.type("Split at", "Lines only")
  tab.click("Approve Percent codes")
  tab.click("Change the list")
  open_file(tab, "copy.csv", one_column)
  expect split_of(tab) == "line" and exported(tab) == "Name\nSmith, John\nAl\n"
}

test "a CSV file's name counts whatever its encoding" {
  tab = review_file(
    "a.csv",
    if each(true, false) { concat(["Jos", [0xE9]]) } else { concat([[0xFF, 0xFE, 0xE9, 0]]) },
  )
  expect split_of(tab) == "comma"
}

test "a title doesn't make a list split at its decimal commas" {
  (top, bottom) = ("Export;2027-01-08\nName;City;Balance\n", "Cy;Ulm;3,20\n")
  tab = review(top + "Bar &quot;Sol&quot;;Ulm;12,50\nLee&#44; Al;Bonn;7,00\n" + bottom)
  expect split_of(tab) == "semicolon"
  expect approved_export(tab, "HTML escapes")
    == top + "\"Bar \"\"Sol\"\"\";Ulm;12,50\nLee, Al;Bonn;7,00\n" + bottom
}

test "a list isn't split at a sign that fewer of its rows have" {
  with_tabs = "Export\t2027\nName\tCity\tNo\nLee, Al\tUlm\t1\nDoe, Bo\tBonn\t2\nRoe, Cy\tUlm\t3\n"
  expect split_of(review(with_tabs)) == "tab"
  expect split_of(review("Name,Tags\nAl,a;b\nBo,c;d\n")) == "comma"
}

test "a download is named for its separator" {
  (list, split, name) = each(
    ("a;b\nc;d\n", "semicolon", "repaired.csv"),
    ("a|b\nc|d\n", "bar", "repaired.txt"),
    ("a\nb\n", "line", "repaired.txt"),
  )
  tab = review(list)
  expect split_of(tab) == split and downloaded(tab).name == name
}
