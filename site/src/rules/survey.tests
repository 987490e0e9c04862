import ./cell { Separator }
import ./flags { Flag }

fn groups_of(text: Str) -> List<Text> {
  Survey(Sheet(text, :comma))
    .groups()
    .map(
      group => "{repair.chain_label(group.chain)}: {group.cells.map(index => "{index}").join(" ")}"
    )
}

test "cells are grouped by their chain, with the largest group first" {
  expect groups_of("a&amp;b,ZoÃ«\nZoë,M?ller\nitâ€™s,Zo&Atilde;&laquo;") == [
    "UTF-8 read as Windows-1252: 1 4",
    "HTML escapes: 0",
    "HTML escapes over UTF-8 read as Windows-1252: 5",
  ]
  expect groups_of(each("", "Zoë,Al")).is_empty()
}

test "a cell that two chains cure goes with the rest of the list" {
  expect groups_of("ZoÃ«,itâ€™s") == ["UTF-8 read as Windows-1252: 0 1"]
  expect groups_of("ZoÃ«,itâ\u{80}\u{99}s") == ["UTF-8 read as Latin-1: 0 1"]
}

test "the rest of the list can settle which letter was meant" {
  expect Survey(Sheet("Dr┼¥ava,Ren├®e", :comma)).findings.get(0)?.best_text() == "Država"
}

test "the tally leaves out empty cells" {
  expect Survey(Sheet("a,b,c,,\"\"\nZoÃ«,Mï¿½ller,M?ller,d\n", :comma)).tally()
    == Tally { healthy: 4, repairable: 2, beyond_repair: 1, flagged: 2 }
}

test "the tally counts a corrected cell as nothing else" {
  corrections: Map<Size, Text> = Map.of_pairs([(0, ""), (3, "Müller"), (4, "Möller")])
  expect Survey(Sheet("a,b\nZoÃ«,Mï¿½ller,M?ller,K?ln", :comma)).tally(corrections: corrections)
    == Tally { healthy: 1, repairable: 1, corrected: 3, beyond_repair: 1, flagged: 1 }
}

test "scanning in steps finds the same as scanning at once" {
  sheet = Sheet("ZoÃ«,a,M?ller\nb,a%20b,ZoÃ«,&lt;", :comma)
  step = each(1..9)
  var scan = Scan(sheet)
  while not scan.is_done() { scan.advance(step) }
  expect scan.finish() == Survey(sheet)
}

fn flags_at_semicolons(text: Str) -> List<Flag?> {
  Survey(Sheet(text, :semicolon)).findings.values().map(found => found.flag)
}

test "a cell that may be several has a loss flagged first, and no flag if it had no repair" {
  expect flags_at_semicolons("a;b;c\nAl;email&phone;K?ln") == [some(Flag.question_mark)]
  expect flags_at_semicolons("a;b;c\nAl;<b>R&amp;D</b>") == []
}

test "an empty cell at the list's very end keeps its row from being short" {
  expect flags_at_semicolons("a;b;c\nBo &amp; Co;post;") == [none]
  expect flags_at_semicolons("a;b;c\nBo &amp; Co;post") == [some(Flag.held_back)]
}

test "a row isn't short for having fewer cells than a sep= line, or than just half of the rows" {
  expect flags_at_semicolons("{each("", "\u{feff}")}sep=;\r\nName\r\nBo &amp; Co") == [none]
  expect flags_at_semicolons("Title\nBo &amp; Co\na;b\nc;d") == [none]
  expect flags_at_semicolons("Title\nBo &amp; Co\na;b\nc;d\ne;f;g") == [some(Flag.held_back)]
}

test "a short row only holds a repair back in a list that's split at semicolons" {
  separator = each(Separator.tab, :comma, :bar)
  survey = Survey(Sheet("a{separator.text}b\nBo &amp; Co", separator))
  expect survey.findings.get(2)?.best_text() == "Bo & Co"
}
