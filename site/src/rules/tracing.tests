import ./helpers { text_from }
import ./search

fn bracketed(spans: [Span]) -> Text {
  spans.map(span => if span.is_highlighted { "[{span.text}]" } else { span.text }).join("")
}

test "each stage highlights just the characters that were damaged" {
  found = search.best_repairs("A &amp; Zo&Atilde;&laquo;!")[0]
  expect highlight_stages(found).map(spans => bracketed(spans))
    == ["A [&amp;] Zo[&Atilde;&laquo;]!", "A [&] Zo[Ã«]!", "A [&] Zo[ë]!"]
  expect specimen(found) == ["&Atilde;&laquo;", "Ã«", "ë"]
}

expect specimen(search.best_repairs("a%20Zo%C3%AB")[0]) == ["%C3%AB", "ë"]
expect bracketed(highlight_flags("M?ller paid?")) == "M[?]ller paid?"
expect bracketed(highlight_hidden("â\u{80}\u{99}s Ã\u{a0}")) == "â[80][99]s Ã[NBSP]"
expect bracketed(highlight_flags("Zoë M%1Aller, Jos&#26;")) == "Zoë M[%1A]ller, Jos[&#26;]"

const scraps = [
  "a",
  " ",
  "&amp;",
  "&amp;lt;",
  "Ã©",
  "&Atilde;&copy;",
  "%C3%83%C2%A9",
  "ðŸ‘\u{8d}",
  `\ud83d\ude00`,
  "%26#233;",
]

type Picks = List<u8> where it.size <= 6

// A group is approved from the first and last stages, so they must be what's pasted and exported.
test "each stage shows the whole cell, as undoing that many layers leaves it" (picks: Picks) {
  pasted = text_from(scraps, picks)
  for reading in search.readings(pasted) {
    shown = highlight_stages(reading.repair).map(spans => text_of(spans))
    expect shown.first() == pasted and shown.last() == reading.repair.text
    for depth, kind in reading.repair.chain() {
      expect kind.peel(shown[depth]).map(peeled => peeled.1) == shown[depth + 1]
    }
  }
}
