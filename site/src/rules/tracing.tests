import ./search

fn bracketed(spans: [Span]) -> Text {
  spans.map(span => if span.is_marked { "[{span.text}]" } else { span.text }).join("")
}

test "each stage marks just the characters that were damaged" {
  found = search.best_repairs("A &amp; Zo&Atilde;&laquo;!")[0]
  expect marked_stages(found).map(spans => bracketed(spans))
    == ["A [&amp;] Zo[&Atilde;&laquo;]!", "A [&] Zo[Ã«]!", "A [&] Zo[ë]!"]
  expect specimen(found) == ["&Atilde;&laquo;", "Ã«", "ë"]
}

expect specimen(search.best_repairs("a%20Zo%C3%AB")[0]) == ["%C3%AB", "ë"]
expect bracketed(marked_flags("M?ller paid?")) == "M[?]ller paid?"
expect bracketed(with_hidden_named("â\u{80}\u{99}s Ã\u{a0}")) == "â[80][99]s Ã[NBSP]"
expect bracketed(marked_flags("Zoë M%1Aller, Jos&#26;")) == "Zoë M[%1A]ller, Jos[&#26;]"
