fn unescaped(scheme: Scheme, text: Str) -> Text { scheme.unescape(text).text }

test "HTML escapes are read by name and by number" {
  expect unescaped(
    :html,
    each("Jos&eacute;", "Jos&#233;", "Jos&#0233;", "Jos&#xe9;", "Jos&#X00E9;"),
  ) == "José"
}

test "only one layer comes off at a time" {
  expect unescaped(:html, "&amp;eacute;") == "&eacute;"
  expect unescaped(:percent, "%2520") == "%20"
}

test "a character may take several codes" {
  expect unescaped(:percent, "Zo%C3%AB%20%e2%82%ac%F0%9F%98%80") == "Zoë €😀"
  expect unescaped(:backslash, `Zo\u00eb\u00C9 \ud83d\ude00`) == "ZoëÉ 😀"
}

test "what only looks like an escape is kept" {
  text = each(
    "AT&T; R&D",
    "a&copy",
    "&;",
    "&#;",
    "&#xD800;",
    "&#99999999999999999999;",
    "&#0;",
    "&#+233;",
    "100%",
    "20%50",
    "%E9",
    "%C3",
    "%00",
    "%1A",
    `\u12`,
    `\ud83d`,
    `\users`,
  )
  expect unescaped(each(Scheme.html, Scheme.percent, Scheme.backslash), text) == text
}

test "escapes aren't strays where they belong" {
  expect Scheme.percent.count_strays("caf%C3%A9%20noir") == 2
  expect Scheme.percent.count_strays("caf%C3%A9 / bar") == 1
  expect Scheme.percent.count_strays(
    each("see https://example.com/caf%C3%A9", "example.com/a%20b", "/a%20b")
  ) == 0
  expect Scheme.html.count_strays("Tom &amp; Jo") == 1
  expect Scheme.html.count_strays("<b>Tom &amp; Jo</b>") == 0
  expect Scheme.backslash.count_strays(each(`{"name":"Zo\u00eb"}`, `C:\home\u1234`)) == 0
}

const scraps = [
  "&",
  "#",
  ";",
  "x",
  "amp",
  "&eacute;",
  "233",
  "E9",
  "e9",
  "%",
  "%C3",
  "%a9",
  "%A9",
  `\u00`,
  "é",
  " ",
]

test "the spellings write the text back exactly" (scheme: Scheme, picks: List<u8>) {
  text = picks.map(pick => scraps[pick % 16]).join("")
  found = scheme.unescape(text)
  var written = ""
  for at, char in found.text.char_list() { written.add(found.spellings[at].write(char)) }
  expect written == text
}
