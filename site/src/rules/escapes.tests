import ./helpers { text_from }

fn unescaped(scheme: Scheme, text: Str) -> Text { scheme.unescape(text).text }

test "HTML escapes are read by name and by number" {
  expect unescaped(
    :html,
    each("Jos&eacute;", "Jos&#233;", "Jos&#0233;", "Jos&#xe9;", "Jos&#X00E9;"),
  ) == "José"
}

test "only one layer comes off at a time" {
  expect unescaped(:html, "&amp;eacute;") == "&eacute;"
  expect unescaped(:percent, "%2520") == "%20"
}

test "a character may take several codes" {
  expect unescaped(:percent, "Zo%C3%AB%20%e2%82%ac%F0%9F%98%80") == "Zoë €😀"
  expect unescaped(:backslash, `Zo\u00eb\u00C9 \ud83d\ude00`) == "ZoëÉ 😀"
}

test "what only looks like an escape is kept" {
  text = each(
    "AT&T; R&D",
    "a&copy",
    "&;",
    "&#;",
    "&#xD800;",
    "&#99999999999999999999;",
    "&#0;",
    "&#+233;",
    "100%",
    "20%50",
    "%E9",
    "%C3",
    "%00",
    "%1A",
    `\u12`,
    `\ud83d`,
    `\users`,
  )
  expect unescaped(each(Scheme.html, Scheme.percent, Scheme.backslash), text) == text
}

test "escapes aren't strays where they belong" {
  expect Scheme.percent.count_strays("caf%C3%A9%20noir") == 2
  expect Scheme.percent.count_strays("caf%C3%A9 / bar") == 1
  expect Scheme.percent.count_strays(
    each("see https://example.com/caf%C3%A9", "example.com/a%20b", "/a%20b")
  ) == 0
  expect Scheme.html.count_strays("Tom &amp; Jo") == 1
  expect Scheme.html.count_strays("<b>Tom &amp; Jo</b>") == 0
  expect Scheme.backslash.count_strays(each(`{"name":"Zo\u00eb"}`, `C:\home\u1234`)) == 0
}

const scraps = [
  "&",
  "#",
  ";",
  "x",
  "amp",
  "&eacute;",
  "233",
  "E9",
  "e9",
  "%",
  "%C3",
  "%a9",
  "%A9",
  `\u00`,
  "é",
  " ",
]

test "the spellings write the text back exactly" (scheme: Scheme, picks: List<u8>) {
  text = text_from(scraps, picks)
  found = scheme.unescape(text)
  var written = ""
  for at, char in found.text.char_list() { written.add(found.spellings[at].write(char)) }
  expect written == text
}

// Returns what the escapes in a word are read as, and expects that they can be written back.
fn read_in_a_word(scheme: Scheme, escape: Str) -> Text {
  found = scheme.unescape("a{escape}b")
  chars = found.text.char_list()
  expect List.filled_by(chars.size, at => found.spellings[at].write(chars[at])).join("")
    == "a{escape}b"
  found.text[1..found.text.size - 1]
}

// reference/make.py writes this from Python's table.
const html_names: [u8] = embed "reference/html_names.txt"

test "each of HTML's names is read as the real character, unless it stands for two" {
  entries = html_names.words().list()
  expect entries.size == 2125
  for entry in entries {
    text = entry.utf8_lossy()
    (name, some(codes)) = text.cut('=') else panic("each entry has a name and its codes")
    found = read_in_a_word(:html, "&{name};")
    if codes.has('+') {
      expect found == "&{name};"
    } else {
      expect found.char_list().map(char => Int(u32(char)).hex(1)).join("+") == codes
    }
  }
}

// These are worked out from the standards, and not by the page's own `Spelling.write`.
fn escapes_of(char: Char) -> List<(Scheme, Text)> {
  code = Int(u32(char))
  units: List<Int> = if code < 0x10000 {
    [code]
  } else {
    [0xD800 + (code - 0x10000) / 0x400, 0xDC00 + code % 0x400]
  }

  percent = "{char}".percent_encode(keep: ascii_set(""))
  [
    (:html, "&#{code};"),
    (:html, "&#00{code};"),
    (:html, "&#x{code.hex(1)};"),
    (:html, "&#X{code.hex(6).upper_ascii()};"),
    (:percent, percent.upper_ascii()),
    (:percent, percent.lower_ascii()),
    (:backslash, units.map(unit => "\\u{unit.hex(4)}").join("")),
    (:backslash, units.map(unit => "\\u{unit.hex(4).upper_ascii()}").join("")),
  ]
}

test "a character comes back from each way of numbering it, unless it has to stay escaped" {
  set_time_limit(120s)

  // These take in each place where UTF-8 or UTF-16 changes its length, and a sample of the rest.
  (from, to, step) = each(
    (0, 0x3000, 1),
    (0xD700, 0xE100, 1),
    (0xFE00, 0x10500, 1),
    (0x10FF00, 0x110000, 1),
    (0, 0x110000, 97),
  )
  for count in 0..(to - from) / step {
    char = Char.of(u32(from + count * step)) else continue
    is_control = u32(char) is 0..=8 | 11 | 12 | 14..=31 | 127
    is_letter_or_digit = char is 'a'..='z' | 'A'..='Z' | '0'..='9'
    for (scheme, escape) in escapes_of(char) {
      stays = is_control or (scheme == :percent and is_letter_or_digit)
      expect read_in_a_word(scheme, escape) == if stays { escape } else { "{char}" }
    }
  }
}

test "codes that no character has aren't made into one" {
  (scheme, escape) = each(
    (Scheme.percent, "%C0%AF"),
    (Scheme.percent, "%E0%80%AF"),
    (Scheme.percent, "%ED%A0%80"),
    (Scheme.percent, "%F4%90%80%80"),
    (Scheme.percent, "%E2%82"),
    (Scheme.html, "&#x110000;"),
    (Scheme.html, "&#57343;"),
    (Scheme.html, "&#4294967529;"),
    (Scheme.backslash, `\ude00\ud83d`),
  )
  expect read_in_a_word(scheme, escape) == escape
}
