import unicode
import ./damage { Damage }
import ./misreading { Misreading }

fn repaired(pasted: Str) -> Text { best_repairs(pasted).first()?.text else pasted }

fn chain_of(pasted: Str) -> Text { repair.chain_label(best_repairs(pasted)[0].chain()) }

test "one layer is found" {
  expect repaired(
    each(
      "RenÃ©e",
      "Ren√©e",
      "RenĂ©e",
      "RenГ©e",
      "Ren├⌐e",
      "Ren├®e",
      "Ren&eacute;e",
      "Ren%C3%A9e",
      `Ren\u00e9e`,
    )
  ) == "Renée"
  expect repaired(each("itâ€™s", "it\u{92}s", "it&#146;s")) == "it’s"
  expect repaired("Èâàí Ïåòðîâ") == "Иван Петров"
}

test "layers come off from the outside in" {
  expect chain_of("Ren&Atilde;&copy;e") == "HTML escapes over UTF-8 read as Windows-1252"
  expect chain_of("Ren%26eacute%3Be") == "Percent codes over HTML escapes"
  expect chain_of("Ren√É¬©e") == "UTF-8 read as Mac Roman over UTF-8 read as Windows-1252"
}

test "a chain has at most four layers" {
  expect repaired("&amp;amp;amp;eacute;") == "é"
  expect repaired("&amp;amp;amp;amp;eacute;") == "&amp;amp;amp;amp;eacute;"
}

test "healthy text is left alone, even where its bytes happen to fit a misreading" {
  text = each(
    "",
    "Renée",
    "SÃO PAULO",
    "CAFÉ’S",
    "NESTLÉ®",
    "d’école",
    "jusqu’à",
    "atěžština",
    "SPÓŁKA",
    "Gauß…",
    "Ні",
    "Её",
    "Åå",
    "Þórður",
    "é",
    "½",
    "AT&T",
    "50% off",
    "https://example.com/caf%C3%A9",
    "<b>a &amp; b</b>",
  )
  expect best_repairs(text).is_empty()
}

const names = [
  "José Muñoz", "Zoë O’Brien", "Łukasz Żółć", "Ørsted", "Dvořák", "Şebnem Yıldız", "Nguyễn Thị Hà",
  "Γιώργος", "Наталья", "山田太郎", "김민준", "محمد", "“Thanks” 👍", "€25 – paid",
]

// This does the damage with the standard library where it can, and not with the page's own layers.
fn garble(kind: Damage, text: Str) -> Text {
  match kind {
    :misread(how) => if how.saved_as == :utf8 { how.read_as.decode(text) } else { text }
    :escaped(:percent) => text.percent_encode()
    :escaped(:html) => text.char_list()
      .map(char => if char > '~' or char == '&' { "&#{u32(char)};" } else { "{char}" })
      .join("")
    :escaped(:backslash) => text.to_utf16()
      .map(unit => if unit > 126 { "\\u{Int(unit).hex(4)}" } else { "{Char(u8(unit))}" })
      .join("")
  }
}

test "names come back from any two migrations" {
  set_time_limit(120s)
  name = names[each(0..names.size)]
  for first in damage.known {
    for second in damage.known { expect repaired(garble(second, garble(first, name))) == name }
  }
}

test "a word whose only sign is another code page's footprint is repaired" {
  expect repaired("TĂşnez") == "Túnez"
  expect repaired("Mehedin»õi") == "Mehedinți"
}

test "a cell that's only half garbled has no exact repair" {
  expect best_repairs(each("José MuÃ±oz", "à Ã©", "RenÃ©e M\u{fffd}ller", "â€œhiâ€?")).is_empty()
}

const as_windows = Damage.misread(Misreading { saved_as: :utf8, read_as: :windows_1252 })

fn comes_back(name: Str) -> Bool {
  offered = best_repairs(garble(as_windows, name))
  offered.first()?.chain() == [as_windows] and offered.all(found => found.text == name)
}

// The letters from à to ÿ.
type SmallAccent = u8 where it >= 0xE0 and it != 0xF7

table Neighbor | text: Str {
  nothing      | ""
  space        | " "
  small        | "n"
  capital      | "K"
  capitals     | "LN"
  tilde        | "ÕE"
  stroke       | "Ł"
}

type Syllables = List<(SmallAccent, Neighbor)> where 1 <= it.size <= 3

test "small accents come back whatever capitals are beside them" (
  start: Neighbor,
  rest: Syllables,
) {
  name = start.text + rest.map(((accent, after)) => "{Char(accent)}{after.text}").join("")

  // Accents in a row, such as "ÿè", can pass for another layer even with no capital near them.
  has_run = rest[..rest.size - 1].any(((_, after)) => after == :nothing)
  expect comes_back(name) or (has_run and not comes_back(unicode.lower(name)))
}

test "a capital and an accent that fit a deeper layer by chance still come back" {
  expect comes_back(each("Ðà LAT", "ÔêÉN", "LNãá"))
}

test "every small accent comes back among capitals, under or over another layer" {
  set_time_limit(120s)
  other = damage.known[each(0..damage.known.size)]
  for accent in "àáâãäåæçèéêëìíîïðñòóôõöøùúûüýþÿ".chars {
    name = "K{accent}LN M{accent}LAGA"
    garbled = garble(as_windows, name)

    // Under DOS 850, "ý" and "þ" come out just as "Û" and "Ý" do under DOS 437.
    is_tie = accent is 'ý' | 'þ' and other.label() == "UTF-8 read as DOS 850"
    texts = best_repairs(garble(other, garbled)).map(found => found.text)
    expect texts.has(name) and Set.of(texts).size == if is_tie { 2 } else { 1 }
    if other is :escaped(_) { expect repaired(garbled + garble(other, " €")) == "{name} €" }
  }
}

test "capitals that only happen to fit a misreading are kept, whether or not they're garbled" {
  name = each("PĂŞUNE", "PÄŤDESIAT", "KöLN", "UMEÅ—LUND")
  expect best_repairs(name).is_empty()
  expect repaired(garble(as_windows, name)) == name
}

test "capitals don't hide a second layer, and real Mac Roman is still found" {
  expect repaired("JOSÃƒÂ©") == "JOSé"
  expect chain_of("JOSÃƒÂ©") == "UTF-8 read as Windows-1252 (twice)"
  expect repaired("Chlo√© Girard") == "Chloé Girard"
  expect chain_of("Chlo√© Girard") == "UTF-8 read as Mac Roman"

  // Halfway back, this is "PCåŒ–".
  expect repaired(garble(as_windows, garble(as_windows, "PC化"))) == "PC化"
}

test "no more is excused than a repair's own oddness" {
  pasted = garble(as_windows, each("KöLN", "Ðà Ðà Ðà Ðà", "óŁ")) + each("", " &amp;", " &#23665;")
  for reading in readings(pasted) {
    expect 0 <= excused_oddness(reading.repair) <= reading.oddness
  }
}

test "no repair trades two healthy characters for a stray accent, even under real damage" {
  set_time_limit(120s)
  start = each("", "V", "SL", "T")
  for first in "ÁÄÅČÉĚÌÍÑÓÖŘŠÚÜÝŽ".chars {
    for second in "ŠšŽžŚśŤťŹźŻŁĄŒ’”»®™–…\u{a0}".chars {
      name = "{start}{first}{second}EK"
      for found in best_repairs(name) + best_repairs(garble(as_windows, name)) {
        letters = unicode.nfc(found.text).char_list()
        expect letters.filter(char => unicode.script(char) == :inherited) == []
      }
    }
  }
}

test "a name that's really written with combining accents still comes back" {
  name = each("Jose\u{301}", "Nguye\u{302}\u{303}n", "Ag\u{303}a", "Z\u{327}ahir", "Ива\u{301}н")
  for kind in [as_windows, :escaped(:html), :escaped(:percent)] {
    expect repaired(garble(kind, name)) == name
  }
}

test "Europe's other small letters come back among capitals too" {
  start = each("", "K", "AL ")
  for code in 0x100..0x180 {
    letter = Char.of(u32(code)) else panic("these are all characters")
    is_obsolete = letter is 'ĳ' | 'ĸ' | 'ŀ' | 'ŉ' | 'ſ'

    // These come out as "Ä" or "Å" and a dash or a dot, just like the healthy "UMEÅ—LUND".
    is_ambiguous = letter is 'ė' | 'ķ' | 'ŗ' | 'ŷ'
    if not unicode.is_lower(letter) or is_obsolete or is_ambiguous { continue }
    name = "{start}{letter}LN"
    expect repaired(garble(as_windows, name)) == name
  }
}
