import ./code_page { CodePage }

expect diagnose("José").is_empty()

test "a repair can uncover a loss, which is flagged and left as it is" {
  found = diagnose("Mï¿½ller")[0]
  expect found.best_text() == "M\u{fffd}ller" and found.flag == :replaced
}

test "a repair can uncover a ? that stands for a letter" {
  found = diagnose("Andr%3F")[0]
  expect found.best_text() == "Andr?" and found.flag == :question_mark
}

test "a repair can uncover half of a garbled letter" {
  found = diagnose("D&Atilde;az")[0]
  expect found.best_text() == "DÃaz" and found.flag == :cut_short
}

test "the rest of a cell is repaired around a question mark" {
  found = diagnose("RenÃ©e M?ller")[0]
  expect found.best_text() == "Renée M?ller" and found.flag == :question_mark
}

test "a cell with no exact repair only gets a flag" {
  expect diagnose("José MuÃ±oz").map(found => (found.repair is none, found.flag))
    == [(true, some(Flag.unexplained))]
}

test "doubtful repairs say why" {
  expect diagnose("RenÃ©e")[0].doubt is none
  expect diagnose("Dr┼¥ava")[0].doubt == :rival
  expect diagnose("%3D1%2B1")[0].doubt == :formula
  expect diagnose("Iva&#1085;&amp;&amp;")[0].doubt == :still_odd
}

test "plain ASCII with no escapes is never repaired" (bytes: List<Ascii>) {
  text = Text.of(bytes.filter(byte => byte is not '&' | '%' | '\\'))
  expect diagnose(text).all(found => found.repair is none)
}

test "a lost character is flagged however it's spelled, and whatever is beside it" {
  lost = each(characters.replacement, characters.substitute)
  (code, percent) = (Int(u32(lost)), "{lost}".percent_encode())
  rest = each("", " Muñoz", " MuÃ±oz", " Mu&ntilde;oz", "%20Mu%C3%B1oz", " M?ller", " RÃos")
  setting = each("", "<br>", `{"a":"`, `C:\ `, "https://example.com/", "example.com/a ")
  for spelled in [
    "{lost}",
    "&#{code};",
    "&#x{code.hex(2)};",
    "&amp;#{code};",
    "\\u{code.hex(4)}",
    percent,
    percent.percent_encode(),
  ] {
    expect diagnose("{setting}Jos{spelled}{rest}").first()?.flag == :replaced
  }
}

test "a name in capitals keeps its flag when its repair makes a word start small" {
  found = diagnose(each("Ã¡LVARO JOS?", "Ã©RIC Dupr?", "THOMAS Ã\u{a0} KEMPI?"))[0]
  expect found.repair is not none and found.flag == :question_mark
  expect diagnose(each("Parti Ã\u{a0} Paris?", "Facture Ã©mise?"))[0].flag is none
}

// In UTF-8, each script's letters start with bytes of their own.
const names = [
  "José", "École", "Dánsky", "O’Neill", "Łódź", "Ρέθυμνο", "Αθήνα", "Иркутск", "Эссекс", "אוהיו",
  "بغداد", "東京都文京区", "서울특별시",
]

fn garbled(name: Str, page: CodePage, times: Int) -> Text {
  if times == 0 { name } else { page.decode(garbled(name, page, times - 1)) }
}

fn without_invisibles(text: Str) -> Text {
  Text.from_chars(text.char_list().filter(char => char is not '\u{80}'..='\u{9f}' | '\u{ad}'))
}

test "no letter is invented for a garbled name that has lost its invisible characters" {
  (page, times) = (each(CodePage.windows_1252, CodePage.latin_1), each(1, 2, 3))
  for name in names {
    pasted = without_invisibles(garbled(name, page, times))
    real =
      Set.of(List.filled_by(times + 1, depth => garbled(name, page, depth)).join("").char_list())
    for found in diagnose(pasted) {
      expect found.best_text().char_list().filter(char => not real.has(char)) == []
    }
  }
}

test "a formula is doubted whichever of its signs were escaped" {
  chars = "{each("=", "+", "-", "@", " =")}SUM(A1|B1)".char_list()
  picks = each(1..16)  // A bit for each of the four signs.
  is_percent = each(true, false)
  var pasted = "", signs = 0
  for char in chars {
    is_sign = char is not ' ' | '1' | 'A'..='Z'
    code = Int(u32(char))
    escape = if is_percent { "%{code.hex(2)}" } else { "&#{code};" }
    pasted.add(if is_sign and ((picks >> signs) & 1) == 1 { escape } else { "{char}" })
    if is_sign { signs += 1 }
  }

  expect diagnose(pasted).first()?.doubt == :formula
}

fn undoubted_repairs(pasted: Str) -> List<Text> {
  diagnose(pasted).filter(found => found.doubt is none).filter_map(found => found.repair?.text)
}

test "no healthy word in capitals is offered a repair without a doubt" {
  set_time_limit(120s)
  page = CodePage.all[each(0..CodePage.all.size)]
  capitals = List.filled_by(128, at => page.char_of(u8(128 + at))).filter(unicode.is_upper)
  for first in capitals {
    for second in capitals + "’…™®\u{a0}".char_list() {
      for word in ["PE{first}{second}", "PE{first}{second}S"] {
        // The doubt is for a single layer, and a Cyrillic "В" among Latin letters can pass for two.
        if first == 'В' and diagnose(word).all(found => found.chain().size == 2) { continue }
        expect undoubted_repairs(word) == []
      }
    }
  }
}

test "no percentage that's written in the Turkish way is offered a repair without a doubt" {
  before = each("", "KDV ", "KDV\u{a0}", "%25 ve\n")
  for percent in 10..100 { expect undoubted_repairs("{before}%{percent} indirim") == [] }
}

test "no garbled name that has lost a byte gains a letter of another script without a doubt" {
  set_time_limit(120s)
  for first in "ăąčéłóřșțüž".char_list() {
    for second in "ăąčéłóřșțüž".char_list() {
      for lost in 0..4 {
        var bytes = "Ciuva{first}{second}".bytes.list()
        _ = bytes.remove(5 + lost)
        for text in undoubted_repairs(CodePage.windows_1252.decode(bytes)) {
          next = text.char_list()[5]
          expect not unicode.is_letter(next) or unicode.script(next) is :latin | :common
        }
      }
    }
  }
}

// Returns what the cell is offered, and its doubt.
fn offer(pasted: Str) -> (Text, Doubt?) {
  found = diagnose(pasted)[0]
  expect found.repair is not none
  (found.best_text(), found.doubt)
}

test "a repair of what could be capitals or a percentage is offered, with a doubt" {
  (pasted, repaired) = each(
    ("UMEÅ’S", "UMEŒS"),
    ("NESCAFÉ™", "NESCAFə"),
    ("IRMÃ’S", "IRMÒS"),
    ("AMANHÃ…", "AMANHÅ"),
    ("PÄŤ", "Pč"),
    ("NICCOLÃ’", "NICCOLÒ"),
    ("NICCOLÃ’ de IRMÃ’S", "NICCOLÒ de IRMÒS"),
    ("%20 indirim", "  indirim"),
    ("Al %26 Bo %26 Cy", "Al & Bo & Cy"),
  )
  expect offer(pasted) == (repaired, some(Doubt.maybe_healthy))
}

test "a repair has no doubt if any of what it changes is plainly damage" {
  (pasted, repaired) = each(
    ("JosÃ©", "José"),
    ("JOSÃ‰", "JOSÉ"),
    ("MÃœLLER", "MÜLLER"),
    ("Ãœber", "Über"),
    ("Ã’SCAR", "ÒSCAR"),
    ("RenÃ©e NICCOLÃ’", "Renée NICCOLÒ"),
    ("NICCOLÃ’ RenÃ©e", "NICCOLÒ Renée"),
    ("Oâ€™NEILL", "O’NEILL"),
    ("PEÃ’Ã’", "PEÒÒ"),
    ("NICCOL&Atilde;’", "NICCOLÒ"),
    ("Ana%20Lee", "Ana Lee"),
    ("%20Ana%20Lee", " Ana Lee"),
    ("%20%20Ana", "  Ana"),
    ("Al %2F Bo", "Al / Bo"),
    ("Al %2526 Bo", "Al & Bo"),
    ("Al &#38; Bo", "Al & Bo"),
  )
  expect offer(pasted) == (repaired, none)
}

test "misread bytes that give another script straight after a small letter are doubted" {
  expect offer("CiuvaÈ™Ä") == ("Ciuva骀", some(Doubt.mixed_scripts))
  pasted = garbled("Google合同会社", :windows_1252, each(1, 2))
  expect offer(each(pasted, pasted.percent_encode()))
    == ("Google合同会社", some(Doubt.mixed_scripts))
}

test "no other meeting of scripts is doubted" {
  expect offer("CiuvaÈ™") == ("Ciuvaș", none)
  expect offer("Google合同会社".percent_encode()) == ("Google合同会社", none)
  name = each(
    "山田 Taro",
    "Taro 山田",
    "山田Taro",
    "NTT東日本",
    "Café東京",
    "Hawaiʻi",
    "Taro、Jiro",
    "Rene\u{301}e",
  )
  expect offer(garbled(name, :windows_1252, 1)) == (name, none)
}

test "a formula, or text that still looks odd, is the doubt that's shown if another fits too" {
  expect offer("%40 home").1 == :formula
  expect offer(garbled("a山Ivaн Ivaн", :windows_1252, 1)).1 == :still_odd
}

test "a letter of any script that's left as its first byte, four times over, is flagged and kept" {
  set_time_limit(120s)
  (before, after) = each(("", ""), ("Songhai ", ""), ("Èâàí ", ""), ("Èâ", "àí"), ("é", " &amp;"))
  for letter in List.filled_by(64, at => Char(u8(0xC0 + at))).filter(unicode.is_letter) {
    stumps = "{letter}".repeat(4)
    text = before + stumps + after
    for pasted in [text, text.percent_encode(), garbled(text, :windows_1252, 1)] {
      tied = diagnose(pasted)
      expect not tied.is_empty()
      for found in tied {
        expect found.best_text().contains(stumps) and found.flag == :cut_short
      }
    }
  }
}

test "three of a letter in a row, or four of a sign, can still be Cyrillic" {
  expect offer("ÎÎÎÀ").0 == "ОООА" and offer("ÎÎÎîÎ").0 == "ОООоО" and offer("÷÷÷÷").0 == "чччч"
}
