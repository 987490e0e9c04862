// Scores how much a text looks like something that a person wrote. This is a judgment and not a
// proof, so it only ever chooses among repairs that are known to be exact.
import unicode
import ./characters {
  Kind, Stretch, char_at, is_ascii, is_capital, is_small_accent, kind_of, rarity, shortest_run,
}
import ./code_page { CodePage }
import ./cyrillic
import ./escapes { Scheme }

const points_per_escape = 5
const points_per_footprint = 3
const points_per_cyrillic_sign = 4
const points_per_buried_quote = 1
const points_per_stray_accent = 2

// Returns 0 for a text with no sign of damage, and more for each sign.
pub fn oddness(text: Str) -> Int {
  spec letters = text.char_list()
  claim result >= 0
  claim text.bytes.is_ascii()
    or result
      >= clashes_before(letters, letters.size)
        + count_footprints(text, letters) * points_per_footprint

  escapes = Scheme.all.sum(scheme => scheme.count_strays(text)) * points_per_escape
  if text.bytes.is_ascii() { return escapes }
  chars = text.char_list()
  kinds = chars.map(kind_of)
  var total = escapes
    + chars.sum(rarity)
    + count_footprints(text, chars) * points_per_footprint
    + count_cyrillic_signs(chars) * points_per_cyrillic_sign
    + count_buried_quotes(chars, kinds) * points_per_buried_quote
    + count_stray_accents(chars) * points_per_stray_accent
  spec start = total
  for at in 1..chars.size {
    invariant total == start + clashes_before(chars, at)

    total += clash(chars[at - 1], kinds[at - 1], chars[at], kinds[at])
  }

  total
}

// The points for each two neighbors among the first `end` characters.
spec fn clashes_before(chars: [Char], end: Int) -> Int {
  claim result >= 0

  if end <= 1 { return 0 }
  if end > chars.size { return clashes_before(chars, end - 1) }
  (first, second) = (chars[end - 2], chars[end - 1])
  clashes_before(chars, end - 1) + clash(first, kind_of(first), second, kind_of(second))
}

// The same judgment as people see it, from 0 for gibberish to 100 for no sign of damage.
pub fn plausibility(text: Str, excused: Int = 0) -> Int {
  claim if excused <= oddness(text) { 0 <= result <= 100 }

  1000 / (10 + oddness(text) - excused)
}

// The part of a text's oddness that comes of having capitals beside small accents, as in "KöLN".
pub fn oddness_of_capitals(text: Str) -> Int {
  claim result >= 0
  claim if oddness(text) returns points { result <= points }
  claim result == 0 or text.char_list().any(is_small_accent)

  chars = text.char_list()
  var total = 0, has_pair = false
  for at, char in chars {
    invariant 0 <= total <= clashes_before(chars, at + 1)
    invariant if has_pair { chars.any(is_small_accent) } else { total == 0 }

    if not is_small_accent(char) or starts_a_garbled_character(chars[at..]) { continue }
    if is_capital(chars.get(at - 1)) { has_pair = true }
    if is_capital(chars.get(at + 1)) {
      has_pair = true
      total += kind_clash(:lower, :upper, is_ascii(chars[at + 1]))
    }
  }

  // Such letters can also make another code page's footprint by chance, as in "Ðà LAT".
  if has_pair and chars.all(char => is_ascii(char) or is_small_accent(char) or is_capital(char)) {
    by_chance = count_footprints(text, chars) - footprints(chars, :windows_1252).size
    total += by_chance * points_per_footprint
  }

  total
}

// Such as the "å" of "åŒ–".
fn starts_a_garbled_character(chars: [Char]) -> Bool {
  bytes = chars[..min(4, chars.size)].map(char => CodePage.windows_1252.byte_of(char) else ' ')
  bytes.decode_char(0) is not none
}

// How odd it is for two characters to stand side by side.
fn clash(first: Char, first_kind: Kind, second: Char, second_kind: Kind) -> Size {
  if is_ascii(first) and is_ascii(second) { return 0 }
  if first_kind.is_letter() and second_kind.is_letter() and mixes_scripts(first, second) {
    return 5
  }

  kind_clash(first_kind, second_kind, is_ascii(first) or is_ascii(second))
}

table kind_clash(first: Kind, second: Kind, has_ascii: Bool) -> Size {
  :lower            | :upper                       | _     => 3
  :upper or :lower  | :symbol                      | false => 3
  :symbol           | :upper or :lower             | false => 3
  :upper or :lower  | :symbol                      | true  => 1
  :symbol           | :upper or :lower             | true  => 1
  :symbol           | :symbol or :quote or :joiner | _     => 2
  :quote or :joiner | :symbol                      | _     => 2
  :upper            | :quote or :joiner            | false => 1
  :quote or :joiner | :upper or :lower             | false => 1
  _                 | _                            | _     => 0
}

// A quote or the like may touch either end of a word, but is odd among capitals, as in "Å¡IMON".
fn count_buried_quotes(chars: [Char], kinds: [Kind]) -> Size {
  var count = 0
  for at in 1..chars.size - 1 {
    is_quote = kinds[at] == :quote or chars[at] is '‘' | '…'
    if is_quote and kinds[at - 1] == :upper and kinds[at + 1] == :upper { count += 1 }
  }

  count
}

// Chinese, Japanese and Korean run on into other scripts with no space, so they never clash.
fn mixes_scripts(first: Char, second: Char) -> Bool {
  scripts = [unicode.script(first), unicode.script(second)]
  scripts[0] != scripts[1]
    and not scripts.any(
      script => script is :han | :hiragana | :katakana | :hangul | :inherited | :common
    )
}

// Windows-1252's footprints are so common that each one counts. Another code page's turn up by
// chance, so they count only if the whole text fits that page, and is more than the footprint.
fn count_footprints(text: Str, chars: [Char]) -> Size {
  claim result >= footprints(chars, :windows_1252).size

  var most = footprints(chars, :windows_1252).size
  for page in CodePage.all {
    if page.encode(text) is some(bytes)
        and bytes.utf8() is some(hidden)
        and hidden.char_count() > 1 {
      most = max(most, footprints(chars, page).size)
    }
  }

  most
}

// A footprint is a run such as "Ã©", whose bytes in `page` are the UTF-8 of an everyday character.
pub fn footprints(chars: [Char], page: CodePage) -> List<Stretch> {
  bytes = chars.map(char => page.byte_of(char) else ' ')
  var found = List<Stretch>()
  for at in 0..bytes.size {
    (hidden, size) = bytes.decode_char(at) else continue
    if size == 1 or rarity(hidden) > 1 { continue }

    // In Mac Roman, the "’à" of "jusqu’à" is an Armenian letter, which wouldn't follow a Latin one.
    follows_latin = at > 0 and chars[at - 1] is 'a'..='z' | 'A'..='Z'
    if follows_latin and unicode.script(hidden) is not :latin | :common | :inherited { continue }

    // The "ÍŠ" of "VÍŠEK" is a combining accent, but not one that a "V" can take.
    could_be_writing = kind_of(chars[at + 1]) != :symbol
    if could_be_writing and is_stray_accent(hidden, char_at(chars, at - 1)) { continue }
    found.push(Stretch { start: at, end: at + size })
  }

  found
}

// A combining accent that makes no letter with what's before it. Anything outside ASCII is let off,
// since it may be the end of a garbled letter.
fn is_stray_accent(char: Char, before: Char) -> Bool {
  char is '\u{300}'..='\u{36f}' and is_ascii(before) and unicode.compose_chars(before, char) is none
}

fn count_stray_accents(chars: [Char]) -> Size {
  var count = 0
  for at, char in chars {
    if is_stray_accent(char, char_at(chars, at - 1)) { count += 1 }
  }

  count
}

// The shortest word of misread Cyrillic counts once, and each further letter counts again.
fn count_cyrillic_signs(chars: [Char]) -> Size {
  cyrillic.misread_words(chars).sum(word => 1 + word.end - word.start - shortest_run)
}
