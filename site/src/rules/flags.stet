// Finds damage that no repair can undo. A flag only points at it, and never changes any text.
import unicode
import ./characters { kind_of }
import ./code_page { CodePage }
import ./escapes { Scheme }
import ./plausibility

pub table Flag  | label: Str                 | is_loss: Bool {
  replaced      | "Lost character"           | true
  question_mark | "Probably lost, now a ?"   | true
  cut_short     | "Part of a character lost" | true
  unexplained   | "No exact repair"          | false
}

// Returns the text's most serious flag.
pub fn flag_of(text: Str) -> Flag? {
  claim if text.contains("\u{fffd}") { result == :replaced }

  if text.contains("\u{fffd}") { return :replaced }
  if Scheme.all.any(scheme => scheme.count_strays(text) > 0) {
    return worst_mark(text) else :unexplained
  }

  if text.bytes.is_ascii() and not text.has('?') and not text.has('%') { return none }
  worst_mark(text)
}

fn worst_mark(text: Str) -> Flag? {
  marks(text).filter_map(mark => mark).min_by(flag => Int(flag))
}

// Says of each character what's wrong with it, if anything.
pub fn marks(text: Str) -> List<Flag?> {
  chars = text.char_list()
  bytes = chars.map(char => CodePage.windows_1252.byte_of(char) else ' ')
  (is_link, is_name) = (escapes.has_link(text), is_like_a_name(text))
  var found: List<Flag?> = List.filled_by(chars.size, at => match chars[at] {
    '\u{fffd}' => :replaced
    '?' if not is_link and stands_for_a_letter(chars, at, is_name) => :question_mark
    'Ã' | 'Â' | 'â' if bytes.decode_char(at) is none and is_stump(chars, at) => :cut_short
    '€' if char_at(chars, at - 1) == 'â' and bytes.decode_char(at - 1) is none => :cut_short
    '%' if not is_link and is_lone_percent_code(chars, at) => :unexplained
    '\u{80}'..='\u{9f}' => :unexplained
    else => none
  })

  for page in CodePage.all {
    for (start, end) in plausibility.footprints(chars, page) {
      if is_glaring(chars, start, end, page) { found[start..end].fill(:unexplained) }
    }
  }

  found
}

fn char_at(chars: [Char], at: Int) -> Char { chars.get(at) else ' ' }

// Such as "Jos? Garcia", where a question mark after a word is unlikely to be asking anything.
fn is_like_a_name(text: Str) -> Bool {
  words = unicode.words(text)
  words.size >= 2 and words.all(word => kind_of(char_at(word.char_list(), 0)) == :upper)
}

// A real question mark ends a word. One that's inside a word, or a word made of them, is a loss.
fn stands_for_a_letter(chars: [Char], at: Size, is_name: Bool) -> Bool {
  (before, after) = (char_at(chars, at - 1), char_at(chars, at + 1))
  kind_of(after) is :upper | :lower
    or (is_name and kind_of(before).is_letter())
    or (before == ' ' and after == '?')
}

// A garbled character that has lost its last byte, as in "voilÃ " or "saidâ€".
fn is_stump(chars: [Char], at: Size) -> Bool {
  if chars[at] == 'â' { return char_at(chars, at + 1) == '€' }
  kind_of(char_at(chars, at - 1)) == :lower or char_at(chars, at + 1) == '?'
}

// Such as the "%E9" in "Jos%E9", which isn't UTF-8 and could be from any code page.
fn is_lone_percent_code(chars: [Char], at: Size) -> Bool {
  kind_of(char_at(chars, at - 1)).is_letter()
    and char_at(chars, at + 1) is 'C'..='F'
    and char_at(chars, at + 2) is '0'..='9' | 'A'..='F'
}

// Healthy words have footprints by chance. So one counts only if it starts with the "Ã" of a
// garbled accent, or looks odd among its neighbors.
fn is_glaring(chars: [Char], start: Size, end: Size, page: CodePage) -> Bool {
  if page == :windows_1252 and chars[start] == 'Ã' { return true }
  around = chars[max(start - 1, 0)..min(end + 1, chars.size)]
  plausibility.oddness(Text.from_chars(around)) >= 6
}
