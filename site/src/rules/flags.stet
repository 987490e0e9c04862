// Finds damage that no repair can undo. A flag only points at it, and never changes any text.
import unicode
import ./characters { has_loss_mark, is_small_accent, kind_of }
import ./code_page { CodePage }
import ./escapes { Scheme }
import ./plausibility

pub table Flag  | label: Str                      | is_loss: Bool {
  replaced      | "Lost character"                | true
  question_mark | "Probably lost, now a ?"        | true
  cut_short     | "Part of a character lost"      | true
  unexplained   | "No exact repair"               | false
  held_back     | "Repair would move other cells" | false
}

// Returns the text's most serious flag.
pub fn flag_of(text: Str) -> Flag? {
  claim if text.contains("\u{fffd}") or text.contains("\u{1a}") { result == :replaced }

  if has_loss_mark(text) or escapes.has_escaped_loss_mark(text) { return :replaced }
  if Scheme.all.any(scheme => scheme.count_strays(text) > 0) {
    return worst_mark(text) else :unexplained
  }

  is_plain = text.bytes.is_ascii() and not text.has('?') and not text.has('%')
  if is_plain and escapes.cut_off_size(text) == 0 { return none }
  worst_mark(text)
}

fn worst_mark(text: Str) -> Flag? {
  marks(text).filter_map(mark => mark).min_by(flag => Int(flag))
}

// Says of each character what's wrong with it, if anything.
pub fn marks(text: Str) -> List<Flag?> {
  chars = text.char_list()
  bytes = chars.map(
    char => CodePage.windows_1252.byte_of(char) else CodePage.latin_1.byte_of(char) else ' '
  )
  (has_link, is_name) = (escapes.has_link(text), text.has('?') and is_like_a_name(text))
  places = if text.has('?') { places_of(chars, has_link) } else { List<Place>() }
  var found: List<Flag?> = List.filled_by(chars.size, at => match chars[at] {
    '\u{fffd}' | '\u{1a}' => :replaced
    '?' if stands_for_a_letter(chars, at, places[at], is_name) => :question_mark
    'Ã' | 'Â' | 'Ä' | 'Å' | 'â' if bytes.decode_char(at) is none and is_stump(chars, at) =>
      :cut_short
    '€' if char_at(chars, at - 1) == 'â' and bytes.decode_char(at - 1) is none => :cut_short
    '%' if not has_link and is_lone_percent_code(chars, at) => :unexplained
    '\u{80}'..='\u{9f}' => :unexplained
    else => none
  })

  // "Chlo??" has lost as much at its second mark as at its first.
  for at in 1..chars.size {
    if chars[at] == '?' and found[at - 1] == :question_mark { found[at] = :question_mark }
  }

  for page in CodePage.all {
    for (start, end) in plausibility.footprints(chars, page) {
      if is_glaring(chars, start, end, page) { found[start..end].fill(:unexplained) }
    }
  }

  for run in plausibility.accent_runs(chars) {
    if run.is_of_stumps { found[run.start..run.end].fill(:cut_short) }
  }

  for start in plausibility.repeated_stumps(chars) { found[start..start + 4].fill(:cut_short) }
  found[chars.size - escapes.cut_off_size(text)..].fill(:cut_short)
  for (start, end) in escapes.find_loss_marks(text) { found[start..end].fill(:replaced) }

  found
}

fn char_at(chars: [Char], at: Int) -> Char { chars.get(at) else ' ' }

fn has_letter(chars: [Char]) -> Bool { chars.any(char => kind_of(char).is_letter()) }

// Such as "Jos? Garcia", where a question mark after a word is unlikely to be asking anything.
fn is_like_a_name(text: Str) -> Bool {
  words = unicode.words(text).filter(word => has_letter(word.char_list()))
  is_in_capitals = text.upper_ascii() == text
  words.size >= 2 and words.all(word => {
    initial = char_at(word.char_list(), 0)

    // Where only a to z were put into capitals, a name can start small, as "éRIC" does.
    is_left_small = is_small_accent(initial) and (is_in_capitals or word.lower_ascii() != word)
    kind_of(initial) == :upper or is_left_small
  })
}

// Where a character stands in its cell. Words are parted by white space, and each has a letter.
type Place { words_so_far: Size, is_in_link: Bool }

fn places_of(chars: [Char], has_link: Bool) -> List<Place> {
  var places = List<Place>(), words_so_far = 0
  for end in 0..=chars.size {
    if not char_at(chars, end).is_space() { continue }
    word = chars[places.size..end]
    if has_letter(word) { words_so_far += 1 }
    is_in_link = has_link and escapes.has_link(Text.from_chars(word))
    places.grow_by(word.size + 1, Place { words_so_far, is_in_link })
  }

  places
}

// A question mark that touches a letter is a loss, unless it ends a question. A word made of them
// is a loss too.
fn stands_for_a_letter(chars: [Char], at: Size, place: Place, is_name: Bool) -> Bool {
  if place.is_in_link { return false }
  (before, after) = (char_at(chars, at - 1), char_at(chars, at + 1))
  is_question = not is_name and place.words_so_far >= 2 and ends_a_sentence(chars, at)
  kind_of(after) is :upper | :lower
    or (kind_of(before).is_letter() and not is_question)
    or (before == ' ' and after == '?')
}

fn ends_a_sentence(chars: [Char], at: Size) -> Bool {
  rest = chars[at + 1..]
  next = rest.find_where(char => not char.is_space()) else return rest.is_empty()
  next > 0 and kind_of(rest[next]) == :upper
}

// A garbled character that has lost its last byte, as in "voilÃ ", "DÃaz" or "saidâ€".
fn is_stump(chars: [Char], at: Size) -> Bool {
  before = kind_of(char_at(chars, at - 1))
  match (chars[at], char_at(chars, at + 1)) {
    ('â', after) => after == '€'
    ('Ã', 'a'..='z') | ('Ã' | 'Â', '?') => true
    ('Ã', 'Â' | 'Å' | 'Æ' | 'Ë') => true  // These were garbled twice, as in "DÃÂ¡nsky".
    ('Ã' | 'Â', ' ') => before != :upper  // A no-break space became a plain one, as in "Ã  Paris".
    else => before == :lower
  }
}

// Such as the "%E9" in "Jos%E9", which isn't UTF-8 and could be from any code page. It has to be
// part of a word, as those in "100%cacao" and the Turkish "%80" aren't.
fn is_lone_percent_code(chars: [Char], at: Size) -> Bool {
  (before, after) = (char_at(chars, at - 1), char_at(chars, at + 3))
  goes_on = after == '%' or kind_of(after).is_letter()
  is_in_a_word = kind_of(before).is_letter() or (goes_on and not before.is_digit())
  is_in_a_word
    and char_at(chars, at + 1).to_digit(16) is some(8..=15)
    and char_at(chars, at + 2).to_digit(16) is not none
}

// Healthy words have footprints by chance. So one counts only if it starts with the "Ã" of a
// garbled accent, or looks odd among its neighbors.
fn is_glaring(chars: [Char], start: Size, end: Size, page: CodePage) -> Bool {
  if page == :windows_1252 and chars[start] == 'Ã' { return true }
  around = chars[max(start - 1, 0)..min(end + 1, chars.size)]
  plausibility.oddness(Text.from_chars(around)) >= 6
}
