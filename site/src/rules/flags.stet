// Finds damage that no repair can undo. A flag only points at it, and never changes any text.
import ./characters { Stretch, char_at, has_lost_character, kind_of, replacement, substitute }
import ./code_page { CodePage }
import ./escapes { Scheme }
import ./plausibility
import ./question_marks
import ./stumps

// The most serious comes first.
pub table Flag  | label: Str                      | is_loss: Bool {
  replaced      | "Lost character"                | true
  question_mark | "Probably lost, now a ?"        | true
  cut_short     | "Part of a character lost"      | true
  unexplained   | "No exact repair"               | false
  held_back     | "Repair would move other cells" | false
}

// Returns the text's most serious flag.
pub fn flag_of(text: Str) -> Flag? {
  claim if text.contains("\u{fffd}") or text.contains("\u{1a}") { result == :replaced }

  if has_lost_character(text) or escapes.hides_a_loss_deeper(text) { return :replaced }
  seen = find_signs(text)
  if not seen.is_empty() {
    return spread_over(text, seen).filter_map(flag => flag).min_by(flag => Int(flag))
  }

  // An escape that no repair could undo is flagged too, though none of its characters is at fault.
  if Scheme.all.any(scheme => scheme.count_strays(text) > 0) { :unexplained } else { none }
}

// Says of each character what's wrong with it, if anything.
pub fn by_character(text: Str) -> List<Flag?> { spread_over(text, find_signs(text)) }

// What a flag is raised for. Where two signs cover a character, the first here decides:
// - The codes of "%EF%BF%BD" are a lost character, and not lone percent codes.
// - A run's last stump can make a footprint by chance with what follows it, as in "ÃÂÃÂ©".
// - What looks like a lone stump may start a whole character in another code page, as in "aÄŚ".
// Most cells are all ASCII, so a sign that needs more than that isn't looked for in them.
table Sign          | flag: Flag     | needs_non_ascii: Bool {
  lost_character    | :replaced      | false
  question_mark     | :question_mark | false
  cut_off_escape    | :cut_short     | false
  run_of_stumps     | :cut_short     | true
  footprint         | :unexplained   | true
  lone_stump        | :cut_short     | true
  lone_percent_code | :unexplained   | false
  control_character | :unexplained   | true
}

fn Sign.find_in(self, text: Str) -> List<Stretch> {
  match self {
    :lost_character => find_lost_characters(text)
    :question_mark => question_marks.find_lost_letters(text)
    :cut_off_escape => escapes.find_cut_off(text)
    :run_of_stumps => stumps.find_runs(text.char_list())
    :footprint => find_glaring_footprints(text.char_list())
    :lone_stump => stumps.find_lone(text.char_list())
    :lone_percent_code => find_lone_percent_codes(text)
    :control_character => find_each(text, (chars, at) => chars[at] is '\u{80}'..='\u{9f}')
  }
}

fn find_signs(text: Str) -> List<(Sign, Stretch)> {
  is_ascii = text.bytes.is_ascii()
  var seen = List<(Sign, Stretch)>()
  for sign in Sign.all {
    if is_ascii and sign.needs_non_ascii { continue }
    for found in sign.find_in(text) { seen.push((sign, found)) }
  }

  seen
}

// Gives each character the flag of the first sign that covers it.
fn spread_over(text: Str, seen: [(Sign, Stretch)]) -> List<Flag?> {
  var flags: List<Flag?> = List.filled(text.char_count(), none)
  for (sign, found) in seen {
    for edit flag in flags[found.start..found.end] {
      if flag is none { flag = sign.flag }
    }
  }

  flags
}

fn find_each(text: Str, is_wanted: fn([Char], Size) -> Bool) -> List<Stretch> {
  chars = text.char_list()
  var found = List<Stretch>()
  for at in 0..chars.size {
    if is_wanted(chars, at) { found.push(Stretch { start: at, end: at + 1 }) }
  }

  found
}

fn find_lost_characters(text: Str) -> List<Stretch> {
  escaped = escapes.find_lost_characters(text)
  if not has_lost_character(text) { return escaped }
  escaped + find_each(text, (chars, at) => chars[at] == replacement or chars[at] == substitute)
}

fn find_lone_percent_codes(text: Str) -> List<Stretch> {
  if not text.has('%') or escapes.has_link(text) { return [] }
  find_each(text, (chars, at) => chars[at] == '%' and is_lone_percent_code(chars, at))
}

// Such as the "%E9" in "Jos%E9", which isn't UTF-8 and could be from any code page. It has to be
// part of a word, as those in "100%cacao" and the Turkish "%80" aren't.
fn is_lone_percent_code(chars: [Char], at: Size) -> Bool {
  (before, after) = (char_at(chars, at - 1), char_at(chars, at + 3))
  goes_on = after == '%' or kind_of(after).is_letter()
  is_in_a_word = kind_of(before).is_letter() or (goes_on and not before.is_digit())
  is_in_a_word
    and char_at(chars, at + 1).to_digit(16) is some(8..=15)
    and char_at(chars, at + 2).to_digit(16) is not none
}

fn find_glaring_footprints(chars: [Char]) -> List<Stretch> {
  CodePage.all.flat_map(
    page => plausibility.footprints(chars, page).filter(found => is_glaring(chars, found, page))
  )
}

// Healthy words have footprints by chance. So one counts only if it starts with the "Ã" of a
// garbled accent, or looks odd among its neighbors.
fn is_glaring(chars: [Char], found: Stretch, page: CodePage) -> Bool {
  if page == :windows_1252 and chars[found.start] == 'Ã' { return true }
  around = chars[max(found.start - 1, 0)..min(found.end + 1, chars.size)]
  plausibility.oddness(Text.from_chars(around)) >= 6
}
