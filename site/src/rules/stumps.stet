// A stump is the start of a garbled character that has lost its other bytes, as the "Ã" of "DÃaz"
// is. One that stands alone is known by its neighbors, and a run of them by its letters.
import ./characters { Stretch, accent_runs, char_at, kind_of, shortest_run }
import ./code_page { CodePage }

// Finds stumps such as those in "voilÃ ", "DÃaz" and "saidâ€".
pub fn find_lone(chars: [Char]) -> List<Stretch> {
  var found = List<Stretch>()
  for at, char in chars {
    if not looks_cut_short(chars, at) or starts_a_whole_character(chars[at..]) { continue }
    found.push(Stretch { start: at, end: at + if char == 'â' { 2 } else { 1 } })
  }

  found
}

fn looks_cut_short(chars: [Char], at: Size) -> Bool {
  before = char_at(chars, at - 1)
  match (chars[at], char_at(chars, at + 1)) {
    ('â', '€') | ('Ã', 'a'..='z') | ('Ã' | 'Â', '?') => true
    // These were garbled twice, as in "DÃÂ¡nsky".
    ('Ã', 'Â' | 'Å' | 'Æ' | 'Ë') => true
    // A no-break space became a plain one, as in "Ã  Paris".
    ('Ã' | 'Â', ' ') => kind_of(before) != :upper
    ('Ã' | 'Â' | 'Ä' | 'Å', _) => kind_of(before) == :lower
    else => false
  }
}

// Whether these are the bytes of a character in UTF-8, read as Windows-1252 or Latin-1.
fn starts_a_whole_character(chars: [Char]) -> Bool {
  bytes = chars[..min(4, chars.size)].map(
    char => CodePage.windows_1252.byte_of(char) else CodePage.latin_1.byte_of(char) else ' '
  )
  bytes.decode_char(0) is not none
}

// Finds what's left of a word that's down to its stumps, as in "ÃÂÃÂ" and "ÕÕÕÕÕ".
pub fn find_runs(chars: [Char]) -> List<Stretch> {
  accent_runs(chars)
    .flat_map(run => if are_of_one_script(chars, run) { [run] } else { repeats_in(chars, run) })
}

// In UTF-8, a script's letters all start with one of a few bytes. These are how those look for
// Latin, Greek, Cyrillic, Hebrew, Arabic, Chinese and Japanese, and Korean.
const stumps_by_script = ["ÂÃÄÅÆË", "ÎÏ", "ÐÑ", "×", "ØÙÚÛ", "ãäåæçèé", "êëìí"]

// Whether all of a run of accents is stumps of one of those scripts.
pub fn are_of_one_script(chars: [Char], run: Stretch) -> Bool {
  stumps_by_script.any(stumps => chars[run.start..run.end].all(char => stumps.contains("{char}")))
}

// Whatever its script, a word's stumps are apt to be one letter over and over. This finds those in
// a run of accents, and they may overlap.
pub fn repeats_in(chars: [Char], run: Stretch) -> List<Stretch> {
  var found = List<Stretch>()
  for start in run.start..=run.end - shortest_run {
    (first, end) = (chars[start], start + shortest_run)
    if first is not '×' | '÷' and chars[start..end].all(char => char == first) {
      found.push(Stretch { start, end })
    }
  }

  found
}
