// Tells a "?" that stands for a lost letter from one that asks something.
import unicode
import ./characters { Stretch, char_at, is_small_accent, kind_of }
import ./escapes

// Words and links run from one white space to the next, and only what has a letter is a word.
pub fn find_lost_letters(text: Str) -> List<Stretch> {
  if not text.has('?') { return [] }
  (chars, has_link, is_name) = (text.char_list(), escapes.has_link(text), is_like_a_name(text))
  var found = List<Stretch>(), start = 0, words_so_far = 0
  for end in 0..=chars.size {
    if not char_at(chars, end).is_space() { continue }
    word = chars[start..end]
    if has_letter(word) { words_so_far += 1 }
    is_link = has_link and escapes.has_link(Text.from_chars(word))
    may_ask = not is_name and words_so_far >= 2
    for at in start..end {
      if chars[at] != '?' or is_link { continue }

      // "Chlo??" has lost as much at its second "?" as at its first.
      if found.last()?.end == at or stands_for_a_letter(chars, at, may_ask) {
        found.push(Stretch { start: at, end: at + 1 })
      }
    }

    start = end + 1
  }

  found
}

fn has_letter(chars: [Char]) -> Bool { chars.any(char => kind_of(char).is_letter()) }

// Such as "Jos? Garcia", where a question mark after a word is unlikely to be asking anything.
fn is_like_a_name(text: Str) -> Bool {
  words = unicode.words(text).filter(word => has_letter(word.char_list()))
  is_in_capitals = text.upper_ascii() == text
  words.size >= 2 and words.all(word => {
    initial = char_at(word.char_list(), 0)

    // Where only a to z were put into capitals, a name can start small, as "éRIC" does.
    is_left_small = is_small_accent(initial) and (is_in_capitals or word.lower_ascii() != word)
    kind_of(initial) == :upper or is_left_small
  })
}

// A question mark that touches a letter is a loss, unless it ends a question. A word made of them
// is a loss too.
fn stands_for_a_letter(chars: [Char], at: Size, may_ask: Bool) -> Bool {
  (before, after) = (char_at(chars, at - 1), char_at(chars, at + 1))
  is_question = may_ask and ends_a_sentence(chars, at)
  kind_of(after) is :upper | :lower
    or (kind_of(before).is_letter() and not is_question)
    or (before == ' ' and after == '?')
}

fn ends_a_sentence(chars: [Char], at: Size) -> Bool {
  rest = chars[at + 1..]
  next = rest.find_where(char => not char.is_space()) else return rest.is_empty()
  next > 0 and kind_of(rest[next]) == :upper
}
