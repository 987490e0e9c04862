// What's usual in people's writing, a character at a time.
import unicode

pub type Kind =
  | upper
  | lower
  | caseless  // A letter or an accent that has no case, as in Chinese or Arabic.
  | joiner    // An apostrophe, a dash or a space, which may stand between any two letters.
  | quote     // Punctuation or a sign that may touch either end of a word.
  | symbol    // Anything else outside ASCII, which seldom touches a letter.
  | other     // The rest of ASCII, and other scripts' own punctuation and digits.

pub fn Kind.is_letter(self) -> Bool { self is :upper | :lower | :caseless }

const joiners =
  "’‘´–—‐‑·…\u{a0}\u{ad}\u{202f}\u{2009}\u{200b}\u{200c}\u{200d}\u{200e}\u{200f}".char_list()

const quotes = "“”„‚«»‹›¿¡®™°²³ºª".char_list()

pub const replacement: Char = '\u{fffd}'
pub const substitute: Char = '\u{1a}'

// What a program may leave where it couldn't read or store a character.
pub const placeholders: List<Char> = ['?', replacement, substitute]

pub fn is_placeholder(char: Char) -> Bool { placeholders.has(char) }

// People write a "?" too, so only the other two placeholders say for sure that something was lost.
pub fn has_lost_character(text: Str) -> Bool {
  text.contains("\u{fffd}") or text.contains("\u{1a}")
}

pub fn is_ascii(char: Char) -> Bool { u32(char) < 128 }

pub fn are_digits(text: [u8], radix: Int) -> Bool {
  text.all(byte => byte.to_digit(radix) is not none)
}

// Many systems put only a to z into capitals, and leave these letters small, as in "KöLN".
pub fn is_small_accent(char: Char) -> Bool { char is 'à'..='ÿ' and char != '÷' }

pub fn kind_of(char: Char) -> Kind {
  if char is 'a'..='z' or is_small_accent(char) { return :lower }
  if char is 'A'..='Z' { return :upper }
  if is_ascii(char) { return :other }
  if joiners.has(char) { return :joiner }
  if quotes.has(char) { return :quote }
  match unicode.category(char) {
    :uppercase_letter => :upper
    :lowercase_letter => :lower
    :other_letter | :nonspacing_mark | :spacing_mark => :caseless
    else => if u32(char) is 0x80..=0x2FF | 0x2000..=0x25FF { :symbol } else { :other }
  }
}

pub fn is_capital(char: Char?) -> Bool { char.map(kind_of) == :upper }

// A part of a text, counted in characters. `end` is just past its last one.
pub data Stretch { start: Size, end: Size }

// A text's two ends count as spaces.
pub fn char_at(chars: [Char], at: Int) -> Char { chars.get(at) else ' ' }

// Words seldom have this many accents in a row, so it's taken for a sign of damage.
pub const shortest_run = 4

// Finds each run of characters from À to ÿ that's at least that long.
pub fn accent_runs(chars: [Char]) -> List<Stretch> {
  var runs = List<Stretch>(), start = 0
  for end in 0..=chars.size {
    if chars.get(end) is some('À'..='ÿ') { continue }
    if end - start >= shortest_run { runs.push(Stretch { start, end }) }
    start = end + 1
  }

  runs
}

// The letters that living languages use, from blocks that are otherwise for phonetics and history.
const everyday_letters = "ȘșȚțƠơƯưƏəƐɛƆɔƁɓƊɗƘƙʻʼǎǐǒǔҐґҒғҚқҢңҮүҰұҲҳҶҷҺһӘәӨөӢӣӮӯҖҗ".char_list()
const seldom_used = "¤¦¨¬¯¸¶ƒŸ†‡‰√∂∫∏∑≈∆◊∞ﬁﬂĲĳĸĿŀŉſЀЍѐѝ\u{2044}\u{ad}".char_list()

// How surprising the character is wherever it stands, from 0 to 8.
pub fn rarity(char: Char) -> Size {
  if is_ascii(char) or everyday_letters.has(char) { return 0 }
  if seldom_used.has(char) { return 2 }
  match unicode.category(char) {
    :control => 6
    :unassigned | :private_use => 8
    else => block_rarity(u32(char))
  }
}

table block_rarity(code: u32) -> Size {
  0x0180..=0x02FF                        => 4  // Phonetics, and accents with no letter.
  0x0300..=0x036F                        => 1  // Combining accents.
  0x0370..=0x0385 or 0x03CF..=0x03FF     => 4  // Old Greek.
  0x0460..=0x052F                        => 4  // Old Cyrillic.
  0x0590..=0x05CF                        => 2  // Hebrew points.
  0x0700..=0x08FF                        => 3  // Syriac and its neighbors.
  0x2300..=0x259F                        => 3  // Technical signs and box drawing.
  0x3400..=0x4DFF or 0xA000..=0xABFF     => 4  // Rare Chinese characters, and small scripts.
  0x10000..=0x1EFFF or 0x20000..=0xDFFFF => 4  // Ancient scripts, and rarer Chinese characters.
  else                                   => 0
}
