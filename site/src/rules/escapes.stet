// Escapes write a character in plain ASCII, as "&eacute;", "%C3%A9" or "\u00e9". There are many
// ways to spell each one, so reading them keeps a note of the spelling, and they can be written
// back exactly.
import html
import unicode
import ./characters { Stretch, are_digits }
import ./html_escapes

pub table Scheme | label: Str          | opener: u8 {
  html           | "HTML escapes"      | '&'
  percent        | "Percent codes"     | '%'
  backslash      | "Backslash escapes" | '\\'
}

const openers = ascii_set_where(byte => Scheme.all.any(scheme => scheme.opener == byte))

// Most cells have no escape of any kind, and this finds that out in one pass.
fn has_an_opener(text: Str) -> Bool { text.bytes.find_in(openers) is not none }

// How a character was written. Apart from a name, this doesn't say which character it was.
pub type Spelling =
  | plain
  | named(Text)
  | decimal(digits: Int)
  | hexadecimal(marker: Char, digits: Int, is_upper: Bool)
  | percent(is_upper: Bool)
  | backslash(is_upper: Bool)

pub fn Spelling.write(self, char: Char) -> Text {
  (text, code) = ("{char}", Int(u32(char)))
  match self {
    :plain => text
    :named(name) => if html.entity(name) == text { "&{name};" } else { text }
    :decimal(digits) => "&#{code.zero_pad(digits)};"
    :hexadecimal(marker, digits, is_upper) => "&#{marker}{hex(code, digits, is_upper)};"
    :percent(is_upper) => text.bytes.map(byte => "%{hex(byte, 2, is_upper)}").join("")
    :backslash(is_upper) => text.to_utf16().map(unit => "\\u{hex(unit, 4, is_upper)}").join("")
  }
}

fn hex(number: Int, digits: Int, is_upper: Bool) -> Text {
  if is_upper { number.hex(digits).upper_ascii() } else { number.hex(digits) }
}

fn has_capitals(digits: [u8]) -> Bool { digits.any(digit => digit is 'A'..='F') }

// There's one spelling for each character of the text.
pub data Unescaped { text: Text, spellings: List<Spelling> }

pub spec fn spelled(spellings: [Spelling], chars: [Char]) -> [u8] {
  require chars.size <= spellings.size

  last = chars.last() else return []
  count = chars.size - 1
  spelled(spellings[..count], chars[..count]) + spellings[count].write(last).bytes
}

proof fn gains_a_char(shorter: Text, char: Char, longer: Text) {
  require longer == shorter + "{char}"
  claim longer.char_list() == shorter.char_list() + [char]
}

// Takes off one layer of escapes. Whatever isn't a whole, well-formed escape stays as it is.
pub fn Scheme.unescape(self, text: Str) -> Unescaped {
  claim result.spellings.size == result.text.char_list().size
    and spelled(result.spellings, result.text.char_list()) == text.bytes

  var found = Unescaped { text: "", spellings: [] }, rest = text
  while rest.bytes.decode_char(0) is some((first, size)) {
    invariant found.spellings.size == found.text.char_list().size
      and spelled(found.spellings, found.text.char_list()) + rest.bytes == text.bytes

    prove rest.bytes[..size] == "{first}".bytes
    escape = match @escape_at_start(rest) {
      some(whole) if not is_unwanted(whole.char) => whole
      else => Escape { char: first, spelling: :plain, size }
    }

    prove rest.bytes[..escape.size] == escape.spelling.write(escape.char).bytes
    spec shorter = found.text
    found.text.push_char(escape.char)
    proof gains_a_char(shorter, escape.char, found.text)
    found.spellings.push(escape.spelling)
    rest = rest[escape.size..]
  }

  found
}

// Counts the escapes that look like damage. Percent codes belong in a link, HTML escapes in markup
// and backslashes in JSON or a Windows path, so those have none.
pub fn Scheme.count_strays(self, text: Str) -> Size {
  if not text.has(@opener) or @belongs_in(text) { return 0 }
  @unescape(text).spellings.count(spelling => spelling != :plain)
}

// A lost character may stay escaped, as it does in "M%1Aller" or in markup. This
// finds each such escape.
pub fn find_lost_characters(text: Str) -> List<Stretch> {
  if not has_an_opener(text) { return [] }
  var found = List<Stretch>()
  for scheme in Scheme.all {
    if not text.has(scheme.opener) { continue }
    var at = 0
    for (offset, _) in unicode.char_indices(text) {
      if scheme.escape_at_start(text[offset..]) is some(escape)
          and characters.has_lost_character("{escape.char}") {
        found.push(Stretch { start: at, end: at + escape.size })
      }

      at += 1
    }
  }

  found
}

// Whether there's such an escape under another layer of them, as in "&amp;#65533;".
pub fn hides_a_loss_deeper(text: Str) -> Bool {
  has_an_opener(text)
    and Scheme.all.any(
      scheme => text.has(scheme.opener)
        and not find_lost_characters(scheme.unescape(text).text).is_empty()
    )
}

// A field that's too short can cut its last escape off, as in "Jos&eac". This finds what's left of
// one at the text's end, unless it's in a link.
pub fn find_cut_off(text: Str) -> List<Stretch> {
  if not has_an_opener(text) { return [] }
  for scheme in Scheme.all {
    (before, some(rest)) = text.cut_last(scheme.opener) else continue
    if scheme.is_cut_off(before, rest) and not ends_in_a_link(text) {
      return [Stretch { start: before.char_count(), end: text.char_count() }]
    }
  }

  []
}

// `before` and `rest` are on either side of the opener.
fn Scheme.is_cut_off(self, before: Str, rest: Str) -> Bool {
  match self {
    :html => html_escapes.may_be_cut_off(rest)
    :percent => rest.size == 1
      and are_digits(rest, 16)
      and characters.kind_of(before.char_list().last() else ' ').is_letter()
    :backslash =>
      rest.strip_prefix("u") is some(digits) and digits.size <= 3 and are_digits(digits, 16)
  }
}

fn ends_in_a_link(text: Str) -> Bool { has_link(unicode.words(text).last() else "") }

fn Scheme.belongs_in(self, text: Str) -> Bool {
  match self {
    :html => ["</", "/>", "<br>"].any(tag => text.contains(tag))
    :percent => has_link(text)
    :backslash => [`{"`, `["`, `:\`].any(part => text.contains(part))
  }
}

pub fn has_link(text: Str) -> Bool {
  text.words().list().any(word => {
    (host, path) = word.cut('/')
    word.contains("://")
      or word.starts_with("mailto:")
      or (path is not none and word.size > 1 and (host.is_empty() or is_host(host)))
  })
}

fn is_host(text: Str) -> Bool {
  text.has('.') and text.bytes.all(byte => byte is 'a'..='z' | '0'..='9' | '.' | '-')
}

type Escape { char: Char, spelling: Spelling, size: Size }

// An escape counts only if writing its character back gives the same bytes.
fn Scheme.escape_at_start(self, text: Str) -> Escape? {
  claim if result is some(found) {
    found.size <= text.size and text.bytes[..found.size] == found.spelling.write(found.char).bytes
  }

  if text.get(0) != @opener { return none }
  (char, spelling) = try match self {
    :html => read_html(text)
    :percent => read_percent(text)
    :backslash => read_backslash(text)
  }

  written = spelling.write(char)
  if not text.starts_with(written) { return none }
  Escape { char, spelling, size: written.size }
}

// A NUL or a bell would do more harm in a list than its escape does.
fn is_unwanted(char: Char) -> Bool {
  (char < ' ' and char is not '\t' | '\n' | '\r') or char == '\u{7f}'
}

fn read_html(text: Str) -> (Char, Spelling)? {
  match try html_escapes.body_at_start(text) {
    :named(name) => {
      [char] = (try html.entity(name)).char_list() else return none
      (char, :named(name))
    }
    // A browser shows "&#146;" as a curly quote. Here it stays character 146, which is either half
    // of a garbled letter or a misread quote, and the next layer finds out which.
    :decimal(digits) => (try char_numbered(digits, 10), :decimal(digits.size))
    :hexadecimal(marker, digits) =>
      (try char_numbered(digits, 16), :hexadecimal(marker, digits.size, has_capitals(digits)))
  }
}

fn char_numbered(digits: Str, radix: Int) -> Char? {
  Char.of(try u32.of(try digits.parse_digits(radix)))
}

// Reads up to `limit` codes in a row, each of which is `opener` and then some hexadecimal digits.
fn read_codes(text: [u8], opener: Str, digits: Size, limit: Size) -> List<Int> {
  var codes = List<Int>(), rest = text
  while codes.size < limit and rest.strip_prefix(opener) is some(after) {
    code = after.slice(0, digits)?.parse_digits(16) else break
    codes.push(code)
    rest = after[digits..]
  }

  codes
}

fn read_percent(text: Str) -> (Char, Spelling)? {
  bytes = read_codes(text, "%", 2, 4).map(code => u8(code))
  (char, size) = try bytes.decode_char(0)

  // No encoder escapes a letter or a digit, so "20%50" is only a pair of figures.
  if char is 'a'..='z' | 'A'..='Z' | '0'..='9' { return none }
  (char, :percent(has_capitals(text.bytes[..size * 3])))
}

fn read_backslash(text: Str) -> (Char, Spelling)? {
  units = read_codes(text, `\u`, 4, 2).map(code => u16(code))
  char = try Text.from_utf16(units).char_list().first()
  (char, :backslash(has_capitals(text.bytes[.."{char}".utf16_size() * 6])))
}
