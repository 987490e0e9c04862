// What an HTML escape looks like, for splitting a list, for repairing a cell and for flagging one.
import html
import html/entities
import ./characters { are_digits }

// What stands between an escape's "&" and its ";". Its name or its digits may not be valid.
pub type Body = named(Str) | decimal(digits: Str) | hexadecimal(marker: Char, digits: Str)

// The longest is "CounterClockwiseContourIntegral".
const max_body_size = 31

fn read_body(text: Str) -> Body {
  number = text.strip_prefix("#") else return :named(text)
  if number.get(0) is some(marker) and marker is 'x' | 'X' {
    :hexadecimal(Char(marker), number[1..])
  } else {
    :decimal(number)
  }
}

// `text` starts with "&". Returns none if no ";" follows soon enough.
pub fn body_at_start(text: Str) -> Body? {
  (body, some(_)) = text.trim_prefix("&").first_bytes(max_body_size + 1).cut(';') else return none
  read_body(body)
}

// The semicolons in "&eacute;" and "&amp;eacute;" don't end a cell. This says whether one that came
// after `start`, which is a cell so far, would be of that kind.
pub fn ends_in_an_escape(start: [u8]) -> Bool {
  last = start.find_last_where(byte => byte is '&' | ';') else return false
  (before, body) = (start[..last + 1], start[last + 1..])
  ["&", "&amp;", ";amp;", "&#38;", ";#38;"].any(opener => before.ends_with(opener))
    and body.size <= max_body_size
    and body.utf8() is some(text)
    and read_body(text).keeps_its_semicolon()
}

// This asks less than a repair does. It lets in a name for two characters, a number that no
// character has, and "&#e9;", which lacks its "x".
fn Body.keeps_its_semicolon(self) -> Bool {
  match self {
    :named(name) => html.entity(name) is not none
    :decimal(digits) | :hexadecimal(_, digits) => digits.parse_digits(16) is not none
  }
}

// Whether `rest`, which follows an "&", is enough of an escape to be taken for one.
pub fn may_be_cut_off(rest: Str) -> Bool {
  match read_body(rest) {
    :named(start) => start.size >= 3 and starts_an_html_name(start)
    :decimal(digits) => are_digits(digits, 10)
    :hexadecimal(_, digits) => are_digits(digits, 16)
  }
}

// Each line of the table has a name with any semicolon, a space and the name's text.
const sorted_html_names: List<Text> =
  entities.table.utf8_lossy().lines().map(line => copy line.cut(' ').0.trim_suffix(";")).sorted()

fn starts_an_html_name(start: [u8]) -> Bool {
  sorted_html_names.get(sorted_html_names.partition_point(name => name.bytes < start)) is some(name)
    and name.bytes.starts_with(start)
}
