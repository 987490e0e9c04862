// One cell of a list, kept just as it was written.
import html

pub table Separator | label: Str   | text: Str | extension: Str {
  tab               | "Tabs"       | "\t"      | "tsv"
  semicolon         | "Semicolons" | ";"       | "csv"
  comma             | "Commas"     | ","       | "csv"
  bar               | "Bars"       | "|"       | "txt"
  line              | "Lines only" | "\n"      | "txt"
}

// `raw` includes any quotes, and `ending` is the separator or the line break that follows it.
pub data Cell { raw: Text, ending: Text, is_quoted: Bool }

pub fn Cell.as_written(self) -> Text { @raw + @ending }

pub fn Cell.value(self) -> Text {
  if @is_quoted { @raw.trim_prefix(`"`).trim_suffix(`"`).replace(`""`, `"`) } else { @raw }
}

pub fn Cell.ends_row(self) -> Bool { has_line_break(@ending) }

fn has_line_break(text: Str) -> Bool { text.has('\n') or text.has('\r') }

// Writes a new value in this cell's place, with quotes if it had them or now needs them.
pub fn Cell.rewritten(self, value: Str, separator: Separator) -> Text {
  // In a single column, only a quote at the start could be taken to open a quoted cell.
  gains_quote =
    value.count(`"`) > @raw.count(`"`) and (separator != :line or value.starts_with(`"`))
  if @is_quoted or gains_quote or has_line_break(value) or value.contains(separator.text) {
    "\"{value.replace(`"`, `""`)}\"{@ending}"
  } else {
    "{value}{@ending}"
  }
}

// Reads the cell that `text` starts with. Any text will do: a stray quote is just a character.
pub fn read_cell(text: Str, separator: Separator) -> Cell {
  claim text.starts_with(result.as_written())

  quoted = quoted_size(text, separator)
  size = quoted else bare_size(text, separator)
  end = size + ending_size(text.bytes[size..], separator)
  Cell { raw: text[..size], ending: text[size..end], is_quoted: quoted is not none }
}

fn ending_size(rest: [u8], separator: Separator) -> Size {
  match rest {
    ['\r', '\n', ..] => 2
    ['\r', ..] | ['\n', ..] => 1
    else => if rest.starts_with(separator.text) { 1 } else { 0 }
  }
}

fn is_at_ending(rest: [u8], separator: Separator) -> Bool {
  rest.is_empty() or ending_size(rest, separator) > 0
}

fn quoted_size(text: [u8], separator: Separator) -> Size? {
  if text.get(0) != '"' { return none }
  var size = 0
  while text.get(size) == '"' { size += 2 + try text[size + 1..].find('"') }

  // In a single column, quotes are part of the text unless what's inside needed them.
  needs_quotes = text[1..size - 1].any(byte => byte is '\n' | '\r' | '"')
  if separator == :line and not needs_quotes { return none }
  if is_at_ending(text[size..], separator) { size } else { none }
}

fn bare_size(text: Str, separator: Separator) -> Size {
  var size = 0
  while not is_at_ending(text.bytes[size..], separator) {
    size += if separator == :semicolon and text[size] == '&' {
      html_escape_size(text[size..])
    } else {
      1
    }
  }

  size
}

// The semicolons in "&eacute;" and "&amp;eacute;" don't end a cell. Returns 1 for a bare "&".
fn html_escape_size(text: Str) -> Size {
  var size = 1
  while text[size..].first_bytes(32).cut(';') is (name, some(_)) and is_escape_name(name) {
    size += name.size + 1
    if name != "amp" and name != "#38" { break }
  }

  size
}

fn is_escape_name(name: Str) -> Bool {
  number = name.strip_prefix("#") else return html.entity(name) is not none
  number.lower_ascii().trim_prefix("x").parse_digits(16) is not none
}
