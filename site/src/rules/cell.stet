// One cell of a list, kept just as it was written.
import ./grammar
import ./html_escapes { ends_in_an_escape }

pub table Separator | label: Str   | text: Str | extension: Str {
  tab               | "Tabs"       | "\t"      | "tsv"
  semicolon         | "Semicolons" | ";"       | "csv"
  comma             | "Commas"     | ","       | "csv"
  bar               | "Bars"       | "|"       | "txt"
  line              | "Lines only" | "\n"      | "txt"
}

// `raw` includes any quotes, and `ending` is the separator or the line break that follows it.
pub data Cell { raw: Text, ending: Text, is_quoted: Bool }

pub fn Cell.as_written(self) -> Text { @raw + @ending }

pub fn Cell.value(self) -> Text {
  if @is_quoted { @raw.trim_prefix(`"`).trim_suffix(`"`).replace(`""`, `"`) } else { @raw }
}

pub fn Cell.ends_row(self) -> Bool { has_line_break(@ending) }

fn has_line_break(text: Str) -> Bool { text.has('\n') or text.has('\r') }

// Whether a new value in this cell's place gets quotes, because it had them or now needs them.
pub fn Cell.wants_quotes_for(self, value: Str, separator: Separator) -> Bool {
  // In a single column, only a quote at the start could be taken to open a quoted cell.
  gains_quote =
    value.count(`"`) > @raw.count(`"`) and (separator != :line or value.starts_with(`"`))

  // A spreadsheet would split even a single column at a tab.
  gains_tab = separator == :line and value.has('\t') and not @raw.has('\t')

  // In a single column, quotes that are no longer needed would be read as part of the text.
  keeps_quotes = @is_quoted and (separator != :line or has_quote_tab_or_line_break(value))
  keeps_quotes
    or gains_quote
    or gains_tab
    or has_line_break(value)
    or value.contains(separator.text)
}

// Returns none if `raw` and this cell's ending wouldn't be read as just that.
pub fn Cell.with_raw(self, raw: Str, separator: Separator) -> Cell? {
  claim if result is some(new) {
    grammar.is_cell(new, separator) and new.raw == raw and new.ending == @ending
  }

  claim if separator == :line and grammar.is_ending(@ending, separator) and result is none {
    raw.is_empty() or any byte in raw.bytes { byte is '\n' | '\r' | '"' }
  }

  if raw.is_empty() and @ending.is_empty() { return none }
  found = read_cell("{raw}{@ending}", separator)
  if found.raw == raw and found.ending == @ending { found } else { none }
}

// Returns none if the quotes would be read as part of the text, as they may be in a single column.
pub fn Cell.with_quoted(self, value: Str, separator: Separator) -> Cell? {
  claim (result is none)
    == (separator == :line and every byte in value.bytes { byte is not '\n' | '\r' | '\t' | '"' })
  claim if result is some(new) {
    new.value() == value and new.ending == @ending and new.raw.get(0) == '"'
  }

  claim if result is some(new) and grammar.is_ending(@ending, separator) {
    grammar.is_cell(new, separator)
  }

  if separator == :line and not has_quote_tab_or_line_break(value) { return none }
  proof grammar.quoting_reads_back(value, separator)
  Cell { raw: "\"{value.replace(`"`, `""`)}\"", ending: @ending, is_quoted: true }
}

// A stray quote at the start of a cell is only a character for as long as nothing closes it.
pub fn Cell.leaves_a_quote_open(self) -> Bool {
  claim result == grammar.leaves_a_quote_open(@raw)

  @raw.get(0) == '"' and find_closing_quote(@raw.bytes[1..]) == @raw.size - 1
}

// What a cell does to a quote that an earlier one left open. A lone quote in the middle of its text
// cancels it, and one before a separator would close it, and so join all the cells between them.
pub type QuoteEffect = passes_on | cancels | closes

pub fn Cell.effect_on_an_open_quote(self, separator: Separator) -> QuoteEffect {
  claim (result == :passes_on) == grammar.has_no_lone_quote(@raw)
  claim (result == :closes) == grammar.closes_a_cell(@raw, separator)

  at = find_closing_quote(@raw)
  if at == @raw.size { return :passes_on }
  if at + 1 == @raw.size or is_ending(@raw[at + 1], separator) { :closes } else { :cancels }
}

// Reads the cell that `text` starts with. Any text will do: a stray quote is just a character.
pub fn read_cell(text: Str, separator: Separator) -> Cell {
  claim text.starts_with(result.as_written())
  claim if not text.is_empty() { grammar.is_cell(result, separator) }
  claim grammar.may_precede(result, text.bytes[result.raw.size + result.ending.size..], separator)

  quoted = quoted_size(text, separator)
  size = quoted else bare_size(text, separator)
  end = size + ending_size(text.bytes[size..], separator)
  proof grammar.quotes_before_an_ending(
    text.bytes[..size],
    text.bytes[size..end],
    text.bytes[end..],
    separator,
  )
  Cell { raw: text[..size], ending: text[size..end], is_quoted: quoted is not none }
}

fn ending_size(rest: [u8], separator: Separator) -> Size {
  match rest {
    ['\r', '\n', ..] => 2
    [first, ..] if is_ending(first, separator) => 1
    else => 0
  }
}

fn is_ending(byte: u8, separator: Separator) -> Bool {
  byte is '\n' | '\r' or byte == separator.text[0]
}

// `inside` is what follows an opening quote. Returns its size if it has no closing one.
fn find_closing_quote(inside: [u8]) -> Size {
  claim result == grammar.closing_quote(inside)

  var at = 0
  loop {
    invariant at <= inside.size
      and at + grammar.closing_quote(inside[at..]) == grammar.closing_quote(inside)

    proof grammar.skips_to_a_quote(inside[at..], inside[at..].find_or_end('"'))
    at += inside[at..].find_or_end('"')
    if inside.get(at + 1) != '"' { return at }
    at += 2
  }
}

fn quoted_size(text: [u8], separator: Separator) -> Size? {
  claim (result is not none) == grammar.starts_quoted(text, separator)
  claim if result is some(size) { size == grammar.closing_quote(text[1..]) + 2 }

  if text.get(0) != '"' { return none }
  size = find_closing_quote(text[1..]) + 2
  if size > text.size or (size < text.size and not is_ending(text[size], separator)) { return none }

  // In a single column, quotes are part of the text unless what's inside needed them.
  if separator == :line and not has_quote_tab_or_line_break(text[1..size - 1]) {
    none
  } else {
    size
  }
}

fn has_quote_tab_or_line_break(text: [u8]) -> Bool {
  text.any(byte => byte is '\n' | '\r' | '\t' | '"')
}

fn bare_size(text: [u8], separator: Separator) -> Size {
  claim result <= text.size and grammar.has_no_ending(text[..result], separator)
  claim grammar.is_at_ending(text, result, separator)
  claim if text.get(result) == ';' { not ends_in_an_escape(text[..result]) }

  for at, byte in text {
    if is_ending(byte, separator) and not (byte == ';' and ends_in_an_escape(text[..at])) {
      return at
    }
  }

  text.size
}
