// Says where a list's cells begin and end, for the claims about reading and writing one. None of it
// runs. It shares one function with the reader, which tells an HTML escape's semicolon from others.
import ./cell { Cell, Separator }
import ./html_escapes { ends_in_an_escape }

part proofs/grammar

pub spec fn is_at_ending(text: [u8], at: Int, separator: Separator) -> Bool {
  byte = text.get(at) else return at == text.size
  byte is '\n' | '\r' or separator.text.bytes == [byte]
}

// Where the first quote that isn't doubled stands, or the size if there's none.
pub spec fn closing_quote(inside: [u8]) -> Int {
  claim 0 <= result <= inside.size
  claim if result < inside.size { inside[result] == '"' }

  if inside.size == 0 { return 0 }
  if inside[0] != '"' { return 1 + closing_quote(inside[1..]) }
  if inside.get(1) == '"' { 2 + closing_quote(inside[2..]) } else { 0 }
}

// Whether an opening quote before this text would be closed at the end of a cell.
pub spec fn closes_a_cell(inside: [u8], separator: Separator) -> Bool {
  is_at_ending(inside, closing_quote(inside) + 1, separator)
}

// In a single column, quotes only count if they hold a quote, a tab or a line break.
pub spec fn starts_quoted(text: [u8], separator: Separator) -> Bool {
  text.get(0) == '"'
    and closes_a_cell(text[1..], separator)
    and (separator != :line
      or any at in 1..closing_quote(text[1..]) + 1 { text[at] is '\n' | '\r' | '\t' | '"' })
}

pub spec fn has_no_lone_quote(text: [u8]) -> Bool { closing_quote(text) == text.size }

pub spec fn leaves_a_quote_open(raw: [u8]) -> Bool {
  raw.get(0) == '"' and has_no_lone_quote(raw[1..])
}

pub spec fn has_no_ending(raw: [u8], separator: Separator) -> Bool {
  every at in 0..raw.size {
    if is_at_ending(raw, at, separator) { raw[at] == ';' and ends_in_an_escape(raw[..at]) }
  }
}

pub spec fn is_ending(ending: [u8], separator: Separator) -> Bool {
  ending == ['\r', '\n'] or (ending.size <= 1 and is_at_ending(ending, 0, separator))
}

// Whether this is just one cell when nothing comes after it.
pub spec fn is_cell(item: Cell, separator: Separator) -> Bool {
  (raw, ending) = (item.raw.bytes, item.ending.bytes)
  raw.size + ending.size > 0
    and is_ending(ending, separator)
    and item.is_quoted == starts_quoted(raw, separator)
    and if item.is_quoted {
      raw.size == closing_quote(raw[1..]) + 2
    } else {
      has_no_ending(raw, separator) and not (ending.get(0) == ';' and ends_in_an_escape(raw))
    }
}

// Whether a cell still ends where it does when `rest` comes after it.
pub spec fn may_precede(item: Cell, rest: [u8], separator: Separator) -> Bool {
  (item.ending.size > 0 or rest.size == 0)
    and not (item.ending == "\r" and rest.get(0) == '\n')
    and not (leaves_a_quote_open(item.raw) and closes_a_cell(rest, separator))
}

pub spec fn joined(cells: [Cell]) -> [u8] {
  cells.flat_map(item => item.raw.bytes + item.ending.bytes)
}

// Whether these are the cells that their own text is read as.
pub spec fn is_split(cells: [Cell], separator: Separator) -> Bool {
  every at in 0..cells.size {
    is_cell(cells[at], separator) and may_precede(cells[at], joined(cells[at + 1..]), separator)
  }
}
