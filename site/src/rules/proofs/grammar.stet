part of grammar

pub proof fn skips_to_a_quote(inside: [u8], count: Int) {
  require 0 <= count <= inside.size, every at in 0..count { inside[at] != '"' }
  claim closing_quote(inside) == count + closing_quote(inside[count..])

  if count > 0 { skips_to_a_quote(inside[1..], count - 1) }
}

// The search for a closing quote goes on into `rest` only if `start` has none.
proof fn closing_quote_of_join(start: [u8], rest: [u8]) {
  require rest.get(0) != '"'
  claim closing_quote(start + rest)
    == if closing_quote(start) < start.size {
      closing_quote(start)
    } else {
      start.size + closing_quote(rest)
    }

  if start.size > 0 {
    prove (start + rest)[1..] == start[1..] + rest
    closing_quote_of_join(start[1..], rest)
  }

  if start.size > 1 {
    prove (start + rest)[2..] == start[2..] + rest
    closing_quote_of_join(start[2..], rest)
  }
}

// An open quote is settled by a cell that has a lone quote, and passes over any other.
pub proof fn closes_past_a_cell(raw: [u8], ending: [u8], rest: [u8], separator: Separator) {
  require is_ending(ending, separator), ending.size > 0 or rest.size == 0

  spec is_settled = closing_quote(raw) < raw.size
  claim closing_quote(raw + ending + rest)
    == if is_settled { closing_quote(raw) } else { raw.size + ending.size + closing_quote(rest) }
  claim closes_a_cell(raw + ending + rest, separator)
    == if is_settled { closes_a_cell(raw, separator) } else { closes_a_cell(rest, separator) }

  prove every at in 0..ending.size { ending[at] != '"' }
  closing_quote_of_join(raw, ending + rest)
  skips_to_a_quote(ending + rest, ending.size)
  prove (ending + rest)[ending.size..] == rest
  prove raw + (ending + rest) == raw + ending + rest
}

// What comes after a cell's ending matters only if the cell leaves a quote open.
pub proof fn quotes_before_an_ending(raw: [u8], ending: [u8], rest: [u8], separator: Separator) {
  require is_ending(ending, separator), ending.size > 0 or rest.size == 0

  spec text = raw + ending + rest
  claim starts_quoted(text, separator)
    == if leaves_a_quote_open(raw) {
      closes_a_cell(rest, separator)
    } else {
      starts_quoted(raw, separator)
    }

  claim if raw.get(0) == '"' {
    closing_quote(raw[1..]) == min(closing_quote(text[1..]), raw.size - 1)
  }

  if raw.size > 0 {
    prove text[1..] == raw[1..] + ending + rest
    closes_past_a_cell(raw[1..], ending, rest, separator)
    prove if ending.size > 0 { text[raw.size] == ending[0] }
    prove every at in 0..raw.size { text[at] == raw[at] }
  }
}

pub proof fn joins_from(cells: [Cell], at: Int) {
  require 0 <= at < cells.size
  claim joined(cells[at..])
    == cells[at].raw.bytes + cells[at].ending.bytes + joined(cells[at + 1..])

  prove cells[at..] == [cells[at]] + cells[at + 1..]
}

proof fn first_cell_is_no_shorter(
  a: Cell,
  after_a: [u8],
  b: Cell,
  after_b: [u8],
  separator: Separator,
) {
  require is_cell(a, separator), may_precede(a, after_a, separator)
  require is_cell(b, separator), may_precede(b, after_b, separator)
  require a.raw.bytes + a.ending.bytes + after_a == b.raw.bytes + b.ending.bytes + after_b
  claim a.is_quoted == b.is_quoted and a.raw.size >= b.raw.size

  quotes_before_an_ending(a.raw, a.ending, after_a, separator)
  quotes_before_an_ending(b.raw, b.ending, after_b, separator)
  prove a.is_quoted == b.is_quoted
  if a.raw.size < b.raw.size {
    text = a.raw.bytes + a.ending.bytes + after_a
    prove text[..a.raw.size] == a.raw.bytes and text[..a.raw.size] == b.raw.bytes[..a.raw.size]
    prove text[a.raw.size] == a.ending[0] and text[a.raw.size] == b.raw[a.raw.size]
  }
}

proof fn first_cell_is_unique(
  a: Cell,
  after_a: [u8],
  b: Cell,
  after_b: [u8],
  separator: Separator,
) {
  require is_cell(a, separator), may_precede(a, after_a, separator)
  require is_cell(b, separator), may_precede(b, after_b, separator)
  require a.raw.bytes + a.ending.bytes + after_a == b.raw.bytes + b.ending.bytes + after_b
  claim a == b and after_a == after_b

  first_cell_is_no_shorter(a, after_a, b, after_b, separator)
  first_cell_is_no_shorter(b, after_b, a, after_a, separator)
  prove a.raw == b.raw
  prove a.ending.bytes + after_a == b.ending.bytes + after_b
  prove a.ending == b.ending
}

// A text can be split in only one way.
pub proof fn split_is_unique(a: [Cell], b: [Cell], separator: Separator) {
  require is_split(a, separator), is_split(b, separator), joined(a) == joined(b)
  claim a == b

  if a.size > 0 { splits_after_the_first(a, separator) }
  if b.size > 0 { splits_after_the_first(b, separator) }
  if a.size > 0 and b.size > 0 {
    first_cell_is_unique(a[0], joined(a[1..]), b[0], joined(b[1..]), separator)
    split_is_unique(a[1..], b[1..], separator)
  }
}

proof fn splits_after_the_first(cells: [Cell], separator: Separator) {
  require cells.size > 0, is_split(cells, separator)
  claim joined(cells) == cells[0].raw.bytes + cells[0].ending.bytes + joined(cells[1..])
  claim joined(cells).size > 0
  claim is_cell(cells[0], separator) and may_precede(cells[0], joined(cells[1..]), separator)
  claim is_split(cells[1..], separator)

  joins_from(cells, 0)
  prove every at in 0..cells.size - 1 { cells[1..][at + 1..] == cells[at + 2..] }
}

spec fn doubled(value: [u8]) -> [u8] {
  first = value.first() else return []
  if first == '"' { [first, first] + doubled(value[1..]) } else { [first] + doubled(value[1..]) }
}

proof fn replace_steps(text: [u8], part: [u8], other: [u8]) {
  require text.size > 0, part.size > 0
  claim text.replace(part, other)
    == if text.starts_with(part) {
      other + text[part.size..].replace(part, other)
    } else {
      [text[0]] + text[1..].replace(part, other)
    }

  if not text.starts_with(part) {
    prove text.find_bytes(part)
      == if text[1..].find_bytes(part) is some(at) { some(at + 1) } else { none }
  }
}

proof fn doubling_is_undone(value: [u8]) {
  claim value.replace(`"`, `""`) == doubled(value)
  claim doubled(value).replace(`""`, `"`) == value

  if value.size > 0 {
    doubling_is_undone(value[1..])
    replace_steps(value, `"`, `""`)
    replace_steps(doubled(value), `""`, `"`)
  }
}

proof fn doubling_closes_nothing(value: [u8]) {
  claim closing_quote(doubled(value) + ['"']) == doubled(value).size
  claim every byte in value { doubled(value).has(byte) }

  if value.size > 0 {
    doubling_closes_nothing(value[1..])
    prove (doubled(value) + ['"'])[if value[0] == '"' { 2 } else { 1 }..]
      == doubled(value[1..]) + ['"']
  }
}

pub proof fn quoting_reads_back(value: [u8], separator: Separator) {
  require separator != :line or any byte in value { byte is '\n' | '\r' | '"' }

  spec inside = value.replace(`"`, `""`)
  spec raw = ['"'] + inside + ['"']
  claim inside.replace(`""`, `"`) == value
  claim starts_quoted(raw, separator) and raw.size == closing_quote(raw[1..]) + 2

  doubling_is_undone(value)
  doubling_closes_nothing(value)
  prove raw[1..] == doubled(value) + ['"']
  prove every at in 0..inside.size { raw[at + 1] == inside[at] }
}
