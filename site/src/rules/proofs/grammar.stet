part of grammar

pub proof fn skips_to_a_quote(inside: [u8], count: Int) {
  require 0 <= count <= inside.size, every at in 0..count { inside[at] != '"' }
  claim closing_quote(inside) == count + closing_quote(inside[count..])

  if count > 0 { skips_to_a_quote(inside[1..], count - 1) }
}

// An open quote is settled by a cell that has a lone quote, and passes over any other.
pub proof fn closes_past_a_cell(raw: [u8], ending: [u8], rest: [u8], separator: Separator) {
  require is_ending(ending, separator), ending.size > 0 or rest.size == 0

  spec is_settled = closing_quote(raw) < raw.size
  claim closing_quote(raw + ending + rest)
    == if is_settled { closing_quote(raw) } else { raw.size + ending.size + closing_quote(rest) }
  claim closes_a_cell(raw + ending + rest, separator)
    == if is_settled { closes_a_cell(raw, separator) } else { closes_a_cell(rest, separator) }
}

// What comes after a cell's ending matters only if the cell leaves a quote open.
pub proof fn quotes_before_an_ending(raw: [u8], ending: [u8], rest: [u8], separator: Separator) {
  require is_ending(ending, separator), ending.size > 0 or rest.size == 0

  spec text = raw + ending + rest
  claim starts_quoted(text, separator)
    == if leaves_a_quote_open(raw) {
      closes_a_cell(rest, separator)
    } else {
      starts_quoted(raw, separator)
    }

  claim if raw.get(0) == '"' {
    closing_quote(raw[1..]) == min(closing_quote(text[1..]), raw.size - 1)
  }

  if raw.size > 0 {
    closes_past_a_cell(raw[1..], ending, rest, separator)
    prove if ending.size > 0 { text[raw.size] == ending[0] }
  }
}

pub proof fn joins_from(cells: [Cell], at: Int) {
  require 0 <= at < cells.size
  claim joined(cells[at..])
    == cells[at].raw.bytes + cells[at].ending.bytes + joined(cells[at + 1..])
}

proof fn first_cell_is_no_shorter(
  a: Cell,
  after_a: [u8],
  b: Cell,
  after_b: [u8],
  separator: Separator,
) {
  require is_cell(a, separator), may_precede(a, after_a, separator)
  require is_cell(b, separator), may_precede(b, after_b, separator)
  require a.raw.bytes + a.ending.bytes + after_a == b.raw.bytes + b.ending.bytes + after_b
  claim a.is_quoted == b.is_quoted and a.raw.size >= b.raw.size

  quotes_before_an_ending(a.raw, a.ending, after_a, separator)
  quotes_before_an_ending(b.raw, b.ending, after_b, separator)
}

proof fn first_cell_is_unique(
  a: Cell,
  after_a: [u8],
  b: Cell,
  after_b: [u8],
  separator: Separator,
) {
  require is_cell(a, separator), may_precede(a, after_a, separator)
  require is_cell(b, separator), may_precede(b, after_b, separator)
  require a.raw.bytes + a.ending.bytes + after_a == b.raw.bytes + b.ending.bytes + after_b
  claim a == b and after_a == after_b

  first_cell_is_no_shorter(a, after_a, b, after_b, separator)
  first_cell_is_no_shorter(b, after_b, a, after_a, separator)
}

// A text can be split in only one way.
pub proof fn split_is_unique(a: [Cell], b: [Cell], separator: Separator) {
  require is_split(a, separator), is_split(b, separator), joined(a) == joined(b)
  claim a == b

  if a.size > 0 { splits_after_the_first(a, separator) }
  if a.size > 0 and b.size > 0 {
    first_cell_is_unique(a[0], joined(a[1..]), b[0], joined(b[1..]), separator)
    split_is_unique(a[1..], b[1..], separator)
  }
}

proof fn splits_after_the_first(cells: [Cell], separator: Separator) {
  require cells.size > 0, is_split(cells, separator)
  claim joined(cells) == cells[0].raw.bytes + cells[0].ending.bytes + joined(cells[1..])
  claim joined(cells).size > 0
  claim is_cell(cells[0], separator) and may_precede(cells[0], joined(cells[1..]), separator)
  claim is_split(cells[1..], separator)
}

spec fn doubled(value: [u8]) -> [u8] {
  first = value.first() else return []
  if first == '"' { [first, first] + doubled(value[1..]) } else { [first] + doubled(value[1..]) }
}

proof fn doubling_is_undone(value: [u8]) {
  claim value.replace(`"`, `""`) == doubled(value)
  claim doubled(value).replace(`""`, `"`) == value

  if value.size > 0 { doubling_is_undone(value[1..]) }
}

proof fn doubling_closes_nothing(value: [u8]) {
  claim closing_quote(doubled(value) + ['"']) == doubled(value).size
  claim every byte in value { doubled(value).has(byte) }

  if value.size > 0 { doubling_closes_nothing(value[1..]) }
}

pub proof fn quoting_reads_back(value: [u8], separator: Separator) {
  require separator != :line or any byte in value { byte is '\n' | '\r' | '\t' | '"' }

  spec inside = value.replace(`"`, `""`)
  spec raw = ['"'] + inside + ['"']
  claim inside.replace(`""`, `"`) == value
  claim starts_quoted(raw, separator) and raw.size == closing_quote(raw[1..]) + 2

  doubling_is_undone(value)
  doubling_closes_nothing(value)
}
