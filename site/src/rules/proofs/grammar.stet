part of grammar

pub proof fn skips_to_a_quote(inside: [u8], count: Int) {
  require 0 <= count <= inside.size, every at in 0..count { inside[at] != '"' }
  claim closing_quote(inside) == count + closing_quote(inside[count..])

  if count > 0 { skips_to_a_quote(inside[1..], count - 1) }
}

// The search for a closing quote goes on into `rest` only if `start` has none.
proof fn closing_quote_of_join(start: [u8], rest: [u8]) {
  require rest.get(0) != '"'
  claim closing_quote(start + rest)
    == if closing_quote(start) < start.size {
      closing_quote(start)
    } else {
      start.size + closing_quote(rest)
    }

  if start.size > 0 {
    prove (start + rest)[1..] == start[1..] + rest
    closing_quote_of_join(start[1..], rest)
  }

  if start.size > 1 {
    prove (start + rest)[2..] == start[2..] + rest
    closing_quote_of_join(start[2..], rest)
  }
}

// An open quote is settled by a cell that has a lone quote, and passes over any other.
pub proof fn closes_past_a_cell(raw: [u8], ending: [u8], rest: [u8], separator: Separator) {
  require is_ending(ending, separator), ending.size > 0 or rest.size == 0

  spec is_settled = closing_quote(raw) < raw.size
  claim closing_quote(raw + ending + rest)
    == if is_settled { closing_quote(raw) } else { raw.size + ending.size + closing_quote(rest) }
  claim closes_a_cell(raw + ending + rest, separator)
    == if is_settled { closes_a_cell(raw, separator) } else { closes_a_cell(rest, separator) }

  prove every at in 0..ending.size { ending[at] != '"' }
  closing_quote_of_join(raw, ending + rest)
  skips_to_a_quote(ending + rest, ending.size)
  prove (ending + rest)[ending.size..] == rest
  prove raw + (ending + rest) == raw + ending + rest
}

// What comes after a cell's ending matters only if the cell leaves a quote open.
pub proof fn quotes_before_an_ending(raw: [u8], ending: [u8], rest: [u8], separator: Separator) {
  require is_ending(ending, separator), ending.size > 0 or rest.size == 0

  spec text = raw + ending + rest
  claim starts_quoted(text, separator)
    == if leaves_a_quote_open(raw) {
      closes_a_cell(rest, separator)
    } else {
      starts_quoted(raw, separator)
    }

  claim if raw.get(0) == '"' {
    closing_quote(raw[1..]) == min(closing_quote(text[1..]), raw.size - 1)
  }

  if raw.size > 0 {
    prove text[1..] == raw[1..] + ending + rest
    closes_past_a_cell(raw[1..], ending, rest, separator)
    prove if ending.size > 0 { text[raw.size] == ending[0] }
    prove every at in 0..raw.size { text[at] == raw[at] }
  }
}
