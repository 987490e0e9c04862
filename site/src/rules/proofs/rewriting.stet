part of rewriting

spec fn may_replace_all(list: Sheet, cells: [Cell]) -> Bool {
  cells.size == list.cells.size and every at in 0..cells.size {
    grammar.is_cell(cells[at], list.separator)
      and cells[at].ending == list.cells[at].ending
      and leaves_others_alone(list, at, cells[at])
  }
}

// Nothing in the new list closes a quote that was open in the old one.
proof fn quote_stays_open(list: Sheet, cells: [Cell], at: Int) {
  require may_replace_all(list, cells), 0 <= at <= cells.size
  require at == cells.size or list.follows_an_open_quote[at]
  require not closes_a_cell(joined(list.cells[at..]), list.separator)
  decreases cells.size - at
  claim not closes_a_cell(joined(cells[at..]), list.separator)

  if at == cells.size { return }
  grammar.joins_from(cells, at)
  grammar.joins_from(list.cells, at)
  only_the_last_has_no_ending(list, at)
  grammar.closes_past_a_cell(
    cells[at].raw,
    cells[at].ending,
    joined(cells[at + 1..]),
    list.separator,
  )
  grammar.closes_past_a_cell(
    list.cells[at].raw,
    cells[at].ending,
    joined(list.cells[at + 1..]),
    list.separator,
  )
  if grammar.has_no_lone_quote(cells[at].raw) { quote_stays_open(list, cells, at + 1) }
}

proof fn only_the_last_has_no_ending(list: Sheet, at: Int) {
  require 0 <= at < list.cells.size
  claim list.cells[at].ending.size > 0 or at + 1 == list.cells.size

  if at + 1 < list.cells.size { grammar.joins_from(list.cells, at + 1) }
}

proof fn cell_stays_apart(list: Sheet, cells: [Cell], at: Int) {
  require may_replace_all(list, cells), 0 <= at < cells.size
  claim grammar.may_precede(cells[at], joined(cells[at + 1..]), list.separator)

  if grammar.leaves_a_quote_open(cells[at].raw) { quote_stays_open(list, cells, at + 1) }
  if at + 1 < cells.size {
    grammar.joins_from(cells, at + 1)
    grammar.joins_from(list.cells, at + 1)
  }
}

proof fn starts_with_no_bom(cells: [Cell], separator: Separator) {
  require grammar.is_split(cells, separator)
  require cells.size == 0 or not cells[0].raw.starts_with(byte_order_mark)
  claim not joined(cells).starts_with(byte_order_mark)

  if cells.size > 0 { grammar.joins_from(cells, 0) }
}

// A list that's made of stand-ins is read as those very cells.
pub proof fn rewrites_read_back(list: Sheet, written: [Rewrite], again: Sheet) {
  require written.size == list.cells.size,
    every at in 0..written.size { may_replace(list, at, written[at]) }
  require again.separator == list.separator
  require again.pasted.bytes == list.bom.bytes + written.flat_map(item => bytes_of(item))
  claim again.cells == written.map(item => item.cell)
  claim again.bom.bytes == list.bom.bytes + if written.size > 0 { written[0].bom.bytes } else { [] }

  cells = written.map(item => item.cell)
  prove every at in 0..cells.size {
    grammar.may_precede(cells[at], joined(cells[at + 1..]), list.separator)
  } by {
    cell_stays_apart(list, cells, at)
  }

  bom = list.bom.bytes + if written.size > 0 { written[0].bom.bytes } else { [] }
  bom_comes_first(written)
  if bom.size == 0 { starts_with_no_bom(cells, list.separator) }

  prove again.bom.bytes == bom
  grammar.split_is_unique(again.cells, cells, list.separator)
}

pub spec fn bytes_of(written: Rewrite) -> [u8] {
  written.bom.bytes + written.cell.raw.bytes + written.cell.ending.bytes
}

proof fn bom_comes_first(written: [Rewrite]) {
  require every at in 1..written.size { written[at].bom.is_empty() }
  claim written.flat_map(item => bytes_of(item))
    == (if written.size > 0 { written[0].bom.bytes } else { [] })
      + joined(written.map(item => item.cell))

  if written.size > 0 { bom_comes_first(written[..written.size - 1]) }
}
