// Diagnoses a whole list, and groups its cells by the chain that cures them.
import ./characters
import ./finding { Finding }
import ./repair { Chain }
import ./rewriting { rewrite }
import ./sheet { Sheet }
import ./short_rows { may_be_several_cells }

// A survey that's under way. It goes a few cells at a time, so that the page can keep drawing.
pub type Scan {
  pub readonly sheet: Sheet,
  pub readonly cells_done: Size = 0,
  options: Map<Size, List<Finding>> = Map(),
}
  claim every index, tied in @options {
    index < @sheet.cells.size
      and every found in tied { found.pasted == @sheet.cells[index].value() }
  }
  claim @cells_done <= @sheet.cells.size
  claim every index in 0..@cells_done {
    if has_lost_character(@sheet, index) {
      @options.get(index) is some(tied) and not tied.is_empty()
    }
  }
  claim every index, _ in @options { index < @cells_done }
  claim every index in 0..@cells_done { is_diagnosed(@sheet, index, @options.get(index)) }

spec fn is_diagnosed(list: Sheet, index: Int, options: List<Finding>?) -> Bool {
  tied = finding.diagnose(list.cells[index].value())
  if options is some(found) { found == tied and not tied.is_empty() } else { tied.is_empty() }
}

spec fn has_lost_character(list: Sheet, index: Int) -> Bool {
  characters.has_lost_character(list.cells[index].value())
}

pub fn Scan.new(take sheet: Sheet) -> Scan { Scan { sheet } }

pub fn Scan.is_done(self) -> Bool { @cells_done >= @sheet.cells.size }

pub fn Scan.advance(edit self, count: Size) {
  end = min(@cells_done + count, @sheet.cells.size)
  for index in @cells_done..end {
    invariant every earlier in 0..index {
      if has_lost_character(@sheet, earlier) {
        @options.get(earlier) is some(tied) and not tied.is_empty()
      }
    }

    invariant every done, _ in @options { done < index }
    invariant every earlier in 0..index { is_diagnosed(@sheet, earlier, @options.get(earlier)) }

    tied = finding.diagnose(@sheet.cells[index].value())
    if not tied.is_empty() { @options[index] = tied }
  }

  @cells_done = end
}

// `findings` is keyed by the cell's index, and has nothing for a healthy cell.
pub type Survey { pub readonly sheet: Sheet, pub readonly findings: Map<Size, Finding> }
  claim every index, found in @findings {
    index < @sheet.cells.size and found.pasted == @sheet.cells[index].value()
  }
  // Any repair that's offered can be written.
  claim every index, found in @findings {
    if index < @sheet.cells.size and found.repair is some(cure) {
      rewrite(@sheet, index, cure.text) is not none
    }
  }
  // No repair takes a cell out of a short row, where any semicolon outside quotes may end one.
  claim every index, found in @findings {
    if index < @sheet.cells.size and found.repair is not none and @sheet.separator == :semicolon {
      item = @sheet.cells[index]
      item.is_quoted or not item.raw.has(';') or not short_rows.is_in_a_short_row(@sheet, index)
    }
  }
  // No cell with a lost character goes without a finding, and so without its flag.
  claim every index in 0..@sheet.cells.size {
    if has_lost_character(@sheet, index) { @findings.has(index) }
  }
  // Every cell was examined, and gets what was found for it.
  claim every index in 0..@sheet.cells.size { is_settled(@sheet, index, @findings.get(index)) }

spec fn is_settled(list: Sheet, index: Size, settled: Finding?) -> Bool {
  require index < list.cells.size

  tied = finding.diagnose(list.cells[index].value())
  found = settled else return tied.is_empty()
  any option in tied { found == as_offered(list, index, option) }
}

fn as_offered(list: Sheet, index: Size, found: Finding) -> Finding {
  require index < list.cells.size
  claim if found.repair is some(cure)
      and (may_be_several_cells(list, index) or rewrite(list, index, cure.text) is none) {
    result.pasted == found.pasted and result.repair is none and result.flag is not none
  } else {
    result == found
  }

  would_move_cells = found.repair is some(cure)
    and (may_be_several_cells(list, index) or rewrite(list, index, cure.text) is none)
  if would_move_cells { found.held_back() } else { found }
}

pub fn Survey.new(take sheet: Sheet) -> Survey { Scan(sheet).finish() }

// One migration garbles many cells. So where chains tie for a cell, it gets the one that fits the
// most cells in the list.
pub fn Scan.finish(take self) -> Survey {
  claim result.sheet == @sheet

  @advance(@sheet.cells.size)
  votes = @count_votes()
  var findings = Map<Size, Finding>()
  for index, tied in @options {
    invariant every done, options in @options {
      _rest.has(done) or options.is_empty() or findings.has(done)
    }

    invariant every done, found in findings {
      done < @sheet.cells.size and is_settled(@sheet, done, found)
    }

    if tied.min_by(found => -(votes.get(found.chain()) else 0)) is some(best) {
      offered = as_offered(@sheet, index, best)
      prove is_settled(@sheet, index, offered)
      findings[index] = offered
    }
  }

  // A cell that's left with no finding had none to choose from.
  prove every index in 0..@sheet.cells.size { findings.has(index) or not @options.has(index) }

  prove every index in 0..@sheet.cells.size {
    findings.has(index) or is_settled(@sheet, index, none)
  }

  Survey { sheet: @sheet, findings }
}

fn Scan.count_votes(self) -> Map<Chain, Int> {
  var votes = Map<Chain, Int>()
  for _, tied in @options {
    for found in tied { votes.get_or_insert(found.chain(), 0) += 1 }
  }

  votes
}

pub data Group { chain: Chain, cells: List<Size> }

// The largest group comes first.
pub fn Survey.groups(self) -> List<Group> {
  claim every group in result {
    every index in group.cells {
      @findings.get(index)?.repair is some(cure) and cure.chain() == group.chain
    }
  }

  // Each cell that has a repair is listed, and only once. No two groups have the same chain.
  claim every index, found in @findings {
    found.repair is none or any group in result { group.cells.has(index) }
  }

  claim every group in result {
    group.cells.size > 0 and group.cells.all_distinct(index => index)
  }

  claim result.all_distinct(group => group.chain)

  var by_chain = Map<Chain, List<Size>>()
  for index, found in @findings {
    invariant every chain, cells in by_chain {
      every member in cells {
        @findings.get(member)?.repair is some(cure) and cure.chain() == chain
      }
    }

    invariant every done, earlier in @findings {
      if not _rest.has(done) and earlier.repair is some(cure) {
        by_chain.get(cure.chain()) is some(cells) and cells.has(done)
      }
    }

    invariant every _, cells in by_chain {
      cells.size > 0
        and cells.all_distinct(member => member)
        and every member in cells { not _rest.has(member) }
    }

    if found.repair is some(cure) { by_chain.get_or_insert(cure.chain(), []).push(index) }
  }

  by_chain.map((chain, cells) => Group { chain, cells }).sorted_by(group => -group.cells.size)
}

pub fn Survey.needs_a_look(self, index: Size) -> Bool {
  @findings.get(index) is some(found) and (found.doubt is not none or found.flag is not none)
}

// A group is approved from its first few samples, so the riskiest come first and repeats last.
pub fn Survey.in_sample_order(self, cells: [Size]) -> List<Size> {
  claim is_permutation(result, cells)

  var seen = Set<Text>(), repeats = Set<Size>()
  for index in cells {
    found = @findings.get(index) else continue
    if seen.has(found.pasted) { repeats.add(index) } else { seen.add(found.pasted) }
  }

  cells.sorted_by(index => (repeats.has(index), not @needs_a_look(index)))
}

// Each cell that isn't empty is counted once, as healthy, repairable, corrected or beyond repair.
// `flagged` is all those beyond repair, and the repairable ones that would still be damaged.
pub data Tally {
  healthy: Int,
  repairable: Int,
  corrected: Int = 0,
  beyond_repair: Int,
  flagged: Int,
}

pub fn Survey.tally(self, corrections: Map<Size, Text> = Map()) -> Tally {
  var counts = Tally {
    healthy: @sheet.cells.count(item => not item.value().is_empty()) - corrections.size,
    repairable: 0,
    corrected: corrections.size,
    beyond_repair: 0,
    flagged: 0,
  }

  for index, found in @findings {
    if corrections.has(index) { continue }
    counts.healthy -= 1
    if found.repair is none { counts.beyond_repair += 1 } else { counts.repairable += 1 }
    if found.flag is not none { counts.flagged += 1 }
  }

  counts
}
