// Finds what a cell with lost characters may have said, among the other cells in its column.
import ./characters { is_ascii, is_placeholder }
import ./choices { Choices }
import ./survey { Survey }

pub data Match { text: Text, cells: Int }

const max_matches = 5

// The commonest comes first, and then the one that's nearest the top.
pub fn find(survey: Survey, chosen: Choices, index: Size) -> List<Match> {
  require index < survey.sheet.cells.size
  claim result.size <= 5

  // Nothing is made up: each one is what an unflagged cell in that column says.
  claim every found in result { is_in_column(survey, chosen, index, found.text) }

  damaged = chosen.best_text(survey, index).char_list()
  if not damaged.any(is_placeholder) { return [] }
  var counts = Map<Text, Int>()
  for other in survey.sheet.column_of(index) {
    invariant every text, _ in counts { is_in_column(survey, chosen, index, text) }

    if chosen.flag_of(survey, other) is none { counts.increment(chosen.best_text(survey, other)) }
  }

  var matches = counts
    .filter((text, _) => fits(damaged, text.char_list()))
    .map((text, cells) => Match { text, cells })
  matches.sort_by(found => -found.cells)
  matches.truncate(min(matches.size, max_matches))
  matches
}

spec fn is_in_column(survey: Survey, chosen: Choices, index: Size, text: Str) -> Bool {
  any other in 0..survey.sheet.cells.size {
    survey.sheet.column_number(other) == survey.sheet.column_number(index)
      and (chosen.corrections.has(other) or survey.findings.get(other)?.flag is none)
      and chosen.best_text(survey, other) == text
  }
}

// Whether `whole` is `damaged` with characters outside ASCII for each run of placeholders: at least
// one, and at most as many as the run has.
fn fits(damaged: [Char], whole: [Char]) -> Bool {
  // An accent that survived beside a run can be lined up in several ways, so this keeps each place
  // in `whole` that `damaged` could have reached so far, in order.
  var places: List<Size> = [0]
  for at, char in damaged {
    is_lost = is_placeholder(char)
    may_skip = is_lost and at > 0 and is_placeholder(damaged[at - 1])
    var reached = List<Size>()
    for place in places {
      if may_skip and reached.last() != place { reached.push(place) }
      next = whole.get(place) else continue
      is_match = if is_lost { not is_ascii(next) } else { next == char }
      if is_match { reached.push(place + 1) }
    }

    if reached.is_empty() { return false }
    places = reached
  }

  places.has(whole.size)
}
