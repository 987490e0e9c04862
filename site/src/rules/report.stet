// A record of every cell that wasn't healthy or was corrected, to attach to a ticket or to work
// through by hand.
import csv
import ./choices { Choices, corrected_label }
import ./finding { Finding }
import ./repair
import ./survey { Survey }

pub fn write(survey: Survey, chosen: Choices) -> Text {
  var writer = csv.Writer.for_people(',')
  writer.write_row(["Row", "Column", "Pasted", "Exported", "Outcome", "Damage", "Flag"])
  for index, item in survey.sheet.cells {
    found: read Finding? = survey.findings.get(index)
    if found is none and not chosen.corrections.has(index) { continue }
    place = survey.sheet.place_of(index)
    writer.write_row([
      "{place.row + 1}",
      "{place.column + 1}",
      item.value(),
      chosen.value_of(survey, index),
      outcome(survey, chosen, index),
      repair.chain_label(found?.chain() else []),
      found?.flag?.label else "",
    ])
  }

  writer.take_text()
}

fn outcome(survey: Survey, chosen: Choices, index: Size) -> Str {
  if chosen.correction_for(index) is not none { return corrected_label }
  if chosen.repair_for(survey, index) is none { "Untouched" } else { "Repaired" }
}
