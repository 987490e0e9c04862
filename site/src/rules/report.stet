// A record of every cell that wasn't healthy, to attach to a ticket or to work through by hand.
import csv
import ./choices { Choices }
import ./repair
import ./survey { Survey }

pub fn write(survey: Survey, chosen: Choices) -> Text {
  var writer = csv.Writer.for_people(',')
  writer.write_row(["Row", "Column", "Pasted", "Exported", "Outcome", "Damage", "Flag"])
  for index, found in survey.findings {
    place = survey.sheet.place_of(index)
    writer.write_row([
      "{place.row + 1}",
      "{place.column + 1}",
      found.pasted,
      chosen.value_of(survey, index),
      if chosen.repair_for(survey, index) is none { "Untouched" } else { "Repaired" },
      repair.chain_label(found.chain()),
      found.flag?.label else "",
    ])
  }

  writer.take_text()
}
