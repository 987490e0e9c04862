// The cells that need a person, since no repair can make them whole.
import fields
import extra/data_table
import ../rules/tracing
import ../session
import ./cell_parts { CellPlace }
import ./cell_text { Highlighted }

data FlaggedCell { index: Size, text: Text, problem: Text, has_repair: Bool }
FlaggedCell is fields.Fields

const columns: List<data_table.Column> = [
  data_table.column("place", "Cell", sortable: false, has_data: false),
  data_table.column("text", "Text"),
  data_table.column("problem", "Problem", filter: true),
]

live flagged_cells = session.surveyed.findings.keys().filter_map(index => {
  found = try session.surveyed.findings.get(index)
  flag = try session.chosen.flag_of(session.surveyed, index)
  FlaggedCell {
    index,
    text: found.best_text(),
    problem: flag.label,
    has_repair: found.repair is not none,
  }
})

pub view Flagged() {
  live table = data_table.table(@flagged_cells, flagged => "{flagged.index}", columns)
  var opened_at: Size? = none

  // A corrected cell's row goes, so the keyboard carries on from the one that takes its place.
  task keep_her_place {
    restart on session.inspected

    if session.inspected is some(index) {
      @opened_at = @table.page.find_where(row => row.record.index == index)
    } else if @opened_at is some(at) {
      next = @table.page.get(at) else @table.page.last() else return Window.focus("flagged")
      Window.focus("flagged-{next.record.index}")
    }
  }

  <div class="panel" id="flagged" tabindex="-1">
    <p class="muted">
      "A flagged cell can’t be made whole from what was pasted, and this page won’t guess. "
      "Look it up in the old system, or ask the customer, and then open the cell to correct it."
    </p>
    <data_table.DataTable
      table={@table}
      label="Flagged cells"
      empty={
        if session.corrections.is_empty() {
          "No cells were flagged."
        } else {
          "No flagged cells are left."
        }
      }
    >
      view cell(flagged, field) {
        match field {
          "place" => <CellPlace index={flagged.index} id="flagged-{flagged.index}"/>
          "text" => <div>
            <Highlighted spans={tracing.highlight_flags(flagged.text)} tone={:flagged}/>
            if flagged.has_repair { <span class="muted">" (after its repair)"</span> }
          </div>
          else => <span class="problem">{flagged.problem}</span>
        }
      }
    </data_table.DataTable>
  </div>
}
