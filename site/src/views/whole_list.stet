// The list as it would be exported now.
import fields
import icons { Icon }
import extra/data_table
import ../rules/finding { Finding }
import ../rules/tracing
import ../session
import ./marked_text { MarkedText }

// The columns aren't known in advance, so `text` holds the whole row for the search to read.
data ListRow { number: Size, text: Text }
ListRow is fields.Fields

pub view WholeList() {
  live all_rows = List.filled_by(session.surveyed.sheet.row_count(), row => {
    indexes = session.surveyed.sheet.cells_in_row(row)
    values = indexes.map(index => session.chosen.value_of(session.surveyed, index))
    ListRow { number: row + 1, text: values.join(" ") }
  })

  live rows = @all_rows.filter(row => row.number > 1 or not session.has_header)
  live columns = columns_named(session.column_names)
  live table = data_table.table(@rows, row => "{row.number}", @columns)

  <div class="panel">
    <p class="muted">
      "This is what you’ll export. Green is repaired, red isn’t approved, and amber is flagged."
    </p>
    <data_table.Search table={@table} label="Search the list"/>
    <data_table.Table table={@table} label="The whole list" cards={false} class="whole-list">
      view cell(row, field) {
        if field.to_int() is some(column) {
          indexes = session.surveyed.sheet.cells_in_row(row.number - 1)
          if indexes.get(column) is some(index) { <ListCell index={index}/> }
        } else {
          <span class="place">"{row.number}"</span>
        }
      }
    </data_table.Table>
    <data_table.Footer table={@table}/>
  </div>
}

fn columns_named(names: [Text]) -> List<data_table.Column> {
  var columns: List<data_table.Column> = [
    data_table.column("number", "Row", sortable: false, also_shows: ["text"]),
  ]
  for position, name in names {
    columns.push(data_table.column("{position}", name, sortable: false, has_data: false))
  }

  columns
}

view ListCell(index: Size) {
  if session.surveyed.findings.get(index) is some(found) {
    <DamagedCell index={index} found={found}/>
  } else {
    <bdi class="cell-text">{session.surveyed.sheet.cells[index].value()}</bdi>
  }
}

view DamagedCell(index: Size, found: Finding) {
  if session.chosen.repair_for(session.surveyed, index) is some(cure) {
    <MarkedText spans={tracing.marked_stages(cure)[cure.layers.size]} tone={:mended}/>
  } else if found.repair is some(cure) {
    <MarkedText spans={tracing.marked_stages(cure)[0]} tone={:garbled}/>
  } else {
    <MarkedText spans={tracing.marked_flags(found.pasted)} tone={:flagged}/>
  }
  if found.flag is some(flag) {
    <span class="flag" role="img" aria-label={flag.label}><Icon name={icons.flag}/></span>
  }
}
