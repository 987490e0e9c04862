// The list as it would be exported now.
import fields
import icons { Icon }
import extra/data_table
import ../rules/choices { corrected_label }
import ../rules/finding { Finding }
import ../rules/tracing
import ../session
import ./cell_text { After, Before, Correction, Highlighted }

// The columns aren't known in advance, so `text` holds the whole row for the search to read.
data ListRow { number: Size, text: Text }
ListRow is fields.Fields

pub view WholeList() {
  live all_rows = List.filled_by(session.surveyed.sheet.row_count(), row => {
    indexes = session.surveyed.sheet.cells_in_row(row)
    values = indexes.map(index => session.chosen.value_of(session.surveyed, index))
    ListRow { number: row + 1, text: values.join(" ") }
  })

  live rows = @all_rows.filter(row => row.number > 1 or not session.has_header)
  live columns = columns_named(session.column_names)
  live table = data_table.table(@rows, row => "{row.number}", @columns)

  <div class="panel">
    <p class="muted">
      "This is what you’ll export. Green is repaired, blue is corrected by hand, red isn’t approved, "
      "and amber is flagged. Press a cell’s pencil to correct it."
    </p>
    <data_table.Search table={@table} label="Search the list"/>
    <data_table.Table table={@table} label="The whole list" cards={false} class="whole-list">
      view header(position, column) {
        if session.has_header
            and column.field.to_int() is some(at)
            and session.surveyed.sheet.cells_in_row(0).get(at) is some(index) {
          <th scope="col">{column.label}<CorrectButton index={index}/></th>
        } else {
          <data_table.Header table={@table} index={position} column={column}/>
        }
      }
      view cell(row, field) {
        if field.to_int() is some(column) {
          indexes = session.surveyed.sheet.cells_in_row(row.number - 1)
          if indexes.get(column) is some(index) { <ListCell index={index}/> }
        } else {
          <span class="place">"{row.number}"</span>
        }
      }
    </data_table.Table>
    <data_table.Footer table={@table}/>
  </div>
}

fn columns_named(names: [Text]) -> List<data_table.Column> {
  var columns: List<data_table.Column> = [
    data_table.column("number", "Row", sortable: false, also_shows: ["text"]),
  ]
  for position, name in names {
    columns.push(data_table.column("{position}", name, sortable: false, has_data: false))
  }

  columns
}

view ListCell(index: Size) {
  if session.chosen.correction_for(index) is some(typed) {
    <Correction typed={typed}/>
  } else if session.corrections.has(index) {
    <Highlighted
      spans={tracing.highlight_flags(session.surveyed.sheet.cells[index].value())}
      tone={:garbled}
    />
  } else if session.surveyed.findings.get(index) is some(found) {
    <DamagedCell index={index} found={found}/>
  } else {
    // Unlike CellText, this shows a healthy cell as she'd read it, with no character named.
    <bdi class="cell-text">{session.surveyed.sheet.cells[index].value()}</bdi>
  }
  <CorrectButton index={index}/>
}

view CorrectButton(index: Size) {
  if session.surveyed.sheet.cells[index].value().is_empty() { return }

  <button
    class="ghost icon small pencil"
    aria-label="Correct {session.place_name(index)}"
    on.click={session.inspect(index)}
  >
    <Icon name={icons.pencil}/>
  </button>
  if session.corrections.has(index) {
    if session.chosen.approves_corrections {
      <span class="badge tone-corrected">{corrected_label}</span>
    } else {
      <span class="badge tone-garbled">"Correction not approved"</span>
    }
  }
}

view DamagedCell(index: Size, found: Finding) {
  if session.chosen.repair_for(session.surveyed, index) is some(cure) {
    <After cure={cure}/>
  } else if found.repair is some(cure) {
    <Before cure={cure}/>
  } else {
    <Highlighted spans={tracing.highlight_flags(found.pasted)} tone={:flagged}/>
  }
  if found.flag is some(flag) {
    <span class="flag" role="img" aria-label={flag.label}><Icon name={icons.flag}/></span>
  }
}
