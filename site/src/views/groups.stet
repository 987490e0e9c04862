// A card for each chain, with samples to approve it from, and one for her own corrections.
import fields
import icons { Icon }
import extra/data_table { Query }
import ../rules/choices { corrected_label }
import ../rules/repair
import ../rules/survey { Group }
import ../session
import ./cell_parts { CellPlace, Warnings }
import ./cell_text { After, Before, CellText, Correction, Specimen }

pub view Groups() {
  <div class="groups" tabindex="-1">
    if not session.corrections.is_empty() { <CorrectionsCard/> }
    if session.groups.is_empty() {
      <p class="empty">"There are no repairs to approve."</p>
    } else {
      <p class="muted">
        "The cells in a group were all damaged in the same way. Approve it if its samples look right."
      </p>
    }
    for group in session.groups key repair.chain_label(group.chain) { <GroupCard group={group}/> }
  </div>
}

view GroupCard(group: Group) {
  live label = repair.chain_label(group.chain)
  live samples = session.surveyed.in_sample_order(group.cells)
  live uncorrected = group.cells.filter(index => not session.corrections.has(index))
  live notes: List<(Int, Text)> = [
    (@uncorrected.count(index => session.surveyed.needs_a_look(index)), "to look at closely"),
    (@uncorrected.count(index => session.chosen.skipped.has(index)), "left out"),
    (group.cells.size - @uncorrected.size, "corrected by hand"),
  ]

  <Card
    label={@label}
    cell_count={group.cells.size}
    notes={@notes}
    is_approved={session.chosen.approved.has(group.chain)}
    on.approve={session.set_approved(group.chain, value)}
  >
    if group.cells.first() is some(index)
        and session.surveyed.findings.get(index)?.repair is some(cure) {
      <Specimen cure={cure}/>
    }
    <Samples cells={@samples} label={@label} choice="Include">
      view sample_cell(index, field) { <SampleCell index={index} field={field}/> }
    </Samples>
  </Card>
}

view CorrectionsCard() {
  // The card takes the focus when the row that had it is removed.
  <Card
    label={corrected_label}
    cell_count={session.corrections.size}
    is_approved={session.chosen.approves_corrections}
    on.approve={session.set_corrections_approved(value)}
    tabindex="-1"
  >
    <Samples cells={session.corrections.keys().sorted()} label={corrected_label} choice="Edit">
      view sample_cell(index, field) { <CorrectionCell index={index} field={field}/> }
    </Samples>
  </Card>
}

// Each of the `notes` counts some of the card's cells, and is left out if there are none.
view Card(
  label: Str,
  cell_count: Size,
  notes: List<(Int, Text)> = [],
  is_approved: Bool,
  on.approve: Bool,
  children: view(),
  ...section,
) {
  <section class="group" class.is-approved={is_approved} aria-label={label} ...>
    <header>
      <div>
        <h2>{label}</h2>
        <p class="counts">
          {cell_count.with_noun("cell", "cells")}
          for (count, note) in notes key note {
            if count > 0 { " · {count.with_commas()} {note}" }
          }
        </p>
      </div>
      <button
        class="approve"
        aria-label="Approve {label}"
        aria-pressed={is_approved}
        on.click={on.approve(not is_approved)}
      >
        if is_approved { <Icon name={icons.check}/> "Approved" } else { "Approve" }
      </button>
    </header>
    children()
  </section>
}

data Sample { index: Size }
Sample is fields.Fields

const samples_per_page = 5

// `choice` heads the last column, which has each row's controls.
view Samples(cells: List<Size>, label: Str, choice: Str, sample_cell: view(Size, Text)) {
  var query = Query { page_size: samples_per_page }
  live columns: List<data_table.Column> = [
    data_table.column("place", "Cell", sortable: false, has_data: false),
    data_table.column("before", "Before", sortable: false, has_data: false),
    data_table.column("after", "After", sortable: false, has_data: false),
    data_table.column("choice", choice, sortable: false, has_data: false),
  ]
  live table = data_table.table(
    cells.map(index => Sample { index }),
    sample => "{sample.index}",
    @columns,
    @query,
    on.query: @query = value,
  )

  <data_table.Table table={@table} label="Samples of {label}" class="samples">
    view cell(sample, field) { sample_cell(sample.index, field) }
  </data_table.Table>
  if cells.size > samples_per_page {
    <data_table.Footer table={@table} label="Pages of {label}"/>
  }
}

view SampleCell(index: Size, field: Str) {
  found = session.surveyed.findings.get(index) else return
  cure = found.repair else return
  is_corrected = session.corrections.has(index)

  match field {
    "place" => <CellPlace index={index}/>
    "before" => <Before cure={cure}/>
    "after" => <div class.is-overruled={is_corrected}>
      <After cure={cure}/>
      if is_corrected {
        <span class="badge tone-corrected">{corrected_label}</span>
      } else {
        <Warnings found={found}/>
      }
    </div>
    else => <input
      type="checkbox"
      aria-label="Include {session.place_name(index)}"
      checked={not session.chosen.skipped.has(index) and not is_corrected}
      disabled={is_corrected}
      on.change={session.set_included(index, checked)}
    />
  }
}

view CorrectionCell(index: Size, field: Str) {
  typed = session.corrections.get(index) else return

  match field {
    "place" => <CellPlace index={index}/>
    "before" => <CellText text={session.surveyed.sheet.cells[index].value()}/>
    "after" => <Correction typed={typed}/>
    else => <div class="row-buttons">
      <button
        class="ghost icon small"
        aria-label="Change {session.place_name(index)}"
        data-tip="Change"
        on.click={session.inspect(index)}
      >
        <Icon name={icons.pencil}/>
      </button>
      <button
        class="ghost icon small"
        aria-label="Remove {session.place_name(index)}"
        data-tip="Remove"
        on.click={session.remove_correction(index)}
      >
        <Icon name={icons.trash_2}/>
      </button>
    </div>
  }
}
