// A card for each chain, with samples to approve it from, and one for her own corrections.
import fields
import icons { Icon }
import extra/data_table { Query }
import ../rules/choices { corrected_label }
import ../rules/repair
import ../rules/survey { Group }
import ../rules/tracing
import ../session
import ./cell_parts { CellPlace, Warnings }
import ./marked_text { Correction, MarkedText, Specimen, Visible }

pub view Groups() {
  <div class="groups" tabindex="-1">
    if not session.corrections.is_empty() { <CorrectionsCard/> }
    if session.groups.is_empty() {
      <p class="empty">"There are no repairs to approve."</p>
    } else {
      <p class="muted">
        "The cells in a group were all damaged in the same way. Approve it if its samples look right."
      </p>
    }
    for group in session.groups key repair.chain_label(group.chain) { <GroupCard group={group}/> }
  </div>
}

view GroupCard(group: Group) {
  live label = repair.chain_label(group.chain)
  live is_approved = session.chosen.approved.has(group.chain)
  live uncorrected = group.cells.filter(index => not session.corrections.has(index))
  live corrected = group.cells.size - @uncorrected.size
  live left_out = @uncorrected.count(index => session.chosen.skipped.has(index))
  live to_check = @uncorrected.count(index => session.surveyed.needs_a_look(index))

  <section class="group" class.is-approved={@is_approved} aria-label={@label}>
    <header>
      <div>
        <h2>{@label}</h2>
        <p class="counts">
          {group.cells.size.with_noun("cell", "cells")}
          if @to_check > 0 { " · {@to_check.with_commas()} to look at closely" }
          if @left_out > 0 { " · {@left_out.with_commas()} left out" }
          if @corrected > 0 { " · {@corrected.with_commas()} corrected by hand" }
        </p>
      </div>
      <ApproveButton
        label={@label}
        is_approved={@is_approved}
        on.change={session.set_approved(group.chain, value)}
      />
    </header>
    if group.cells.first() is some(index)
        and session.surveyed.findings.get(index)?.repair is some(cure) {
      <Specimen cure={cure}/>
    }
    <Samples cells={session.surveyed.in_sample_order(group.cells)} label={@label} choice="Include">
      view sample_cell(index, field) { <SampleCell index={index} field={field}/> }
    </Samples>
  </section>
}

view CorrectionsCard() {
  live is_approved = session.chosen.approves_corrections

  <section
    class="group"
    class.is-approved={@is_approved}
    aria-label={corrected_label}
    tabindex="-1"
  >
    <header>
      <div>
        <h2>{corrected_label}</h2>
        <p class="counts">{session.corrections.size.with_noun("cell", "cells")}</p>
      </div>
      <ApproveButton
        label={corrected_label}
        is_approved={@is_approved}
        on.change={session.set_corrections_approved(value)}
      />
    </header>
    <Samples cells={session.corrections.keys().sorted()} label={corrected_label} choice="Edit">
      view sample_cell(index, field) { <CorrectionCell index={index} field={field}/> }
    </Samples>
  </section>
}

view ApproveButton(label: Str, is_approved: Bool, on.change: Bool) {
  <button
    class="approve"
    aria-label="Approve {label}"
    aria-pressed={is_approved}
    on.click={on.change(not is_approved)}
  >
    if is_approved { <Icon name={icons.check}/> "Approved" } else { "Approve" }
  </button>
}

data Sample { index: Size }
Sample is fields.Fields

const samples_per_page = 5

// `choice` heads the last column, which has each row's controls.
view Samples(cells: List<Size>, label: Str, choice: Str, sample_cell: view(Size, Text)) {
  var query = Query { page_size: samples_per_page }
  live columns: List<data_table.Column> = [
    data_table.column("place", "Cell", sortable: false, has_data: false),
    data_table.column("before", "Before", sortable: false, has_data: false),
    data_table.column("after", "After", sortable: false, has_data: false),
    data_table.column("choice", choice, sortable: false, has_data: false),
  ]
  live table = data_table.table(
    cells.map(index => Sample { index }),
    sample => "{sample.index}",
    @columns,
    @query,
    on.query: @query = value,
  )

  <data_table.Table table={@table} label="Samples of {label}" class="samples">
    view cell(sample, field) { sample_cell(sample.index, field) }
  </data_table.Table>
  if cells.size > samples_per_page {
    <data_table.Footer table={@table} label="Pages of {label}"/>
  }
}

view SampleCell(index: Size, field: Str) {
  found = session.surveyed.findings.get(index) else return
  cure = found.repair else return
  is_corrected = session.corrections.has(index)

  match field {
    "place" => <CellPlace index={index}/>
    "before" => <MarkedText spans={tracing.marked_stages(cure)[0]} tone={:garbled}/>
    "after" => <div class.is-overruled={is_corrected}>
      <MarkedText spans={tracing.marked_stages(cure)[cure.layers.size]} tone={:mended}/>
      if is_corrected {
        <span class="badge tone-corrected">{corrected_label}</span>
      } else {
        <Warnings found={found}/>
      }
    </div>
    else => <input
      type="checkbox"
      aria-label="Include {session.place_name(index)}"
      checked={not session.chosen.skipped.has(index) and not is_corrected}
      disabled={is_corrected}
      on.change={session.set_included(index, checked)}
    />
  }
}

view CorrectionCell(index: Size, field: Str) {
  typed = session.corrections.get(index) else return

  match field {
    "place" => <CellPlace index={index}/>
    "before" => <bdi class="cell-text">
      <Visible text={session.surveyed.sheet.cells[index].value()}/>
    </bdi>
    "after" => <Correction typed={typed}/>
    else => <div class="row-buttons">
      <button
        class="ghost icon small"
        aria-label="Change {session.place_name(index)}"
        data-tip="Change"
        on.click={session.inspect(index)}
      >
        <Icon name={icons.pencil}/>
      </button>
      <button
        class="ghost icon small"
        aria-label="Remove {session.place_name(index)}"
        data-tip="Remove"
        on.click={session.remove_correction(index)}
      >
        <Icon name={icons.trash_2}/>
      </button>
    </div>
  }
}
