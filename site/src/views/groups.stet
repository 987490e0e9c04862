// A card for each chain, with samples to approve it from.
import fields
import icons { Icon }
import extra/data_table { Query }
import ../rules/repair
import ../rules/survey { Group }
import ../rules/tracing
import ../session
import ./cell_parts { CellPlace, Warnings }
import ./marked_text { MarkedText, Specimen }

pub view Groups() {
  <div class="groups">
    if session.groups.is_empty() {
      <p class="empty">"There are no repairs to approve."</p>
    } else {
      <p class="muted">
        "The cells in a group were all damaged in the same way. Approve it if its samples look right."
      </p>
    }
    for group in session.groups key repair.chain_label(group.chain) { <GroupCard group={group}/> }
  </div>
}

view GroupCard(group: Group) {
  live label = repair.chain_label(group.chain)
  live is_approved = session.chosen.approved.has(group.chain)
  live left_out = group.cells.count(index => session.chosen.skipped.has(index))
  live to_check = group.cells.count(index => session.surveyed.needs_a_look(index))

  <section class="group" class.is-approved={@is_approved} aria-label={@label}>
    <header>
      <div>
        <h2>{@label}</h2>
        <p class="counts">
          {group.cells.size.with_noun("cell", "cells")}
          if @to_check > 0 { " · {@to_check.with_commas()} to look at closely" }
          if @left_out > 0 { " · {@left_out.with_commas()} left out" }
        </p>
      </div>
      <button
        class="approve"
        aria-label="Approve {@label}"
        aria-pressed={@is_approved}
        on.click={session.set_approved(group.chain, not @is_approved)}
      >
        if @is_approved { <Icon name={icons.check}/> "Approved" } else { "Approve" }
      </button>
    </header>
    if group.cells.first() is some(index)
        and session.surveyed.findings.get(index)?.repair is some(cure) {
      <Specimen cure={cure}/>
    }
    <Samples cells={session.surveyed.in_sample_order(group.cells)} label={@label}/>
  </section>
}

data Sample { index: Size }
Sample is fields.Fields

const samples_per_page = 5

const sample_columns: List<data_table.Column> = [
  data_table.column("place", "Cell", sortable: false, has_data: false),
  data_table.column("before", "Before", sortable: false, has_data: false),
  data_table.column("after", "After", sortable: false, has_data: false),
  data_table.column("include", "Include", sortable: false, has_data: false),
]

view Samples(cells: List<Size>, label: Str) {
  var query = Query { page_size: samples_per_page }
  live table = data_table.table(
    cells.map(index => Sample { index }),
    sample => "{sample.index}",
    sample_columns,
    @query,
    on.query: @query = value,
  )

  <data_table.Table table={@table} label="Samples of {label}" class="samples">
    view cell(sample, field) { <SampleCell index={sample.index} field={field}/> }
  </data_table.Table>
  if cells.size > samples_per_page {
    <data_table.Footer table={@table} label="Pages of {label}"/>
  }
}

view SampleCell(index: Size, field: Str) {
  found = session.surveyed.findings.get(index) else return
  cure = found.repair else return

  match field {
    "place" => <CellPlace index={index}/>
    "before" => <MarkedText spans={tracing.marked_stages(cure)[0]} tone={:garbled}/>
    "after" => <div>
      <MarkedText spans={tracing.marked_stages(cure)[cure.layers.size]} tone={:mended}/>
      <Warnings found={found}/>
    </div>
    else => <input
      type="checkbox"
      aria-label="Include {session.place_name(index)}"
      checked={not session.chosen.skipped.has(index)}
      on.change={session.set_included(index, checked)}
    />
  }
}
