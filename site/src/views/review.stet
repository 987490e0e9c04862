import widgets/tabs
import ../rules/file_text { AmbiguousFile, ReadAs }
import ../rules/tracing
import ../session
import ./cell_text { Highlighted }
import ./export_bar { ExportBar }
import ./flagged { Flagged }
import ./groups { Groups }
import ./inspector { Inspector }
import ./settings { Settings }
import ./whole_list { WholeList }

type Section = groups | flagged | whole_list

pub view Review() {
  var section = Section.groups
  live decoding = session.source.ambiguous_file()?.decoding.id()
  live group_count = session.groups.size + if session.corrections.is_empty() { 0 } else { 1 }

  <main class="review">
    <Summary/>
    <tabs.Tabs
      id="sections"
      aria-label="Sections"
      items={Section.all}
      selected={@section}
      on.select={@section = value}
    >
      view label(item) {
        match item {
          :groups => "Groups ({@group_count})"
          :flagged => "Flagged ({session.tally.flagged.with_commas()})"
          :whole_list => "Whole list"
        }
      }
    </tabs.Tabs>
    // Another separator or code page makes other cells, so the tables start over.
    <tabs.Panel id="sections" key={(session.surveyed.sheet.separator, @decoding)}>
      match @section {
        :groups => <Groups/>
        :flagged => <Flagged/>
        :whole_list => <WholeList/>
      }
    </tabs.Panel>
    <ExportBar/>
    if session.inspected is some(index) { <Inspector key={index} index={index}/> }
  </main>
}

view Summary() {
  live tally = session.tally
  live total = @tally.healthy + @tally.repairable + @tally.corrected + @tally.beyond_repair
  live shares: List<(Share, Int)> = [
    (:healthy, @tally.healthy),
    (:approved, session.repair_count),
    (:waiting, @tally.repairable - session.repair_count),
    (:corrected, @tally.corrected),
    (:beyond, @tally.beyond_repair),
  ]

  <header class="summary stack">
    <Settings/>
    <h1 tabindex="-1" autofocus>
      if @tally.repairable > 0 {
        "{@tally.repairable.with_commas()} of {@total.with_noun("cell", "cells")} can be repaired"
      } else if @tally.corrected > 0 {
        "{@tally.corrected.with_commas()} of {@total.with_noun("cell", "cells")} corrected by hand"
      } else if @tally.flagged > 0 {
        "Nothing here can be repaired exactly"
      } else {
        "No damage found in {@total.with_noun("cell", "cells")}"
      }
    </h1>
    <div class="shares" aria-hidden="true">
      for (share, count) in @shares key share {
        if count > 0 {
          <span class="share-{share.name}" style.flex-grow="{count}"></span>
        }
      }
    </div>
    <ul class="legend">
      for (share, count) in @shares key share {
        if share == :corrected and count == 0 { continue }
        <li class="share-{share.name}"><b>{count.with_commas()}</b> " {share.label(count)}"</li>
      }
    </ul>
    if session.source.read_as is some(read_as) { <EncodingNotice read_as={read_as}/> }
    if session.source.ambiguous_file() is some(file) { <DecodingChoice file={file}/> }
  </header>
}

view EncodingNotice(read_as: ReadAs) {
  if read_as is :ambiguous(file) and file.decoding == :alone(:utf8) { return }

  <p class="verdict tone-flagged">
    if read_as is :ambiguous(AmbiguousFile { guess: :alone(:utf8), .. }) {
      "This file was read as {read_as.label()}, as you chose. "
    } else {
      "This file isn’t UTF-8, so it was read as {read_as.label()}. "
    }
    "The download will be {session.save_as.label()}."
  </p>
}

view DecodingChoice(file: AmbiguousFile) {
  live telling = file.telling_cells(session.surveyed.sheet)

  fn choose(id: Str) {
    session.read_as(
      file.decodings().first_where(decoding => decoding.id() == id) else panic("it's an option")
    )
  }

  <div class="row read-as">
    <label>
      "Read as"
      <select value={file.decoding.id()} on.change={choose(value)}>
        for decoding in file.decodings() key decoding.id() {
          <option value={decoding.id()}>{decoding.label()}</option>
        }
      </select>
    </label>
    <span class="muted">"Pick the one that makes these look right:"</span>
    <ul aria-label="Cells that depend on the code page">
      for at, text in @telling key at {
        <li><Highlighted spans={tracing.highlight_hidden(text)} tone={:flagged}/></li>
      }
    </ul>
  </div>
}

type Share = healthy | approved | waiting | corrected | beyond

fn Share.label(self, count: Int) -> Text {
  repairs = if count == 1 { "repair" } else { "repairs" }
  match self {
    :healthy => "healthy"
    :approved => "{repairs} approved"
    :waiting => "{repairs} not approved"
    :corrected => "corrected by hand"
    :beyond => "beyond repair"
  }
}
