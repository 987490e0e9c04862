import widgets/dialog
import widgets/toasts
import widgets/tooltips
import ./rules/job { Job }
import ./rules/report
import ./rules/saving
import ./session
import ./views/correction_form
import ./views/groups
import ./views/review { Review }
import ./views/start { Start }

// A job starts with nothing approved, and only a group's own card can approve anything in it.
claim never uses Job.set_approved except [groups.GroupCard]
claim never uses Job.set_corrections_approved except [groups.CorrectionsCard]

// Only her saving makes a correction, and only its row on the card can remove it.
claim never uses Job.correct except [correction_form.CorrectionForm]
claim never uses Job.remove_correction except [groups.CorrectionCell]

// Only a sample's own box can leave a cell out, or put it back.
claim never uses Job.set_included except [groups.SampleCell]

// All that's ever copied is the export of the job under review.
claim before Clipboard.write(text) {
  any session.exported_list() returned list { text == list }
}

// A download is that too, in the bytes that `file_bytes` claims to give, or else is the report.
claim before Files.download(file) {
  any Files.from_bytes(_, _, _) returned made { made == file }
}

claim before Files.from_bytes(name, _, bytes) {
  if name == "repair-report.csv" {
    any report.write(_, _) returned text { bytes == "\u{feff}{text}".bytes }
  } else {
    any session.exported_list() returned list {
      any saving.file_bytes(given, _, _) returned made { given == list and made == bytes }
    }
  }
}

view Page() {
  <div class="app">
    <header class="masthead">
      <span class="logo" aria-hidden="true">"é"</span>
      <strong>"Garbled Accent Repair"</strong>
      <span class="muted end wide-only">"Your list never leaves this tab."</span>
    </header>
    match session.stage {
      :pasting => <Start/>
      :scanning(percent) => <Scanning percent={percent}/>
      :reviewing => <Review/>
    }
    <dialog.ConfirmDialog/>
    <toasts.ToastList/>
    <tooltips.Tooltips/>
  </div>
}

view Scanning(percent: Int) {
  <main class="scanning stack">
    <h1>"Trying chains on each cell…"</h1>
    <progress aria-label="Cells examined" max="100" value={percent}></progress>
    <button on.click={session.go_back()}>"Cancel"</button>
  </main>
}
