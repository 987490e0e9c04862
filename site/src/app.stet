import widgets/dialog
import widgets/toasts
import widgets/tooltips
import ./rules/job { Job }
import ./session
import ./views/groups
import ./views/review { Review }
import ./views/start { Start }

// A job starts with nothing approved, and only a group's own card can approve anything in it.
claim never uses Job.set_approved except [groups.GroupCard]

view Page() {
  <div class="app">
    <header class="masthead">
      <span class="logo" aria-hidden="true">"é"</span>
      <strong>"Garbled Accent Repair"</strong>
      <span class="muted end wide-only">"Your list never leaves this tab."</span>
    </header>
    match session.stage {
      :pasting => <Start/>
      :scanning(percent) => <Scanning percent={percent}/>
      :reviewing => <Review/>
    }
    <dialog.ConfirmDialog/>
    <toasts.ToastList/>
    <tooltips.Tooltips/>
  </div>
}

view Scanning(percent: Int) {
  <main class="scanning stack">
    <h1>"Trying chains on each cell…"</h1>
    <progress aria-label="Cells examined" max="100" value={percent}></progress>
    <button on.click={session.go_back()}>"Cancel"</button>
  </main>
}
