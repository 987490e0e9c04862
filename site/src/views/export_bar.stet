import icons { Icon }
import widgets/toasts
import ../rules/report
import ../rules/sheet { byte_order_mark }
import ../session

// Without a byte order mark, Excel misreads a UTF-8 file and garbles it all over again.
var is_for_excel = false

const excel_tip = "Adds a byte order mark to the download, so that Excel doesn't garble it again."

live corrections_made = if session.chosen.approves_corrections {
  session.corrections.size
} else {
  0
}

live corrections_waiting = session.corrections.size - @corrections_made

fn download_list() {
  list = session.exported_list()
  needs_mark = @is_for_excel and not list.starts_with(byte_order_mark)
  mark = if needs_mark { byte_order_mark } else { "" }
  download("repaired.{session.surveyed.sheet.separator.extension}", "{mark}{list}")
}

fn download_report() {
  download("repair-report.csv", "{byte_order_mark}{report.write(session.surveyed, session.chosen)}")
}

fn download(name: Str, text: Str) {
  Files.download(Files.from_bytes(name, "application/octet-stream", text))
}

action copy_list() {
  skip if running

  var changes = session.repair_count.with_noun("repair", "repairs")
  if @corrections_made > 0 {
    changes.add(" and {@corrections_made.with_noun("correction", "corrections")}")
  }

  if await Clipboard.write(session.exported_list()) {
    toasts.show("Copied the list, with {changes}.", kind: :success)
  } else {
    toasts.show("This browser wouldn't copy it. Download it instead.", kind: :error)
  }
}

pub view ExportBar() {
  <footer class="export row">
    <div role="status">
      if session.repair_count > 0 {
        <p>"{session.repair_count.with_noun("cell", "cells")} will be repaired."</p>
      } else if @corrections_made == 0 {
        <p>"No cells will change."</p>
      }
      if @corrections_made > 0 {
        <p>"{@corrections_made.with_noun("correction", "corrections")} will be made."</p>
      }
      if @corrections_waiting > 0 {
        <p class="waiting">
          <Icon name={icons.triangle_alert}/>
          "{@corrections_waiting.with_noun("correction isn’t", "corrections aren’t")} approved."
        </p>
      }
    </div>
    // The pointer rests on the label, but the keyboard's focus goes to the box.
    <label class="end" data-tip={excel_tip}>
      <input type="checkbox" data-tip={excel_tip} checked={edit @is_for_excel}/>
      "For Excel"
    </label>
    <div class="row">
      <button
        data-tip="Downloads a CSV of every repaired, flagged or corrected cell."
        on.click={download_report()}
      >
        "Report"
      </button>
      <button on.click={copy_list()}><Icon name={icons.clipboard}/>"Copy"</button>
      <button class="primary" on.click={download_list()}>
        <Icon name={icons.download}/>"Download"
      </button>
    </div>
  </footer>
}
