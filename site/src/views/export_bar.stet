import icons { Icon }
import widgets/toasts
import ../rules/encoding { every_encoding }
import ../rules/report
import ../rules/saving
import ../rules/sheet { byte_order_mark }
import ../session
import ./cell_parts { CellPlace }
import ./cell_text { Visible }

const excel_tip = "Adds a byte order mark to the download, so that Excel doesn't garble it again."

live corrections_made = if session.chosen.approves_corrections {
  session.corrections.size
} else {
  0
}

live corrections_waiting = session.corrections.size - @corrections_made

fn choose_save_as(id: Str) {
  session.set_save_as(
    every_encoding.first_where(option => option.id() == id) else panic("it's an option")
  )
}

fn download_list() {
  claim before download(_, _) {
    any saving.file_bytes(_, save_as, is_for_excel) returned _ {
      save_as == session.save_as and is_for_excel == session.is_for_excel
    }
  }

  bytes = saving.file_bytes(session.exported_list(), session.save_as, session.is_for_excel)
    else panic("Download is disabled while any cell is a misfit")
  download("repaired.{session.surveyed.sheet.separator.extension}", bytes)
}

fn download_report() {
  download("repair-report.csv", "{byte_order_mark}{report.write(session.surveyed, session.chosen)}")
}

fn download(name: Str, bytes: [u8]) {
  Files.download(Files.from_bytes(name, "application/octet-stream", bytes))
}

action copy_list() {
  skip if running

  var changes = session.repair_count.with_noun("repair", "repairs")
  if @corrections_made > 0 {
    changes.add(" and {@corrections_made.with_noun("correction", "corrections")}")
  }

  if await Clipboard.write(session.exported_list()) {
    toasts.show("Copied the list, with {changes}.", kind: :success)
  } else {
    toasts.show("This browser wouldn't copy it. Download it instead.", kind: :error)
  }
}

pub view ExportBar() {
  <footer class="export row">
    if session.misfits.first() is some(first) {
      <Misfits first={first} count={session.misfits.size}/>
    }
    <div role="status">
      if session.repair_count > 0 {
        <p>"{session.repair_count.with_noun("cell", "cells")} will be repaired."</p>
      } else if @corrections_made == 0 {
        <p>"No cells will change."</p>
      }
      if @corrections_made > 0 {
        <p>"{@corrections_made.with_noun("correction", "corrections")} will be made."</p>
      }
      if @corrections_waiting > 0 {
        <p class="waiting">
          <Icon name={icons.triangle_alert}/>
          "{@corrections_waiting.with_noun("correction isn’t", "corrections aren’t")} approved."
        </p>
      }
    </div>
    <div class="row end file-options">
      <label>
        "Save as"
        <select value={session.save_as.id()} on.change={choose_save_as(value)}>
          for option in every_encoding key option.id() {
            <option value={option.id()}>{option.label()}</option>
          }
        </select>
      </label>
      // The pointer rests on the label, but the keyboard's focus goes to the box.
      <label data-tip={excel_tip}>
        <input
          type="checkbox"
          data-tip={excel_tip}
          disabled={session.save_as != :utf8}
          checked={session.is_for_excel}
          on.change={session.set_for_excel(checked)}
        />
        "For Excel"
      </label>
    </div>
    <div class="row">
      <button
        data-tip="Downloads a CSV of every repaired, flagged or corrected cell."
        on.click={download_report()}
      >
        "Report"
      </button>
      <button on.click={copy_list()}><Icon name={icons.clipboard}/>"Copy"</button>
      <button class="primary" disabled={not session.misfits.is_empty()} on.click={download_list()}>
        <Icon name={icons.download}/>"Download"
      </button>
    </div>
  </footer>
}

view Misfits(first: saving.Misfit, count: Size) {
  <p class="misfits verdict tone-garbled" role="alert">
    <b>"{count.with_noun("cell", "cells")} can’t be saved as {session.save_as.label()}. "</b>
    if count > 1 { "The first is " } else { "It’s " }
    <CellPlace index={first.index}/>
    ", which has “"
    <bdi><Visible text="{first.char}"/></bdi>
    "” (U+{Int(u32(first.char)).hex(4).upper_ascii()}). "
    "To download, correct {if count > 1 { "them" } else { "it" }} or change Save as."
  </p>
}
