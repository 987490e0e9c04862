import icons { Icon }
import widgets/toasts
import ../rules/code_page { CodePage }
import ../rules/report
import ../rules/saving
import ../rules/sheet { byte_order_mark }
import ../session
import ./cell_parts { CellPlace }
import ./marked_text { Visible }

// The download's code page, or none for UTF-8.
var save_as: CodePage? = none

pub live save_as_label = @save_as?.label else "UTF-8"

live misfits: List<saving.Misfit> = if @save_as is some(page) {
  saving.misfits(session.surveyed, session.chosen, page)
} else {
  []
}

// Without a byte order mark, Excel misreads a UTF-8 file and garbles it all over again.
var is_for_excel = false

const excel_tip = "Adds a byte order mark to the download, so that Excel doesn't garble it again."

live corrections_made = if session.chosen.approves_corrections {
  session.corrections.size
} else {
  0
}

live corrections_waiting = session.corrections.size - @corrections_made

fn download_list() {
  claim before download(_, _) {
    any saving.file_bytes(_, page, adds_mark) returned _ {
      page == @save_as and adds_mark == @is_for_excel
    }
  }

  bytes = saving.file_bytes(session.exported_list(), @save_as, @is_for_excel)
    else panic("Download is disabled while any cell is a misfit")
  download("repaired.{session.surveyed.sheet.separator.extension}", bytes)
}

fn download_report() {
  download("repair-report.csv", "{byte_order_mark}{report.write(session.surveyed, session.chosen)}")
}

fn download(name: Str, bytes: [u8]) {
  Files.download(Files.from_bytes(name, "application/octet-stream", bytes))
}

action copy_list() {
  skip if running

  var changes = session.repair_count.with_noun("repair", "repairs")
  if @corrections_made > 0 {
    changes.add(" and {@corrections_made.with_noun("correction", "corrections")}")
  }

  if await Clipboard.write(session.exported_list()) {
    toasts.show("Copied the list, with {changes}.", kind: :success)
  } else {
    toasts.show("This browser wouldn't copy it. Download it instead.", kind: :error)
  }
}

pub view ExportBar() {
  <footer class="export row">
    if @misfits.first() is some(first) { <Misfits first={first} count={@misfits.size}/> }
    <div role="status">
      if session.repair_count > 0 {
        <p>"{session.repair_count.with_noun("cell", "cells")} will be repaired."</p>
      } else if @corrections_made == 0 {
        <p>"No cells will change."</p>
      }
      if @corrections_made > 0 {
        <p>"{@corrections_made.with_noun("correction", "corrections")} will be made."</p>
      }
      if @corrections_waiting > 0 {
        <p class="waiting">
          <Icon name={icons.triangle_alert}/>
          "{@corrections_waiting.with_noun("correction isn’t", "corrections aren’t")} approved."
        </p>
      }
    </div>
    <div class="row end file-options">
      <label>
        "Save as"
        <select value={edit @save_as}>
          <option value="">"UTF-8"</option>
          for page in CodePage.all {
            <option value={page.name}>{page.label}</option>
          }
        </select>
      </label>
      // The pointer rests on the label, but the keyboard's focus goes to the box.
      <label data-tip={excel_tip}>
        <input
          type="checkbox"
          data-tip={excel_tip}
          disabled={@save_as is not none}
          checked={edit @is_for_excel}
        />
        "For Excel"
      </label>
    </div>
    <div class="row">
      <button
        data-tip="Downloads a CSV of every repaired, flagged or corrected cell."
        on.click={download_report()}
      >
        "Report"
      </button>
      <button on.click={copy_list()}><Icon name={icons.clipboard}/>"Copy"</button>
      <button class="primary" disabled={not @misfits.is_empty()} on.click={download_list()}>
        <Icon name={icons.download}/>"Download"
      </button>
    </div>
  </footer>
}

view Misfits(first: saving.Misfit, count: Size) {
  <p class="misfits verdict tone-garbled" role="alert">
    <b>"{count.with_noun("cell", "cells")} can’t be saved as {@save_as_label}. "</b>
    if count > 1 { "The first is " } else { "It’s " }
    <CellPlace index={first.index}/>
    ", which has “"
    <bdi><Visible text="{first.char}"/></bdi>
    "” (U+{Int(u32(first.char)).hex(4).upper_ascii()}). "
    "To download, correct {if count > 1 { "them" } else { "it" }} or change Save as."
  </p>
}
