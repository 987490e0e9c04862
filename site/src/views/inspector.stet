// Shows the working for one cell: its layers, the check that was made, and the readings that lost.
// It's also where she corrects the cell.
import icons { Icon }
import widgets/dialog
import ../rules/damage
import ../rules/finding { Finding }
import ../rules/flags { Flag }
import ../rules/repair { Repair }
import ../rules/search
import ../rules/tracing
import ../session
import ./cell_text { CellText, Highlighted, Visible }
import ./correction_form { CorrectionForm, Pick }
import ./layers { Layers, Score }

pub view Inspector(index: Size) {
  var typed = session.chosen.best_text(session.surveyed, index)
  live found = session.surveyed.findings.get(index)

  <dialog.Dialog
    class="inspector"
    aria-label={session.place_name(index)}
    on.close={session.inspect(none)}
  >
    <div class="stack">
      <div class="row">
        <h2>{session.place_name(index)}</h2>
        <button class="ghost icon end" aria-label="Close" on.click={session.inspect(none)}>
          <Icon name={icons.x}/>
        </button>
      </div>
      if @found is some(found) {
        <Working found={found}/>
      } else {
        <div class="stage">
          <CellText text={session.surveyed.sheet.cells[index].value()}/>
          <span class="muted">"No damage found"</span>
        </div>
      }
      <CorrectionForm index={index} typed={edit @typed}/>
      if @found is some(found) { <OtherReadings found={found} typed={edit @typed}/> }
    </div>
  </dialog.Dialog>
}

view Working(found: Finding) {
  if found.repair is some(cure) {
    <Layers cure={cure}/>
    <Replay cure={cure}/>
  } else {
    <div class="stage">
      <Highlighted spans={tracing.highlight_flags(found.pasted)} tone={:flagged}/>
    </div>
  }
  if found.doubt is some(doubt) { <p class="verdict tone-flagged"><b>"{doubt.label}."</b></p> }
  if found.flag is some(flag) { <p class="verdict tone-flagged">{explain(flag)}</p> }
}

view Replay(cure: Repair) {
  again = damage.replay(cure.layers, cure.text) else return

  <p class="verdict tone-mended">
    <b>"Exact. "</b>
    "Doing the damage again gives what you pasted: "
    <bdi class="replayed"><Visible text={again}/></bdi>
  </p>
}

table explain(flag: Flag) -> Str {
  :replaced      => "A program couldn’t read a character, and wrote \u{fffd} or the substitute character (SUB) in its place. Nothing says what it was."
  :question_mark => "A program that can’t store a character often writes ? instead. If so, nothing says what it was."
  :cut_short     => "This has the start of a garbled or escaped character, but the rest of it is gone."
  :unexplained   => "This looks garbled, but no chain of up to four layers accounts for it exactly. Often only a part of the cell was damaged."
  :held_back     => "This has an exact repair, but writing it would move other cells. That’s usually because of a stray quote here or earlier in the list, or because its row is short, so that a semicolon here may stand between two cells. If so, the row may be right as it is. Otherwise mend that quote, or this cell, by hand."
}

const max_other_readings = 3

view OtherReadings(found: Finding, edit typed: Text) {
  live others = found.other_readings()

  if not @others.is_empty() {
    <h3>"Other exact readings that weren’t chosen"</h3>
    <ul class="others">
      for rank, other in @others[..min(@others.size, max_other_readings)] key rank {
        <li>
          <div>
            <Pick text={other.text} typed={edit @typed}/>
            <small class="muted">{repair.chain_label(other.chain())}</small>
          </div>
          <Score text={other.text} excused={search.excused_oddness(other)}/>
        </li>
      }
    </ul>
  }
}
