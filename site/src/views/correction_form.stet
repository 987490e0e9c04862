// The box where she types a cell's correction. Nothing but Save makes one.
import ../rules/job { Refusal }
import ../rules/matches
import ../rules/tracing
import ../session
import ./cell_text { CellText, Highlighted }

pub view CorrectionForm(index: Size, edit typed: Text) {
  var with_equal_cells = false
  var refusal: Refusal? = none
  live equal_count = session.equal_cells(index).size
  live found = matches.find(session.surveyed, session.chosen, index)
  live named = tracing.highlight_hidden(@typed)

  // A refusal is about what she tried to save, so it goes once that has changed.
  task forget_refusal {
    restart on @typed, @with_equal_cells

    @refusal = none
  }

  fn save() {
    // A browser's box turns each line break into LF, which doesn't make it another text.
    pasted = session.surveyed.sheet.cells[index].value()
    is_as_pasted = @typed == pasted.replace("\r\n", "\n").replace("\r", "\n")
    @refusal = session.correct(index, if is_as_pasted { pasted } else { @typed }, @with_equal_cells)
    if @refusal is none { session.inspect(none) }
  }

  <form class="correction stack" on.submit={save()}>
    <label>
      "Correction"
      <textarea
        id="correction"
        dir="auto"
        spellcheck="false"
        autofocus
        value={edit @typed}
      ></textarea>
    </label>
    if @named.any(span => span.is_highlighted) {
      <p class="hidden-named">
        <span class="muted">"With its hidden characters: "</span>
        <Highlighted spans={@named} tone={:flagged}/>
      </p>
    }
    if not @found.is_empty() {
      <h3>"Matches in this column"</h3>
      <ul class="matches">
        for suggested in @found key suggested.text {
          <li>
            <Pick text={suggested.text} typed={edit @typed}/>
            <small class="muted">" {suggested.cells.with_noun("cell", "cells")}"</small>
          </li>
        }
      </ul>
    }
    if @equal_count > 0 {
      <label>
        <input type="checkbox" checked={edit @with_equal_cells}/>
        "Also correct {@equal_count.with_noun("other cell", "other cells")} with the same text in this column"
      </label>
    }
    if @refusal is some(why) {
      <p class="verdict tone-garbled" role="alert">{explain(why)}</p>
    }
    <div class="row">
      <button class="primary">"Save"</button>
      <button type="button" on.click={session.inspect(none)}>"Cancel"</button>
    </div>
  </form>
}

// A text that she can put in the box, to save or to change.
pub view Pick(text: Str, edit typed: Text) {
  fn fill_the_box() {
    @typed = text
    Window.focus("correction")
  }

  <button type="button" class="small pick" on.click={fill_the_box()}>
    <CellText text={text}/>
  </button>
}

fn explain(refusal: Refusal) -> Text {
  match refusal {
    :has_lost_character =>
      "Not saved. It still has \u{fffd} or the substitute character (SUB), so type what was lost."
    :would_move_cells(index) => {
      cause = if session.surveyed.sheet.follows_an_open_quote[index] {
        ", because of a stray quote earlier in the list"
      } else {
        ""
      }

      "Not saved. {session.place_name(index)} can’t take this without moving a cell{cause}."
    }
  }
}
