// Draws cells with their damage highlighted, and with names for the characters that can't be seen.
import ../rules/characters { has_lost_character }
import ../rules/hidden
import ../rules/repair { Repair }
import ../rules/tracing { Span }

pub type Tone = garbled | mended | flagged

// A whole document pasted as one line could have enough highlights to freeze the page.
const max_spans = 200

pub view Highlighted(spans: List<Span>, tone: Tone) {
  <bdi class="cell-text tone-{tone.name}">
    for at, span in spans[..min(spans.size, max_spans)] key at {
      if span.is_highlighted {
        <mark class.tone-flagged={has_lost_character(span.text)}><Visible text={span.text}/></mark>
      } else {
        {span.text}
      }
    }
    if spans.size > max_spans { <span class="muted">"… (too long to show in full)"</span> }
  </bdi>
}

pub view Before(cure: Repair) {
  <Highlighted spans={tracing.highlight_before(cure)} tone={:garbled}/>
}

pub view After(cure: Repair) {
  <Highlighted spans={tracing.highlight_after(cure)} tone={:mended}/>
}

// A cell with nothing highlighted.
pub view CellText(text: Str) { <bdi class="cell-text"><Visible text={text}/></bdi> }

// A correction is highlighted as a whole, so that any spaces at its ends can be seen.
pub view Correction(typed: Str) {
  <bdi class="cell-text tone-corrected">
    <mark>
      if typed.is_empty() {
        <span class="hidden-char">"EMPTY"</span>
      } else {
        <Visible text={typed}/>
      }
    </mark>
  </bdi>
}

pub view Visible(text: Str, names_spaces: Bool = false) {
  for at, piece in hidden.pieces_of(text, names_spaces: names_spaces) key at {
    match piece {
      :shown(shown) => "{shown}"
      :named(name) => <span class="hidden-char">{name}</span>
    }
  }
}

// One character of a repair, as each layer comes off it.
pub view Specimen(cure: Repair) {
  <ol class="specimen" aria-label="One character, layer by layer">
    for depth, form in tracing.specimen(cure) key depth {
      <li>
        if cure.layers.get(depth - 1) is some(layer) {
          <span class="step">"Undo: {layer.damage().label()}"</span>
        }
        <bdi class="tile" class.mended={depth == cure.layers.size}>
          <Visible text={form} names_spaces={true}/>
        </bdi>
      </li>
    }
  </ol>
}
