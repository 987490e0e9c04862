// Draws cells with their damage marked, and with names for the characters that can't be seen.
import ../rules/characters { has_lost_character }
import ../rules/repair { Repair }
import ../rules/tracing { Span }

pub type Tone = garbled | mended | flagged

// A whole document pasted as one line could have enough marks to freeze the page.
const max_spans = 200

pub view MarkedText(spans: List<Span>, tone: Tone) {
  <bdi class="cell-text tone-{tone.name}">
    for at, span in spans[..min(spans.size, max_spans)] key at {
      if span.is_marked {
        <mark class.tone-flagged={has_lost_character(span.text)}><Visible text={span.text}/></mark>
      } else {
        {span.text}
      }
    }
    if spans.size > max_spans { <span class="muted">"… (too long to show in full)"</span> }
  </bdi>
}

// A correction is marked as a whole, so that any spaces at its ends can be seen.
pub view Correction(typed: Str) {
  <bdi class="cell-text tone-corrected">
    <mark>
      if typed.is_empty() {
        <span class="hidden-char">"EMPTY"</span>
      } else {
        <Visible text={typed}/>
      }
    </mark>
  </bdi>
}

pub view Visible(text: Str) {
  for at, span in tracing.with_hidden_named(text) key at {
    if span.is_marked { <span class="hidden-char">{span.text}</span> } else { {span.text} }
  }
}

// One character of a repair, as each layer comes off it.
pub view Specimen(cure: Repair) {
  <ol class="specimen" aria-label="One character, layer by layer">
    for depth, form in tracing.specimen(cure) key depth {
      <li>
        if cure.layers.get(depth - 1) is some(layer) {
          <span class="step">"Undo: {layer.damage().label()}"</span>
        }
        <bdi class="tile" class.mended={depth == cure.layers.size}>
          match form {
            " " => <span class="hidden-char">"SPACE"</span>
            "\t" => <span class="hidden-char">"TAB"</span>
            "\n" => <span class="hidden-char">"LF"</span>
            "\r" => <span class="hidden-char">"CR"</span>
            else => <Visible text={form}/>
          }
        </bdi>
      </li>
    }
  </ol>
}
