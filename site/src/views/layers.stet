import icons { Icon }
import ../rules/plausibility
import ../rules/repair { Repair }
import ../rules/search
import ../rules/tracing
import ./cell_text { Highlighted }

// A whole cell as each layer comes off it, with its score at every stage.
pub view Layers(cure: Repair) {
  <ol class="layers">
    for depth, spans in tracing.highlight_stages(cure) key depth {
      <li>
        if cure.layers.get(depth - 1) is some(layer) {
          <p class="undo"><Icon name={icons.arrow_down}/>"Undo: {layer.damage().label()}"</p>
        }
        <div class="stage">
          <Highlighted
            spans={spans}
            tone={if depth == cure.layers.size { :mended } else { :garbled }}
          />
          <Score
            text={tracing.text_of(spans)}
            excused={if depth == cure.layers.size { search.excused_oddness(cure) } else { 0 }}
          />
        </div>
      </li>
    }
  </ol>
}

pub view Score(text: Str, excused: Int) {
  live score = plausibility.plausibility(text, excused: excused)

  <span class="score" class.is-high={@score >= 80}>
    <span>"Plausibility " <b>"{@score}"</b></span>
    <span class="gauge"><span style.width="{@score}%"></span></span>
  </span>
}
