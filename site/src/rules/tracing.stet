// Follows each character of a repaired cell back through its layers, so that the page can show
// which symbols became which letter.
import ./flags
import ./hidden
import ./repair { Repair }

// Returns the cell at each stage, from the pasted text to the repaired one. Every stage has one
// piece for each repaired character, which is what that character looked like then.
fn stages(repair: Repair) -> List<List<Text>> {
  var pieces = repair.text.char_list().map(char => "{char}")
  var found: List<List<Text>> = [pieces]
  for layer in reverse repair.layers {
    var offset = 0
    for edit piece in pieces {
      garbled = layer.apply(piece, offset: offset) else panic("a repair's layers always apply")
      offset += piece.char_count()
      piece = garbled
    }

    found.insert(0, pieces)
  }

  found
}

// A stretch of a cell's text. A highlighted one is damaged, or was.
pub data Span { text: Text, is_highlighted: Bool }

fn merged(take spans: List<Span>) -> List<Span> {
  var runs = List<Span>()
  for span in take spans {
    if runs.last()?.is_highlighted == span.is_highlighted {
      runs[runs.size - 1].text.add(span.text)
    } else {
      runs.push(span)
    }
  }

  runs
}

pub fn text_of(spans: [Span]) -> Text { spans.map(span => span.text).join("") }

// Returns the cell at each stage, from the pasted text to the repaired one, with its damage
// highlighted. That includes the substitute character, which couldn't otherwise be seen.
pub fn highlight_stages(repair: Repair) -> List<List<Span>> {
  all = stages(repair)
  (pasted, repaired) = (all[0], all[all.size - 1])
  all.map(pieces => merged(List.filled_by(pieces.size, at => Span {
    text: pieces[at],
    is_highlighted: pasted[at] != repaired[at] or repaired[at] == "\u{1a}",
  })))
}

pub fn highlight_before(repair: Repair) -> List<Span> { highlight_stages(repair)[0] }

pub fn highlight_after(repair: Repair) -> List<Span> {
  highlight_stages(repair)[repair.layers.size]
}

pub fn highlight_flags(text: Str) -> List<Span> {
  (chars, each_flag) = (text.char_list(), flags.by_character(text))
  merged(List.filled_by(chars.size, at => Span {
    text: "{chars[at]}",
    is_highlighted: each_flag[at] is not none,
  }))
}

// Puts its name in place of each hidden character, and highlights the names.
pub fn highlight_hidden(text: Str) -> List<Span> {
  hidden.pieces_of(text).map(piece => match piece {
    :shown(shown) => Span { text: shown, is_highlighted: false }
    :named(name) => Span { text: name, is_highlighted: true }
  })
}

// Returns one character at each stage. It's the one that the most layers changed, and an accent
// rather than a space.
pub fn specimen(repair: Repair) -> List<Text> {
  all = stages(repair)
  histories = List.filled_by(all[0].size, at => all.map(pieces => pieces[at]))
  histories.min_by(forms => (-Set.of(forms).size, forms[forms.size - 1].bytes.is_ascii())) else []
}
