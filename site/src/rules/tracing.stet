// Follows each character of a repaired cell back through its layers, so that the page can show
// which symbols became which letter.
import unicode
import ./flags
import ./repair { Repair }

// Returns the cell at each stage, from the pasted text to the repaired one. Every stage has one
// piece for each repaired character, which is what that character looked like then.
fn stages(repair: Repair) -> List<List<Text>> {
  var pieces = repair.text.char_list().map(char => "{char}")
  var found: List<List<Text>> = [pieces]
  for layer in reverse repair.layers {
    var offset = 0
    for edit piece in pieces {
      garbled = layer.apply(piece, offset: offset) else panic("a repair's layers always apply")
      offset += piece.char_count()
      piece = garbled
    }

    found.insert(0, pieces)
  }

  found
}

// A stretch of a cell's text. A marked one is damaged, or was.
pub data Span { text: Text, is_marked: Bool }

fn merged(take spans: List<Span>) -> List<Span> {
  var runs = List<Span>()
  for span in take spans {
    if runs.last()?.is_marked == span.is_marked {
      runs[runs.size - 1].text.add(span.text)
    } else {
      runs.push(span)
    }
  }

  runs
}

pub fn text_of(spans: [Span]) -> Text { spans.map(span => span.text).join("") }

// Returns the cell at each stage, from the pasted text to the repaired one, with its damage marked.
// That includes the substitute character, which can't be seen unless it's marked.
pub fn marked_stages(repair: Repair) -> List<List<Span>> {
  all = stages(repair)
  (pasted, repaired) = (all[0], all[all.size - 1])
  all.map(pieces => merged(List.filled_by(pieces.size, at => Span {
    text: pieces[at],
    is_marked: pasted[at] != repaired[at] or repaired[at] == "\u{1a}",
  })))
}

pub fn marked_flags(text: Str) -> List<Span> {
  (chars, marks) = (text.char_list(), flags.by_character(text))
  merged(List.filled_by(chars.size, at => Span {
    text: "{chars[at]}",
    is_marked: marks[at] is not none,
  }))
}

// Returns one character at each stage. It's the one that the most layers changed, and an accent
// rather than a space.
pub fn specimen(repair: Repair) -> List<Text> {
  all = stages(repair)
  histories = List.filled_by(all[0].size, at => all.map(pieces => pieces[at]))
  histories.min_by(forms => (-Set.of(forms).size, forms[forms.size - 1].bytes.is_ascii())) else []
}

// Returns a name for a character that would otherwise be drawn as nothing, or as a plain space.
fn hidden_name(char: Char) -> Text? {
  match char {
    ' ' | '\n' | '\r' | '\t' => none
    '\u{1a}' => "SUB"
    '\u{a0}' => "NBSP"
    '\u{ad}' => "SHY"
    '\u{feff}' => "BOM"
    else => if has_no_ink(char) { Int(u32(char)).hex(2).upper_ascii() } else { none }
  }
}

fn has_no_ink(char: Char) -> Bool {
  char.is_space() or unicode.category(char) == :control or unicode.is_default_ignorable(char)
}

// Splits a text so that each hidden character is a marked span that holds its name.
pub fn with_hidden_named(text: Str) -> List<Span> {
  var spans = List<Span>()
  for char in text.chars {
    if hidden_name(char) is some(name) {
      spans.push(Span { text: name, is_marked: true })
    } else if spans.last()?.is_marked == false {
      spans[spans.size - 1].text.push_char(char)
    } else {
      spans.push(Span { text: "{char}", is_marked: false })
    }
  }

  spans
}
