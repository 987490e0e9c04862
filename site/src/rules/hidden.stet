// Names the characters that would otherwise be drawn as nothing, or as a plain space.
import unicode
import ./characters { substitute }

pub type Piece = shown(Text) | named(Text)

// Splits a text at each hidden character. ASCII's white space is plain enough among words, so it's
// only named if that's asked for.
pub fn pieces_of(text: Str, names_spaces: Bool = false) -> List<Piece> {
  var pieces = List<Piece>(), shown = ""
  for char in text.chars {
    if not has_no_ink(char) or (char is ' ' | '\t' | '\n' | '\r' and not names_spaces) {
      shown.push_char(char)
      continue
    }

    if not shown.is_empty() { pieces.push(:shown(replace(edit shown, ""))) }
    pieces.push(:named(name_of(char)))
  }

  if not shown.is_empty() { pieces.push(:shown(shown)) }
  pieces
}

// A label can't set a name apart from its text, so it only names the character that means a loss.
pub fn in_a_label(text: Str) -> Text { text.replace("{substitute}", "[{name_of(substitute)}]") }

fn has_no_ink(char: Char) -> Bool {
  char.is_space() or unicode.category(char) == :control or unicode.is_default_ignorable(char)
}

fn name_of(char: Char) -> Text {
  match char {
    ' ' => "SPACE"
    '\t' => "TAB"
    '\n' => "LF"
    '\r' => "CR"
    '\u{1a}' => "SUB"
    '\u{a0}' => "NBSP"
    '\u{ad}' => "SHY"
    '\u{feff}' => "BOM"
    else => Int(u32(char)).hex(2).upper_ascii()
  }
}
