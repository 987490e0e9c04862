// The kinds of damage that the page knows, and how to take off or put back one layer of it.
import ./cyrillic
import ./escapes { Scheme, Spelling }
import ./misreading { Misreading }

pub type Damage = misread(Misreading) | escaped(Scheme)

// The commonest come first, since a tie goes to the earlier one.
pub const known: List<Damage> = [
  :escaped(:html),
  :escaped(:percent),
  :escaped(:backslash),
  :misread(Misreading { saved_as: :utf8, read_as: :windows_1252 }),
  :misread(Misreading { saved_as: :utf8, read_as: :latin_1 }),
  :misread(Misreading { saved_as: :utf8, read_as: :mac_roman }),
  :misread(Misreading { saved_as: :utf8, read_as: :windows_1250 }),
  :misread(Misreading { saved_as: :utf8, read_as: :windows_1251 }),
  :misread(Misreading { saved_as: :utf8, read_as: :dos_437 }),
  :misread(Misreading { saved_as: :utf8, read_as: :dos_850 }),
  :misread(Misreading { saved_as: :legacy(:windows_1252), read_as: :latin_1 }),
  :misread(Misreading { saved_as: :legacy(:windows_1251), read_as: :windows_1252 }),
]

pub fn Damage.label(self) -> Text {
  match self {
    :misread(how) => "{how.saved_as.label()} read as {how.read_as.label}"
    :escaped(scheme) => scheme.label
  }
}

// One layer of damage on one cell, with all that's needed to do it again.
pub type Layer = misread(Misreading) | escaped(Scheme, List<Spelling>)

pub fn Layer.damage(self) -> Damage {
  match self {
    :misread(how) => :misread(how)
    :escaped(scheme, _) => :escaped(scheme)
  }
}

// Returns the layer and the text under it, or none if this damage can't be the text's top layer.
pub fn Damage.peel(self, text: Str) -> (Layer, Text)? {
  claim if result is some((layer, _)) { layer.damage() == self }
  claim if self is :escaped(scheme) { (result is none) == (scheme.count_strays(text) == 0) }

  // Escapes can always be put back. `Misreading.undo` claims the same of a misreading.
  claim if self is :escaped(_)
      and result is some((layer, under))
      and layer.apply(under) returns again {
    again == text
  }

  // Whatever was saved as UTF-8 and misread is found again. ASCII can't be misread.
  claim if self is :misread(how) and how.saved_as == :utf8 and not text.bytes.is_ascii() {
    every clean: Text {
      if clean != text and how.apply(clean) == text {
        result is some((layer, under)) and layer == :misread(how) and under == clean
      }
    }
  }

  match self {
    :misread(how) => {
      if not is_worth_undoing(how, text) { return none }
      prove every clean: Text {
        if how.apply(clean) == text { how.undo(text) == clean }
      } by {
        misreading.undo_finds_the_original(how, clean)
      }

      under = try how.undo(text)
      if under == text { none } else { (:misread(how), under) }
    }
    :escaped(scheme) => {
      if scheme.count_strays(text) == 0 { return none }
      under = scheme.unescape(text)
      (:escaped(scheme, under.spellings), under.text)
    }
  }
}

// No misreading changes ASCII. Most only fit a text that they garbled, but Windows-1251 fits any
// accent at all.
fn is_worth_undoing(how: Misreading, text: Str) -> Bool {
  not text.bytes.is_ascii() and match how.saved_as {
    :legacy(:windows_1251) => not cyrillic.misread_words(text.char_list()).is_empty()
    else => true
  }
}

// Damages `clean`, which may be a part of a cell that starts `offset` characters into it.
pub fn Layer.apply(self, clean: Str, offset: Size = 0) -> Text? {
  claim if self is :misread(how) { result == how.apply(clean) }
  claim if self is :escaped(_, spellings)
      and offset == 0
      and spellings.size == clean.char_list().size {
    result is some(text) and text.bytes == escapes.spelled(spellings, clean.char_list())
  }

  match self {
    :misread(how) => how.apply(clean)
    :escaped(_, spellings) => {
      var written = ""
      for at, char in clean.char_list() {
        invariant if offset == 0 {
          at <= spellings.size
            and written.bytes == escapes.spelled(spellings[..at], clean.char_list()[..at])
        }

        written.add((try spellings.get(offset + at)).write(char))
      }

      written
    }
  }
}

// Does all the damage again. The layers are in the order that they came off, so the last goes
// first.
pub fn replay(layers: [Layer], clean: Str) -> Text? {
  claim if layers.is_empty() { result == clean }
  claim if layers is [only] { result == only.apply(clean) }

  inner = layers.last() else return clean
  replay(layers[..layers.size - 1], try inner.apply(clean))
}
