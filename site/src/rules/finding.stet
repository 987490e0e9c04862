// What the page has to say about one cell that isn't healthy.
import unicode
import ./characters { has_lost_character, is_capital }
import ./damage { Layer }
import ./flags { Flag }
import ./misreading { Misreading }
import ./plausibility { oddness }
import ./repair { Chain, Repair }
import ./search

// A reason to look twice at a repair, although it's exact.
pub table Doubt | label: Str {
  rival         | "Another reading fits too"
  formula       | "May run as a formula"
  still_odd     | "Still looks odd"
  maybe_healthy | "Could be healthy"
  mixed_scripts | "Mixes scripts"
}

// `flag` is about what's left after the repair, if there is one.
pub type Finding {
  pub readonly pasted: Text,
  pub readonly repair: Repair?,
  pub readonly flag: Flag?,
  pub readonly doubt: Doubt?,
}
  claim if @repair is some(found) {
    found.pasted == @pasted and oddness(found.text) < oddness(@pasted)
  }
  // A lost character is flagged, whether it was pasted or a repair uncovered it.
  claim if has_lost_character(@pasted) { @flag == :replaced }
  claim if @repair is some(found) and has_lost_character(found.text) { @flag == :replaced }

// This is empty if there's no repair.
pub fn Finding.chain(self) -> Chain { @repair?.chain() else [] }

// The text that the cell would have if its repair were approved.
pub fn Finding.best_text(self) -> Text { @repair?.text else @pasted }

// Puts a flag in place of a repair that would move cells. A loss is still the first thing to say.
pub fn Finding.held_back(self) -> Finding {
  flag = match flags.flag_of(@pasted) {
    some(found) if found.is_loss => found
    else => Flag.held_back
  }

  Finding { pasted: @pasted, repair: none, flag, doubt: none }
}

// Returns one exact repair for each other text that the cell could be read as, with the best first.
pub fn Finding.other_readings(self) -> List<Repair> {
  var others = List<Repair>()
  for reading in search.readings(@pasted) {
    text = reading.repair.text
    if text == @best_text() or text == @pasted or others.any(other => other.text == text) {
      continue
    }

    others.push(reading.repair)
  }

  others
}

// Returns a finding for each repair that ties for best, or else one with just a flag. For a healthy
// cell, the list is empty.
pub fn diagnose(pasted: Str) -> List<Finding> {
  claim every found in result { found.pasted == pasted }
  claim if has_lost_character(pasted) { not result.is_empty() }

  // Whatever the search or the flags find is passed on.
  spec best = search.best_repairs(pasted)
  claim result.is_empty() == (best.is_empty() and flags.flag_of(pasted) is none)
  claim every at, found in result { found.repair == best.get(at) }
  claim result.size >= best.size
  claim every found in result {
    has_lost_character(pasted) or found.flag == flags.flag_of(found.best_text())
  }

  repairs = search.best_repairs(pasted)
  if repairs.is_empty() {
    flag = flags.flag_of(pasted) else return []
    return [Finding { pasted, repair: none, flag, doubt: none }]
  }

  repairs.map(found => {
    flag: Flag? = if has_lost_character(pasted) { :replaced } else { flags.flag_of(found.text) }
    Finding { pasted, repair: found, flag, doubt: doubt_about(found, repairs) }
  })
}

fn doubt_about(found: Repair, rivals: [Repair]) -> Doubt? {
  if rivals.any(rival => rival.text != found.text) { return :rival }
  if may_make_a_formula(found) { return :formula }
  points = oddness(found.text)
  if points >= 5 and points - search.excused_oddness(found) >= 5 { return :still_odd }
  if could_be_healthy(found) { return :maybe_healthy }
  if mixes_scripts(found) { :mixed_scripts } else { none }
}

// Escapes can hide any of a formula's signs, and not just its first.
fn may_make_a_formula(found: Repair) -> Bool {
  is_like_a_formula(found.text)
    and (not is_like_a_formula(found.pasted) or found.layers.any(layer => layer is :escaped(_, _)))
}

fn is_like_a_formula(text: Str) -> Bool {
  text.trim_start().get(0) is some(first) and first is '=' | '+' | '-' | '@'
}

// Whether all that the repair would change might have been typed just as it was pasted.
fn could_be_healthy(found: Repair) -> Bool {
  [layer] = found.layers else return false
  var before: Char? = none
  for at, char in found.text.char_list() {
    pasted =
      (layer.apply("{char}", offset: at) else panic("a repair's layers always apply")).char_list()
    if pasted != [char] and not could_be_typed(layer, before, pasted) { return false }
    before = pasted.last()
  }

  true
}

// `pasted` is what the layer made of one character, and `before` is what was pasted ahead of it.
fn could_be_typed(layer: Layer, before: Char?, pasted: [Char]) -> Bool {
  match layer {
    // Such as the "Å’" of "UMEÅ’S".
    :misread(Misreading { saved_as: :utf8, .. }) => is_capital(before)
      and pasted is [first, second]
      and is_capital(first)
      and (is_capital(second) or second is '’' | '…' | '™' | '®' | '\u{a0}')
    // Turkish writes 20% as "%20".
    :escaped(:percent, _) => (before else ' ').is_space() and pasted is ['%', '0'..='9', '0'..='9']
    else => false
  }
}

// What's left of a garbled name that has lost a byte can pass for a letter of another script.
fn mixes_scripts(found: Repair) -> Bool {
  if not found.layers.any(layer => layer is :misread(_)) { return false }
  var before = ' '
  for char in found.text.chars {
    if before is 'a'..='z' and is_of_another_script(char) { return true }
    before = char
  }

  false
}

// Some letters, such as the "ʻ" of "Hawaiʻi", belong to no one script.
fn is_of_another_script(char: Char) -> Bool {
  not characters.is_ascii(char)
    and unicode.is_letter(char)
    and unicode.script(char) is not :latin | :common
}
