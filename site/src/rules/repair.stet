// The gate that every repair passes through. The search may propose what it likes, since the only
// way to make a Repair is to show that it's exact.
import ./characters { placeholders }
import ./damage { Damage, Layer }

// The kinds of damage on a cell, in the order that they come off.
pub type Chain = List<Damage>

pub type Repair {
  pub readonly pasted: Text,
  pub readonly layers: List<Layer>,
  pub readonly text: Text,
}
  // Doing the damage again gives back exactly what was pasted.
  claim damage.replay(@layers, @text) == @pasted
  // The placeholder of a lost character is never replaced by a guess.
  claim every char in placeholders { count_of(char, @text) >= count_of(char, @pasted) }

pub fn Repair.checked(pasted: Str, take layers: List<Layer>, take text: Text) -> Repair? {
  claim if result is some(repair) { repair.pasted == pasted and repair.text == text }
  claim if result is some(repair) { repair.layers == layers }

  // Nothing is refused that keeps both rules.
  claim result is not none
    or damage.replay(layers, text) != pasted
    or any char in placeholders { count_of(char, text) < count_of(char, pasted) }

  if damage.replay(layers, text) != pasted { return none }
  if placeholders.any(char => count_of(char, text) < count_of(char, pasted)) { return none }
  Repair { pasted, layers, text }
}

pub fn Repair.chain(self) -> Chain { @layers.map(layer => layer.damage()) }

// Names the layers from the top down, as in "Percent codes over HTML escapes (twice)".
pub fn chain_label(chain: [Damage]) -> Text {
  var parts = List<Text>(), times = 0
  for depth, link in chain {
    times += 1
    if chain.get(depth + 1) == link { continue }
    parts.push(match times {
      1 => link.label()
      2 => "{link.label()} (twice)"
      else => "{link.label()} ({times} times)"
    })

    times = 0
  }

  parts.join(" over ")
}

fn count_of(char: Char, text: Str) -> Int { text.count("{char}") }
