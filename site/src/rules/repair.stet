// The gate that every repair passes through. The search may propose what it likes, since the only
// way to make a Repair is to show that it's exact.
import ./characters
import ./damage { Damage, Layer }

// The kinds of damage on a cell, in the order that they come off.
pub type Chain = List<Damage>

pub type Repair {
  pub readonly pasted: Text,
  pub readonly layers: List<Layer>,
  pub readonly text: Text,
}
  // Doing the damage again gives back exactly what was pasted.
  claim damage.replay(@layers, @text) == @pasted
  // A mark that stands for a lost character is never replaced by a guess.
  claim count_loss_marks(@text) >= count_loss_marks(@pasted)

pub fn Repair.checked(pasted: Str, take layers: List<Layer>, take text: Text) -> Repair? {
  claim if result is some(repair) { repair.pasted == pasted and repair.text == text }

  if damage.replay(layers, text) != pasted { return none }
  if count_loss_marks(text) < count_loss_marks(pasted) { return none }
  Repair { pasted, layers, text }
}

pub fn Repair.chain(self) -> Chain { @layers.map(layer => layer.damage()) }

pub fn chain_label(chain: [Damage]) -> Text { chain.map(link => link.label()).join(", then ") }

fn count_loss_marks(text: Str) -> Int {
  text.char_list().count(char => char == '?' or char == characters.replacement)
}
