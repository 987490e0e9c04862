part of search

proof fn lies_one_deeper(pasted: Text, above: [Guess], depth: Int, deeper: Guess) {
  require pasted.size <= Size.max_items()
  require depth >= 0,
    every guess: Guess { above.has(guess) == guess.has_depth(pasted, depth, depth) }
  claim deeper.lies_under_any(above) == deeper.has_depth(pasted, depth + 1, depth + 1)

  if deeper.has_depth(pasted, depth + 1, depth + 1)
      and under_layers(pasted, deeper.layers[..depth]) is some(text) {
    parent = Guess { layers: deeper.layers[..depth], text }
    prove above.has(parent) and deeper.lies_under(parent, deeper.layers[depth].damage())
    prove deeper.lies_under_any(above)
  }
}
