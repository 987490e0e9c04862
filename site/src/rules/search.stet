// Tries every short chain of layers on a cell, and scores what comes out.
import ./damage { Layer }
import ./plausibility { oddness }
import ./repair { Repair }

pub const max_layers = 4

// Each layer costs a point on top of the result's oddness, so that a longer chain has to earn it.
pub data Reading { repair: Repair, cost: Int }

// Returns every exact way to read the cell, with the cheapest first.
pub fn readings(pasted: Str) -> List<Reading> {
  claim every reading in result {
    reading.repair.pasted == pasted and reading.cost >= oddness(reading.repair.text)
  }

  var found = List<Reading>()
  for guess in take guesses(pasted) {
    Guess { layers, text } = take guess
    exact = Repair.checked(pasted, layers, text) else continue
    found.push(Reading { cost: oddness(exact.text) + exact.layers.size, repair: exact })
  }

  found.sort_by(reading => reading.cost)
  found
}

// Returns the repairs that tie for best, or an empty list if the cell is best left as it is.
pub fn best_repairs(pasted: Str) -> List<Repair> {
  claim every found in result {
    found.pasted == pasted and oddness(found.text) < oddness(pasted)
  }

  claim if oddness(pasted) == 0 { result.is_empty() }

  cost_as_is = oddness(pasted)
  if cost_as_is == 0 { return [] }
  all = readings(pasted)
  best = all.first() else return []
  all
    .filter(reading => reading.cost == best.cost and reading.cost < cost_as_is)
    .map(reading => reading.repair)
}

type Guess { layers: List<Layer>, text: Text }

// Shorter chains come first. Few layers fit any one text, so the list stays small.
fn guesses(pasted: Str) -> List<Guess> {
  var found = List<Guess>(), latest: List<Guess> = [Guess { layers: [], text: pasted }]
  for _ in 0..max_layers {
    latest = latest.flat_map(guess => guess.one_layer_deeper())
    found.extend(latest)
  }

  found
}

fn Guess.one_layer_deeper(self) -> List<Guess> {
  damage.known.filter_map(kind => {
    (layer, text) = try kind.peel(@text)
    Guess { layers: @layers + [layer], text }
  })
}
