// Tries every short chain of layers on a cell, and scores what comes out.
import ./damage { Layer }
import ./misreading { Misreading }
import ./plausibility { oddness }
import ./repair { Repair }

pub const max_layers = 4

// The cost is the result's oddness, less what's excused. Each layer adds a point, so that a longer
// chain has to earn it.
pub type Reading { pub readonly repair: Repair, pub readonly oddness: Int, pub readonly cost: Int }
  claim @oddness == oddness(@repair.text) and @cost == cost_of(@repair)
  // No excuse pays for a layer, and none makes a reading dearer.
  claim @repair.layers.size <= @cost <= @oddness + @repair.layers.size

spec fn cost_of(found: Repair) -> Int {
  oddness(found.text) - excused_oddness(found) + found.layers.size
}

fn Reading.new(take exact: Repair) -> Reading {
  claim result.repair == exact

  points = oddness(exact.text)
  excused = if points == 0 { 0 } else { excused_oddness(exact) }
  cost = points - excused + exact.layers.size
  Reading { repair: exact, oddness: points, cost }
}

// Capitals aren't held against the small accents that come out of UTF-8 read as Windows-1252, or as
// Latin-1, which garbles them alike. Other misreadings get no such excuse, or Windows-1250 would
// turn the healthy "PĂŞUNE" into "PêUNE".
pub fn excused_oddness(found: Repair) -> Int {
  claim result >= 0
  claim if oddness(found.text) returns points { result <= points }
  claim result == 0 or found.text.char_list().any(char => char is 'à'..='ÿ')
  claim result == 0 or any layer in found.layers {
    layer is :misread(Misreading { saved_as: :utf8, read_as: :windows_1252 | :latin_1 })
  }

  depth = found.layers.find_last_where(layer => layer is :misread(_)) else return 0
  if found.layers[depth]
      is not :misread(Misreading { saved_as: :utf8, read_as: :windows_1252 | :latin_1 }) {
    return 0
  }

  excused = plausibility.oddness_of_capitals(found.text)
  if excused == 0 { return 0 }

  // An accent that came out of a deeper layer of escapes doesn't count.
  under = damage.replay(found.layers[depth + 1..], found.text)
    else panic("a repair's layers always apply")
  min(excused, plausibility.oddness_of_capitals(under))
}

// Returns every exact way to read the cell, with the cheapest first.
pub fn readings(pasted: Str) -> List<Reading> {
  claim every reading in result {
    reading.repair.pasted == pasted and reading.oddness == oddness(reading.repair.text)
  }

  var found = List<Reading>()
  for guess in take guesses(pasted) {
    Guess { layers, text } = take guess
    exact = Repair.checked(pasted, layers, text) else continue
    found.push(Reading(exact))
  }

  found.sort_by(reading => reading.cost)
  found
}

// Returns the repairs that tie for best, or an empty list if the cell is best left as it is.
pub fn best_repairs(pasted: Str) -> List<Repair> {
  claim every found in result {
    found.pasted == pasted and oddness(found.text) < oddness(pasted)
  }

  claim if oddness(pasted) == 0 { result.is_empty() }

  cost_as_is = oddness(pasted)
  if cost_as_is == 0 { return [] }
  var better = readings(pasted)
  better.retain(reading => reading.cost < cost_as_is and reading.oddness < cost_as_is)
  best = better.first() else return []
  better.filter(reading => reading.cost == best.cost).map(reading => reading.repair)
}

type Guess { layers: List<Layer>, text: Text }

// Shorter chains come first. Few layers fit any one text, so the list stays small.
fn guesses(pasted: Str) -> List<Guess> {
  var found = List<Guess>(), latest: List<Guess> = [Guess { layers: [], text: pasted }]
  for _ in 0..max_layers {
    latest = latest.flat_map(guess => guess.one_layer_deeper())
    found.extend(latest)
  }

  found
}

fn Guess.one_layer_deeper(self) -> List<Guess> {
  damage.known.filter_map(kind => {
    (layer, text) = try kind.peel(@text)
    Guess { layers: @layers + [layer], text }
  })
}
