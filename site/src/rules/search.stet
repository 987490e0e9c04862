// Tries every short chain of layers on a cell, and scores what comes out.
import ./code_page { CodePage }
import ./damage { Damage, Layer }
import ./misreading { Misreading }
import ./plausibility { oddness }
import ./repair { Repair }

part proofs/search

pub const max_layers = 4

// The cost is the result's oddness, less what's excused. Each layer adds a point, so that a longer
// chain has to earn it.
pub type Reading { pub readonly repair: Repair, pub readonly oddness: Int, pub readonly cost: Int }
  claim @oddness == oddness(@repair.text) and @cost == cost_of(@repair)
  // No excuse pays for a layer, and none makes a reading dearer.
  claim @repair.layers.size <= @cost <= @oddness + @repair.layers.size

spec fn cost_of(found: Repair) -> Int {
  oddness(found.text) - excused_oddness(found) + found.layers.size
}

fn Reading.new(take exact: Repair) -> Reading {
  claim result.repair == exact

  points = oddness(exact.text)
  excused = if points == 0 { 0 } else { excused_oddness(exact) }
  cost = points - excused + exact.layers.size
  Reading { repair: exact, oddness: points, cost }
}

// Capitals aren't held against the small accents that come out of UTF-8 read as Windows-1252, or as
// Latin-1, which garbles them alike. Other misreadings get no such excuse, or Windows-1250 would
// turn the healthy "PĂŞUNE" into "PêUNE".
pub fn excused_oddness(found: Repair) -> Int {
  claim result >= 0
  claim if oddness(found.text) returns points { result <= points }
  claim result == 0 or found.text.char_list().any(char => char is 'à'..='ÿ')
  claim result == 0 or any layer in found.layers {
    layer is :misread(Misreading { saved_as: :utf8, read_as: :windows_1252 | :latin_1 })
  }

  depth = found.layers.find_last_where(layer => layer is :misread(_)) else return 0
  if found.layers[depth]
      is not :misread(Misreading { saved_as: :utf8, read_as: :windows_1252 | :latin_1 }) {
    return 0
  }

  excused = plausibility.oddness_of_capitals(found.text)
  if excused == 0 { return 0 }

  // An accent that came out of a deeper layer of escapes doesn't count.
  under = damage.replay(found.layers[depth + 1..], found.text)
    else panic("a repair's layers always apply")
  min(excused, plausibility.oddness_of_capitals(under))
}

// The text that's left when these layers are peeled off in turn, if each is a known kind and fits.
spec fn under_layers(pasted: Text, layers: [Layer]) -> Text? {
  require pasted.size <= Size.max_items()
  claim if result is some(text) { text.size <= Size.max_items() }

  inner = layers.last() else return pasted
  (layer, text) = try inner.damage().peel(try under_layers(pasted, layers[..layers.size - 1]))
  if layer == inner and damage.known.has(inner.damage()) { text } else { none }
}

// Whether the search has to try this repair. The limit is the README's, and not the code's own.
spec fn is_in_reach(found: Repair, pasted: Text) -> Bool {
  found.pasted == pasted
    and 1 <= found.layers.size <= 4
    and under_layers(found.pasted, found.layers) == found.text
}

spec fn is_an_improvement(found: Repair) -> Bool {
  max(cost_of(found), oddness(found.text)) < oddness(found.pasted)
}

// Returns every exact way to read the cell, with the cheapest first.
pub fn readings(pasted: Str) -> List<Reading> {
  claim every reading in result {
    reading.repair.pasted == pasted and reading.oddness == oddness(reading.repair.text)
  }

  claim every reading in result { is_in_reach(reading.repair, pasted) }
  claim every other: Repair {
    if is_in_reach(other, pasted) {
      any reading in result { reading.repair == other }
    }
  }

  claim every later in 0..result.size {
    every earlier in 0..later { result[earlier].cost <= result[later].cost }
  }

  var found = List<Reading>()
  all = guesses(pasted)
  spec tried = all
  for at, guess in take all {
    invariant every reading in found { is_in_reach(reading.repair, pasted) }
    invariant every other: Repair {
      if other.pasted == pasted
          and tried[..at].has(Guess { layers: other.layers, text: other.text }) {
        any reading in found { reading.repair == other }
      }
    }

    Guess { layers, text } = take guess
    exact = Repair.checked(pasted, layers, text) else continue
    found.push(Reading(exact))
  }

  found.sort_by(reading => reading.cost)
  found
}

// Returns the repairs that tie for best, or an empty list if the cell is best left as it is.
pub fn best_repairs(pasted: Str) -> List<Repair> {
  claim every found in result {
    found.pasted == pasted and oddness(found.text) < oddness(pasted)
  }

  claim if oddness(pasted) == 0 { result.is_empty() }
  claim every found in result { is_in_reach(found, pasted) and is_an_improvement(found) }

  // If any chain improves the cell, one is offered. None is cheaper, and every tie is listed.
  claim every other: Repair {
    if is_in_reach(other, pasted) and is_an_improvement(other) {
      not result.is_empty() and every found in result {
        cost_of(found) < cost_of(other) or (cost_of(found) == cost_of(other) and result.has(other))
      }
    }
  }

  cost_as_is = oddness(pasted)
  if cost_as_is == 0 { return [] }
  var better = readings(pasted)
  better.retain(reading => reading.cost < cost_as_is and reading.oddness < cost_as_is)
  prove every other: Repair {
    if is_in_reach(other, pasted) and is_an_improvement(other) {
      any reading in better { reading.repair == other and reading.cost == cost_of(other) }
    }
  }

  prove every reading in better { better[0].cost <= reading.cost }
  best = better.first() else return []
  better.filter(reading => reading.cost == best.cost).map(reading => reading.repair)
}

// Take any text that was saved as UTF-8 and misread once, in any code page. If that made it odder
// by two points or more, it gets a repair, and none that's offered costs more than the true one.
pub proof fn a_misread_cell_gets_a_repair(truth: Repair, page: CodePage) {
  require truth.layers == [Layer.misread(Misreading { saved_as: :utf8, read_as: page })]
  require truth.pasted != truth.text, not truth.pasted.bytes.is_ascii()
  require truth.layers[0].damage().peel(truth.pasted) returns _
  claim if oddness(truth.text) + 2 <= oddness(truth.pasted)
      and excused_oddness(truth) returns _
      and best_repairs(truth.pasted) returns offered {
    not offered.is_empty() and every found in offered { cost_of(found) <= cost_of(truth) }
  }

  prove is_in_reach(truth, truth.pasted)
}

type Guess { layers: List<Layer>, text: Text }

spec fn Guess.has_depth(self, pasted: Text, least: Int, most: Int) -> Bool {
  require pasted.size <= Size.max_items()

  least <= @layers.size <= most and under_layers(pasted, @layers) == @text
}

// Shorter chains come first. Few layers fit any one text, so the list stays small.
fn guesses(pasted: Str) -> List<Guess> {
  claim every guess: Guess { result.has(guess) == guess.has_depth(pasted, 1, max_layers) }

  var found = List<Guess>(), latest: List<Guess> = [Guess { layers: [], text: pasted }]
  for depth in 0..max_layers {
    // `latest` has all the chains of this depth.
    invariant every guess: Guess { latest.has(guess) == guess.has_depth(pasted, depth, depth) }

    // `found` has all those so far.
    invariant every guess: Guess { found.has(guess) == guess.has_depth(pasted, 1, depth) }

    spec above = latest
    latest = one_layer_deeper(latest)
    prove every guess: Guess {
      latest.has(guess) == guess.has_depth(pasted, depth + 1, depth + 1)
    } by {
      lies_one_deeper(pasted, above, depth, guess)
    }

    found.extend(latest)
  }

  found
}

spec fn Guess.lies_under(self, above: Guess, kind: Damage) -> Bool {
  kind.peel(above.text) is some((layer, text))
    and @layers == above.layers + [layer]
    and @text == text
}

spec fn Guess.lies_under_any(self, above: [Guess]) -> Bool {
  any guess in above {
    any kind in damage.known { @lies_under(guess, kind) }
  }
}

fn one_layer_deeper(above: [Guess]) -> List<Guess> {
  claim every deeper: Guess { result.has(deeper) == deeper.lies_under_any(above) }

  var found = List<Guess>()
  for guess in above {
    spec earlier = found
    for at, kind in damage.known {
      invariant every deeper: Guess {
        found.has(deeper)
          == (earlier.has(deeper)
            or any tried in 0..at { deeper.lies_under(guess, damage.known[tried]) })
      }

      (layer, text) = kind.peel(guess.text) else continue
      found.push(Guess { layers: guess.layers + [layer], text })
    }
  }

  found
}
