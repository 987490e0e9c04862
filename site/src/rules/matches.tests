import ./sheet { Sheet }

fn matches_of(pasted: Str, index: Size, chosen: Choices = Choices {}) -> List<Text> {
  find(Survey(Sheet(pasted, :comma)), chosen, index).map(found => "{found.text} {found.cells}")
}

test "each run of placeholders stands for at least one character, and no more than it has" {
  list = "Jos??\nJosÃ©\n??d?\nŁódź\n?d?\nK?ln\nK\u{fffd}ln\n"
  expect matches_of(list, 0) == ["José 1"] and matches_of(list, 2) == ["Łódź 1"]
  expect matches_of(list, each(1, 4, 5)).is_empty()
  corrected = Choices { corrections: Map.of_pairs([(6, "Köln")]) }
  expect matches_of(list, 5, chosen: corrected) == ["Köln 1"]
  expect matches_of("K?\u{fffd}\u{1a}ln\nKln\nKöln\nKöööln\nKööööln", 0) == ["Köln 1", "Köööln 1"]
}

test "the five commonest are kept, and a tie goes to the first row" {
  list = "Mál\nMel\nMél\nM?l\nMíl\nMól\nMúl\nMöl\nMöl\nMúl\nMül\nMül\nMül"
  expect matches_of(list, 3) == ["Mül 3", "Múl 2", "Möl 2", "Mál 1", "Mél 1"]
}

test "a flagged cell is no match until it's corrected, and a cell with no placeholder has none" {
  list = "D?az\nDÃaz\nDíaz\nDíaz"
  expect matches_of(list, 0) == ["Díaz 2"] and matches_of(list, 2).is_empty()
  corrected = Choices { corrections: Map.of_pairs([(1, "Díaz"), (3, "Diaz")]) }
  expect matches_of(list, 0, chosen: corrected) == ["Díaz 2"]
}

// Tries every length for the first run of placeholders.
fn fits_slowly(damaged: [Char], whole: [Char]) -> Bool {
  first = damaged.first() else return whole.is_empty()
  if first != '?' {
    return whole.first() == first and fits_slowly(damaged[1..], whole[1..])
  }

  run = damaged.find_where(char => char != '?') else damaged.size
  for size in 1..=min(run, whole.size) {
    if whole[..size].all(char => u32(char) > 127) and fits_slowly(damaged[run..], whole[size..]) {
      return true
    }
  }

  false
}

// Every text of up to five of these letters.
fn texts_of(letters: [Char]) -> List<List<Char>> {
  var texts: List<List<Char>> = [[]], done = 0
  while texts[done].size < 5 {
    for letter in letters { texts.push(texts[done] + [letter]) }
    done += 1
  }

  texts
}

test "every short text fits just as it does when each length is tried" {
  wholes = texts_of(['a', 'é', '👍'])
  for damaged in texts_of(['a', 'é', '?']) {
    for whole in wholes { expect fits(damaged, whole) == fits_slowly(damaged, whole) }
  }
}
