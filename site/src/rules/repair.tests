import ./misreading { Misreading }
import ./search

const as_windows = Layer.misread(Misreading { saved_as: :utf8, read_as: :windows_1252 })
const as_mac = Layer.misread(Misreading { saved_as: :utf8, read_as: :mac_roman })

test "an exact repair is let through" {
  expect Repair.checked("JosÃ©", [as_windows], "José")?.text == "José"
  expect Repair.checked("Jos√É¬©", [as_mac, as_windows], "José")?.text == "José"
}

test "a repair that is only nearly right is refused" {
  expect Repair.checked("JosÃ©", [as_windows], each("Josè", "José ", "josé")) is none
  expect Repair.checked("Jos√É¬©", [as_windows, as_mac], "José") is none
  expect Repair.checked("José MuÃ±oz", [as_windows], "José Muñoz") is none
}

test "a guess at a lost character is refused" {
  expect Repair.checked(each("M?ller", "M\u{fffd}ller", "MÃ?ller"), [as_windows], "Müller") is none
}

test "an escape's name can't vouch for another character" {
  layer = Layer.escaped(:html, [:named("eacute")])
  expect Repair.checked("&eacute;", [layer], "é") is not none
  expect Repair.checked("&eacute;", [layer], "è") is none
}

test "a chain's label counts a layer that repeats" {
  (html, percent) = (Damage.escaped(:html), Damage.escaped(:percent))
  expect chain_label([percent, html, html]) == "Percent codes over HTML escapes (twice)"
  expect chain_label([html, html, html, percent]) == "HTML escapes (3 times) over Percent codes"
}

// The page tells its cards apart by their labels.
test "no two chains have the same label" {
  var labels = Set<Text>(), chains: List<Chain> = [[]]
  for _ in 0..search.max_layers {
    chains = chains.flat_map(chain => damage.known.map(kind => chain + [kind]))
    for chain in chains {
      label = chain_label(chain)
      expect not labels.has(label)
      labels.add(label)
    }
  }
}
