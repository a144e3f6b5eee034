import json
import ./breeding { Role, pieces }
import ./customers { customer }
import ./shop { Shop }

test "there are 32 ways, and each pick halves them" {
  expect Set.of(ways).size == 32
  for count in 0..=5 {
    wishes = Map.of(pieces[5 - count..], piece => (piece, Role.father))
    expect ways.count(way => way.grants(wishes)) == 32 >> count
  }
}

test "a foal that's born with no mutation is one of those counted, and fares as it was forecast" {
  var unmutated = 0
  for seed in 0..300 {
    var shop = Shop(seed)
    (mother, father) = (shop.herd[seed % 4], shop.herd[4])
    wishes = Map.of(pieces[seed % 3..seed % 3 + seed % 4], piece => (piece, Role.all[seed % 2]))
    _ = shop.pair(mother.id, father.id, wishes)
    (born, ma, pa) = (shop.herd[5], mother.as_parent(), father.as_parent())
    if json.encode(born.frame).contains("mutation") { continue }
    unmutated += 1
    sitter = customer(seed % 5)
    expect outcomes(ma, pa, sitter).any(outcome => {
      outcome.way.grants(wishes)
        and outcome.way.frame(ma, pa) == born.frame
        and outcome.forecast == Forecast(born, sitter)
    })
  }

  expect unmutated > 40
}

test "the neediest foal has the most drops plus coats, and then the most drops" {
  cares = [
    Care { drops: [], coats: 2 },
    Care { drops: [:seat], coats: 1 },
    Care { drops: [:seat], coats: 0 },
  ]

  expect neediest(cares) == cares[1] and neediest(cares.reversed()) == cares[1]
  expect neediest([cares[2], cares[0]]) == cares[0]
}
