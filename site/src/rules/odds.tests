import json
import random
import ./customers { customer }
import ./shop { Shop }

test "there are 32 ways, and each pick halves them" {
  expect Set.of(ways).size == 32
  for count in 0..=5 {
    picks = Map.of(pieces[5 - count..], piece => (piece, Role.father))
    expect ways.count(way => way.is_left_by(picks)) == 32 >> count
  }
}

test "a foal that's born with no mutation is one of those counted, and fares as it was forecast" {
  var unmutated = 0
  for seed in 0..300 {
    var shop = Shop(seed)
    (mother, father) = (shop.herd[seed % 4], shop.herd[4])
    picks = Map.of(pieces[seed % 3..seed % 3 + seed % 4], piece => (piece, Role.all[seed % 2]))
    _ = shop.pair(mother.id, father.id, picks)
    (born, ma, pa) = (shop.herd[5], mother.as_parent(), father.as_parent())
    if json.encode(born.frame).contains("mutation") { continue }
    unmutated += 1
    sitter = customer(seed % 5)
    expect outcomes(ma, pa, sitter).any(outcome => {
      outcome.way.is_left_by(picks)
        and outcome.way.frame(ma, pa) == born.frame
        and outcome.forecast == Forecast(born, sitter)
    })
  }

  expect unmutated > 40
}

test "the quick way to the foals that suit finds the same as the full forecasts" {
  herd = Shop(1).herd
  (ma, pa) = (herd[each(0..3)].as_parent(), herd[each(3, 4)].as_parent())
  sitter = customer(each(0..12))
  expect cares_for_foals(ma, pa, sitter) == cares_of(outcomes(ma, pa, sitter))
}

test "the neediest foal has the most drops plus coats, and then the most drops" {
  cares = [
    Care { drops: [], coats: 2 },
    Care { drops: [:seat], coats: 1 },
    Care { drops: [:seat], coats: 0 },
  ]

  expect neediest(cares) == cares[1] and neediest(cares.reversed()) == cares[1]
  expect neediest([cares[2], cares[0]]) == cares[0]
}

test "there are 243 sets of picks, and no two leave the same foals" {
  expect all_picks.size == 243
  expect Set.of(all_picks.map(picks => ways.filter(way => way.is_left_by(picks)))).size == 243
}

// A slow model, in which a way is a number whose bits say which pieces are the father's. It tries
// each set of pieces with each choice of parents, and gives the best count of picks and of care.
fn best_score(amounts: [Int?]) -> (Int, Int)? {
  var scores = List<(Int, Int)>()
  for picked in 0..32 {
    for parents in 0..32 {
      left = List.filled_by(32, way => way).filter(way => (way & picked) == (parents & picked))
      needs = left.filter_map(way => amounts[way])
      if needs.size == left.size { scores.push((u8(picked).count_ones(), needs.max() else 0)) }
    }
  }

  scores.min()
}

test "no other picks are fewer, or as few and need less care" (seed: u16) {
  var rng = random.new(seed)
  share = rng.float()
  amounts: List<Int?> = List.filled_by(32, _ => if rng.chance(share) { rng.below(4) } else { none })
  var cares = Cares()
  for i, way in ways {
    amount = amounts[i] else continue
    cares[way] = Care { drops: List.filled(amount - amount / 2, :seat), coats: amount / 2 }
  }

  score = best_picks(cares).map(picks => {
    needs = ways
      .filter(way => way.is_left_by(picks))
      .map(way => cares.get(way)?.amount() else panic("the picks leave a foal that won't suit"))
    (Int(picks.size), needs.max() else panic("the picks leave no foal"))
  })

  expect score == best_score(amounts)
}

test "picks that tie are settled from the seat down" {
  all_but_one = Map.of(ways[1..], way => (way, Care { drops: [], coats: 0 }))
  expect best_picks(all_but_one) == Map.of([Piece.seat], piece => (piece, Role.father))
}
