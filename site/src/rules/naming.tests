import ./shop { Refusal, Shop }

// The first five chairs, and the first foal.
const bramble = 0
const tuffet = 1
const nan = 2
const dowel = 3
const bodger = 4
const clover = 5

fn names(shop: Shop) -> List<Text> { shop.herd.map(chair => chair.name) }

test "a name is tidied, and is otherwise kept as it was typed" {
  var shop = Shop(1)
  shop.rename(nan, "  Old   Nodder ")
  expect shop.chair(nan)?.name == "Old Nodder"
  for name in ["Madame Récamière", "Madame Re\u{301}camier!", "<b>Stilts</b>", "7", "bramble"] {
    shop.rename(nan, " {name} ")
    expect names(shop) == ["Bramble", "Tuffet", name, "Dowel", "Bodger"]
  }

  shop.rename(nan, "Nan")
  expect shop == Shop(1)
}

test "a name that's empty, too long or another chair's is refused, and nothing changes" {
  var shop = Shop(1)
  for blank in ["", "   ", "\u{a0}"] { expect shop.rename(tuffet, blank) fails Refusal.no_name }
  expect shop.rename(tuffet, "Lord Creaksworthy") fails Refusal.long_name
  expect shop.rename(tuffet, " Nan ") fails Refusal.name_taken
  expect shop.rename(clover, "Ghost") fails Refusal.gone
  expect shop.rename(tuffet, " Tuffet") succeeds
  expect shop == Shop(1)

  shop.rename(nan, "Zoë")
  expect shop.rename(tuffet, "Zoe\u{308}") fails Refusal.name_taken
}

test "a young or resting chair can be renamed" {
  var shop = Shop(1)
  _ = shop.pair(bramble, bodger, Map())
  shop.rename(clover, "Kid")
  shop.rename(bramble, "Ma")
  expect names(shop) == ["Ma", "Tuffet", "Nan", "Dowel", "Bodger", "Kid"]
}

test "a name is free again once its chair has given it up or left" {
  var shop = Shop(1)
  _ = shop.sell(bramble, 0)
  shop.rename(tuffet, "Bramble")
  shop.rename(nan, "Tuffet")
  expect names(shop) == ["Bramble", "Tuffet", "Dowel", "Bodger"]
}

test "a foal, a bought chair or a stray whose name is taken gets the next free number" {
  var shop = Shop(1)
  for id, name in ["Clover", "Clover 2", "Tenon", "Mortise"] { shop.rename(id, name) }
  _ = shop.pair(bramble, tuffet, Map())
  _ = shop.buy(:milker)
  expect names(shop)[5..] == ["Clover 3", "Tenon 2"]
  for id in [bramble, tuffet, nan, bodger, clover, 6] { shop.turn_loose(id) }
  expect shop.next_day() and names(shop) == ["Mortise", "Mortise 2"]
}
