import codec
import json
import sha256
import ./breeding { Piece, Role }
import ./helpers { alfie, bodger, bramble, nan, pim, tuffet }

// The shop with whatever is given put in place of its own, to save a test from playing that far.
pub fn staged(
  shop: Shop,
  herd: List<Chair>? = none,
  waiting: List<Size>? = none,
  sales: List<Sale>? = none,
) -> Shop {
  Shop {
    ..shop,
    herd: herd else shop.herd,
    waiting: waiting else shop.waiting,
    sales: sales else shop.sales,
  }
}

fn names(shop: Shop) -> List<Text> { shop.herd.map(chair => chair.name) }

test "a foal names its parents, and can breed after two nights" {
  var shop = Shop(1)
  foal = shop.pair(bramble, tuffet, Map()).id
  expect shop.chair(foal)?.parents == ("Bramble", "Tuffet")
  expect shop.pair(bramble, bodger, Map()) fails Refusal.resting
  expect shop.pair(bodger, bodger, Map()) fails Refusal.same_chair
  _ = shop.next_day()
  expect shop.pair(foal, bramble, Map()) fails Refusal.too_young
  expect shop.sell(foal, pim) fails Refusal.too_young
  _ = shop.next_day()
  expect shop.pair(foal, bramble, Map()) succeeds
}

test "picks are paid for, and name the right parent" {
  var shop = Shop(1)
  picks = Map.of(breeding.pieces, piece => (piece, Role.father))
  foal = shop.pair(tuffet, bodger, picks).id
  expect shop.crowns == 5
  expect shop.chair(foal)?.frame.hind.parts.last()?.origin == :parent("Bodger")
  expect shop.pair(bramble, nan, picks) fails Refusal.too_poor
}

test "the yard holds ten" {
  var shop = Shop(1)
  for _ in 0..5 {
    _ = shop.pair(bramble, tuffet, Map())
    _ = shop.next_day()
  }

  expect shop.pair(bramble, tuffet, Map()) fails Refusal.yard_full
  expect shop.buy(:milker) fails Refusal.yard_full
  shop.turn_loose(bodger)
  expect shop.buy(:stag) fails Refusal.too_poor
  expect shop.buy(:milker) == 10 and shop.crowns == 20 + 5 * 2 - 15
}

test "oil and wax run out, and are back in the morning" {
  var shop = Shop(1)
  for index in 0..4 { shop.oil_joint(bramble, :part(:back, index)) }
  expect shop.oil_joint(bramble, :seat) fails Refusal.no_oil
  shop.polish(bodger)
  shop.polish(bodger)
  expect shop.polish(bodger) fails Refusal.no_wax
  _ = shop.next_day()
  expect shop.oil_joint(bramble, :part(:back, 0)) fails Refusal.no_need
  expect shop.oil_joint(bodger, :part(:back, 0)) fails Refusal.no_need
  shop.polish(bodger)
  expect shop.polish(bodger) fails Refusal.no_need
  expect (shop.oil, shop.wax) == (4, 1)
}

test "a sale happens once, and the next customer comes in the morning" {
  var shop = Shop(1)
  expect shop.sell(tuffet, pim) fails Refusal.not_wanted
  expect shop.sell(bramble, pim) == 30
  expect shop.sell(bramble, alfie) fails Refusal.gone
  expect shop.sell(bodger, pim) fails Refusal.left
  expect names(shop) == ["Tuffet", "Nan", "Dowel", "Bodger"] and shop.waiting == [1, 2]
  _ = shop.next_day()
  expect shop.waiting == [1, 2, 3] and shop.villagers_seated() == 1
}

test "an empty yard fills with strays until there's a pair" {
  var shop = Shop(1)
  for id in 0..5 { shop.turn_loose(id) }
  expect [shop.next_day(), shop.next_day(), shop.next_day()] == [true, true, false]
  expect names(shop) == ["Clover", "Tenon"]
}

// The digest was taken before there were any forecasts.
test "the same shop, pair and picks give the same foal as they always have" {
  var born = ""
  for seed in 0..200 {
    var shop = Shop(seed)
    role = Role.all[seed % 2]
    picks = Map.of(breeding.pieces[seed % 3..seed % 3 + seed % 4], piece => (piece, role))
    _ = shop.pair(seed % 5, (seed % 5 + 1 + seed / 5 % 4) % 5, picks)
    born.add(json.encode(shop.herd[5]))
  }

  expect codec.hex(sha256.sha256(born))
    == "7c43e6a2f6818d234b1886d6309460714ffc933c0b7e2204dec6282ffad4a3a8"
}
