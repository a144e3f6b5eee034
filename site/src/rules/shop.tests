import codec
import json
import sha256
import ./breeding { Piece, Role }

// The shop with whatever is given put in place of its own, to save a test from playing that far.
pub fn staged(
  shop: Shop,
  herd: List<Chair>? = none,
  waiting: List<Size>? = none,
  sales: List<Sale>? = none,
) -> Shop {
  Shop {
    ..shop,
    herd: herd else shop.herd,
    waiting: waiting else shop.waiting,
    sales: sales else shop.sales,
  }
}

// The first five chairs.
const windsor = 0
const milker = 1
const nodder = 2
const ox = 4

fn names(shop: Shop) -> List<Text> { shop.herd.map(chair => chair.name) }

test "a foal names its parents, and can breed after two nights" {
  var shop = Shop(1)
  foal = shop.pair(windsor, milker, Map()).id
  expect shop.chair(foal)?.parents == ("Bramble", "Tuffet")
  expect shop.pair(windsor, ox, Map()) fails Refusal.resting
  expect shop.pair(ox, ox, Map()) fails Refusal.same_chair
  _ = shop.next_day()
  expect shop.pair(foal, windsor, Map()) fails Refusal.too_young
  expect shop.sell(foal, 0) fails Refusal.too_young
  _ = shop.next_day()
  expect shop.pair(foal, windsor, Map()) succeeds
}

test "wishes are paid for, and name the right parent" {
  var shop = Shop(1)
  wishes = Map.of(breeding.pieces, piece => (piece, Role.father))
  foal = shop.pair(milker, ox, wishes).id
  expect shop.crowns == 5
  expect shop.chair(foal)?.frame.hind.parts.last()?.origin == :parent("Bodger")
  expect shop.pair(windsor, nodder, wishes) fails Refusal.too_poor
}

test "the yard holds ten" {
  var shop = Shop(1)
  for _ in 0..5 {
    _ = shop.pair(windsor, milker, Map())
    _ = shop.next_day()
  }

  expect shop.pair(windsor, milker, Map()) fails Refusal.yard_full
  expect shop.buy(:milker) fails Refusal.yard_full
  shop.turn_loose(ox)
  expect shop.buy(:stag) fails Refusal.too_poor
  expect shop.buy(:milker) == 10 and shop.crowns == 20 + 5 * 2 - 15
}

test "oil and wax run out, and are back in the morning" {
  var shop = Shop(1)
  for index in 0..4 { shop.oil_joint(windsor, :part(:back, index)) }
  expect shop.oil_joint(windsor, :seat) fails Refusal.no_oil
  shop.polish(ox)
  shop.polish(ox)
  expect shop.polish(ox) fails Refusal.no_wax
  _ = shop.next_day()
  expect shop.oil_joint(windsor, :part(:back, 0)) fails Refusal.no_need
  expect shop.oil_joint(ox, :part(:back, 0)) fails Refusal.no_need
  shop.polish(ox)
  expect shop.polish(ox) fails Refusal.no_need
  expect (shop.oil, shop.wax) == (4, 1)
}

test "a sale happens once, and the next customer comes in the morning" {
  var shop = Shop(1)
  expect shop.sell(milker, 0) fails Refusal.not_wanted
  expect shop.sell(windsor, 0) == 30
  expect shop.sell(windsor, 1) fails Refusal.gone
  expect shop.sell(ox, 0) fails Refusal.left
  expect names(shop) == ["Tuffet", "Nan", "Dowel", "Bodger"] and shop.waiting == [1, 2]
  _ = shop.next_day()
  expect shop.waiting == [1, 2, 3] and shop.villagers_seated() == 1
}

test "an empty yard fills with strays until there's a pair" {
  var shop = Shop(1)
  for id in 0..5 { shop.turn_loose(id) }
  expect [shop.next_day(), shop.next_day(), shop.next_day()] == [true, true, false]
  expect names(shop) == ["Clover", "Tenon"]
}

// The digest was taken before there were any forecasts.
test "the same shop, pair and picks give the same foal as they always have" {
  var born = ""
  for seed in 0..200 {
    var shop = Shop(seed)
    role = Role.all[seed % 2]
    wishes = Map.of(breeding.pieces[seed % 3..seed % 3 + seed % 4], piece => (piece, role))
    _ = shop.pair(seed % 5, (seed % 5 + 1 + seed / 5 % 4) % 5, wishes)
    born.add(json.encode(shop.herd[5]))
  }

  expect codec.hex(sha256.sha256(born))
    == "7c43e6a2f6818d234b1886d6309460714ffc933c0b7e2204dec6282ffad4a3a8"
}
