// Customers wait for ever, so three whom no chair could suit would block the queue for good. Here a
// shopkeeper with an empty yard breeds a set of chairs, one of which suits anyone who can come.
import ./breeding { Piece, Role, pieces }
import ./breeds { Breed }
import ./chair { Chair, max_shine }
import ./customers { Customer, Slouch, customer, villager_count }
import ./frame { Feature, Frame, Joint, Place }
import ./shop { Shop, crowns_per_pick }
import ./skeleton { Skeleton }
import ./verdict { Trial }

// These make a stout, antlered, three-legged rocking bench with arms, which grants every wish.
const mutations_to_keep = [
  "seat benched", "seat stouter", "fore leg stouter", "fore leg stouter", "fore leg stouter",
  "fore leg fused", "hind leg stouter", "hind leg stouter", "hind leg stouter",
  "hind runner sprouted", "back spindle sprouted", "arms stump stouter",
]

fn mutations_of(frame: Frame) -> Text {
  var told = Set.of(frame.seat_origin.marks().map(mark => "seat {mark.name}"))
  for place in Place.all {
    for part in frame.at(place).parts {
      for mark in part.origin.marks() {
        _ = told.add("{place.name} {part.shape.kind.name} {mark.name}")
      }
    }
  }

  told.keys().join(", ")
}

fn save_up(edit shop: Shop, crowns: Int) {
  while shop.crowns < crowns { _ = shop.next_day() }
}

fn buy(edit shop: Shop, breed: Breed) -> Size {
  save_up(edit shop, breed.price)
  shop.buy(breed)
}

fn find(shop: Shop, id: Size) -> Chair { shop.chair(id) else panic("that chair has gone") }

// Pairs two chairs, with every piece picked, until a foal has just the mutations that are wanted.
fn breed_for(
  edit shop: Shop,
  mother: Size,
  father: Size,
  from_father: [Piece],
  wanted: Str,
) -> Size {
  picks =
    Map.of(pieces, piece => (piece, if from_father.has(piece) { Role.father } else { Role.mother }))
  for _ in 0..10_000 {
    for _ in 0..2 { _ = shop.next_day() }
    save_up(edit shop, picks.size * crowns_per_pick)
    foal = shop.pair(mother, father, picks).id
    if mutations_of(find(shop, foal).frame) == wanted { return foal }
    shop.turn_loose(foal)
  }

  panic("no foal was born with the mutations that are wanted")
}

fn keep_only(edit shop: Shop, ids: [Size]) {
  for id in shop.herd.map(chair => chair.id) {
    if not ids.has(id) { shop.turn_loose(id) }
  }
}

fn groom(edit shop: Shop, id: Size) -> Chair {
  for joint in [Joint.seat] + Skeleton(find(shop, id).frame).members.map(member => member.joint) {
    _ = shop.next_day()
    shop.oil_joint(id, joint)
    if find(shop, id).shine < max_shine { shop.polish(id) }
  }

  find(shop, id)
}

// The same bench at each height, from one for Mr. Heron down to one for Young Alfie.
fn breed_champions(seed: Int) -> List<Chair> {
  var shop = Shop(seed)
  keep_only(edit shop, [])
  (stag, ox, settle) = (buy(edit shop, :stag), buy(edit shop, :ox), buy(edit shop, :settle))
  var best = breed_for(edit shop, stag, ox, [:seat], "")
  best = breed_for(edit shop, best, settle, [:assembly(:arms)], "")
  for wanted in mutations_to_keep {
    keep_only(edit shop, [best, ox])
    best = breed_for(edit shop, best, ox, [], wanted)
  }

  var champions: List<Chair> = [groom(edit shop, best)]
  while find(shop, best).frame.seat_height() > 350 {
    best = breed_for(edit shop, best, ox, [], "fore leg shorter, hind leg shorter")
    champions.push(groom(edit shop, best))
  }

  champions
}

fn is_suited(sitter: Customer, champions: [Chair]) -> Bool {
  nearest = champions.min_by(chair => (chair.frame.seat_height() - sitter.best_seat_height()).abs())
  Trial(nearest else panic("there are no champions"), sitter).offer() is not none
}

test "any shop can breed a chair for each villager, and for a visitor" (seed: u32, later: u32) {
  champions = breed_champions(seed)
  for number in 0..villager_count { expect is_suited(customer(number), champions) }
  expect is_suited(customer(villager_count + later), champions)
}

// It's proved that `customer` gives no other bodies. A wish makes no difference to a sitting.
test "a chair can be bred for a visitor of any height, build, slouch and wish" {
  set_time_limit(3m)
  champions = breed_champions(1)
  expect champions.all(chair => Feature.all.all(wish => chair.frame.has(wish)))
  slouch = Slouch.all[each(0..Slouch.all.size)]
  for height in customers.shortest_visitor..=customers.tallest_visitor {
    lightest = customers.kilos_of(height, customers.slightest_build)
    for kilos in lightest..=customers.kilos_of(height, customers.heaviest_build) {
      expect is_suited(Customer { ..customer(0), height, kilos, slouch }, champions)
    }
  }
}
