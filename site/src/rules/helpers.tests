// The chairs and customers that tests share, both of the rules and of the page.
import random
import ./breeding { Parent }
import ./breeds { Breed }
import ./chair { Chair }
import ./frame { Assembly, Frame, Place }
import ./parts { Kind, Part, Shape, Side }
import ./shop { Shop }

// The ids of a new shop's five chairs and of the next to arrive. Until a chair leaves, these are
// their places in the herd too.
pub const bramble = 0
pub const tuffet = 1
pub const nan = 2
pub const dowel = 3
pub const bodger = 4
pub const clover = 5

// The villagers' numbers, which `customer` turns into people.
pub const pim = 0
pub const alfie = 1
pub const thrupp = 2
pub const heron = 3
pub const oake = 4
pub const lisle = 5
pub const dot = 6
pub const quill = 8
pub const bracken = 9
pub const stork = 10
pub const plumb = 11

// A chair of very mixed ancestry, such as a player could breed. A larger `generations` is odder.
pub fn mongrel(seed: Int, generations: Int = 12) -> Frame {
  var rng = random.new(seed)
  var herd = Breed.all.map(breed => Parent { name: breed.label, frame: breed.frame() })
  for generation in 0..generations {
    mate = herd[rng.below(herd.size)]
    frame = breeding.breed(herd[herd.size - 1], mate, Map(), edit rng).frame
    herd.push(Parent { name: "Foal {generation}", frame })
  }

  herd[herd.size - 1].frame
}

// The first foal of a new shop, with nothing picked.
pub fn first_foal(seed: Int, mother: Str, father: Str) -> Chair {
  var shop = Shop(seed)
  id = shop.pair(id_of(shop, mother), id_of(shop, father), Map()).id
  shop.chair(id) else panic("the foal isn't in the yard")
}

fn id_of(shop: Shop, name: Str) -> Size {
  shop.herd.first_where(chair => chair.name == name)?.id else panic("there's no such chair")
}

// A chair on each arrangement of legs, paws and runners that can be bred.
pub fn on_any_legs() -> Frame {
  var frame = Breed.nodder.frame()
  leg = frame.fore.parts[0].shape
  frame.put(any_row(:fore, leg, [none, Kind.paw]))
  frame.put(any_row(:hind, Shape { ..leg, lean: 12 }, [none, Kind.paw, Kind.runner]))
  frame
}

// One of the rows that can be bred: a middle leg, a pair, or both. Each leg ends in one of `soles`.
fn any_row(place: Place, leg: Shape, soles: [Kind?]) -> Assembly {
  (middle, pair): (List<Side>, List<Side>) = ([:middle], [:left, :right])
  sides = each(middle, pair, pair + middle)
  var row = Assembly(place, Part { shape: Shape { ..leg, side: sides[0] } })
  for side in sides[1..] { row.grow(Part { shape: Shape { ..leg, side } }) }
  for holder in 0..sides.size {
    kind = soles[each(0..soles.size)] else continue
    row.grow(Part { shape: Shape { kind, wood: leg.wood, girth: 32 }, holder })
  }

  row
}

pub fn on_two_legs(take frame: Frame) -> Frame {
  frame.put(Breed.milker.frame().hind)
  frame.put(Assembly(:fore, frame.hind.parts[0]))
  frame
}
