import random
import ./breeding { Parent }
import ./breeds { Breed }
import ./chair { Chair }
import ./frame { Frame }
import ./shop { Shop }

// A chair of very mixed ancestry, such as a player could breed. A larger `generations` is odder.
pub fn mongrel(seed: Int, generations: Int = 12) -> Frame {
  var rng = random.new(seed)
  var herd = Breed.all.map(breed => Parent { name: breed.label, frame: breed.frame() })
  for generation in 0..generations {
    mate = herd[rng.below(herd.size)]
    frame = breeding.breed(herd[herd.size - 1], mate, Map(), edit rng).frame
    herd.push(Parent { name: "Foal {generation}", frame })
  }

  herd[herd.size - 1].frame
}

// The first foal of a new shop, with nothing picked.
pub fn clover(seed: Int, mother: Str, father: Str) -> Chair {
  var shop = Shop(seed)
  id = shop.pair(id_of(shop, mother), id_of(shop, father), Map()).id
  shop.chair(id) else panic("the foal isn't in the yard")
}

fn id_of(shop: Shop, name: Str) -> Size {
  shop.herd.first_where(chair => chair.name == name)?.id else panic("there's no such chair")
}
