import random
import ./breeding { Parent }
import ./breeds { Breed }
import ./frame { Frame }

// A chair of very mixed ancestry, such as a player could breed. A larger `generations` is odder.
pub fn mongrel(seed: Int, generations: Int = 12) -> Frame {
  var rng = random.new(seed)
  var herd = Breed.all.map(breed => Parent { name: breed.label, frame: breed.frame() })
  for generation in 0..generations {
    mate = herd[rng.below(herd.size)]
    frame = breeding.breed(herd[herd.size - 1], mate, Map(), edit rng)
    herd.push(Parent { name: "Foal {generation}", frame })
  }

  herd[herd.size - 1].frame
}
