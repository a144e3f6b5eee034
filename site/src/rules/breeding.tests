import ./breeds { Breed }
import ./helpers { mongrel }
import ./parts { Mutation, Origin }

fn foals_of(mother: Breed, father: Breed, wishes: Wishes = Map()) -> List<Frame> {
  var rng = random.new(7)
  ma = Parent { name: "Ma", frame: mother.frame() }
  pa = Parent { name: "Pa", frame: father.frame() }
  List.filled_by(1000, _ => breed(ma, pa, wishes, edit rng))
}

fn origins(frame: Frame) -> List<Origin> {
  [frame.seat_origin] + Place.all.flat_map(place => frame.at(place).parts.map(part => part.origin))
}

test "each parent gives about half of the parts, and mutations give few" {
  all = foals_of(:windsor, :windsor).flat_map(origins)
  from_mother = all.count(origin => origin == :parent("Ma"))
  from_father = all.count(origin => origin == :parent("Pa"))
  expect 47 <= 100 * from_mother / (from_mother + from_father) <= 53

  // A foal has one mutation on average, which touches about 2.4 of a Windsor's 15 parts.
  expect 13 <= 100 * all.count(origin => origin is :mutation(_)) / all.size <= 19
}

test "a wish is always granted, and the rest is still left to chance" {
  foals =
    foals_of(:windsor, :nodder, Map.of([Piece.assembly(:back)], piece => (piece, Role.father)))
  expect foals.all(foal => foal.back_height() >= 640)
  expect 400 < foals.count(foal => foal.seat.wood == :beech) < 600
}

test "ordinary chairs now and then bear every oddity" {
  foals = foals_of(:windsor, :windsor)
  for oddity in [
    "three-legged chair", "five-legged chair", "rocker", "bench", "armchair", "antlered chair",
  ] {
    expect foals.any(foal => foal.description() == oddity)
  }

  all = foals.flat_map(origins)
  for mutation in Mutation.all { expect all.has(:mutation(mutation)) }
}

test "a part that's marked as a mutation really differs from both parents'" (seed: u16) {
  var rng = random.new(seed)
  parent = Parent { name: "Twin", frame: mongrel(seed) }
  var foal = copy parent.frame
  for place in Place.all { foal.put(foal.at(place).passed_on_by("Twin")) }
  mutations.mutate(edit foal, edit rng)
  for place in Place.all {
    for i, part in foal.at(place).parts {
      was = parent.frame.at(place).parts.get(i)
      expect (part.origin is :mutation(_)) == (was?.shape != part.shape)
    }
  }
}
