import ./breeds { Breed }
import ./frame { Assembly }
import ./helpers { mongrel }
import ./parts { Mutation, Origin, Seat }

fn foals_of(mother: Breed, father: Breed, picks: Picks = Map()) -> List<Frame> {
  var rng = random.new(7)
  ma = Parent { name: "Ma", frame: mother.frame() }
  pa = Parent { name: "Pa", frame: father.frame() }
  List.filled_by(1000, _ => breed(ma, pa, picks, edit rng).frame)
}

fn origins(frame: Frame) -> List<Origin> {
  [frame.seat_origin] + Place.all.flat_map(place => frame.at(place).parts.map(part => part.origin))
}

test "each parent gives about half of the parts, and mutations give few" {
  all = foals_of(:windsor, :windsor).flat_map(origins)
  from_mother = all.count(origin => origin == :parent("Ma"))
  from_father = all.count(origin => origin == :parent("Pa"))
  expect 47 <= 100 * from_mother / (from_mother + from_father) <= 53

  // A foal has one mutation on average, which touches about 2.4 of a Windsor's 15 parts.
  expect 13 <= 100 * all.count(origin => not origin.marks().is_empty()) / all.size <= 19
}

test "a pick is always followed, and the rest is still left to chance" {
  foals =
    foals_of(:windsor, :nodder, Map.of([Piece.assembly(:back)], piece => (piece, Role.father)))
  expect foals.all(foal => foal.back_height() >= 640)
  expect 400 < foals.count(foal => foal.seat.wood == :beech) < 600
}

test "ordinary chairs now and then bear every oddity" {
  foals = foals_of(:windsor, :windsor)
  for oddity in [
    "three-legged chair", "five-legged chair", "rocker", "bench", "armchair", "antlered chair",
  ] {
    expect foals.any(foal => foal.description() == oddity)
  }

  all = foals.flat_map(origins)
  for mutation in Mutation.all { expect all.has(:mutation(mutation)) }
}

fn that_hold(marks: [(Mutation, Bool)]) -> List<Mutation> {
  marks.filter(mark => mark.1).map(mark => mark.0)
}

fn expected_on_seat(was: Seat, now: Seat) -> List<Mutation> {
  gain = Int(now.width) - was.width
  that_hold([
    (:benched, gain > 140),
    (:wider, 0 < gain <= 140),
    (:narrower, gain < 0),
    (:stouter, now.thickness != was.thickness),
    (:moody, now.temper != was.temper),
  ])
}

// This goes by the shapes alone, and not by any origin.
fn expected_on_part(parent: Assembly, foal: Assembly, index: Size) -> List<Mutation> {
  is_fused = foal.count(:leg) < parent.count(:leg)
  if index >= (if is_fused { 1 } else { parent.parts.size }) { return [:sprouted] }
  (was, now) = (parent.parts[index].shape, foal.parts[index].shape)
  that_hold([
    (:fused, is_fused),
    (:longer, now.length > was.length),
    (:shorter, now.length < was.length),
    (:stouter, now.girth > was.girth + (if is_fused { 12 } else { 0 })),
    (:slimmer, now.girth < was.girth),
    (:splayed, now.lean > was.lean + (if is_fused { 6 } else { 0 })),
    (:regrained, now.wood != was.wood),
  ])
}

test "a foal is marked with just the ways in which it differs from its parent" (seed: u16) {
  var rng = random.new(seed)
  twin = Parent { name: "Twin", frame: mongrel(seed, generations: seed % 40) }
  for _ in 0..200 {
    foal = breed(twin, twin, Map(), edit rng).frame
    expect foal.seat_origin.marks() == expected_on_seat(twin.frame.seat, foal.seat)
    expect (foal.seat_origin == :parent("Twin")) == (foal.seat == twin.frame.seat)
    for place in Place.all {
      for i, part in foal.at(place).parts {
        expected = expected_on_part(twin.frame.at(place), foal.at(place), i)
        expect part.origin.marks() == expected
        expect (part.origin == :parent("Twin")) == expected.is_empty()
        if expected.is_empty() { expect part.shape == twin.frame.at(place).parts[i].shape }
      }
    }
  }
}

// No lone leg that's bred is off to one side, but a saved frame may have one.
test "a lone leg isn't marked as fused, even if a second one sprouts beside it first" {
  var frame = Breed.milker.frame()
  frame.put(Assembly(:fore, frame.fore.parts[0]))
  twin = Parent { name: "Twin", frame }
  var rng = random.new(6292)
  foal = breed(twin, twin, Map(), edit rng).frame
  expect foal.fore.parts.map(part => part.origin) == [:parent("Twin"), :mutation(:sprouted)]
}

test "each mark is told in the words for that change" {
  for mark in [Mutation.wider, :narrower, :longer, :shorter, :stouter, :slimmer] {
    expect mark.words == "grew {mark.name}"
  }

  expect [Mutation.sprouted, :fused, :benched, :splayed, :regrained, :moody].map(mark => mark.words)
    == [
      "sprouted", "fused into one", "forgot to stop growing sideways", "spread outward",
      "changed wood", "has a temper of its own",
    ]
}

// The claims can't tell two parents apart by a fused leg if their first legs are alike.
test "a fused row's losses are those of the parent that gave it" {
  bare = Breed.stag.frame()
  var rocking = copy bare
  rocking.hind.grow(Breed.nodder.frame().hind.parts[2])
  (ma, pa) = (Parent { name: "Ma", frame: bare }, Parent { name: "Pa", frame: rocking })
  var seen = Set<Bool>()
  for seed in 0..2000 {
    var rng = random.new(seed), same_rng = random.new(seed)
    is_from_pa = cross(ma, pa, Map(), edit same_rng).hind.count(:runner) == 1
    foal = breed(ma, pa, Map(), edit rng)
    if foal.frame.hind.count(:leg) > 1 { continue }
    expect foal.lost == Losses { fore: [], hind: if is_from_pa { [:runner] } else { [] } }
    _ = seen.add(is_from_pa)
  }

  expect seen.size == 2
}
