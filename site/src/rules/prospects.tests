import ./customers { customer }
import ./frame { Frame, Joint }
import ./helpers { mongrel }
import ./shop { Shop }
import ./skeleton { Skeleton }
import ./verdict { Trial }

// What follows is a slow model, which shares no code with the forecasts. It gives a chair all the
// care that there is, and holds a trial.
fn could_sell(frame: Frame, sitter: Customer) -> Bool {
  oiled = [Joint.seat] + Skeleton(frame).members.map(member => member.joint)
  Trial(Chair { id: 0, name: "Peg", frame, oiled, shine: 3 }, sitter).offer() is not none
}

// Whether each foal would sell. A foal's number has a bit for each piece that's the other's.
fn foals_that_sell(one: Frame, other: Frame, sitter: Customer) -> List<Bool> {
  parents = [one, other]
  List.filled_by(32, foal => {
    frame = Frame {
      seat: parents[foal & 1].seat,
      fore: parents[(foal >> 1) & 1].fore,
      hind: parents[(foal >> 2) & 1].hind,
      back: parents[(foal >> 3) & 1].back,
      arms: parents[(foal >> 4) & 1].arms,
    }

    could_sell(frame, sitter)
  })
}

fn fewest_picks(sells: [Bool]) -> Int? {
  numbers = List.filled_by(32, number => number)
  numbers
    .filter(picked => numbers.any(parents => {
      numbers.all(foal => (foal & picked) != (parents & picked) or sells[foal])
    }))
    .map(picked => Int(u8(picked).count_ones()))
    .min()
}

// The best three, each as its picks, its foals that wouldn't suit, and the two chairs' ids.
fn model_yard_pairs(herd: [Chair], sitter: Customer) -> List<(Int, Int, Size, Size)> {
  var all = List<(Int, Int, Size, Size)>()
  for one in herd {
    for other in herd.filter(chair => chair.id > one.id) {
      sells = foals_that_sell(one.frame, other.frame, sitter)
      all.push((fewest_picks(sells) else continue, sells.count(it => not it), one.id, other.id))
    }
  }

  all.sorted()[..min(all.size, 3)]
}

fn model_helpful_breeds(herd: [Chair], sitter: Customer) -> List<(Breed, Bool, List<Text>)> {
  cheapest_first = [Breed.milker, :windsor, :stilt, :nodder, :ox, :stag, :settle]
  cheapest_first
    .map(breed => {
      mates = herd.filter(mate => foals_that_sell(breed.frame(), mate.frame, sitter).has(true))
      (breed, could_sell(breed.frame(), sitter), mates.map(mate => mate.name))
    })
    .filter(help => help.1 or not help.2.is_empty())
}

// The cheapest three, each as its price, its breeds' places at the dealer's, and its foals that
// sell.
fn model_breed_pairs(sitter: Customer) -> List<(Int, Int, Int, Int)> {
  var all = List<(Int, Int, Int, Int)>()
  for one in Breed.all {
    for other in Breed.all.filter(breed => Int(breed) > Int(one)) {
      selling = foals_that_sell(one.frame(), other.frame(), sitter).count(it => it)
      if selling > 0 {
        all.push((one.price + other.price, Int(one), Int(other), selling))
      }
    }
  }

  all.sorted()[..min(all.size, 3)]
}

fn as_in_model(pair: BreedPair) -> (Int, Int, Int, Int) {
  (pair.price(), Int(pair.first), Int(pair.second), pair.suiting)
}

test "the cheapest pairs of breeds agree with a slow model" {
  sitter = customer(each(0..40))
  expect cheapest_breed_pairs(sitter).map(as_in_model) == model_breed_pairs(sitter)
}

test "prospects agree with a slow model, in yards of up to five mongrels" {
  set_time_limit(3m)
  number = each(0..24)
  herd = List.filled_by(number * 5 % 6, id => {
    Chair { id, name: "Odd {id}", frame: mongrel(10 * number + id, generations: 4) }
  })

  sitter = customer(number)
  var chairs = List<Candidate>(), yard_pairs = List<YardPair>()
  var breeds = List<HelpfulBreed>(), breed_pairs = List<BreedPair>()
  match Prospects(herd, sitter) {
    :in_yard(singles, pairs) => (chairs, yard_pairs) = (singles, pairs)
    :one_breed(singles) => breeds = singles
    :two_breeds(pairs) => breed_pairs = pairs
    :hopeless => {}
  }

  expect chairs.map(it => it.chair.id).sorted()
    == herd.filter(chair => could_sell(chair.frame, sitter)).map(chair => chair.id)
  order = chairs.map(it => (it.care.drops.size + it.care.coats, it.chair.id))
  expect order == order.sorted()
  expect yard_pairs.map(it => (Int(it.picks.size), 32 - it.suiting, it.mother.id, it.father.id))
    == model_yard_pairs(herd, sitter)
  expect breeds.map(it => (it.breed, it.care is not none, it.mates))
    == if chairs.is_empty() and yard_pairs.is_empty() {
      model_helpful_breeds(herd, sitter)
    } else {
      []
    }

  is_last_resort = chairs.is_empty() and yard_pairs.is_empty() and breeds.is_empty()
  expect breed_pairs.map(as_in_model) == if is_last_resort { model_breed_pairs(sitter) } else { [] }
}

test "prospects give up just when no chair or foal would sell, from the yard, the dealer or both" {
  set_time_limit(3m)
  number = each(0..18)
  herd = List.filled_by(number % 3, id => {
    Chair { id, name: "Odd {id}", frame: mongrel(10 * number + id, generations: 4) }
  })

  // A chair's foals with its twin are all like itself.
  frames = herd.map(chair => chair.frame) + Breed.all.map(breed => breed.frame())
  sitter = customer(number)
  would_one_sell =
    frames.any(one => frames.any(other => foals_that_sell(one, other, sitter).has(true)))
  expect (Prospects(herd, sitter) is :hopeless) == not would_one_sell
}

test "a pair is ready on the first day that the shop will pair it" {
  var shop = Shop(1)
  foal = shop.pair(0, 1, Map()).id
  if each(false, true) { _ = shop.next_day() }
  (one, other) = each((0, 2), (2, 3), (0, foal), (foal, 3))
  pair = YardPair { mother: shop.herd[one], father: shop.herd[other], suiting: 0, picks: Map() }
  for _ in 0..pair.days_until_ready() {
    expect shop.pair(one, other, Map()) fails _
    _ = shop.next_day()
  }

  expect shop.pair(one, other, Map()) succeeds
}
