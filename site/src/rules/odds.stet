// How many of a pair's foals would suit a customer. Mutations are left out, and no seed is looked
// at, so none can be given away.
import ./breeding { Parent, Picks, Piece, Role, Way, pieces, ways }
import ./chair { Chair }
import ./customers { Customer }
import ./forecast { Care, Forecast, care_to_suit }
import ./verdict { Gripe }

// A foal as it's born, with no oil or polish.
fn foal(way: Way, mother: Parent, father: Parent) -> Chair {
  Chair { id: 0, name: "", frame: way.frame(mother, father) }
}

pub spec fn no_foal_suits(mother: Chair, father: Chair, customer: Customer) -> Bool {
  every way in ways {
    care_to_suit(foal(way, mother.as_parent(), father.as_parent()), customer) is none
  }
}

pub data Outcome { way: Way, forecast: Forecast }

// What a customer would make of each of a pair's 32 foals.
pub fn outcomes(mother: Parent, father: Parent, customer: Customer) -> List<Outcome> {
  claim result.size == ways.size and every i, outcome in result {
    outcome.way == ways[i] and outcome.forecast == Forecast(foal(ways[i], mother, father), customer)
  }

  ways.map(way => Outcome { way, forecast: Forecast(foal(way, mother, father), customer) })
}

pub data Tally { obstacle: Gripe, foals: Int }

// `neediest` is none unless every foal would suit.
pub data Odds { foals: Int, suiting: Int, obstacles: List<Tally>, neediest: Care? }

// The odds among the foals that the picks leave.
pub fn Odds.new(all: [Outcome], picks: Picks) -> Odds {
  spec remaining = all.filter(it => it.way.is_left_by(picks))
  claim result.foals == remaining.size
  claim result.suiting == remaining.count(it => it.forecast.obstacles.is_empty())
  claim every tally in result.obstacles {
    tally.foals == remaining.count(it => it.forecast.obstacles.has(tally.obstacle))
  }

  claim every i in 1..result.obstacles.size {
    result.obstacles[i - 1].foals >= result.obstacles[i].foals
  }

  // Care is shown only if every foal would suit, and none of them needs more.
  claim if result.neediest is some(care) {
    every it in all {
      if it.way.is_left_by(picks) {
        it.forecast.obstacles.is_empty() and it.forecast.care.amount() <= care.amount()
      }
    }
  }

  left = all.filter(it => it.way.is_left_by(picks))
  suiting = left.count(it => it.forecast.obstacles.is_empty())
  is_sure = left.all(it => it.forecast.obstacles.is_empty())
  tallies = Gripe.all.map(obstacle => {
    Tally { obstacle, foals: left.count(it => it.forecast.obstacles.has(obstacle)) }
  })

  Odds {
    foals: left.size,
    suiting,
    obstacles: tallies.filter(tally => tally.foals > 0).sorted_by(tally => -tally.foals),
    neediest: if is_sure { neediest(left.map(it => it.forecast.care)) } else { none },
  }
}

fn neediest(cares: [Care]) -> Care? { cares.max_by(care => (care.amount(), care.drops.size)) }

// The ways in which a pair's foal would suit a customer, with the care that each would need.
pub type Cares = Map<Way, Care>

pub fn cares_of(all: [Outcome]) -> Cares {
  claim every way, care in result {
    any outcome in all {
      outcome.way == way and outcome.forecast.care_if_it_suits() == care
    }
  }

  var cares = Cares()
  for outcome in all {
    cares[outcome.way] = outcome.forecast.care_if_it_suits() else continue
  }

  cares
}

// The same, but quicker, since it doesn't find out what's wrong with the others.
pub fn cares_for_foals(mother: Parent, father: Parent, customer: Customer) -> Cares {
  claim every way in ways {
    result.get(way) == care_to_suit(foal(way, mother, father), customer)
  }

  var cares = Cares()
  for way in ways {
    cares[way] = care_to_suit(foal(way, mother, father), customer) else continue
  }

  cares
}

// All that could be picked, in the order that settles a tie. From the seat down, the mother's piece
// comes first, then the father's, and then chance.
const all_picks = picks_among(pieces)

fn picks_among(open: [Piece]) -> List<Picks> {
  var all: List<Picks> = [Picks()]
  for piece in open {
    all = all.flat_map(picks => Role.all.map(role => with_pick(picks, piece, role)) + [picks])
  }

  all
}

fn with_pick(take picks: Picks, piece: Piece, role: Role) -> Picks {
  picks[piece] = role
  picks
}

// The fewest picks that make every remaining foal suit, and of those the ones whose neediest foal
// needs least. It's none if no foal would suit.
pub fn best_picks(cares: Cares) -> Picks? {
  // Nobody pays for picks that could still give a foal that doesn't suit.
  claim if result is some(best) {
    every way in ways { not way.is_left_by(best) or cares.has(way) }
  }

  claim every other in all_picks {
    if every way in ways { not way.is_left_by(other) or cares.has(way) } {
      result is some(best) and best.size <= other.size
    }
  }

  all_picks
    .filter(picks => ways.all(way => not way.is_left_by(picks) or cares.has(way)))
    .min_by(picks => (picks.size, most_care(cares, picks)))
}

fn most_care(cares: Cares, picks: Picks) -> Int {
  var most = 0
  for way, care in cares {
    if way.is_left_by(picks) { most = max(most, care.amount()) }
  }

  most
}
