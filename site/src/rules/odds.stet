// How many of a pair's foals would suit a customer. Mutations are left out, and no seed is looked
// at, so none can be given away.
import ./breeding { Parent, Piece, Role, Way, Wishes, pieces, ways }
import ./chair { Chair }
import ./customers { Customer }
import ./forecast { Care, Forecast, care_to_suit }
import ./verdict { Gripe }

// A foal as it's born, with no oil or polish.
fn foal(way: Way, mother: Parent, father: Parent) -> Chair {
  Chair { id: 0, name: "", frame: way.frame(mother, father) }
}

pub data Outcome { way: Way, forecast: Forecast }

// What a customer would make of each of a pair's 32 foals.
pub fn outcomes(mother: Parent, father: Parent, customer: Customer) -> List<Outcome> {
  ways.map(way => Outcome { way, forecast: Forecast(foal(way, mother, father), customer) })
}

pub data Tally { obstacle: Gripe, foals: Int }

// `neediest` is none unless every foal would suit.
pub data Odds { foals: Int, suiting: Int, obstacles: List<Tally>, neediest: Care? }

// The odds among the foals that the picks leave.
pub fn Odds.new(all: [Outcome], wishes: Wishes) -> Odds {
  left = all.filter(outcome => outcome.way.grants(wishes)).map(outcome => outcome.forecast)
  cares = left.filter_map(forecast => forecast.care_if_it_suits())
  tallies = Gripe.all.map(obstacle => {
    Tally { obstacle, foals: left.count(forecast => forecast.obstacles.has(obstacle)) }
  })

  Odds {
    foals: left.size,
    suiting: cares.size,
    obstacles: tallies.filter(tally => tally.foals > 0).sorted_by(tally => -tally.foals),
    neediest: if cares.size == left.size { neediest(cares) } else { none },
  }
}

fn neediest(cares: [Care]) -> Care? { cares.max_by(care => (care.amount(), care.drops.size)) }

// The ways in which a pair's foal would suit a customer, with the care that each would need.
pub type Cares = Map<Way, Care>

pub fn cares_of(all: [Outcome]) -> Cares {
  var cares = Cares()
  for outcome in all {
    cares[outcome.way] = outcome.forecast.care_if_it_suits() else continue
  }

  cares
}

// The same, but quicker, since it doesn't find out what's wrong with the others.
pub fn cares_for_foals(mother: Parent, father: Parent, customer: Customer) -> Cares {
  var cares = Cares()
  for way in ways {
    cares[way] = care_to_suit(foal(way, mother, father), customer) else continue
  }

  cares
}

// All that could be picked, in the order that settles a tie. From the seat down, the mother's piece
// comes first, then the father's, and then chance.
const all_picks = picks_among(pieces)

fn picks_among(open: [Piece]) -> List<Wishes> {
  var all: List<Wishes> = [Wishes()]
  for piece in open {
    all = all.flat_map(picks => Role.all.map(role => with_pick(picks, piece, role)) + [picks])
  }

  all
}

fn with_pick(take picks: Wishes, piece: Piece, role: Role) -> Wishes {
  picks[piece] = role
  picks
}

// The fewest picks that make every remaining foal suit, and of those the ones whose neediest foal
// needs least. It's none if no foal would suit.
pub fn best_picks(cares: Cares) -> Wishes? {
  all_picks
    .filter(picks => ways.all(way => not way.grants(picks) or cares.has(way)))
    .min_by(picks => (picks.size, most_care(cares, picks)))
}

fn most_care(cares: Cares, picks: Wishes) -> Int {
  var most = 0
  for way, care in cares {
    if way.grants(picks) { most = max(most, care.amount()) }
  }

  most
}
