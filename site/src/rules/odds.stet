// How many of a pair's foals would suit a customer. Mutations are left out, and no seed is looked
// at, so none can be given away.
import ./breeding { Parent, Way, Wishes, ways }
import ./chair { Chair }
import ./customers { Customer }
import ./forecast { Care, Forecast }
import ./verdict { Gripe }

// A foal as it's born, with no oil or polish.
fn foal(way: Way, mother: Parent, father: Parent) -> Chair {
  Chair { id: 0, name: "", frame: way.frame(mother, father) }
}

pub data Outcome { way: Way, forecast: Forecast }

// What a customer would make of each of a pair's 32 foals.
pub fn outcomes(mother: Parent, father: Parent, customer: Customer) -> List<Outcome> {
  ways.map(way => Outcome { way, forecast: Forecast(foal(way, mother, father), customer) })
}

pub data Tally { obstacle: Gripe, foals: Int }

// `neediest` is none unless every foal would suit.
pub data Odds { foals: Int, suiting: Int, obstacles: List<Tally>, neediest: Care? }

// The odds among the foals that the picks leave.
pub fn Odds.new(all: [Outcome], wishes: Wishes) -> Odds {
  left = all.filter(outcome => outcome.way.grants(wishes)).map(outcome => outcome.forecast)
  cares = left.filter_map(forecast => forecast.care_if_it_suits())
  tallies = Gripe.all.map(obstacle => {
    Tally { obstacle, foals: left.count(forecast => forecast.obstacles.has(obstacle)) }
  })

  Odds {
    foals: left.size,
    suiting: cares.size,
    obstacles: tallies.filter(tally => tally.foals > 0).sorted_by(tally => -tally.foals),
    neediest: if cares.size == left.size { neediest(cares) } else { none },
  }
}

fn neediest(cares: [Care]) -> Care? { cares.max_by(care => (care.amount(), care.drops.size)) }
