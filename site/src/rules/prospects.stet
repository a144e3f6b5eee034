// How a customer could be seated: on a chair in the yard, on a foal of two of them, or else with
// the dealer's help.
import ./breeding { Wishes }
import ./breeds { Breed }
import ./chair { Chair }
import ./customers { Customer }
import ./forecast { Care, care_to_suit }
import ./odds { best_picks, cares_for_foals, no_foal_suits }

const most_pairs = 3

pub data Candidate { chair: Chair, care: Care }

// `suiting` is how many of the pair's 32 foals would suit, and `picks` makes sure of one.
pub data Couple { mother: Chair, father: Chair, suiting: Int, picks: Wishes }

pub fn Couple.days_until_ready(self) -> Int {
  max(@mother.days_until_it_can_breed(), @father.days_until_it_can_breed())
}

// A breed that would suit by itself, after `care`, or could have a foal that suits with one of the
// chairs that `mates` names.
pub data Lead { breed: Breed, care: Care?, mates: List<Text> }

pub data Prospects { chairs: List<Candidate>, couples: List<Couple>, leads: List<Lead> }

// Whether the player is told that it will take more than one pairing.
pub fn Prospects.is_hopeless(self) -> Bool {
  @chairs.is_empty() and @couples.is_empty() and @leads.is_empty()
}

pub fn Prospects.new(herd: [Chair], customer: Customer) -> Prospects {
  // Nobody is told to give up on a chair or a pair that would do, wherever it would come from.
  claim if result.is_hopeless() {
    every at, chair in herd {
      care_to_suit(chair, customer) is none
        and (every mate in herd[at + 1..] { no_foal_suits(chair, mate, customer) })
        and every breed in Breed.all { no_foal_suits(wild(breed), chair, customer) }
    }
  }

  claim if result.is_hopeless() {
    every at, breed in Breed.all {
      care_to_suit(wild(breed), customer) is none
        and every mate in Breed.all[at + 1..] { no_foal_suits(wild(breed), wild(mate), customer) }
    }
  }

  (chairs, couples) = (candidates(herd, customer), best_couples(herd, customer))
  is_yard_no_help = chairs.is_empty() and couples.is_empty()
  Prospects { chairs, couples, leads: if is_yard_no_help { leads(herd, customer) } else { [] } }
}

fn candidates(herd: [Chair], customer: Customer) -> List<Candidate> {
  claim every it in result {
    herd.has(it.chair) and care_to_suit(it.chair, customer) == it.care
  }

  claim every chair in herd {
    care_to_suit(chair, customer) is none or any it in result { it.chair == chair }
  }

  claim every i in 1..result.size { result[i - 1].care.amount() <= result[i].care.amount() }

  herd
    .filter_map(chair => Candidate { chair, care: try care_to_suit(chair, customer) })
    .sorted_by(candidate => candidate.care.amount())
}

fn best_couples(herd: [Chair], customer: Customer) -> List<Couple> {
  var couples = List<Couple>()
  for at, mother in herd {
    for father in herd[at + 1..] {
      cares = cares_for_foals(mother.as_parent(), father.as_parent(), customer)
      picks = best_picks(cares) else continue
      couples.push(Couple { mother, father, suiting: cares.size, picks })
    }
  }

  couples.sort_by(couple => (couple.picks.size, -couple.suiting))
  couples.truncate(most_pairs)
  couples
}

fn leads(herd: [Chair], customer: Customer) -> List<Lead> {
  Breed.all
    .map(breed => lead_for(breed, herd, customer))
    .filter(lead => lead.care is not none or not lead.mates.is_empty())
    .sorted_by(lead => lead.breed.price)
}

fn lead_for(breed: Breed, herd: [Chair], customer: Customer) -> Lead {
  bought = wild(breed)
  mates =
    herd.filter(mate => cares_for_foals(bought.as_parent(), mate.as_parent(), customer).size > 0)
  Lead { breed, care: care_to_suit(bought, customer), mates: mates.map(mate => mate.name) }
}

// A chair as the dealer sells it.
fn wild(breed: Breed) -> Chair { Chair { id: 0, name: breed.label, frame: breed.frame() } }
