// How a customer could be seated: on a chair in the yard, on a foal of two of them, or else with
// the dealer's help.
import ./breeding { Picks }
import ./breeds { Breed }
import ./chair { Chair }
import ./customers { Customer }
import ./forecast { Care, care_to_suit }
import ./odds { best_picks, cares_for_foals, no_foal_suits }

const most_pairs = 3

pub data Candidate { chair: Chair, care: Care }

// `suiting` is how many of the pair's 32 foals would suit, and `picks` makes sure of one.
pub data Couple { mother: Chair, father: Chair, suiting: Int, picks: Picks }

pub fn Couple.days_until_ready(self) -> Int {
  max(@mother.days_until_it_can_breed(), @father.days_until_it_can_breed())
}

// A breed that would suit by itself, after `care`, or could have a foal that suits with one of the
// chairs that `mates` names.
pub data Lead { breed: Breed, care: Care?, mates: List<Text> }

// Two of the dealer's breeds, of whose 32 foals `suiting` would suit.
pub data WildPair { first: Breed, second: Breed, suiting: Int }

pub fn WildPair.price(self) -> Int { @first.price + @second.price }

pub data Prospects {
  chairs: List<Candidate>,
  couples: List<Couple>,
  leads: List<Lead> = [],
  wild_pairs: List<WildPair> = [],
}

// Whether the player is told that it will take more than one pairing.
pub fn Prospects.is_hopeless(self) -> Bool {
  @chairs.is_empty() and @couples.is_empty() and @leads.is_empty() and @wild_pairs.is_empty()
}

pub fn Prospects.new(herd: [Chair], customer: Customer) -> Prospects {
  // Nobody is told to give up on a chair or a pair that would do, wherever it would come from.
  claim if result.is_hopeless() {
    every at, chair in herd {
      care_to_suit(chair, customer) is none
        and (every mate in herd[at + 1..] { no_foal_suits(chair, mate, customer) })
        and every breed in Breed.all { no_foal_suits(wild(breed), chair, customer) }
    }
  }

  claim if result.is_hopeless() {
    every at, breed in Breed.all {
      care_to_suit(wild(breed), customer) is none
        and every mate in Breed.all[at + 1..] { no_foal_suits(wild(breed), wild(mate), customer) }
    }
  }

  (chairs, couples) = (candidates(herd, customer), best_couples(herd, customer))
  var found = Prospects { chairs, couples }

  // Each of these is tried only if nothing before it would help.
  if found.is_hopeless() { found.leads = leads(herd, customer) }
  if found.is_hopeless() { found.wild_pairs = cheapest_wild_pairs(customer) }
  found
}

fn candidates(herd: [Chair], customer: Customer) -> List<Candidate> {
  claim every it in result {
    herd.has(it.chair) and care_to_suit(it.chair, customer) == it.care
  }

  claim every chair in herd {
    care_to_suit(chair, customer) is none or any it in result { it.chair == chair }
  }

  claim every i in 1..result.size { result[i - 1].care.amount() <= result[i].care.amount() }

  herd
    .filter_map(chair => Candidate { chair, care: try care_to_suit(chair, customer) })
    .sorted_by(candidate => candidate.care.amount())
}

fn best_couples(herd: [Chair], customer: Customer) -> List<Couple> {
  claim if result.is_empty() {
    every at, mother in herd {
      every father in herd[at + 1..] { no_foal_suits(mother, father, customer) }
    }
  }

  var couples = List<Couple>()
  for at, mother in herd {
    invariant if couples.is_empty() {
      every i in 0..at {
        every mate in herd[i + 1..] { no_foal_suits(herd[i], mate, customer) }
      }
    }

    for tried, father in herd[at + 1..] {
      invariant if couples.is_empty() {
        every mate in herd[at + 1..][..tried] { no_foal_suits(mother, mate, customer) }
      }

      cares = cares_for_foals(mother.as_parent(), father.as_parent(), customer)
      if cares.is_empty() { continue }
      picks = best_picks(cares) else panic("five picks make sure of any one foal")
      couples.push(Couple { mother, father, suiting: cares.size, picks })
    }
  }

  couples.sort_by(couple => (couple.picks.size, -couple.suiting))
  couples.truncate(most_pairs)
  couples
}

fn leads(herd: [Chair], customer: Customer) -> List<Lead> {
  claim if result.is_empty() {
    every breed in Breed.all {
      care_to_suit(wild(breed), customer) is none
        and every mate in herd { no_foal_suits(wild(breed), mate, customer) }
    }
  }

  Breed.all
    .map(breed => lead_for(breed, herd, customer))
    .filter(lead => lead.care is not none or not lead.mates.is_empty())
    .sorted_by(lead => lead.breed.price)
}

fn lead_for(breed: Breed, herd: [Chair], customer: Customer) -> Lead {
  claim result.care == care_to_suit(wild(breed), customer)
  claim if result.mates.is_empty() {
    every mate in herd { no_foal_suits(wild(breed), mate, customer) }
  }

  bought = wild(breed)
  mates =
    herd.filter(mate => cares_for_foals(bought.as_parent(), mate.as_parent(), customer).size > 0)
  Lead { breed, care: care_to_suit(bought, customer), mates: mates.map(mate => mate.name) }
}

// Two of one breed are left out, since their foals are all of that breed.
fn cheapest_wild_pairs(customer: Customer) -> List<WildPair> {
  claim if result.is_empty() {
    every at, first in Breed.all {
      every second in Breed.all[at + 1..] { no_foal_suits(wild(first), wild(second), customer) }
    }
  }

  var pairs = List<WildPair>()
  for at, first in Breed.all {
    for second in Breed.all[at + 1..] {
      suiting = cares_for_foals(wild(first).as_parent(), wild(second).as_parent(), customer).size
      if suiting > 0 { pairs.push(WildPair { first, second, suiting }) }
    }
  }

  pairs.sort_by(pair => pair.price())
  pairs.truncate(most_pairs)
  pairs
}

// A chair as the dealer sells it.
fn wild(breed: Breed) -> Chair { Chair { id: 0, name: breed.label, frame: breed.frame() } }
