// How a customer could be seated: on a chair in the yard, on a foal of two of them, or else with
// the dealer's help.
import ./breeding { Picks }
import ./breeds { Breed }
import ./chair { Chair }
import ./customers { Customer }
import ./forecast { Care, care_to_suit }
import ./odds { best_picks, cares_for_foals, no_foal_suits }

const most_pairs = 3

// A chair in the yard that would suit after `care`.
pub data Candidate { chair: Chair, care: Care }

// Two chairs in the yard, of whose 32 foals `suiting` would suit. `picks` makes sure of one.
pub data YardPair { mother: Chair, father: Chair, suiting: Int, picks: Picks }

pub fn YardPair.days_until_ready(self) -> Int {
  max(@mother.days_until_it_can_breed(), @father.days_until_it_can_breed())
}

// One of the dealer's breeds that would suit by itself, after `care`, or could have a foal that
// suits with one of the chairs in the yard that `mates` names.
pub data HelpfulBreed { breed: Breed, care: Care?, mates: List<Text> }

// Two of the dealer's breeds, both to be bought, of whose 32 foals `suiting` would suit.
pub data BreedPair { first: Breed, second: Breed, suiting: Int }

pub fn BreedPair.price(self) -> Int { @first.price + @second.price }

// The resorts, in order. Each is tried only if none before it would help.
pub type Prospects =
  | in_yard(chairs: List<Candidate>, pairs: List<YardPair>)
  | one_breed(List<HelpfulBreed>)
  | two_breeds(List<BreedPair>)
  | hopeless

pub fn Prospects.new(herd: [Chair], customer: Customer) -> Prospects {
  // Nobody is told to give up on a chair or a pair that would do, wherever it would come from.
  claim if result is :hopeless {
    every at, chair in herd {
      care_to_suit(chair, customer) is none
        and (every mate in herd[at + 1..] { no_foal_suits(chair, mate, customer) })
        and every breed in Breed.all { no_foal_suits(wild(breed), chair, customer) }
    }
  }

  claim if result is :hopeless {
    every at, breed in Breed.all {
      care_to_suit(wild(breed), customer) is none
        and every mate in Breed.all[at + 1..] { no_foal_suits(wild(breed), wild(mate), customer) }
    }
  }

  // In any other case, the player has something to try.
  claim match result {
    :in_yard(chairs, pairs) => chairs.size + pairs.size > 0
    :one_breed(breeds) => breeds.size > 0
    :two_breeds(pairs) => pairs.size > 0
    :hopeless => true
  }

  (chairs, yard_pairs) = (candidates(herd, customer), best_yard_pairs(herd, customer))
  if not chairs.is_empty() or not yard_pairs.is_empty() { return :in_yard(chairs, yard_pairs) }
  breeds = helpful_breeds(herd, customer)
  if not breeds.is_empty() { return :one_breed(breeds) }
  breed_pairs = cheapest_breed_pairs(customer)
  if not breed_pairs.is_empty() { return :two_breeds(breed_pairs) }
  :hopeless
}

fn candidates(herd: [Chair], customer: Customer) -> List<Candidate> {
  claim every it in result {
    herd.has(it.chair) and care_to_suit(it.chair, customer) == it.care
  }

  claim every chair in herd {
    care_to_suit(chair, customer) is none or any it in result { it.chair == chair }
  }

  claim every i in 1..result.size { result[i - 1].care.amount() <= result[i].care.amount() }

  herd
    .filter_map(chair => Candidate { chair, care: try care_to_suit(chair, customer) })
    .sorted_by(candidate => candidate.care.amount())
}

fn best_yard_pairs(herd: [Chair], customer: Customer) -> List<YardPair> {
  claim if result.is_empty() {
    every at, mother in herd {
      every father in herd[at + 1..] { no_foal_suits(mother, father, customer) }
    }
  }

  var pairs = List<YardPair>()
  for at, mother in herd {
    invariant if pairs.is_empty() {
      every i in 0..at {
        every mate in herd[i + 1..] { no_foal_suits(herd[i], mate, customer) }
      }
    }

    for tried, father in herd[at + 1..] {
      invariant if pairs.is_empty() {
        every mate in herd[at + 1..][..tried] { no_foal_suits(mother, mate, customer) }
      }

      cares = cares_for_foals(mother.as_parent(), father.as_parent(), customer)
      if cares.is_empty() { continue }
      picks = best_picks(cares) else panic("five picks make sure of any one foal")
      pairs.push(YardPair { mother, father, suiting: cares.size, picks })
    }
  }

  pairs.sort_by(pair => (pair.picks.size, -pair.suiting))
  pairs.truncate(most_pairs)
  pairs
}

fn helpful_breeds(herd: [Chair], customer: Customer) -> List<HelpfulBreed> {
  claim if result.is_empty() {
    every breed in Breed.all {
      care_to_suit(wild(breed), customer) is none
        and every mate in herd { no_foal_suits(wild(breed), mate, customer) }
    }
  }

  Breed.all
    .map(breed => help_from(breed, herd, customer))
    .filter(help => help.care is not none or not help.mates.is_empty())
    .sorted_by(help => help.breed.price)
}

fn help_from(breed: Breed, herd: [Chair], customer: Customer) -> HelpfulBreed {
  claim result.care == care_to_suit(wild(breed), customer)
  claim if result.mates.is_empty() {
    every mate in herd { no_foal_suits(wild(breed), mate, customer) }
  }

  bought = wild(breed)
  mates =
    herd.filter(mate => cares_for_foals(bought.as_parent(), mate.as_parent(), customer).size > 0)
  HelpfulBreed { breed, care: care_to_suit(bought, customer), mates: mates.map(mate => mate.name) }
}

// Two of one breed are left out, since their foals are all of that breed.
fn cheapest_breed_pairs(customer: Customer) -> List<BreedPair> {
  claim if result.is_empty() {
    every at, first in Breed.all {
      every second in Breed.all[at + 1..] { no_foal_suits(wild(first), wild(second), customer) }
    }
  }

  var pairs = List<BreedPair>()
  for at, first in Breed.all {
    for second in Breed.all[at + 1..] {
      suiting = cares_for_foals(wild(first).as_parent(), wild(second).as_parent(), customer).size
      if suiting > 0 { pairs.push(BreedPair { first, second, suiting }) }
    }
  }

  pairs.sort_by(pair => pair.price())
  pairs.truncate(most_pairs)
  pairs
}

// A chair as the dealer sells it.
fn wild(breed: Breed) -> Chair { Chair { id: 0, name: breed.label, frame: breed.frame() } }
