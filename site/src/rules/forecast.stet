// Whether a chair would suit a customer once it's grown and has been oiled and polished for them.
import ./chair { Chair }
import ./customers { Customer, coats_to_win_over }
import ./frame { Joint }
import ./strain { creak_limit }
import ./verdict { Gripe, Trial }

// `drops` has the joints that each need a drop of oil, and `coats` counts further coats of polish.
pub data Care { drops: List<Joint>, coats: Size }

pub fn Care.amount(self) -> Int { @drops.size + @coats }

// `obstacles` has the gripes that would still stop the sale after `care`.
pub data Forecast { care: Care, obstacles: List<Gripe> }

pub fn Forecast.new(chair: Chair, customer: Customer) -> Forecast {
  trial = Trial(chair, customer)
  care = Care {
    drops: creaking_joints(trial).filter(joint => not chair.oiled.has(joint)),
    coats: max(coats_to_win_over(chair.frame.seat.temper, customer.slouch) - chair.shine, 0),
  }

  // Polish makes no difference to a sitting, so only oil calls for another.
  gripes = if care.drops.is_empty() {
    trial.gripes.filter(gripe => gripe != :unfriendly)
  } else {
    Trial(cared_for(chair, care), customer).gripes
  }

  Forecast { care, obstacles: gripes.filter(gripe => gripe.stops_sale) }
}

fn creaking_joints(trial: Trial) -> List<Joint> {
  trial.sitting.peaks().filter(peak => peak.strain > creak_limit).map(peak => peak.joint)
}

fn cared_for(chair: Chair, care: Care) -> Chair {
  Chair { ..chair, oiled: chair.oiled + care.drops, shine: chair.shine + care.coats }
}

pub fn Forecast.care_if_it_suits(self) -> Care? {
  if @obstacles.is_empty() { @care } else { none }
}

// The care after which a chair would suit, or none if it wouldn't.
pub fn care_to_suit(chair: Chair, customer: Customer) -> Care? {
  if verdict.is_misfit(chair.frame, customer) { return none }
  Forecast(chair, customer).care_if_it_suits()
}
