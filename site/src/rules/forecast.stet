// Whether a chair would suit a customer once it's grown and has been oiled and polished for them.
import ./chair { Chair }
import ./customers { Customer, coats_to_win_over }
import ./fit
import ./frame { Joint }
import ./sitting { Instant }
import ./skeleton { Skeleton }
import ./strain { creak_limit }
import ./verdict { Gripe, Trial }

part proofs/care

// `drops` has the joints that each need a drop of oil, and `coats` counts further coats of polish.
pub data Care { drops: List<Joint>, coats: Size }

pub fn Care.amount(self) -> Int { @drops.size + @coats }

spec fn creaks_at(joint: Joint, instants: [Instant]) -> Bool {
  any instant in instants {
    any stress in instant.stresses { stress.joint == joint and stress.strain > 100 }
  }
}

// One drop for each dry joint that creaks, and the fewest further coats that win the chair over.
pub spec fn is_care_for(care: Care, trial: Trial) -> Bool {
  (chair, customer, instants) = (trial.chair, trial.customer, trial.sitting.instants)
  is_right_oil = every joint: Joint {
    care.drops.has(joint) == (creaks_at(joint, instants) and not chair.oiled.has(joint))
  }

  is_right_oil
    and (every at, joint in care.drops { not care.drops[..at].has(joint) })
    and chair.shine + care.coats <= 3
    and every shine in chair.shine..=3 {
      fit.is_friendly(Chair { ..chair, shine }, customer.slouch)
        == (shine >= chair.shine + care.coats)
    }
}

pub fn trial_after(care: Care, chair: Chair, customer: Customer) -> Trial {
  Trial(cared_for(chair, care), customer)
}

// Whether these are just the gripes that stop the sale, so that there's an offer if there are none.
pub spec fn are_obstacles_in(obstacles: [Gripe], trial: Trial) -> Bool {
  obstacles.is_empty() == verdict.suits(trial) and every gripe: Gripe {
    obstacles.has(gripe) == (gripe.stops_sale and trial.gripes.has(gripe))
  }
}

// `obstacles` has the gripes that would still stop the sale after `care`.
pub data Forecast { care: Care, obstacles: List<Gripe> }

// Whether a forecast agrees with the trials of its chair before and after its care.
pub spec fn Forecast.is_true(self, before: Trial, after: Trial) -> Bool {
  is_care_for(@care, before)
    and after.customer == before.customer
    and after.chair.frame == before.chair.frame
    and after.chair.oiled == before.chair.oiled + @care.drops
    and after.chair.shine == before.chair.shine + @care.coats
    and are_obstacles_in(@obstacles, after)
}

pub fn Forecast.new(chair: Chair, customer: Customer) -> Forecast {
  claim result.is_true(Trial(chair, customer), trial_after(result.care, chair, customer))
  claim not result.obstacles.has(:unfriendly)

  trial = Trial(chair, customer)
  care = Care {
    drops: dry_joints_that_creak(trial),
    coats: max(coats_to_win_over(chair.frame.seat.temper, customer.slouch) - chair.shine, 0),
  }

  // Polish makes no difference to a sitting, so only oil calls for another.
  cared = if care.drops.is_empty() {
    trial.polished(chair.shine + care.coats)
  } else {
    trial_after(care, chair, customer)
  }

  prove cared.chair == cared_for(chair, care)
  prove identical(cared.sitting, trial_after(care, chair, customer).sitting)
  prove identical(cared, trial_after(care, chair, customer))
  Forecast { care, obstacles: obstacles_in(cared) }
}

fn obstacles_in(trial: Trial) -> List<Gripe> {
  claim are_obstacles_in(result, trial)

  trial.gripes.filter(gripe => gripe.stops_sale)
}

fn dry_joints_that_creak(trial: Trial) -> List<Joint> {
  claim every joint: Joint {
    result.has(joint)
      == (creaks_at(joint, trial.sitting.instants) and not trial.chair.oiled.has(joint))
  }

  claim every at, joint in result { not result[..at].has(joint) }

  var joints = List<Joint>()
  for instant in trial.sitting.instants {
    for stress in instant.stresses {
      if stress.strain <= creak_limit or trial.chair.oiled.has(stress.joint) { continue }
      if not joints.has(stress.joint) { joints.push(stress.joint) }
    }
  }

  joints
}

fn cared_for(chair: Chair, care: Care) -> Chair {
  Chair { ..chair, oiled: chair.oiled + care.drops, shine: chair.shine + care.coats }
}

pub fn Forecast.care_if_it_suits(self) -> Care? {
  if @obstacles.is_empty() { @care } else { none }
}

// The care after which a chair would suit, or none if it wouldn't.
pub fn care_to_suit(chair: Chair, customer: Customer) -> Care? {
  claim if Forecast(chair, customer) returns forecast { result == forecast.care_if_it_suits() }

  if verdict.is_misfit(chair.frame, customer) { return none }
  Forecast(chair, customer).care_if_it_suits()
}

// A chair that's said not to suit gets no offer, whatever oil and polish it's given.
pub proof fn no_care_helps(forecast: Forecast, before: Trial, after: Trial, pampered: Trial) {
  require forecast.is_true(before, after)
  require pampered.chair.frame == before.chair.frame and pampered.customer == before.customer
  require every joint in before.chair.oiled { pampered.chair.oiled.has(joint) }
  claim forecast.obstacles.is_empty() or not verdict.suits(pampered)

  if not verdict.suits(pampered) { return }
  care_is_enough(before, after, pampered)
  prove fit.is_friendly(after.chair, after.customer.slouch)
}
