// A trial in words: what the customer says, how the chair feels, and the advice after a fall.
import ../rules/balance
import ../rules/customers
import ../rules/frame { Frame }
import ../rules/skeleton { Skeleton }
import ../rules/strain { creak_limit }
import ../rules/verdict { Gripe, Trial }
import ./phrases { centimeters, joint_name, listed }

pub fn complaint(gripe: Gripe, trial: Trial) -> Text {
  (frame, customer) = (trial.chair.frame, trial.customer)
  height_off = centimeters((frame.seat_height() - customer.best_seat_height()).abs())
  match gripe {
    :tipped => about_the_fall(trial)
    :creaked => about_the_creak(trial)
    :too_high => "{about_the_height(trial)} My feet are dangling."
    :too_low => "{about_the_height(trial)} My knees are round my ears."
    :too_narrow =>
      "It's too narrow for me. I need {centimeters(customer.least_seat_width())} across."
    :no_back if frame.back_height() == 0 => "I leaned back, and there was nothing there."
    :no_back =>
      "The back stops short. I need {centimeters(customer.least_back_height())} to lean on."
    :lacks_wish => "I had my heart set on {customer.wish?.words else panic("they have no wish")}."
    :unfriendly => "I don't think it likes me."
    :a_bit_high => "It's {height_off} higher than I'd like."
    :a_bit_low => "It's {height_off} lower than I'd like."
    :too_deep => "The seat is rather deep for my legs."
    :too_shallow => "The seat is rather shallow for my legs."
  }
}

fn about_the_height(trial: Trial) -> Text {
  height = centimeters(trial.chair.frame.seat_height())
  (lowest, highest) = verdict.heights_that_suit(trial.customer)
  "The seat is {height} high, and I need {lowest} to {highest}."
}

fn about_the_fall(trial: Trial) -> Text {
  if trial.sitting.instants.size == 1 { return "It fell over before I'd even sat down." }
  "It tipped me out {fall_direction(trial)}!"
}

fn fall_direction(trial: Trial) -> Str {
  toward = trial.sitting.fall()?.toward else panic("the chair didn't fall")
  if toward.x.abs() > toward.z.abs() { return "sideways" }
  if toward.z > 0.0 { "forward" } else { "backward" }
}

fn about_the_creak(trial: Trial) -> Text {
  creaks = trial.sitting.peaks().filter(stress => stress.strain > creak_limit)
  worst = joint_name(trial.chair.frame, creaks[0].joint)
  others = if creaks.size > 1 {
    ", and so did {(creaks.size - 1).with_noun("other joint", "other joints")}"
  } else {
    ""
  }

  "The {worst} creaked{others}. People looked at me."
}

// How the chair feels about its sitter, which is for the shopkeeper to read.
pub fn chairs_opinion(trial: Trial) -> Text {
  chair = trial.chair
  temper = chair.frame.seat.temper
  coats = customers.coats_to_win_over(temper, trial.customer.slouch) - chair.shine
  if coats <= 0 { return "{chair.name} takes to {trial.customer.name}." }
  "{chair.name} is {temper.name}, and wary of anyone who {trial.customer.slouch.habit}. "
    + "{coats.with_noun("more coat", "more coats")} of polish would win it over."
}

pub fn advice_after_fall(frame: Frame) -> Text {
  skeleton = Skeleton(frame)
  if balance.has_too_few_feet(skeleton.spots()) {
    return "No oil will cure a fall. No chair can stand on two feet, so breed for more legs."
  }

  var cures: List<Text> = ["a bigger seat", "splayed legs"]
  if skeleton.has_bare_leg() { cures.push("paws") }
  if frame.count(:runner) == 0 { cures.push("runners") }
  "No oil will cure a fall. Breed for feet that are farther apart: {listed(cures, "or")}."
}
