// A trial in words: what the customer says, and what the chair does.
import ./customers { Customer }
import ./forecast { Care }
import ./frame { Frame, Joint }
import ./odds { Odds, Tally }
import ./skeleton { Skeleton }
import ./verdict { Gripe, Trial }
import ./strain { creak_limit }

pub fn centimeters(millimeters: Int) -> Text { "{(millimeters + 5) / 10} cm" }

// Such as "oak, beech or pine".
pub fn listed(items: [Text], conjunction: Str) -> Text {
  require not items.is_empty()

  last = items[items.size - 1]
  if items.size == 1 { last } else { "{items[..items.size - 1].join(", ")} {conjunction} {last}" }
}

// Such as "left foreleg", "rail" or "right runner".
pub fn joint_name(frame: Frame, joint: Joint) -> Text {
  :part(place, index) = joint else return "seat"
  parts = frame.at(place).parts
  kind = parts[index].shape.kind
  var root = index
  while parts[root].holder is some(holder) { root = holder }
  side = parts[root].shape.side.name
  row = if place == :fore { "front" } else { "hind" }
  match kind {
    :leg if place == :fore => "{side} foreleg"
    :leg | :paw => "{side} {row} {kind.noun}"
    :rung => "{row} rung"
    :rail | :spindle => kind.noun
    else => "{side} {kind.noun}"
  }
}

pub fn complaint(gripe: Gripe, trial: Trial) -> Text {
  (frame, customer) = (trial.chair.frame, trial.customer)
  height_off = centimeters((frame.seat_height() - customer.best_seat_height()).abs())
  match gripe {
    :tipped => about_the_fall(trial)
    :creaked => about_the_creak(trial)
    :too_high => "{about_the_height(trial)} My feet are dangling."
    :too_low => "{about_the_height(trial)} My knees are round my ears."
    :too_narrow =>
      "It's too narrow for me. I need {centimeters(customer.least_seat_width())} across."
    :no_back if frame.back_height() == 0 => "I leaned back, and there was nothing there."
    :no_back =>
      "The back stops short. I need {centimeters(customer.least_back_height())} to lean on."
    :lacks_wish => "I had my heart set on {customer.wish?.words else panic("they have no wish")}."
    :unfriendly => "I don't think it likes me."
    :a_bit_high => "It's {height_off} higher than I'd like."
    :a_bit_low => "It's {height_off} lower than I'd like."
    :too_deep => "The seat is rather deep for my legs."
    :too_shallow => "The seat is rather shallow for my legs."
  }
}

fn about_the_height(trial: Trial) -> Text {
  height = centimeters(trial.chair.frame.seat_height())
  (lowest, highest) = verdict.heights_that_suit(trial.customer)
  "The seat is {height} high, and I need {lowest} to {highest}."
}

fn about_the_fall(trial: Trial) -> Text {
  if trial.sitting.instants.size == 1 { return "It fell over before I'd even sat down." }
  "It tipped me out {fall_direction(trial)}!"
}

fn fall_direction(trial: Trial) -> Str {
  toward = trial.sitting.fall()?.toward else panic("the chair didn't fall")
  if toward.x.abs() > toward.z.abs() { return "sideways" }
  if toward.z > 0.0 { "forward" } else { "backward" }
}

fn about_the_creak(trial: Trial) -> Text {
  creaks = trial.sitting.peaks().filter(stress => stress.strain > creak_limit)
  worst = joint_name(trial.chair.frame, creaks[0].joint)
  others = if creaks.size > 1 {
    ", and so did {(creaks.size - 1).with_noun("other joint", "other joints")}"
  } else {
    ""
  }

  "The {worst} creaked{others}. People looked at me."
}

// How the chair feels about its sitter, which is for the shopkeeper to read.
pub fn chairs_opinion(trial: Trial) -> Text {
  chair = trial.chair
  temper = chair.frame.seat.temper
  coats = customers.coats_to_win_over(temper, trial.customer.slouch) - chair.shine
  if coats <= 0 { return "{chair.name} takes to {trial.customer.name}." }
  "{chair.name} is {temper.name}, and wary of anyone who {trial.customer.slouch.habit}. "
    + "{coats.with_noun("more coat", "more coats")} of polish would win it over."
}

pub fn advice_after_fall(frame: Frame) -> Text {
  skeleton = Skeleton(frame)
  if skeleton.feet.size < 3 {
    return "No oil will cure a fall. No chair can stand on two feet, so breed for more legs."
  }

  var cures: List<Text> = ["a bigger seat", "splayed legs"]
  if skeleton.has_bare_leg() { cures.push("paws") }
  if frame.count(:runner) == 0 { cures.push("runners") }
  "No oil will cure a fall. Breed for feet that are farther apart: {listed(cures, "or")}."
}

// Such as "2 drops of oil and 1 coat of polish".
pub fn care_in_words(care: Care) -> Text {
  var needs = List<Text>()
  if not care.drops.is_empty() {
    needs.push("{care.drops.size.with_noun("drop", "drops")} of oil")
  }

  if care.coats > 0 {
    needs.push("{care.coats.with_noun("coat", "coats")} of polish")
  }

  if needs.is_empty() { "no care" } else { listed(needs, "and") }
}

// Such as "4 of 32 would suit."
pub fn odds_in_words(odds: Odds, customer: Customer) -> Text {
  if odds.suiting == 0 {
    obstacles = odds.obstacles.map(tally => tally_in_words(tally, customer))
    return "None of {odds.foals} would suit: {listed(obstacles, "and")}."
  }

  count = "{odds.suiting} of {odds.foals} would suit"
  care = odds.neediest else return "{count}."
  whose = if odds.foals > 1 and care.amount() > 0 { " for the neediest" } else { "" }
  "{count}, with {care_in_words(care)}{whose}."
}

fn tally_in_words(tally: Tally, customer: Customer) -> Text {
  (are, s) = if tally.foals == 1 { ("is", "s") } else { ("are", "") }
  match tally.obstacle {
    :tipped => "{tally.foals} tip{s} over"
    :creaked => "{tally.foals} creak{s}"
    :too_high => "{tally.foals} {are} too high"
    :too_low => "{tally.foals} {are} too low"
    :too_narrow => "{tally.foals} {are} too narrow"
    :no_back => "{tally.foals} lack{s} the back"
    :lacks_wish => "{tally.foals} lack{s} {customer.wish?.words else panic("they have no wish")}"
    :unfriendly | :a_bit_high | :a_bit_low | :too_deep | :too_shallow =>
      panic("that gripe doesn't stop a sale after care")
  }
}
