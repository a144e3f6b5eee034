// What a customer makes of a chair once they've sat in it.
import ./balance
import ./chair { Chair, Shine }
import ./customers { Customer, coats_to_win_over }
import ./fit
import ./frame { Frame }
import ./sitting { Sitting }
import ./skeleton { Skeleton }

// A seat within the first of these of a sitter's best height is right, and one past the second
// won't do. They're in millimeters.
pub const height_unnoticed = 20
pub const height_tolerated = 45
const depth_unnoticed = 80

// All that can bother a customer, with the worst first.
pub table Gripe | stops_sale: Bool {
  tipped        | true
  creaked       | true
  too_high      | true
  too_low       | true
  too_narrow    | true
  no_back       | true
  lacks_wish    | true
  unfriendly    | true
  a_bit_high    | false
  a_bit_low     | false
  too_deep      | false
  too_shallow   | false
}

fn bothers(gripe: Gripe, chair: Chair, customer: Customer, sitting: Sitting) -> Bool {
  claim result == is_fair(gripe, chair, customer, sitting) by { cases gripe }

  frame = chair.frame
  extra_height = frame.seat_height() - customer.best_seat_height()
  extra_depth = frame.seat.depth - customer.best_seat_depth()
  match gripe {
    :tipped => sitting.tips()
    :creaked => sitting.creaks()
    :too_high => extra_height > height_tolerated
    :too_low => -extra_height > height_tolerated
    :too_narrow => frame.seat.width < customer.least_seat_width()
    :no_back => frame.back_height() < customer.least_back_height()
    :lacks_wish => customer.wish is some(wish) and not frame.has(wish)
    :unfriendly => not takes_to(chair, customer)
    :a_bit_high => height_unnoticed < extra_height <= height_tolerated
    :a_bit_low => height_unnoticed < -extra_height <= height_tolerated
    :too_deep => extra_depth > depth_unnoticed
    :too_shallow => -extra_depth > depth_unnoticed
  }
}

// When each gripe is fair. This is what `bothers` is proved against, so keep the two apart.
spec fn is_fair(gripe: Gripe, chair: Chair, customer: Customer, sitting: Sitting) -> Bool {
  frame = chair.frame
  match gripe {
    :tipped => any instant in sitting.instants {
      not balance.stands(sitting.feet, instant.weight.over)
    }
    :creaked => any instant in sitting.instants {
      any stress in instant.stresses { stress.strain > 100 }
    }
    :too_high => fit.extra_height(frame, customer) > 45
    :too_low => fit.extra_height(frame, customer) < -45
    :too_narrow => not fit.is_wide_enough(frame, customer)
    :no_back => not fit.has_back_enough(frame, customer)
    :lacks_wish => not fit.grants_wish(frame, customer)
    :unfriendly => not fit.is_friendly(chair, customer.slouch)
    :a_bit_high => 20 < fit.extra_height(frame, customer) <= 45
    :a_bit_low => -45 <= fit.extra_height(frame, customer) < -20
    :too_deep => fit.extra_depth(frame, customer) > 80
    :too_shallow => fit.extra_depth(frame, customer) < -80
  }
}

// The lowest and highest seats that a customer asks for, in centimeters. Any seat whose height
// rounds to one in this range is near enough.
pub fn heights_that_suit(customer: Customer) -> (Int, Int) {
  claim every height in result.0 * 10 - 5..result.1 * 10 + 5 {
    (height - customer.best_seat_height()).abs() <= height_tolerated
  }

  claim result.1 - result.0 >= 7

  best = customer.best_seat_height()
  ((best - height_tolerated + 5).ceil_div(10), (best + height_tolerated - 4) / 10)
}

// Whether a frame is sure to be refused for its size or for what it lacks, which takes no sitting.
pub fn is_misfit(frame: Frame, customer: Customer) -> Bool {
  claim result
    == (fit.extra_height(frame, customer).abs() > 45
      or not fit.is_wide_enough(frame, customer)
      or not fit.has_back_enough(frame, customer)
      or not fit.grants_wish(frame, customer))

  prove frame.seat_height() - customer.best_seat_height() == fit.extra_height(frame, customer)
  prove (frame.seat.width >= customer.least_seat_width()) == fit.is_wide_enough(frame, customer)
  prove (frame.back_height() >= customer.least_back_height())
    == fit.has_back_enough(frame, customer)
  prove (customer.wish is some(wanted) and not frame.has(wanted))
    == not fit.grants_wish(frame, customer)

  (frame.seat_height() - customer.best_seat_height()).abs() > height_tolerated
    or frame.seat.width < customer.least_seat_width()
    or frame.back_height() < customer.least_back_height()
    or (customer.wish is some(wish) and not frame.has(wish))
}

pub fn takes_to(chair: Chair, customer: Customer) -> Bool {
  chair.shine >= coats_to_win_over(chair.frame.seat.temper, customer.slouch)
}

pub type Trial {
  pub readonly chair: Chair,
  pub readonly customer: Customer,
  pub readonly sitting: Sitting,
  pub readonly gripes: List<Gripe>,
}
  // The weights and strains are those of this customer on this chair, oiled as it is.
  claim Skeleton(@chair.frame) returns _
    and @sitting.is_of(Skeleton(@chair.frame), @chair.oiled, @customer)
  // The customer names everything that bothered them, and nothing that didn't.
  claim every gripe: Gripe {
    @gripes.has(gripe) == is_fair(gripe, @chair, @customer, @sitting)
  }

pub fn Trial.new(chair: Chair, customer: Customer) -> Trial {
  claim result.chair == chair and result.customer == customer
  claim result.sitting.feet == Skeleton(chair.frame).spots()
  claim identical(result.sitting, Sitting(Skeleton(chair.frame), chair.oiled, customer))

  judged(chair, customer, Sitting(Skeleton(chair.frame), chair.oiled, customer))
}

// The same trial of a chair that has more or less polish.
pub fn Trial.polished(take self, shine: Shine) -> Trial {
  judged(Chair { ..@chair, shine }, @customer, @sitting)
}

fn judged(chair: Chair, customer: Customer, take sitting: Sitting) -> Trial {
  proved require Skeleton(chair.frame) returns _
    and sitting.is_of(Skeleton(chair.frame), chair.oiled, customer)

  gripes = Gripe.all.filter(gripe => bothers(gripe, chair, customer, sitting))
  Trial { chair, customer, sitting, gripes }
}

// What it takes for a chair to suit someone, worded from their side and without the gripes.
pub spec fn suits(trial: Trial) -> Bool {
  (frame, customer) = (trial.chair.frame, trial.customer)
  is_safe_and_silent = every instant in trial.sitting.instants {
    balance.stands(trial.sitting.feet, instant.weight.over)
      and every stress in instant.stresses { stress.strain <= 100 }
  }

  is_safe_and_silent
    and fit.extra_height(frame, customer).abs() <= 45
    and fit.is_wide_enough(frame, customer)
    and fit.has_back_enough(frame, customer)
    and fit.grants_wish(frame, customer)
    and fit.is_friendly(trial.chair, customer.slouch)
}

// The crowns that the customer will pay, or none if they won't have it. Polish raises an offer, and
// each small gripe lowers it.
pub fn Trial.offer(self) -> Int? {
  claim (result is not none) == suits(self)
  claim if result is some(crowns) { crowns > 0 } else { not @gripes.is_empty() }

  if @gripes.any(gripe => gripe.stops_sale) { return none }
  for_the_wish = if @customer.wish is none { 0 } else { 10 }
  max(30 + for_the_wish + 5 * @chair.shine - 5 * @gripes.size, 5)
}
