// What it means for a chair to fit someone, for the claims in verdict.stet. This calls none of the
// code that it judges and shares no constant with it, so that one slip can't change both.
import ./chair { Chair }
import ./customers { Customer, Slouch }
import ./frame { Frame }
import ./parts { Kind }

// How many millimeters the seat is above the sitter's best, which is 25.5% of their height.
pub spec fn extra_height(frame: Frame, sitter: Customer) -> Int {
  legs = (frame.fore.parts + frame.hind.parts).filter(part => part.shape.kind == :leg)
  shortest = legs.map(leg => Int(leg.shape.length)).min() else 0
  shortest + frame.seat.thickness - sitter.height * 255 / 100
}

// The same for its depth, which is best at 24% of their height.
pub spec fn extra_depth(frame: Frame, sitter: Customer) -> Int {
  frame.seat.depth - sitter.height * 24 / 10
}

// Hips take 25 cm, and 7 more for each 40 kg. A sprawler also needs half of their height.
pub spec fn is_wide_enough(frame: Frame, sitter: Customer) -> Bool {
  centimeters = frame.seat.width / 10
  centimeters >= 25 + 7 * sitter.kilos / 40
    and (sitter.slouch != :sprawled or centimeters >= sitter.height / 2)
}

// Only someone who leans needs a back, with a post that's 22% of their height.
pub spec fn has_back_enough(frame: Frame, sitter: Customer) -> Bool {
  sitter.slouch != :leaning or any part in frame.back.parts {
    part.shape.kind == :post and part.shape.length / 10 >= sitter.height * 22 / 100
  }
}

pub spec fn grants_wish(frame: Frame, sitter: Customer) -> Bool {
  wish = sitter.wish else return true
  match wish {
    :rockers => number_of(:runner, frame) >= 2
    :arms => number_of(:armrest, frame) >= 2
    :three_legs => number_of(:leg, frame) == 3
    :antlers => number_of(:antler, frame) >= 1
  }
}

spec fn number_of(kind: Kind, frame: Frame) -> Int {
  parts = frame.fore.parts + frame.hind.parts + frame.back.parts + frame.arms.parts
  parts.count(part => part.shape.kind == kind)
}

// Each temper likes some ways of sitting. One coat of polish wins it over to the rest, except for
// those that it dislikes, which take two.
pub spec fn is_friendly(chair: Chair, slouch: Slouch) -> Bool {
  (likes, dislikes) = match chair.frame.seat.temper {
    :placid => (slouch is :upright | :leaning, slouch is :fidgety)
    :frisky => (slouch is :fidgety | :perching, slouch is :upright)
    :proud => (slouch is :upright | :perching, slouch is :sprawled | :listing)
    :doting => (slouch is :leaning | :sprawled | :listing, slouch is :perching)
  }

  likes or chair.shine >= 2 or (chair.shine == 1 and not dislikes)
}
