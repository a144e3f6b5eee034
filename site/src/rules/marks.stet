// What the marks on a foal mean. A mark is judged by setting the part beside its parent's.
import ./parts { Mutation, Seat, Shape }

// A seat that gains more than this, in millimeters, has done more than grow wider twice.
const most_widening = 140

pub fn is_true_of_seat(mark: Mutation, was: Seat, now: Seat) -> Bool {
  match mark {
    :benched => now.width > was.width + most_widening
    :wider => was.width < now.width <= was.width + most_widening
    :narrower => now.width < was.width
    :stouter => now.thickness > was.thickness
    :moody => now.temper != was.temper
    else => false
  }
}

pub fn is_true_of_part(mark: Mutation, was: Shape, now: Shape) -> Bool {
  match mark {
    :longer => now.length > was.length
    :shorter => now.length < was.length
    :stouter => now.girth > was.girth
    :slimmer => now.girth < was.girth
    :splayed => now.lean > was.lean
    :regrained => now.wood != was.wood
    else => false
  }
}

// Whether the marks are all true, and the seat is as it was in every way that they don't mention.
pub spec fn tell_of_seat(marks: [Mutation], was: Seat, now: Seat) -> Bool {
  is_width_told = marks.has(:benched) or marks.has(:wider) or marks.has(:narrower)
  (every mark in marks { is_true_of_seat(mark, was, now) }) and now == Seat {
    ..was,
    width: if is_width_told { now.width } else { was.width },
    thickness: if marks.has(:stouter) { now.thickness } else { was.thickness },
    temper: if marks.has(:moody) { now.temper } else { was.temper },
  }
}

// The same for a part. Fusing accounts for a move to the middle, 12 mm of girth and 6 degrees.
pub spec fn tell_of_part(marks: [Mutation], was: Shape, now: Shape) -> Bool {
  is_fused = marks.has(:fused)
  is_girth_told = marks.has(:stouter) or marks.has(:slimmer)
    or (is_fused and 0 <= now.girth - was.girth <= 12)
  is_lean_told = marks.has(:splayed) or (is_fused and 0 <= now.lean - was.lean <= 6)
  (every mark in marks { mark == :fused or is_true_of_part(mark, was, now) }) and now == Shape {
    ..was,
    side: if is_fused { :middle } else { was.side },
    length: if marks.has(:longer) or marks.has(:shorter) { now.length } else { was.length },
    girth: if is_girth_told { now.girth } else { was.girth },
    lean: if is_lean_told { now.lean } else { was.lean },
    wood: if marks.has(:regrained) { now.wood } else { was.wood },
  }
}
