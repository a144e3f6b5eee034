// The lemmas behind `stands_if_weight_is_inside`.
part of balance

// Whether a spot lies between `first` and `last`, as seen from the weight.
spec fn is_in_wedge(spot: Spot, weight: Spot, first: Spot, last: Spot) -> Bool {
  (past_first, before_last) = (area(weight, first, spot), area(weight, spot, last))
  past_first >= 0 and before_last >= 0 and past_first + before_last > 0
}

// Widens a wedge of less than half a turn to take in each foot. A foot that's right behind it
// surrounds the weight. If there's none, the feet all end up in the wedge, and so to one side.
proof fn widen_wedge(feet: [Spot], weight: Spot, first: Spot, last: Spot, done: Size) {
  require feet.has(first) and feet.has(last) and area(weight, first, last) > 0
  require done <= feet.size and every i in 0..done { is_in_wedge(feet[i], weight, first, last) }
  claim stands(feet, weight) or is_outside(feet, weight)
  decreases feet.size - done

  if done == feet.size {
    (dx, dz) = (first.z - last.z, last.x - first.x)
    prove every foot in feet { reach(foot, dx, dz) < reach(weight, dx, dz) }

    return
  }

  foot = feet[done]
  (past_first, before_last) = (area(weight, first, foot), area(weight, foot, last))
  if past_first <= 0 and before_last <= 0 {
    // The foot is right behind the wedge.
    prove is_in_triangle(weight, first, last, foot)
  } else if before_last < 0 {
    prove every i in 0..done { is_in_wedge(feet[i], weight, first, foot) } by {
      stays_in_wider_wedge(feet[i], weight, first, last, foot)
    }

    widen_wedge(feet, weight, first, foot, done + 1)
  } else if past_first < 0 {
    prove every i in 0..done { is_in_wedge(feet[i], weight, foot, last) } by {
      stays_in_wider_wedge(feet[i], weight, first, last, foot)
    }

    widen_wedge(feet, weight, foot, last, done + 1)
  } else {
    widen_wedge(feet, weight, first, last, done + 1)
  }
}

proof fn stays_in_wider_wedge(spot: Spot, weight: Spot, first: Spot, last: Spot, foot: Spot) {
  require area(weight, first, last) > 0 and is_in_wedge(spot, weight, first, last)
  claim if area(weight, first, foot) > 0 and area(weight, foot, last) < 0 {
    is_in_wedge(spot, weight, first, foot)
  }

  claim if area(weight, first, foot) < 0 and area(weight, foot, last) > 0 {
    is_in_wedge(spot, weight, foot, last)
  }

  // The spot's side of the new edge follows from its sides of the two old ones.
  prove area(weight, first, last) * area(weight, spot, foot)
    == area(weight, spot, last) * area(weight, first, foot)
      - area(weight, first, spot) * area(weight, foot, last)
}
