// Whether a weight falls inside a chair's feet, and how the feet share it. This is done in whole
// millimeters, so that no rounding decides whether a chair tips.
part proofs/wedges

pub type Coordinate = Int where -10_000 <= it <= 10_000

// A place on the floor. x runs to the right, and z toward the chair's front.
pub data Spot { x: Coordinate, z: Coordinate }

pub data Weight { grams: Int, over: Spot } where 0 <= grams <= 10_000_000

pub fn Weight.kilos(self) -> F64 { F64(@grams) / 1000.0 }

// Adds weights together. The result is over their center of mass, rounded down to the millimeter.
pub fn combine(weights: [Weight]) -> Weight {
  require weights.any(weight => weight.grams > 0)
  claim result.grams == weights.sum(weight => weight.grams)
  claim 0
    <= weights.sum(weight => weight.grams * weight.over.x) - result.grams * result.over.x
    < result.grams
  claim 0
    <= weights.sum(weight => weight.grams * weight.over.z) - result.grams * result.over.z
    < result.grams

  grams = weights.sum(weight => weight.grams)
  x = weights.sum(weight => weight.grams * weight.over.x).floor_div(grams)
  z = weights.sum(weight => weight.grams * weight.over.z).floor_div(grams)
  Weight { grams, over: Spot { x, z } }
}

// Whether `whole` is as heavy as the other two, and within a millimeter of where they balance.
pub spec fn is_sum_of(whole: Weight, one: Weight, other: Weight) -> Bool {
  across = one.grams * (one.over.x - whole.over.x) + other.grams * (other.over.x - whole.over.x)
  along = one.grams * (one.over.z - whole.over.z) + other.grams * (other.over.z - whole.over.z)
  whole.grams == one.grams + other.grams and 0 <= across < whole.grams and 0 <= along < whole.grams
}

pub proof fn has_one_sum(whole: Weight, again: Weight, one: Weight, other: Weight) {
  require is_sum_of(whole, one, other) and is_sum_of(again, one, other)
  claim whole == again
}

// Twice the area of a triangle. It's negative if the corners go round the other way.
fn area(a: Spot, b: Spot, c: Spot) -> Int { (b.x - a.x) * (c.z - a.z) - (b.z - a.z) * (c.x - a.x) }

fn is_in_triangle(spot: Spot, a: Spot, b: Spot, c: Spot) -> Bool {
  area(a, b, c) > 0 and area(spot, b, c) >= 0 and area(a, spot, c) >= 0 and area(a, b, spot) >= 0
}

// A chair stands if some three of its feet surround the weight.
pub fn stands(feet: [Spot], weight: Spot) -> Bool {
  feet.any(a => feet.any(b => feet.any(c => is_in_triangle(weight, a, b, c))))
}

// With under three feet, a chair falls wherever its weight is.
pub fn has_too_few_feet(feet: [Spot]) -> Bool { feet.size < 3 }

// How far a spot lies in the direction (dx, dz).
spec fn reach(spot: Spot, dx: Int, dz: Int) -> Int { spot.x * dx + spot.z * dz }

// A weight is outside the feet if there's any direction in which it's beyond them all.
pub proof fn tips_if_weight_is_outside(feet: [Spot], weight: Spot, dx: Int, dz: Int) {
  require every foot in feet { reach(foot, dx, dz) < reach(weight, dx, dz) }
  claim not stands(feet, weight)

  prove every a in feet {
    every b in feet {
      every c in feet { not is_in_triangle(weight, a, b, c) }
    }
  } by {
    is_outside_triangle(weight, a, b, c, dx, dz)
  }
}

// A spot inside a triangle is an average of its corners, so it can't be beyond all three.
proof fn is_outside_triangle(spot: Spot, a: Spot, b: Spot, c: Spot, dx: Int, dz: Int) {
  require reach(a, dx, dz) < reach(spot, dx, dz)
  require reach(b, dx, dz) < reach(spot, dx, dz)
  require reach(c, dx, dz) < reach(spot, dx, dz)
  claim not is_in_triangle(spot, a, b, c)

  // Weighted by the areas opposite them, the corners' distances from the spot cancel out.
  prove area(spot, b, c) * (reach(spot, dx, dz) - reach(a, dx, dz))
      + area(a, spot, c) * (reach(spot, dx, dz) - reach(b, dx, dz))
      + area(a, b, spot) * (reach(spot, dx, dz) - reach(c, dx, dz))
    == 0
}

spec fn is_outside(feet: [Spot], weight: Spot) -> Bool {
  any dx: Int, dz: Int {
    every foot in feet { reach(foot, dx, dz) < reach(weight, dx, dz) }
  }
}

// The converse: a weight that isn't outside the feet stands, if some three of them aren't in a
// line.
pub proof fn stands_if_weight_is_inside(feet: [Spot], weight: Spot, a: Spot, b: Spot, c: Spot) {
  require feet.has(a) and feet.has(b) and feet.has(c) and area(a, b, c) != 0
  claim stands(feet, weight) or is_outside(feet, weight)

  // The weight can't be in line with all three sides, so one of them makes a wedge to start from.
  prove area(a, b, c) == area(weight, a, b) + area(weight, b, c) + area(weight, c, a)

  (one, other) = if area(weight, a, b) != 0 {
    (a, b)
  } else if area(weight, b, c) != 0 {
    (b, c)
  } else {
    (c, a)
  }

  if area(weight, one, other) > 0 {
    widen_wedge(feet, weight, one, other, 0)
  } else {
    widen_wedge(feet, weight, other, one, 0)
  }
}

// The fraction of the weight that each foot bears, or all zeros if the chair tips. Three feet can
// share a weight in only one way, so this averages over every three that surround it. A wider three
// count for more.
pub fn shares(feet: [Spot], weight: Spot) -> List<F64> {
  var totals = List.filled(feet.size, 0.0)
  for i, a in feet {
    for j, b in feet {
      for k, c in feet {
        if not is_in_triangle(weight, a, b, c) { continue }
        totals[i] += F64(area(weight, b, c))
        totals[j] += F64(area(a, weight, c))
        totals[k] += F64(area(a, b, weight))
      }
    }
  }

  whole = totals.sum()
  totals.map(total => if whole > 0.0 { total / whole } else { 0.0 })
}

// The kilograms that each foot bears.
pub fn loads(feet: [Spot], weight: Weight) -> List<F64> {
  shares(feet, weight.over).map(share => share * weight.kilos())
}

// The outermost feet, in order round the edge of the floor that they enclose.
pub fn outline(feet: [Spot]) -> List<Spot> {
  sorted = feet.sorted_by(foot => (foot.x, foot.z))
  half_outline(sorted) + half_outline(sorted.reversed())
}

// One side of the outline, without its last corner, by Andrew's monotone chain.
fn half_outline(sorted: [Spot]) -> List<Spot> {
  var chain = List<Spot>()
  for spot in sorted {
    while chain.size >= 2 and area(chain[chain.size - 2], chain[chain.size - 1], spot) <= 0 {
      _ = chain.pop()
    }

    chain.push(spot)
  }

  _ = chain.pop()
  chain
}

// The stretch of the outline that a chair would tip over, and how far the weight is from it.
pub data Edge { from: Spot, to: Spot, distance: F64 }

pub fn nearest_edge(feet: [Spot], weight: Spot) -> Edge {
  require feet.size >= 2

  corners = outline(feet)
  edges = List.filled_by(corners.size, i => {
    (from, to) = (corners[i], corners[(i + 1) % corners.size])
    Edge { from, to, distance: distance_to_line(weight, from, to) }
  })

  // At a corner two edges are as near, and the chair goes over the one that the weight is past.
  edges.min_by(edge => (edge.distance.round().to_int_clamped(), area(edge.from, edge.to, weight)))
    else panic("two feet make an edge")
}

fn distance_to_line(spot: Spot, from: Spot, to: Spot) -> F64 {
  (dx, dz) = (F64(to.x - from.x), F64(to.z - from.z))
  (x, z) = (F64(spot.x - from.x), F64(spot.z - from.z))
  along = ((x * dx + z * dz) / max(dx * dx + dz * dz, 1.0)).clamp(0.0, 1.0)
  (x - along * dx).hypot(z - along * dz)
}
