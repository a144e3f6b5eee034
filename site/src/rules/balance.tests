fn spots(pairs: [(Int, Int)]) -> List<Spot> { pairs.map(((x, z)) => Spot { x, z }) }

const square = spots([(-200, -200), (200, -200), (-200, 200), (200, 200)])

test "a weight on the edge stands, and one a millimeter past it tips" {
  expect stands(square, Spot { x: 200, z: 50 })
  expect not stands(square, Spot { x: 201, z: 50 })
}

test "feet in a line hold nothing up" {
  expect not stands(spots([(0, -200), (0, 200)]), Spot { x: 0, z: 0 })
  expect not stands(spots([(0, -200), (0, 0), (0, 200)]), Spot { x: 0, z: 10 })
}

test "weights combine as on a seesaw" {
  chair = Weight { grams: 10_000, over: Spot { x: 0, z: -40 } }
  sitter = Weight { grams: 30_000, over: Spot { x: 100, z: 40 } }
  expect combine([chair, sitter]) == Weight { grams: 40_000, over: Spot { x: 75, z: 20 } }
}

test "the nearer feet bear more" {
  expect shares(square, Spot { x: 0, z: 0 }) == [0.25, 0.25, 0.25, 0.25]
  expect shares(square, Spot { x: 0, z: 100 }) == [0.125, 0.125, 0.375, 0.375]
}

test "the nearest edge is measured from inside and from outside" {
  right = Edge { from: Spot { x: 200, z: -200 }, to: Spot { x: 200, z: 200 }, distance: 30.0 }
  expect nearest_edge(square, Spot { x: 170, z: 0 }) == right
  expect nearest_edge(square, Spot { x: 230, z: 0 }) == right
  expect nearest_edge(square, Spot { x: 240, z: 230 }) == Edge { ..right, distance: 50.0 }
}

// A small grid makes for many feet that coincide or line up.
type Step = Int where -4 <= it <= 4

test "a chair stands just when the weight is within its outline" (
  pairs: List<(Step, Step)>,
  x: Step,
  z: Step,
) {
  feet = pairs[..min(pairs.size, 7)].map(((across, along)) => Spot { x: across, z: along })
  weight = Spot { x, z }
  corners = outline(feet)
  is_within = corners.size >= 3 and every i in 0..corners.size {
    area(corners[i], corners[(i + 1) % corners.size], weight) >= 0
  }

  expect stands(feet, weight) == is_within
  if not is_within { return }

  // The feet push up with the whole weight, and they balance it in both directions.
  parts = shares(feet, weight)
  expect parts.all(part => part >= 0.0) and parts.sum().is_near(1.0, 1e-9)
  expect List.filled_by(feet.size, i => parts[i] * F64(feet[i].x)).sum().is_near(F64(x), 1e-9)
  expect List.filled_by(feet.size, i => parts[i] * F64(feet[i].z)).sum().is_near(F64(z), 1e-9)
}
