import ./breeds { Breed }
import ./customers { Slouch }
import ./helpers

fn center_when(slouch: Slouch, breed: Breed = :windsor) -> Point {
  Pose(Customer { ..customers.customer(0), slouch }, breed.frame(), 1.0).center()
}

test "an upright sitter's weight is about over the middle of the seat" {
  // Her hips are at z = -70, and her thighs are 395 long: -70 + 0.22 * 197 + 0.1 * 395 is 13.
  center = center_when(:upright)
  expect center.x == 0.0 and center.z.is_near(13.0, 1.0)
}

test "each slouch moves the weight the way that its words say" {
  upright = center_when(:upright)
  expect center_when(:leaning).z < upright.z
  expect center_when(:leaning, :ox).z < upright.z - 100.0
  expect center_when(:perching).z > upright.z + 100.0
  expect center_when(:listing).x > 100.0
  expect center_when(:sprawled).x < -100.0
}

test "nobody's feet go through the floor" (number: u8, seed: u16) {
  pose = Pose(customers.customer(number), helpers.mongrel(seed), 1.0)
  expect pose.ankles.y > 39.0 and pose.center().length().is_finite()
}
