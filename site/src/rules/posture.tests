import ./breeds { Breed }
import ./customers { Slouch }
import ./helpers

fn center_when(slouch: Slouch, breed: Breed = :windsor) -> Point {
  Pose(Customer { ..customers.customer(0), slouch }, breed.frame(), 1.0).center()
}

test "an upright sitter's weight is about over the middle of the seat" {
  // Her hips are at z = -70, and her thighs are 395 long: -70 + 0.22 * 197 + 0.1 * 395 is 13.
  center = center_when(:upright)
  expect center.x == 0.0 and center.z.is_near(13.0, 1.0)
}

test "each slouch moves the weight the way that its words say" {
  upright = center_when(:upright)
  expect center_when(:leaning).z < upright.z
  expect center_when(:leaning, :ox).z < upright.z - 100.0
  expect center_when(:perching).z > upright.z + 100.0
  expect center_when(:listing).x > 100.0
  expect center_when(:sprawled).x < -100.0
}

test "nobody's feet go through the floor" (number: u8, seed: u16) {
  pose = Pose(customers.customer(number), helpers.mongrel(seed), 1.0)
  expect pose.ankles.y > 39.0 and pose.center().length().is_finite()
}

test "a fidget throws their weight to both sides" {
  fidget = Customer { ..customers.customer(0), slouch: :fidgety }
  expect Pose(fidget, Breed.windsor.frame(), 0.2).center().x > 50.0
  expect Pose(fidget, Breed.windsor.frame(), 0.6).center().x < -50.0
}

fn degrees_leaned_on(breed: Breed) -> Int {
  leaner = Customer { ..customers.customer(0), slouch: :leaning }
  (-Pose(leaner, breed.frame(), 1.0).spine.z).asin().to_degrees().round().to_int_clamped()
}

// A leaner goes 12 degrees past the chair's back, and much farther if there's none.
test degrees_leaned_on {
  :settle => 18
  :nodder => 28
  :ox     => 48
}

test "a child on a deep seat sits forward, with 7 cm of thigh past its edge" {
  // Alfie's thighs are 282 long, and the Ox's edge is at z = 230.
  expect Pose(customers.customer(1), Breed.ox.frame(), 0.0).hips.z.is_near(18.0, 1e-6)
}
