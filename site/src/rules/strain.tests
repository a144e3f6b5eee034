// The figures here are worked out by hand, for a 100 kg sitter on a pine bench with oak legs.
import ./breeds { Breed }
import ./frame { Frame }
import ./parts { Part, Shape }
import ./space { Point }

fn bench() -> Frame {
  ox = Breed.ox.frame()
  Frame { ..Breed.settle.frame(), fore: ox.fore, hind: ox.hind }
}

// The sitter's hips are over the middle of the seat.
fn strain_on(frame: Frame, joint: Joint, spine: Point = Point { y: 1.0 }) -> Int {
  pose = Pose { hips: Point {}, spine, neck: Point {}, knees: Point {}, ankles: Point {} }
  loading = Loading { pose, sitter_kilos: 100.0, shove: 0.0, on_feet: [40.0, 30.0, 20.0, 10.0] }
  all = stresses(Skeleton(frame), loading, [])
  all.first_where(stress => stress.joint == joint)?.strain else panic("no such joint")
}

test "a seat sags by its own wood, and by how far the sitter is from a leg" {
  // 100 kg * 474 mm / (12.5 * 56² * 0.7)
  expect strain_on(bench(), :seat) == 173
}

test "a leg and its paw bear their own foot's load, in their own wood" {
  // 40 kg * (42 mm of splay + 60 of racking) / (0.047 * 56³ * 1.25), and then a quarter of that.
  expect strain_on(bench(), :part(:fore, 0)) == 40
  expect strain_on(bench(), :part(:hind, 1)) == 10

  // 40 kg / (0.03 * 60² * 1.25)
  expect strain_on(bench(), :part(:fore, 2)) == 30
}

test "a leaner's weight is shared among the posts, and among the rail and spindles" {
  // At 30 degrees, half of the upper body's 68 kg is on the back.
  leaning = Point { y: 0.866, z: -0.5 }
  var frame = bench()

  // 17 kg * 420 mm / (0.14 * 46³ * 0.7)
  expect strain_on(frame, :part(:back, 0), leaning) == 75

  // There are eight to share it: 4.25 kg * 934 mm / (0.04 * 64³ * 0.7), and 4.25 / (0.03 * 16² *
  // 0.7).
  expect strain_on(frame, :part(:back, 2), leaning) == 54
  expect strain_on(frame, :part(:back, 3), leaning) == 79

  frame.back.grow(Part { shape: Shape { ..frame.back.parts[0].shape, side: :middle } })
  expect strain_on(frame, :part(:back, 0), leaning) == 50
}
