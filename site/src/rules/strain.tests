import ./breeds { Breed }
import ./customers
import ./frame { Frame, Place }
import ./helpers { mongrel }
import ./parts { Kind, Part, Shape }
import ./sitting { Sitting }
import ./space { Point }

// The figures for this are worked out by hand, for a 100 kg sitter. It's pine, with oak legs.
fn bench() -> Frame {
  ox = Breed.ox.frame()
  Frame { ..Breed.settle.frame(), fore: ox.fore, hind: ox.hind }
}

// The sitter's hips are over the middle of the seat.
fn strain_on(frame: Frame, joint: Joint, spine: Point = Point { y: 1.0 }) -> Int {
  pose = Pose { hips: Point {}, spine, neck: Point {}, knees: Point {}, ankles: Point {} }
  loading = Loading { pose, sitter_kilos: 100.0, shove: 0.0, on_feet: [40.0, 30.0, 20.0, 10.0] }
  all = stresses(Skeleton(frame), loading, [])
  all.first_where(stress => stress.joint == joint)?.strain else panic("no such joint")
}

test "a seat sags by its own wood, and by how far the sitter is from a leg" {
  // 100 kg * 474 mm / (12.5 * 56² * 0.7)
  expect strain_on(bench(), :seat) == 173
}

test "a leg and its paw bear their own foot's load, in their own wood" {
  // 40 kg * (42 mm of splay + 60 of racking) / (0.047 * 56³ * 1.25), and then a quarter of that.
  expect strain_on(bench(), :part(:fore, 0)) == 40
  expect strain_on(bench(), :part(:hind, 1)) == 10

  // 40 kg / (0.03 * 60² * 1.25)
  expect strain_on(bench(), :part(:fore, 2)) == 30
}

test "a leaner's weight is shared among the posts, and among the rail and spindles" {
  // At 30 degrees, half of the upper body's 68 kg is on the back.
  leaning = Point { y: 0.866, z: -0.5 }
  var frame = bench()

  // 17 kg * 420 mm / (0.14 * 46³ * 0.7)
  expect strain_on(frame, :part(:back, 0), leaning) == 75

  // There are eight to share it: 4.25 kg * 934 mm / (0.04 * 64³ * 0.7), and 4.25 / (0.03 * 16² *
  // 0.7).
  expect strain_on(frame, :part(:back, 2), leaning) == 54
  expect strain_on(frame, :part(:back, 3), leaning) == 79

  frame.back.grow(Part { shape: Shape { ..frame.back.parts[0].shape, side: :middle } })
  expect strain_on(frame, :part(:back, 0), leaning) == 50
}

test "a rung takes its load from the leg that gives it more, whichever it grew on" {
  // The forelegs bear 40 and 30 kg, and the left hind leg 20. Each has 102 mm of leverage before
  // the rung eases it: 40 kg * 102 mm / 1.45 * 0.45 / 200 mm / (0.011 * 20² * 1.25).
  var frame = bench()
  (place, holder, kind) = each(
    (Place.fore, 0, Kind.rung),
    (Place.fore, 1, Kind.rung),
    (Place.fore, 0, Kind.stretcher),
    (Place.hind, 0, Kind.stretcher),
  )

  grow(edit frame, :part(place, holder), Shape { kind, wood: :oak, girth: 20, level: 50 })
  expect strain_on(frame, :part(place, 4)) == 115
}

fn grow(edit frame: Frame, holder: Joint, shape: Shape) {
  :part(place, index) = holder else panic("only a part can hold a branch")
  var row = copy frame.at(place)
  row.grow(Part { shape, holder: index })
  frame.put(row)
}

fn rungs_of(skeleton: Skeleton) -> List<Member> {
  skeleton.members.filter(member => member.shape.kind is :rung | :stretcher)
}

// This goes by where the parts are in the room.
fn legs_joined_by(rung: Member, skeleton: Skeleton) -> List<Joint> {
  level = F64(rung.shape.level) / 100.0
  legs = skeleton.members.filter(leg => {
    leg.shape.kind == :leg
      and [rung.curve.from, rung.curve.to].any(end => (leg.curve.at(level) - end).length() < 1.0)
  })

  legs.map(leg => leg.joint)
}

test "two like rungs between the same legs are strained alike, whichever leg each grew on" (
  seed: u16,
  number: u8,
) {
  // Each rung is given a twin, which grows from its other end.
  var frame = mongrel(seed, generations: 25)
  untwinned = Skeleton(frame)
  for rung in rungs_of(untwinned) {
    for leg in legs_joined_by(rung, untwinned) {
      if leg != rung.holder { grow(edit frame, leg, rung.shape) }
    }
  }

  skeleton = Skeleton(frame)
  rungs = rungs_of(skeleton)
  instants = Sitting(skeleton, [], customers.customer(number)).instants
  for rung in rungs {
    legs = legs_joined_by(rung, skeleton)
    expect legs.size == 2
    alike = rungs
      .filter(other => other.shape == rung.shape and legs_joined_by(other, skeleton) == legs)
      .map(other => other.joint)
    for instant in instants {
      borne = instant.stresses.filter(stress => alike.has(stress.joint))
      expect borne.all(
        stress => stress.kilos == borne[0].kilos and stress.strain == borne[0].strain
      )
    }
  }
}
