import ./breeds { Breed }
import ./frame { Assembly }
import ./helpers { clover, mongrel }

fn is_on_curve(point: Point, curve: Curve) -> Bool {
  any step in 0..=400 { (curve.at(F64(step) / 400.0) - point).length() < 3.0 }
}

fn is_on_seat(point: Point, frame: Frame) -> Bool {
  F64(frame.leg_height()) <= point.y <= F64(frame.seat_height())
    and point.z.abs() < half_depth_at(frame.seat, point.x)
}

test "every part touches the part that holds it, and none is below the floor" (seed: u16) {
  frame = mongrel(seed, generations: 25)
  members = Skeleton(frame).members
  expect members.size == Place.all.sum(place => frame.at(place).parts.size)
  for member in members {
    expect is_on_curve(member.root, member.curve)
    expect member.curve.at(0.5).y >= 0.0 and member.curve.to.y >= 0.0
    if members.first_where(other => other.joint == member.holder) is some(holder) {
      expect is_on_curve(member.root, holder.curve)
    } else {
      expect is_on_seat(member.root, frame)
    }
  }
}

test "a crosspiece is held at its far end too" (seed: u16) {
  frame = mongrel(seed, generations: 25)
  members = Skeleton(frame).members
  for member in members {
    end = member.curve.to
    match member.shape.kind {
      :spindle => expect is_on_seat(end, frame)
      :rung | :stretcher | :rail => expect members.any(other => {
        other.holder == :seat and other.joint != member.holder and is_on_curve(end, other.curve)
      })
      else => {}
    }
  }
}

test "every wild breed stands, and weighs about what furniture does" {
  for breed in Breed.all {
    skeleton = Skeleton(breed.frame())
    expect skeleton.stands_alone()
    expect 2000 < skeleton.weight().grams < 20_000
  }
}

test "a chair with one leg at each end falls over" {
  var frame = Breed.milker.frame()
  frame.put(Assembly(:fore, frame.hind.parts[0]))
  expect not Skeleton(frame).stands_alone()
}

test "splay, paws and runners put the feet farther out" {
  // The Windsor's foreleg starts at x = 165 and z = 161. It's 395 long, and leans 7 degrees along
  // the diagonal, which adds 34 to each.
  expect Skeleton(Breed.windsor.frame()).spots()[1] == Spot { x: 200, z: 195 }

  ox = Skeleton(Breed.ox.frame())
  expect ox.spots()[1].z - ox.members[1].curve.to.spot().z == 42
  rocker = Skeleton(Breed.nodder.frame())
  expect rocker.spots()[1].z - rocker.members[1].curve.to.spot().z == 140
  expect rocker.spots()[3].z == -rocker.spots()[1].z
}

fn feet_of(frame: Frame) -> List<(Int, Int)> {
  Skeleton(frame).spots().map(spot => (Int(spot.x), Int(spot.z))).sorted()
}

test "a rocker whose forelegs have fused stands on four tips and its foreleg" {
  expect feet_of(clover(623, "Nan", "Bramble").frame)
    == [(-202, -313), (-202, 313), (0, 224), (202, -313), (202, 313)]
}

test "a lone runner under a middle leg has two tips" {
  expect feet_of(clover(104, "Tuffet", "Bramble").frame)
    == [(-157, 147), (0, -335), (0, 335), (157, 147)]
}
