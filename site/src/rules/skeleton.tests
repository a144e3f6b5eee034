import ./breeds { Breed }
import ./frame { Assembly }
import ./helpers { first_foal, mongrel }

fn is_on_curve(point: Point, curve: Curve) -> Bool {
  any step in 0..=400 { (curve.at(F64(step) / 400.0) - point).length() < 3.0 }
}

fn is_on_seat(point: Point, frame: Frame) -> Bool {
  F64(frame.leg_height()) <= point.y <= F64(frame.seat_height())
    and point.z.abs() < half_depth_at(frame.seat, point.x)
}

test "every part touches the part that holds it, and none is below the floor" (seed: u16) {
  frame = mongrel(seed, generations: 25)
  members = Skeleton(frame).members
  expect members.size == Place.all.sum(place => frame.at(place).parts.size)
  for member in members {
    expect is_on_curve(member.root, member.curve)
    expect member.curve.at(0.5).y >= 0.0 and member.curve.to.y >= 0.0
    if members.first_where(other => other.joint == member.holder) is some(holder) {
      expect is_on_curve(member.root, holder.curve)
    } else {
      expect is_on_seat(member.root, frame)
    }
  }
}

test "a crosspiece is held at its far end too" (seed: u16) {
  frame = mongrel(seed, generations: 25)
  members = Skeleton(frame).members
  for member in members {
    end = member.curve.to
    match member.shape.kind {
      :spindle => expect is_on_seat(end, frame)
      :rung | :stretcher | :rail => expect members.any(other => {
        other.holder == :seat and other.joint != member.holder and is_on_curve(end, other.curve)
      })
      else => {}
    }
  }
}

test "every wild breed stands, and weighs about what furniture does" {
  for breed in Breed.all {
    skeleton = Skeleton(breed.frame())
    expect skeleton.stands_alone()
    expect 2000 < skeleton.weight().grams < 20_000
  }
}

test "a chair with one leg at each end falls over" {
  var frame = Breed.milker.frame()
  frame.put(Assembly(:fore, frame.hind.parts[0]))
  expect not Skeleton(frame).stands_alone()
}

test "splay, paws and runners put the feet farther out" {
  // The Windsor's foreleg starts at x = 165 and z = 161. It's 395 long, and leans 7 degrees along
  // the diagonal, which adds 34 to each.
  expect Skeleton(Breed.windsor.frame()).spots()[1] == Spot { x: 200, z: 195 }

  ox = Skeleton(Breed.ox.frame())
  expect ox.spots()[1].z - ox.members[1].curve.to.spot().z == 42
  rocker = Skeleton(Breed.nodder.frame())
  expect rocker.spots()[1].z - rocker.members[1].curve.to.spot().z == 140
  expect rocker.spots()[3].z == -rocker.spots()[1].z
}

fn feet_of(frame: Frame) -> List<(Int, Int)> {
  Skeleton(frame).spots().map(spot => (Int(spot.x), Int(spot.z))).sorted()
}

test "a rocker whose forelegs have fused stands on four tips and its foreleg" {
  expect feet_of(first_foal(623, "Nan", "Bramble").frame)
    == [(-202, -313), (-202, 313), (0, 224), (202, -313), (202, 313)]
}

test "a lone runner under a middle leg has two tips" {
  expect feet_of(first_foal(104, "Tuffet", "Bramble").frame)
    == [(-157, 147), (0, -335), (0, 335), (157, 147)]
}

test "each part is weighed in its own wood, where it is" {
  var frame = Breed.milker.frame()
  leg = Shape { kind: :leg, wood: :oak, girth: 40, length: 400 }
  frame.fore.reshape(0, Shape { ..leg, side: :left })
  frame.fore.reshape(1, Shape { ..leg, side: :right })
  frame.hind.reshape(0, Shape { ..leg, wood: :pine })

  // The round pine seat is 1841 g. Each leg is 503 cc, which is 377 g of oak at z = 92, or 226 g of
  // pine at z = -117. (2 * 377 * 92 - 226 * 117) / 2821 is 15.
  expect Skeleton(frame).weight() == Weight { grams: 2821, over: Spot { x: 0, z: 15 } }
}

test "every leg ends on the floor or on a runner" (seed: u16) {
  members = Skeleton(mongrel(seed, generations: 25)).members
  runners = members.filter(member => member.shape.kind == :runner)
  for leg in members.filter(member => member.shape.kind == :leg) {
    expect leg.curve.to.y == 0.0 or runners.any(runner => is_on_curve(leg.curve.to, runner.curve))
  }
}

test "an armrest ends on the post on its side, even if the arm is the taller" {
  var frame = Breed.settle.frame()
  length = each(190, 600)
  for i in 0..2 {
    frame.arms.reshape(i, Shape { ..frame.arms.parts[i].shape, length })
  }

  skeleton = Skeleton(frame)
  for side in 0..2 {
    armrest = skeleton.member(:part(:arms, 2 + side))
    expect is_on_curve(armrest.curve.to, skeleton.member(:part(:back, side)).curve)
  }
}
