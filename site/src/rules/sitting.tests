import ./breeds { Breed }
import ./customers { Slouch, customer }
import ./frame { Frame }
import ./helpers { first_foal, heron, lisle, mongrel, on_any_legs, pim, plumb, quill, stork }
import ./space { Curve }

fn sit(frame: Frame, kilos: Int, slouch: Slouch, oiled: [Joint] = []) -> Sitting {
  Sitting(Skeleton(frame), oiled, Customer { ..customer(pim), kilos, slouch })
}

fn peak(sitting: Sitting, joint: Joint) -> Int {
  sitting.peaks().first_where(stress => stress.joint == joint)?.strain else panic("no such joint")
}

const left_foreleg = Joint.part(:fore, 0)
const right_foreleg = Joint.part(:fore, 1)

test "a Windsor is quiet under a light sitter, and creaks under a heavy one" {
  expect not sit(Breed.windsor.frame(), 58, :upright).creaks()
  expect sit(Breed.windsor.frame(), 130, :upright).creaks()
}

test "listing tips a three-legged stool, but only strains the low side of a four-legged one" {
  expect sit(Breed.milker.frame(), 60, :listing).tips()
  expect not sit(Breed.milker.frame(), 60, :upright).tips()
  ox = sit(Breed.ox.frame(), 60, :listing)
  expect not ox.tips() and peak(ox, right_foreleg) > peak(ox, left_foreleg)
}

test "only leaning strains the back" {
  expect peak(sit(Breed.windsor.frame(), 80, :upright), :part(:back, 0)) == 0
  expect peak(sit(Breed.windsor.frame(), 80, :leaning), :part(:back, 0)) > 80
}

test "oil eases the joint that it's on, and no other" {
  dry = sit(Breed.windsor.frame(), 100, :upright)
  oiled = sit(Breed.windsor.frame(), 100, :upright, [left_foreleg])
  expect (peak(oiled, left_foreleg) * 10 - peak(dry, left_foreleg) * 7).abs() <= 10
  expect peak(oiled, right_foreleg) == peak(dry, right_foreleg)
}

test "a rung eases the legs at both of its ends, and a bent knee strains a leg" {
  plain = sit(Breed.milker.frame(), 40, :upright)
  var braced = Breed.milker.frame()
  braced.fore.grow(Breed.windsor.frame().fore.parts[2])
  for leg in [left_foreleg, right_foreleg] {
    expect peak(sit(braced, 40, :upright), leg) * 4 < peak(plain, leg) * 3
  }

  var bent = Breed.ox.frame()
  bent.put(Breed.stag.frame().fore)
  var straight = copy bent
  straight.put(Breed.stag.frame().hind)
  expect peak(sit(bent, 60, :upright), left_foreleg)
    > peak(sit(straight, 60, :upright), left_foreleg)
}

test "all of the weight reaches the floor, and the peaks agree with the creaks" (
  seed: u16,
  number: u8,
) {
  skeleton = Skeleton(mongrel(seed))
  sitter = customer(number)
  sitting = Sitting(skeleton, [], sitter)
  expect sitting.instants[0].weight == skeleton.weight()
  expect sitting.creaks() == (sitting.peaks()[0].strain > 100)
  for step, instant in sitting.instants {
    if step >= seated_step {
      expect instant.weight.grams == skeleton.weight().grams + 1000 * sitter.kilos
    }

    expect instant.tips or instant.on_feet.sum().is_near(instant.weight.kilos(), 1e-6)
  }
}

test "listing to the right presses on the right arm alone" {
  listing = sit(Breed.nodder.frame(), 70, :listing)
  expect peak(listing, :part(:arms, 0)) == 0 and peak(listing, :part(:arms, 1)) > 50
}

test "a rocker whose forelegs have fused holds those who list and sprawl" {
  skeleton = Skeleton(first_foal(623, "Nan", "Bramble").frame)
  expect not Sitting(skeleton, [], customer(each(lisle, quill, plumb))).tips()
}

test "a rocker with a leg at each end of its runners has four feet, and these figures" {
  sitting = Sitting(Skeleton(Breed.nodder.frame()), [], customer(lisle))
  expect sitting.instants[last_step].on_feet.map(kilos => kilos.to_fixed(2))
    == ["8.05", "34.14", "8.05", "31.03"]
  expect sitting.peaks()[..10].map(stress => (stress.joint, stress.strain)) == [
    (:part(:hind, 1), 200), (:part(:fore, 2), 185), (:part(:fore, 1), 152), (:part(:hind, 3), 135),
    (:part(:arms, 1), 105), (:seat, 104), (:part(:hind, 0), 100), (:part(:hind, 2), 83),
    (:part(:fore, 0), 74), (:part(:arms, 3), 39),
  ]
}

// Each foot, and the leg that it should strain. This goes by where the parts are in the room.
fn expected_feet(skeleton: Skeleton) -> List<(Spot, Joint)> {
  legs = skeleton.members.filter(member => member.shape.kind == :leg)
  runners = skeleton.members.filter(member => member.shape.kind == :runner)
  var feet = List<(Spot, Joint)>()
  for runner in runners {
    riders = legs.filter(leg => stands_on(leg.curve.to, runner.curve))
    for tip in [runner.curve.from, runner.curve.to] {
      nearest = riders.min_by(leg => (leg.curve.to - tip).length().to_int_clamped())
      feet.push((tip.spot(), nearest?.joint else panic("no leg stands on this runner")))
    }
  }

  for leg in legs {
    if runners.any(runner => stands_on(leg.curve.to, runner.curve)) { continue }
    paw = skeleton.members.first_where(part => part.holder == leg.joint and part.shape.kind == :paw)
    feet.push(((paw?.curve.to else leg.curve.to).spot(), leg.joint))
  }

  feet
}

fn stands_on(sole: Point, runner: Curve) -> Bool {
  any step in 0..=400 { (runner.at(F64(step) / 400.0) - sole).length() < 3.0 }
}

fn is_within_outline(feet: [Spot], weight: Spot) -> Bool {
  corners = balance.outline(feet)
  corners.size >= 3 and every i, from in corners {
    to = corners[(i + 1) % corners.size]
    (to.x - from.x) * (weight.z - from.z) >= (to.z - from.z) * (weight.x - from.x)
  }
}

fn kilos_on(joint: Joint, instant: Instant) -> F64 {
  instant.stresses.first_where(stress => stress.joint == joint)?.kilos else panic("no such joint")
}

test "with any legs, paws and runners, a chair stands on its feet, and just what's on them bears them" {
  set_time_limit(2m)
  skeleton = Skeleton(on_any_legs())
  feet = expected_feet(skeleton)
  expect skeleton.feet.size == feet.size
  expect skeleton.feet.all(foot => feet.has((foot.spot, foot.leg)))

  runners = skeleton.members.filter(member => member.shape.kind == :runner)
  riders = runners.map(runner => skeleton.members.count(member => {
    member.shape.kind == :leg and stands_on(member.curve.to, runner.curve)
  }))

  for instant in Sitting(skeleton, [], customer(each(lisle, heron, stork))).instants {
    expect instant.tips == not is_within_outline(feet.map(foot => foot.0), instant.weight.over)
    if instant.tips { continue }
    expect instant.on_feet.sum().is_near(instant.weight.kilos(), 1e-6)
    for member in skeleton.members {
      if member.shape.kind is not :leg | :paw { continue }
      var borne = 0.0
      for i, foot in skeleton.feet {
        is_borne = if member.shape.kind == :leg {
          foot.leg == member.joint
        } else {
          foot.leg == member.holder and member.curve.to.y == 0.0
        }

        if is_borne { borne += instant.on_feet[i] }
      }

      expect kilos_on(member.joint, instant).is_near(borne, 1e-6)
    }

    for i, runner in runners {
      tips = [runner.curve.from, runner.curve.to].map(tip => {
        instant.on_feet[skeleton.spots().find(tip.spot()) else panic("a tip isn't a foot")]
      })

      borne = kilos_on(runner.joint, instant)
      expect tips.all(kilos => borne >= kilos)
      expect if riders[i] == 2 { tips.has(borne) } else { borne.is_near(tips.sum(), 1e-6) }
    }
  }
}

test "a paw that's held off the floor by a runner doesn't creak" {
  perched_on = Sitting(Skeleton(first_foal(6, "Nan", "Bramble").frame), [], customer(heron))
  left_front_paw = Joint.part(:fore, 3)
  expect peak(perched_on, left_foreleg) > 100 and peak(perched_on, left_front_paw) == 0
}

test "a front rung feels the right leg of a chair whose sitter lists to the right" {
  nodder = Sitting(Skeleton(Breed.nodder.frame()), [], customer(lisle))
  expect peak(nodder, :part(:fore, 2)) == 185
  expect peak(nodder, :part(:hind, 1)) == 200 and peak(nodder, right_foreleg) == 152
}

test "side rungs stay quiet under a light sitter who sits upright" {
  windsor = Sitting(Skeleton(Breed.windsor.frame()), [], customer(pim))
  expect peak(windsor, :part(:hind, each(2, 3))) == 61
}

fn runner_peaks(frame: Frame, number: Size) -> List<Int> {
  skeleton = Skeleton(frame)
  sitting = Sitting(skeleton, [], customer(number))
  runners = skeleton.members.filter(member => member.shape.kind == :runner)
  runners.map(runner => peak(sitting, runner.joint))
}

test "a runner with a leg at both ends feels its front tip as well as its back one" {
  nodder = Breed.nodder.frame()
  expect runner_peaks(nodder, heron) == [128, 128]
  expect runner_peaks(nodder, lisle) == [83, 135]
  expect runner_peaks(nodder, stork) == [100, 100]
}

test "a runner that has only its hind leg bears both of its tips" {
  expect runner_peaks(first_foal(623, "Nan", "Bramble").frame, heron) == [140, 140]
}
