import ./breeds { Breed }
import ./customers { Slouch }
import ./frame { Frame }
import ./helpers { clover, mongrel }

fn sit(frame: Frame, kilos: Int, slouch: Slouch, oiled: [Joint] = []) -> Sitting {
  Sitting(Skeleton(frame), oiled, Customer { ..customers.customer(0), kilos, slouch })
}

fn peak(sitting: Sitting, joint: Joint) -> Int {
  sitting.peaks().first_where(stress => stress.joint == joint)?.strain else panic("no such joint")
}

const left_foreleg = Joint.part(:fore, 0)
const right_foreleg = Joint.part(:fore, 1)

test "a Windsor is quiet under a light sitter, and creaks under a heavy one" {
  expect not sit(Breed.windsor.frame(), 58, :upright).creaks()
  expect sit(Breed.windsor.frame(), 130, :upright).creaks()
}

test "listing tips a three-legged stool, but only strains the low side of a four-legged one" {
  expect sit(Breed.milker.frame(), 60, :listing).tips()
  expect not sit(Breed.milker.frame(), 60, :upright).tips()
  ox = sit(Breed.ox.frame(), 60, :listing)
  expect not ox.tips() and peak(ox, right_foreleg) > peak(ox, left_foreleg)
}

test "only leaning strains the back" {
  expect peak(sit(Breed.windsor.frame(), 80, :upright), :part(:back, 0)) == 0
  expect peak(sit(Breed.windsor.frame(), 80, :leaning), :part(:back, 0)) > 80
}

test "oil eases the joint that it's on, and no other" {
  dry = sit(Breed.windsor.frame(), 100, :upright)
  oiled = sit(Breed.windsor.frame(), 100, :upright, [left_foreleg])
  expect (peak(oiled, left_foreleg) * 10 - peak(dry, left_foreleg) * 7).abs() <= 10
  expect peak(oiled, right_foreleg) == peak(dry, right_foreleg)
}

test "a rung eases the legs at both of its ends, and a bent knee strains a leg" {
  plain = sit(Breed.milker.frame(), 40, :upright)
  var braced = Breed.milker.frame()
  braced.fore.grow(Breed.windsor.frame().fore.parts[2])
  for leg in [left_foreleg, right_foreleg] {
    expect peak(sit(braced, 40, :upright), leg) * 4 < peak(plain, leg) * 3
  }

  var bent = Breed.ox.frame()
  bent.put(Breed.stag.frame().fore)
  var straight = copy bent
  straight.put(Breed.stag.frame().hind)
  expect peak(sit(bent, 60, :upright), left_foreleg)
    > peak(sit(straight, 60, :upright), left_foreleg)
}

test "all of the weight reaches the floor, and the peaks agree with the creaks" (
  seed: u16,
  number: u8,
) {
  skeleton = Skeleton(mongrel(seed))
  customer = customers.customer(number)
  sitting = Sitting(skeleton, [], customer)
  expect sitting.instants[0].weight == skeleton.weight()
  expect sitting.creaks() == (sitting.peaks()[0].strain > 100)
  for step, instant in sitting.instants {
    if step >= seated_step {
      expect instant.weight.grams == skeleton.weight().grams + 1000 * customer.kilos
    }

    expect instant.tips or instant.on_feet.sum().is_near(instant.weight.kilos(), 1e-6)
  }
}

test "listing to the right presses on the right arm alone" {
  listing = sit(Breed.nodder.frame(), 70, :listing)
  expect peak(listing, :part(:arms, 0)) == 0 and peak(listing, :part(:arms, 1)) > 50
}

const lisle = customers.customer(5)

test "a rocker whose forelegs have fused holds those who list and sprawl" {
  skeleton = Skeleton(clover(623, "Nan", "Bramble").frame)
  (quill, plumb) = (customers.customer(8), customers.customer(11))
  expect not Sitting(skeleton, [], each(lisle, quill, plumb)).tips()
}

test "a rocker with a leg at each end of its runners has four feet, and these figures" {
  sitting = Sitting(Skeleton(Breed.nodder.frame()), [], lisle)
  expect sitting.instants[last_step].on_feet.map(kilos => kilos.to_fixed(2))
    == ["8.05", "34.14", "8.05", "31.03"]
  expect sitting.peaks()[..10].map(stress => (stress.joint, stress.strain)) == [
    (:part(:hind, 1), 200), (:part(:fore, 1), 152), (:part(:hind, 3), 123), (:part(:arms, 1), 105),
    (:seat, 104), (:part(:hind, 0), 100), (:part(:fore, 2), 90), (:part(:hind, 2), 77),
    (:part(:fore, 0), 74), (:part(:arms, 3), 39),
  ]
}
