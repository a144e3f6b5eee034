// A trial sitting, played out one instant at a time. The customer lowers their weight onto the
// chair and then slouches, until they're comfortable or the chair goes over.
import ./balance { Spot, Weight }
import ./customers { Customer }
import ./frame { Joint }
import ./posture { Pose }
import ./skeleton { Skeleton }
import ./space { Point, point_at }
import ./strain { Loading, Stress }

// The chair is empty at step 0, and has all of the sitter's weight by `seated_step`.
pub const seated_step = 8
pub const last_step = 40

// `weight` is the chair's and the sitter's together, and `on_feet` is in kilograms.
pub data Instant {
  pose: Pose,
  weight: Weight,
  tips: Bool,
  on_feet: List<F64>,
  stresses: List<Stress>,
}

pub fn Instant.creaks(self) -> Bool { @stresses.any(stress => stress.strain > strain.creak_limit) }

pub type Sitting { pub readonly feet: List<Spot>, pub readonly instants: List<Instant> }
  // The chair tips whenever the weight isn't within its feet, and at no other time.
  claim every instant in @instants {
    instant.tips == not balance.stands(@feet, instant.weight.over)
  }
  // Only a fall cuts a sitting short.
  claim @instants.size == last_step + 1
    or (@instants.size > 0 and @instants[@instants.size - 1].tips)
  claim @instants.size <= last_step + 1

// Whether this is that customer's sitting on that chair, with those joints oiled.
pub spec fn Sitting.is_of(self, skeleton: Skeleton, oiled: [Joint], customer: Customer) -> Bool {
  @feet == skeleton.spots()
    and every step, instant in @instants { is_instant_of(instant, step, skeleton, oiled, customer) }
}

// The sitter lowers their weight evenly over 8 steps, and then slouches evenly over 32.
spec fn is_instant_of(
  instant: Instant,
  step: Size,
  skeleton: Skeleton,
  oiled: [Joint],
  customer: Customer,
) -> Bool {
  Instant { pose, weight, on_feet, stresses, .. } = instant
  slouched = F64(max(step - 8, 0)) / 32.0
  sitter = Weight { grams: customer.kilos * 125 * min(step, 8), over: pose.center().spot() }
  shove = customer.slouch.shove * slouched
  loading = Loading { pose, sitter_kilos: sitter.kilos(), shove, on_feet }
  identical(pose, Pose(customer, skeleton.frame, slouched))
    and skeleton.weight() returns _
    and balance.is_sum_of(weight, skeleton.weight(), sitter)
    and identical(on_feet, balance.loads(skeleton.spots(), weight))
    and strain.stresses(skeleton, loading, oiled) returns _
    and identical(stresses, strain.stresses(skeleton, loading, oiled))
}

pub fn Sitting.new(skeleton: Skeleton, oiled: [Joint], customer: Customer) -> Sitting {
  claim result.feet == skeleton.spots()
  claim result.is_of(skeleton, oiled, customer)

  // No chair gets through a sitting without bearing the whole of its sitter.
  claim result.tips() or any instant in result.instants {
    instant.weight.grams == skeleton.weight().grams + 1000 * customer.kilos
  }

  (feet, own_weight) = (skeleton.spots(), skeleton.weight())
  var instants = List<Instant>()
  for step in 0..=last_step {
    invariant instants.size == step

    invariant every earlier, instant in instants {
      is_instant_of(instant, earlier, skeleton, oiled, customer)
    }

    instants.push(instant_at(step, skeleton, feet, own_weight, oiled, customer))
    if instants[step].tips { break }
  }

  Sitting { feet, instants }
}

fn instant_at(
  step: Int,
  skeleton: Skeleton,
  feet: [Spot],
  own_weight: Weight,
  oiled: [Joint],
  customer: Customer,
) -> Instant {
  proved require 0 <= step <= last_step and feet == skeleton.spots()
  proved require skeleton.weight() returns _ and own_weight == skeleton.weight()
  claim result.tips == not balance.stands(feet, result.weight.over)
  claim is_instant_of(result, step, skeleton, oiled, customer)

  slouched = F64(max(step - seated_step, 0)) / F64(last_step - seated_step)
  pose = Pose(customer, skeleton.frame, slouched)
  sitter = Weight {
    grams: customer.kilos * 1000 * min(step, seated_step) / seated_step,
    over: pose.center().spot(),
  }

  weight = balance.combine([own_weight, sitter])
  on_feet = balance.loads(feet, weight)
  loading = Loading {
    pose,
    sitter_kilos: sitter.kilos(),
    shove: customer.slouch.shove * slouched,
    on_feet,
  }

  stresses = strain.stresses(skeleton, loading, oiled)
  Instant { pose, weight, tips: not balance.stands(feet, weight.over), on_feet, stresses }
}

// Whether two instants differ only in the strain on joints that are oiled in one and not the other.
pub spec fn differ_only_by_oil(
  one: Instant,
  oiled: [Joint],
  other: Instant,
  others: [Joint],
) -> Bool {
  one.tips == other.tips
    and one.stresses.size == other.stresses.size
    and every i, stress in one.stresses {
      stress.joint == other.stresses[i].joint
        and if oiled.has(stress.joint) == others.has(stress.joint) {
          stress.strain == other.stresses[i].strain
        }
    }
}

pub proof fn oil_changes_nothing_else(
  skeleton: Skeleton,
  customer: Customer,
  one: Sitting,
  oiled: [Joint],
  other: Sitting,
  others: [Joint],
  step: Size,
) {
  require one.is_of(skeleton, oiled, customer) and other.is_of(skeleton, others, customer)
  require step < one.instants.size and step < other.instants.size
  claim differ_only_by_oil(one.instants[step], oiled, other.instants[step], others)

  (this, that) = (one.instants[step], other.instants[step])
  sitter = Weight { grams: customer.kilos * 125 * min(step, 8), over: this.pose.center().spot() }
  balance.has_one_sum(this.weight, that.weight, skeleton.weight(), sitter)
  shove = customer.slouch.shove * (F64(max(step - 8, 0)) / 32.0)
  loading = Loading { pose: this.pose, sitter_kilos: sitter.kilos(), shove, on_feet: this.on_feet }
  strain.oil_stays_on_its_joint(skeleton, loading, oiled, others)
}

pub fn Sitting.tips(self) -> Bool { @instants.any(instant => instant.tips) }

pub fn Sitting.creaks(self) -> Bool { @instants.any(instant => instant.creaks()) }

// A chair turns about `pivot`, on the edge of its feet, and falls in the direction `toward`.
pub data Fall { pivot: Point, toward: Point }

pub fn fall_of(feet: [Spot], weight: Spot) -> Fall {
  edge = balance.nearest_edge(feet, weight)
  along = point_at(edge.to) - point_at(edge.from)
  Fall { pivot: point_at(edge.from), toward: Point { x: along.z, z: -along.x }.unit() }
}

pub fn Sitting.fall(self) -> Fall? {
  last = @instants[@instants.size - 1]
  if last.tips { fall_of(@feet, last.weight.over) } else { none }
}

// Each joint at its worst, with the most strained first.
pub fn Sitting.peaks(self) -> List<Stress> {
  var peaks = copy @instants[0].stresses
  for instant in @instants {
    for i, stress in instant.stresses {
      if stress.strain > peaks[i].strain { peaks[i] = stress }
    }
  }

  peaks.sorted_by(stress => -stress.strain)
}
