// How a sitter's weight passes through a frame, and how near each joint comes to creaking. These
// are a joiner's rules of thumb: a part is strained by its load times its leverage, and resists by
// the square or the cube of its girth.
import ./frame { Joint }
import ./posture { Pose, upper_body_share }
import ./skeleton { Foot, Member, Skeleton, runner_overhang }

// A joint creaks if its strain is over this.
pub const creak_limit = 100

// Oil takes 30% off a joint's strain.
const oiled_strain = 0.7

// Even someone who sits still racks the legs a little, by this fraction of their weight.
const least_shove = 0.15

// Each rung on a leg takes this much of the bending, for each 1 that's left to the leg.
const rung_share = 0.45

// The load on one joint in kilograms, and its strain as a percentage of what makes it creak.
pub data Stress { joint: Joint, kilos: F64, strain: Int }

// What's pressing on a chair at one instant. `on_feet` is in the order of the skeleton's feet.
pub data Loading { pose: Pose, sitter_kilos: F64, shove: F64, on_feet: List<F64> }

// The seat's stress comes first, and then each member's.
pub fn stresses(skeleton: Skeleton, loading: Loading, oiled: [Joint]) -> List<Stress> {
  claim result.size == 1 + skeleton.members.size and result[0].joint == :seat
  claim every i, member in skeleton.members { result[i + 1].joint == member.joint }

  seat = stress(:seat, loading.sitter_kilos, seat_effort(skeleton, loading), oiled)
  [seat] + List.filled_by(skeleton.members.size, at => {
    kilos = load_on(at, skeleton, loading)
    stress(skeleton.members[at].joint, kilos, effort(at, kilos, skeleton, loading), oiled)
  })
}

// Oil on one joint makes no difference to another.
pub proof fn oil_stays_on_its_joint(
  skeleton: Skeleton,
  loading: Loading,
  oiled: [Joint],
  others: [Joint],
) {
  claim if stresses(skeleton, loading, oiled) returns these
      and stresses(skeleton, loading, others) returns those {
    every i, this in these {
      if oiled.has(this.joint) == others.has(this.joint) { this.strain == those[i].strain }
    }
  }
}

fn stress(joint: Joint, kilos: F64, dry_effort: F64, oiled: [Joint]) -> Stress {
  eased = if oiled.has(joint) { dry_effort * oiled_strain } else { dry_effort }
  Stress { joint, kilos, strain: (eased * F64(creak_limit)).round().to_int_clamped(0, 9999) }
}

// A seat sags most when the sitter is far from any leg.
fn seat_effort(skeleton: Skeleton, loading: Loading) -> F64 {
  seat = skeleton.frame.seat
  var span = F64.max_value()
  for leg in skeleton.members {
    if leg.shape.kind == :leg {
      span = min(span, (leg.root - loading.pose.hips).on_floor().length())
    }
  }

  loading.sitter_kilos * max(span, 100.0)
    / (12.5 * F64(seat.thickness).powi(2) * seat.wood.strength)
}

// Here and below, `at` is a position in the skeleton's members.
fn load_on(at: Size, skeleton: Skeleton, loading: Loading) -> F64 {
  member = skeleton.members[at]
  upper_body = loading.sitter_kilos * upper_body_share
  on_back = upper_body * max(-loading.pose.spine.z, 0.0)
  match member.shape.kind {
    :leg => load_on_leg(member.joint, skeleton, loading)
    :paw => load_on_paw(member, skeleton, loading)
    :runner => load_on_runner(member, skeleton, loading)
    :rung | :stretcher => load_on_rung(at, skeleton, loading)
    :post => on_back / F64(skeleton.bracing.posts)
    :rail | :spindle => on_back / F64(skeleton.bracing.rails_and_spindles)
    :stump | :armrest => 0.6 * upper_body * max(loading.pose.spine.x * member.root.x.sign(), 0.0)
    :antler => 0.0
  }
}

fn load_on_leg(leg: Joint, skeleton: Skeleton, loading: Loading) -> F64 {
  load_on_feet(skeleton, loading, foot => foot.leg == leg)
}

// A rung takes its load from whichever of its two legs is being bent harder.
fn load_on_rung(at: Size, skeleton: Skeleton, loading: Loading) -> F64 {
  (near, far) = skeleton.bracing.legs_joined[at] else panic("a rung joins two legs")
  bending = max(bending_of(near, skeleton, loading), bending_of(far, skeleton, loading))
  bending * rung_share / (F64(skeleton.bracing.leg_height) / 2.0)
}

fn bending_of(at: Size, skeleton: Skeleton, loading: Loading) -> F64 {
  load_on_leg(skeleton.members[at].joint, skeleton, loading) * leverage(at, skeleton, loading)
}

// A paw whose leg stands on a runner isn't a foot, and bears nothing.
fn load_on_paw(paw: Member, skeleton: Skeleton, loading: Loading) -> F64 {
  toe = paw.curve.to.spot()
  load_on_feet(skeleton, loading, foot => foot.leg == paw.holder and foot.spot == toe)
}

// A runner with a leg at both ends is strained by its heavier tip. If it has only the hind leg that
// it grows from, then both tips strain it at that leg.
fn load_on_runner(runner: Member, skeleton: Skeleton, loading: Loading) -> F64 {
  (heel, toe) = (runner.curve.from.spot(), runner.curve.to.spot())
  on_heel = load_on_feet(skeleton, loading, foot => foot.spot == heel)
  on_toe = load_on_feet(skeleton, loading, foot => foot.spot == toe)
  has_foreleg = skeleton.feet.any(foot => foot.spot == toe and foot.leg != runner.holder)
  if has_foreleg { max(on_heel, on_toe) } else { on_heel + on_toe }
}

fn load_on_feet(skeleton: Skeleton, loading: Loading, counts: fn(Foot) -> Bool) -> F64 {
  var kilos = 0.0
  for i, foot in skeleton.feet {
    if counts(foot) { kilos += loading.on_feet[i] }
  }

  kilos
}

// How many millimeters of leverage the load has on a leg. Splay and a bent knee add to it, and
// rungs take some away.
fn leverage(at: Size, skeleton: Skeleton, loading: Loading) -> F64 {
  leg = skeleton.members[at]
  splay = (leg.curve.to - leg.curve.from).on_floor().length()
  racking = (least_shove + loading.shove) * leg.curve.from.y
  rungs = skeleton.bracing.rungs_held[at]
  (splay + leg.curve.bow.length() + racking) / (1.0 + rung_share * F64(rungs))
}

// The load on a member as a fraction of what makes it creak. The constants were chosen so that a
// Windsor is comfortable under 60 kg and in trouble under 100.
fn effort(at: Size, kilos: F64, skeleton: Skeleton, loading: Loading) -> F64 {
  member = skeleton.members[at]
  against_pressing = F64(member.shape.girth).powi(2) * member.shape.wood.strength
  against_bending = against_pressing * F64(member.shape.girth)
  span = member.curve.span()
  match member.shape.kind {
    :leg => kilos * leverage(at, skeleton, loading) / (0.047 * against_bending)
    :runner => kilos * runner_overhang / (0.12 * against_bending)
    :post | :stump => kilos * min(span, 420.0) / (0.14 * against_bending)
    :rail => kilos * span / (0.04 * against_bending)
    :rung | :stretcher => kilos / (0.011 * against_pressing)
    :paw | :spindle | :armrest | :antler => kilos / (0.03 * against_pressing)
  }
}
