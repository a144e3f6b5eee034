// Grows a frame into its shape in the room. The physics and the pictures both start from this.
import math { pi }
import ./balance { Spot, Weight }
import ./frame { Frame, Joint, Place }
import ./parts { Origin, Part, Seat, Shape, Side }
import ./space { Curve, Point }

pub const runner_overhang = 140.0
const runner_radius = 16.0
const runner_rise = 22.0
const paw_length = 60.0

// A part in its place. `root` is where it meets its holder, and `holder` is that part's joint.
pub data Member {
  joint: Joint,
  holder: Joint,
  shape: Shape,
  origin: Origin,
  curve: Curve,
  root: Point,
}

// Where a leg's load reaches the floor. A leg that's alone on its runner has two, one at each tip.
pub data Foot { leg: Joint, spot: Spot }

// How the members share their loads. It's worked out once, since every instant of a trial asks.
// Each list has an item for each member, and `legs_joined` has the positions of a rung's two legs.
pub data Bracing {
  legs_joined: List<(Size, Size)?>,
  rungs_held: List<Int>,
  leg_height: Int,
  posts: Int,
  rails_and_spindles: Int,
}

pub type Skeleton {
  pub readonly frame: Frame,
  pub readonly members: List<Member>,
  pub readonly feet: List<Foot>,
  pub readonly bracing: Bracing,
}
  // Every part of the frame is in the room, and nothing else is.
  claim every place: Place {
    every index in 0..@frame.at(place).parts.size {
      any member in @members { member.joint == :part(place, index) }
    }
  }
  claim every member in @members { is_part_of(@frame, member) }
  // No foot is under nothing, where it would hold up a chair that should tip.
  claim every foot in @feet {
    any member in @members { is_under(member, foot.spot) }
  }
  // No leg is left out, which would tip a chair that should stand.
  claim every leg in @members {
    if leg.shape.kind == :leg {
      any foot in @feet {
        foot.leg == leg.joint and is_foothold_of(leg, foot.spot, @members)
      }
    }
  }
  // Both tips of every runner are feet, whatever legs the chair has.
  claim every member in @members {
    if member.shape.kind == :runner {
      has_foot_at(@feet, member.curve.from.spot()) and has_foot_at(@feet, member.curve.to.spot())
    }
  }

spec fn is_part_of(frame: Frame, member: Member) -> Bool {
  :part(place, index) = member.joint else return false
  part = frame.at(place).parts.get(index) else return false
  holder = if part.holder is some(at) { Joint.part(place, at) } else { Joint.seat }
  member.shape == part.shape and member.origin == part.origin and member.holder == holder
}

// Only the end of a leg or a paw, or a tip of a runner, meets the floor.
spec fn is_under(member: Member, spot: Spot) -> Bool {
  match member.shape.kind {
    :leg | :paw => spot == member.curve.to.spot()
    :runner => spot == member.curve.from.spot() or spot == member.curve.to.spot()
    else => false
  }
}

// Whether a spot is under the leg, under what grows from it, or under a runner on its side.
spec fn is_foothold_of(leg: Member, spot: Spot, members: [Member]) -> Bool {
  is_under(leg, spot) or any sole in members {
    is_on_its_side = sole.shape.kind == :runner and any holder in members {
      holder.joint == sole.holder and holder.shape.side == leg.shape.side
    }

    is_under(sole, spot) and (sole.holder == leg.joint or is_on_its_side)
  }
}

fn has_foot_at(feet: [Foot], spot: Spot) -> Bool { feet.any(foot => foot.spot == spot) }

pub fn Skeleton.new(frame: Frame) -> Skeleton {
  claim result.frame == frame

  members = Place.all.flat_map(place => grow(frame, place))
  legs = members.filter(member => member.shape.kind == :leg)
  var feet = legs.map(leg => Foot { leg: leg.joint, spot: foothold(leg, members).spot() })

  // A tip that has no leg of its own falls to the leg that holds the runner.
  for at, member in members {
    invariant every runner in members[..at] {
      if runner.shape.kind == :runner {
        has_foot_at(feet, runner.curve.from.spot()) and has_foot_at(feet, runner.curve.to.spot())
      }
    }

    if member.shape.kind != :runner { continue }
    for spot in [member.curve.from.spot(), member.curve.to.spot()] {
      if not has_foot_at(feet, spot) { feet.push(Foot { leg: member.holder, spot }) }
    }
  }

  Skeleton { frame, members, feet, bracing: Bracing(frame, members) }
}

fn Bracing.new(frame: Frame, members: [Member]) -> Bracing {
  legs_joined = members.map(member => legs_joined_by(member, members))
  Bracing {
    legs_joined,
    rungs_held: List.filled_by(members.size, at => {
      legs_joined.count(legs => legs is some((near, far)) and (near == at or far == at))
    }),
    leg_height: frame.leg_height(),
    posts: frame.count(:post),
    rails_and_spindles: frame.count(:rail) + frame.count(:spindle),
  }
}

fn legs_joined_by(rung: Member, members: [Member]) -> (Size, Size)? {
  if rung.shape.kind is not :rung | :stretcher { return none }
  level = F64(rung.shape.level) / 100.0
  near = members.find_where(leg => leg.joint == rung.holder) else panic("a rung grows from a leg")
  far = members.find_where(leg => leg.shape.kind == :leg and leg.curve.at(level) == rung.curve.to)
    else panic("a rung ends on a leg")
  (near, far)
}

pub fn Skeleton.spots(self) -> List<Spot> { @feet.map(foot => foot.spot) }

pub fn Skeleton.member(self, joint: Joint) -> read Member {
  @members[@members.find_where(member => member.joint == joint) else panic("there's no such part")]
}

// Whether some leg has no paw, and doesn't stand on a runner.
pub fn Skeleton.has_bare_leg(self) -> Bool {
  @members.any(leg => {
    has_paw = @members.any(paw => paw.shape.kind == :paw and paw.holder == leg.joint)
    leg.shape.kind == :leg and not has_paw and not has_runner(@frame, leg.shape.side)
  })
}

// The chair's own weight.
pub fn Skeleton.weight(self) -> Weight {
  seat = @frame.seat
  seat_volume =
    F64(seat.width * seat.depth * seat.thickness) * (if seat.is_round { 0.8 } else { 0.95 })
  seat_weight = Weight {
    grams: grams_of(seat_volume, seat.wood.density),
    over: Spot { x: 0, z: 0 },
  }

  balance.combine(
    [seat_weight] + @members.map(member => {
      volume = pi / 4.0 * F64(member.shape.girth).powi(2) * member.curve.span()
      Weight {
        grams: grams_of(volume, member.shape.wood.density),
        over: member.curve.at(0.5).spot(),
      }
    })
  )
}

fn grams_of(cubic_millimeters: F64, density: F64) -> Int {
  (cubic_millimeters / 1000.0 * density).round().to_int_clamped()
}

pub fn Skeleton.stands_alone(self) -> Bool { balance.stands(@spots(), @weight().over) }

// A seat's edge is a superellipse, which is nearly an ellipse or nearly a rectangle.
pub fn squareness(seat: Seat) -> F64 {
  if seat.is_round { 2.3 } else { 7.0 }
}

// How far the seat reaches forward and back, at `x` from its middle.
pub fn half_depth_at(seat: Seat, x: F64) -> F64 {
  across = min(x.abs() / (F64(seat.width) / 2.0), 1.0)
  F64(seat.depth) / 2.0 * (1.0 - across.pow(squareness(seat))).pow(1.0 / squareness(seat))
}

fn grow(frame: Frame, place: Place) -> List<Member> {
  claim result.size == frame.at(place).parts.size
  claim every i, member in result {
    member.joint == :part(place, i) and is_part_of(frame, member)
  }

  var members = List<Member>()
  for index, part in frame.at(place).parts {
    Part { shape, holder, origin } = part
    joint = Joint.part(place, index)
    if holder is some(at) {
      (curve, root) = branch(frame, place, shape, members[at])
      members.push(Member { joint, holder: members[at].joint, shape, origin, curve, root })
    } else {
      curve = trunk(frame, place, shape)
      members.push(Member { joint, holder: :seat, shape, origin, curve, root: curve.from })
    }
  }

  members
}

// A part that grows straight from the seat.
fn trunk(frame: Frame, place: Place, shape: Shape) -> Curve {
  if place.root == :leg { return leg_curve(frame, place, shape) }
  seat = frame.seat
  (sign, length, lean) = (F64(shape.side.sign), F64(shape.length), F64(shape.lean).to_radians())
  y = F64(frame.seat_height())
  if place == :back {
    x = sign * corner(seat)
    from = Point { x, y, z: 28.0 - half_depth_at(seat, x) }
    return Curve {
      from,
      to: from + Point { x: sign * 0.05, y: lean.cos(), z: -lean.sin() } * length,
    }
  }

  from = Point {
    x: sign * (F64(seat.width) * 0.48 - 16.0),
    y,
    z: half_depth_at(seat, F64(seat.width) * 0.48 - 16.0) * 0.55,
  }

  Curve { from, to: from + Point { x: sign * (0.1 + lean.sin() * 0.5), y: 1.0 } * length }
}

// How far from the middle the outer legs and posts are.
fn corner(seat: Seat) -> F64 {
  if seat.is_round { F64(seat.width) * 0.31 } else { F64(seat.width) * 0.47 - 32.0 }
}

fn forward(place: Place) -> F64 {
  if place == :fore { 1.0 } else { -1.0 }
}

fn outward(place: Place, side: Side) -> Point {
  Point { x: F64(side.sign), z: forward(place) }.unit()
}

fn leg_curve(frame: Frame, place: Place, leg: Shape) -> Curve {
  height = F64(frame.leg_height())
  x = F64(leg.side.sign) * corner(frame.seat)
  from = Point { x, y: height, z: forward(place) * (half_depth_at(frame.seat, x) - 38.0) }
  out = outward(place, leg.side)
  sole = if has_runner(frame, leg.side) { runner_radius + runner_rise } else { 0.0 }
  to = from.on_floor() + out * (height * F64(leg.lean).to_radians().tan()) + Point { y: sole }

  // A leg that's too long for its fellows takes up the slack at the knee.
  Curve { from, to, bow: out * min(0.55 * (F64(leg.length) - height), 130.0) }
}

fn has_runner(frame: Frame, side: Side) -> Bool {
  parts = frame.hind.parts
  parts.any(
    part => part.shape.kind == :runner
      and part.holder is some(leg)
      and parts[leg].shape.side == side
  )
}

fn trunks(frame: Frame, place: Place) -> List<(Side, Curve)> {
  roots = frame.at(place).parts.filter(part => part.holder is none)
  roots.map(root => (root.shape.side, trunk(frame, place, root.shape)))
}

// A part that grows from another, and the point at which they meet.
fn branch(frame: Frame, place: Place, shape: Shape, holder: Member) -> (Curve, Point) {
  level = F64(shape.level) / 100.0
  from = holder.curve.at(level)
  curve = match shape.kind {
    :runner => return (runner_curve(frame, holder), holder.curve.to)
    :paw => Curve { from, to: from + outward(place, holder.shape.side) * paw_length }
    :rung | :stretcher => Curve { from, to: far_end(frame, place, shape, holder.curve).at(level) }
    :rail => Curve {
      from,
      to: far_end(frame, place, shape, holder.curve).at(level),
      bow: Point { y: 10.0, z: -24.0 },
    }
    :spindle => spindle_curve(frame, from)
    :armrest => armrest_curve(frame, holder.shape.side, from)
    else => antler_curve(shape, holder.curve, from)
  }

  (curve, from)
}

// The leg or post that a crosspiece reaches. A rung on a lone leg has to reach for the other row.
fn far_end(frame: Frame, place: Place, crosspiece: Shape, start: Curve) -> Curve {
  row = trunks(frame, place).map(((_, curve)) => curve)
  if place.root == :leg and (crosspiece.kind == :stretcher or row.size == 1) {
    others = trunks(frame, if place == :fore { :hind } else { :fore }).map(((_, curve)) => curve)
    return others.min_by(other => gap(start, other)) else panic("both rows have legs")
  }

  row.max_by(other => gap(start, other)) else panic("the crosspiece's holder is in the row")
}

fn gap(one: Curve, other: Curve) -> Int {
  (one.from - other.from).length().round().to_int_clamped()
}

// A runner passes under its hind leg, and under the foreleg on the same side if there is one.
fn runner_curve(frame: Frame, leg: Member) -> Curve {
  heel = leg.curve.to
  foreleg = trunks(frame, :fore).first_where(((side, _)) => side == leg.shape.side)
  toe = foreleg.map(((_, curve)) => curve.to) else Point { ..heel, z: -heel.z }
  half_span = max((toe - heel).length() / 2.0, 1.0)
  tip_rise = runner_rise * ((half_span + runner_overhang) / half_span).powi(2)
  overhang = (toe - heel).unit() * runner_overhang
  lift = Point { y: tip_rise - runner_rise }
  Curve { from: heel - overhang + lift, to: toe + overhang + lift, bow: Point { y: -tip_rise } }
}

fn spindle_curve(frame: Frame, top: Point) -> Curve {
  x = (top.x * 0.85).clamp(-corner(frame.seat), corner(frame.seat))
  Curve {
    from: top,
    to: Point { x, y: F64(frame.seat_height()), z: 24.0 - half_depth_at(frame.seat, x) },
  }
}

// An armrest runs back to the post on its side. On a stool, it ends in the air.
fn armrest_curve(frame: Frame, side: Side, from: Point) -> Curve {
  bow = Point { x: F64(side.sign) * 14.0, y: 8.0 }
  (_, post) = trunks(frame, :back).first_where(((post_side, _)) => post_side == side)
    else return Curve { from, to: Point { ..from, z: -F64(frame.seat.depth) * 0.4 }, bow }
  Curve { from, to: post.at(min((from.y - post.from.y) / (post.to.y - post.from.y), 1.0)), bow }
}

fn antler_curve(antler: Shape, holder: Curve, from: Point) -> Curve {
  along = holder.to - holder.from
  angle = along.x.atan2(along.y) + F64(antler.lean).to_radians()
  reach = Point { x: angle.sin(), y: angle.cos() } * F64(antler.length)
  Curve { from, to: from + reach, bow: Point { x: reach.x * 0.16, y: -reach.x.abs() * 0.12 } }
}

// A rocker can roll out to the tips of its runners, so those count as its feet.
fn foothold(leg: Member, members: [Member]) -> Point {
  claim if leg.shape.kind == :leg { is_foothold_of(leg, result.spot(), members) }

  for member in members {
    if member.shape.kind != :runner { continue }
    if member.holder == leg.joint { return member.curve.from }
    is_above =
      members.any(other => other.joint == member.holder and other.shape.side == leg.shape.side)
    if is_above and leg.joint is :part(:fore, _) { return member.curve.to }
  }

  paw: read Member? =
    members.first_where(member => member.holder == leg.joint and member.shape.kind == :paw)
  paw?.curve.to else leg.curve.to
}
