// The outlines of a chair's parts, as a camera sees them.
import math { pi, tau }
import ../rules/frame { Frame, Joint }
import ../rules/parts { Kind, Shape, Wood }
import ../rules/sitting
import ../rules/skeleton { Member, Skeleton, half_depth_at, squareness }
import ../rules/space { Point }
import ./camera { Camera, Pixel, Tilt, line_through, polygon, rod, silhouette }

// `to_floor` runs along the part the way that weight does, and `leaf` is where an antler has come
// into leaf.
pub data Stick {
  joint: Joint,
  wood: Wood,
  outline: Text,
  glint: Text,
  to_floor: Text,
  depth: F64,
  is_on_near_side: Bool,
  leaf: Pixel?,
}

pub data Slab { edge: Text, face: Text, grain: Text, tail: Text }

pub fn stick(member: Member, camera: Camera) -> Stick {
  shape = member.shape
  spine = camera.trace(member.curve, if shape.carving == :plain { 10 } else { 40 })
  radius = F64(shape.girth) * 0.56
  glint = spine[spine.size / 6..spine.size * 4 / 5].map(pixel => Pixel {
    x: pixel.x - radius * 0.25,
    y: pixel.y - radius * 0.25,
  })

  Stick {
    joint: member.joint,
    wood: shape.wood,
    outline: rod(spine, along => radius * profile(shape, along)),
    glint: line_through(glint),
    to_floor: line_through(if shape.kind is :post | :stump { spine.reversed() } else { spine }),
    depth: spine[spine.size / 2].depth + nudge(shape.kind),
    is_on_near_side: member.root.x * camera.turn <= 0.0,
    leaf: if shape.kind == :antler { spine.last() } else { none },
  }
}

// A crosspiece goes behind both of its posts, and an armrest lies on top of its support.
table nudge(kind: Kind) -> F64 {
  :spindle => -900.0
  :rail    => -450.0
  :stump   => -200.0
  _        => 0.0
}

// How thick a part is at each point along it, relative to its girth.
fn profile(shape: Shape, along: F64) -> F64 {
  swell = (pi * along).sin()
  match (shape.kind, shape.carving) {
    (:antler, _) => 1.0 - 0.6 * along
    (:paw, _) => 0.6 + 0.25 * along
    (:rung | :stretcher | :spindle, _) => 0.75 + 0.4 * swell
    (:rail, _) => 0.7 + 0.3 * swell
    (:armrest | :runner, _) => 0.95 - 0.2 * along
    (_, :turned) => 0.7 + 0.35 * swell + bead(along, 0.2) + bead(along, 0.78) + bead(along, 1.0)
    (_, :curvy) => 0.62 + 0.7 * (-((along - 0.15) / 0.36).powi(2)).exp() + bead(along, 1.0)
    (_, :plain) => 1.05 - 0.25 * along
  }
}

fn bead(along: F64, at: F64) -> F64 { 0.36 * (-((along - at) / 0.04).powi(2)).exp() }

fn rim(frame: Frame, y: Int) -> List<Point> {
  power = 2.0 / squareness(frame.seat)
  List.filled_by(48, i => {
    angle = tau * F64(i) / 48.0
    x = angle.cos().abs().pow(power).copysign(angle.cos()) * F64(frame.seat.width) / 2.0
    z = angle.sin().abs().pow(power).copysign(angle.sin()) * F64(frame.seat.depth) / 2.0
    Point { x, y: F64(y), z }
  })
}

pub fn slab(frame: Frame, camera: Camera) -> Slab {
  (top, bottom) = (rim(frame, frame.seat_height()), rim(frame, frame.leg_height()))
  face = if camera.sees_underside() { bottom } else { top }
  Slab {
    edge: silhouette((top + bottom).map(point => camera.see(point))),
    face: polygon(face.map(point => camera.see(point))),
    grain: [-0.5, 0.0, 0.5].map(across => grain_line(frame, face[0].y, across, camera)).join(" "),
    tail: tail(frame, camera),
  }
}

fn grain_line(frame: Frame, y: F64, across: F64, camera: Camera) -> Text {
  reach = F64(frame.seat.width) * (0.4 - 0.14 * across.abs())
  line_through(List.filled_by(13, i => {
    x = (F64(i) / 6.0 - 1.0) * reach
    camera.see(Point {
      x,
      y,
      z: across * F64(frame.seat.depth) / 2.0 + 9.0 * (x / 55.0 + 7.0 * across).sin(),
    })
  }))
}

// The seat ends in a curl of shaving, which it turns toward whoever is looking.
fn tail(frame: Frame, camera: Camera) -> Text {
  root = Point { y: F64(frame.leg_height()) + 10.0, z: -F64(frame.seat.depth) / 2.0 }
  line_through(List.filled_by(30, i => {
    (angle, radius) = (F64(i) * 0.33, 62.0 - 1.8 * F64(i))
    outward = radius * angle.sin() + 2.2 * F64(i)
    camera.see(
      root + Point {
        x: -0.7 * outward * camera.turn.sign(),
        y: 62.0 - radius * angle.cos(),
        z: -outward,
      }
    )
  }))
}

// A point on the seat's front edge. `across` is -1 at the left eye, and 1 at the right.
pub fn on_face(frame: Frame, across: F64, rise: F64) -> Point {
  x = across * min(F64(frame.seat.width) * 0.2, 110.0)
  y = F64(frame.leg_height() + frame.seat_height()) / 2.0 + rise
  Point { x, y, z: half_depth_at(frame.seat, x) + 4.0 }
}

// The parts of a chair that could hit the floor if it fell.
pub fn extremities(skeleton: Skeleton) -> List<Point> {
  rim(skeleton.frame, skeleton.frame.seat_height())
    + skeleton.members.map(member => member.curve.to)
}

// A camera on a chair that's by itself, and which lies on the ground if it can't stand.
pub fn camera_on(skeleton: Skeleton, turn: F64) -> Camera {
  if skeleton.stands_alone() { return Camera { turn } }
  fall = sitting.fall_of(skeleton.spots(), skeleton.weight().over)
  Camera { turn, tilt: Tilt { fall, angle: camera.landing_angle(fall, extremities(skeleton)) } }
}

// The places in a picture of a chair that could be farthest out.
pub fn outermost(skeleton: Skeleton, camera: Camera) -> List<Pixel> {
  tail_tip = Point {
    x: -70.0 * camera.turn.sign(),
    y: F64(skeleton.frame.leg_height()) + 110.0,
    z: -F64(skeleton.frame.seat.depth) / 2.0 - 90.0,
  }

  roots_and_knees = skeleton.members.flat_map(member => [member.curve.from, member.curve.at(0.5)])
  (extremities(skeleton) + roots_and_knees + [tail_tip]).map(point => camera.see(point))
}

pub data Bounds { left: F64, top: F64, right: F64, bottom: F64 }

pub fn bounds(skeleton: Skeleton, camera: Camera) -> Bounds {
  var box = Bounds { left: -200.0, top: -400.0, right: 200.0, bottom: 100.0 }
  for pixel in outermost(skeleton, camera) {
    Pixel { x, y, .. } = pixel
    box = Bounds {
      left: min(box.left, x),
      top: min(box.top, y),
      right: max(box.right, x),
      bottom: max(box.bottom, y),
    }
  }

  box
}

pub fn Bounds.view_box(self, margin: F64) -> Text {
  (width, height) = (@right - @left + 2.0 * margin, @bottom - @top + 2.0 * margin)
  [@left - margin, @top - margin, width, height].map(number => number.to_fixed(0)).join(" ")
}
