// Points and curves in the room, in millimeters. The origin is on the floor under the middle of the
// seat. x runs to the right, y up, and z toward the chair's front.
import ./balance { Spot }

pub data Point { x: F64 = 0.0, y: F64 = 0.0, z: F64 = 0.0 }
pub Point is vector

pub fn Point.dot(self, other: Point) -> F64 { @x * other.x + @y * other.y + @z * other.z }
pub fn Point.length(self) -> F64 { @dot(self).sqrt() }
pub fn Point.toward(self, other: Point, fraction: F64) -> Point { self + (other - self) * fraction }
pub fn Point.on_floor(self) -> Point { Point { ..self, y: 0.0 } }

// The same direction, with a length of 1. A point at the origin has no direction, and stays there.
pub fn Point.unit(self) -> Point {
  if @length() == 0.0 { self } else { self / @length() }
}

// The spot on the floor below this point.
pub fn Point.spot(self) -> Spot {
  Spot {
    x: @x.round().to_int_clamped(-10_000, 10_000),
    z: @z.round().to_int_clamped(-10_000, 10_000),
  }
}

pub fn point_at(spot: Spot) -> Point { Point { x: F64(spot.x), z: F64(spot.z) } }

// A parabola, whose middle is `bow` away from the straight line between its ends.
pub data Curve { from: Point, to: Point, bow: Point = Point {} }

pub fn Curve.at(self, fraction: F64) -> Point {
  @from.toward(@to, fraction) + @bow * (4.0 * fraction * (1.0 - fraction))
}

pub fn Curve.span(self) -> F64 { (@to - @from).length() }
