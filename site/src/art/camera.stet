// Turns the room into a flat picture, whose units are still millimeters.
import ../rules/balance
import ../rules/sitting { Fall }
import ../rules/space { Curve, Point }

const pitch = 0.33

// A place in the picture, where y points down. A greater depth is nearer to the eye.
pub data Pixel { x: F64, y: F64, depth: F64 = 0.0 }

pub fn Pixel.text(self) -> Text { "{@x.to_fixed(1)} {@y.to_fixed(1)}" }

// How far a chair has gone over, in radians.
pub data Tilt { fall: Fall, angle: F64 }

// `turn` is in degrees round the chair, and is 0 straight in front of it.
pub data Camera { turn: F64, tilt: Tilt? = none }

// Where a point of the chair or its sitter appears.
pub fn Camera.see(self, point: Point) -> Pixel {
  @see_fixed(if @tilt is some(tilt) { tilt.apply(point) } else { point })
}

// Where a point appears if it doesn't fall with the chair.
pub fn Camera.see_fixed(self, point: Point) -> Pixel {
  (sin, cos) = (@turn.to_radians().sin(), @turn.to_radians().cos())
  depth = point.z * cos - point.x * sin
  Pixel { x: point.x * cos + point.z * sin, y: depth * pitch.sin() - point.y * pitch.cos(), depth }
}

pub fn Camera.sees_underside(self) -> Bool {
  (low, high) = (@see(Point {}), @see(Point { y: 100.0 }))
  rise = ((high.depth - low.depth) * pitch.sin() - (high.y - low.y)) / pitch.cos()
  rise * pitch.sin() + (high.depth - low.depth) * pitch.cos() < 0.0
}

pub fn Tilt.apply(self, point: Point) -> Point {
  beyond = (point - @fall.pivot).dot(@fall.toward)
  (sin, cos) = (@angle.sin(), @angle.cos())
  moved = point + @fall.toward * (beyond * cos + point.y * sin - beyond)
  Point { ..moved, y: max(point.y * cos - beyond * sin, 0.0) }
}

// How far something falls before one of its `points` meets the floor.
pub fn landing_angle(fall: Fall, points: [Point]) -> F64 {
  var angle = 2.0
  for point in points {
    if point.y > 120.0 {
      angle = min(angle, (point.y - 20.0).atan2((point - fall.pivot).dot(fall.toward)))
    }
  }

  angle
}

pub fn line_through(pixels: [Pixel]) -> Text {
  "M " + pixels.map(pixel => pixel.text()).join(" L ")
}

pub fn polygon(pixels: [Pixel]) -> Text { "{line_through(pixels)} Z" }

pub fn Camera.trace(self, curve: Curve, steps: Int) -> List<Pixel> {
  List.filled_by(steps + 1, i => @see(curve.at(F64(i) / F64(steps))))
}

// The outline of a rod with rounded ends. `radius_at` is given how far along it is, from 0 to 1.
pub fn rod(spine: [Pixel], radius_at: fn(F64) -> F64) -> Text {
  last = spine.size - 1
  var one_side = List<Pixel>(), other_side = List<Pixel>()
  for i, pixel in spine {
    (before, after) = (spine[max(i - 1, 0)], spine[min(i + 1, last)])
    heading = (after.y - before.y).atan2(after.x - before.x)
    radius = radius_at(F64(i) / F64(last))
    (dx, dy) = (heading.sin() * radius, -heading.cos() * radius)
    one_side.push(Pixel { x: pixel.x + dx, y: pixel.y + dy })
    other_side.push(Pixel { x: pixel.x - dx, y: pixel.y - dy })
  }

  way_back = other_side.reversed().map(pixel => pixel.text()).join(" L ")
  "{line_through(one_side)} A 1 1 0 0 1 {way_back} A 1 1 0 0 1 {one_side[0].text()} Z"
}

// The outline of a solid, given its corners.
pub fn silhouette(corners: [Pixel]) -> Text {
  spots = corners.map(pixel => Point { x: pixel.x * 4.0, z: pixel.y * 4.0 }.spot())
  polygon(balance.outline(spots).map(spot => Pixel { x: F64(spot.x) / 4.0, y: F64(spot.z) / 4.0 }))
}
