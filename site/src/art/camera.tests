const to_the_right = Fall { pivot: Point { x: 200.0 }, toward: Point { x: 1.0 } }

test "from the front, right is right, up is up, and nearer is lower" {
  camera = Camera { turn: 0.0 }
  expect camera.see(Point { x: 100.0 }).x == 100.0
  expect camera.see(Point { y: 100.0 }).y < -90.0
  expect camera.see(Point { z: 100.0 }).y > 0.0 and camera.see(Point { z: 100.0 }).depth > 0.0
}

test "a fall turns about its pivot, and stops at the floor" {
  top = Point { x: 200.0, y: 500.0 }
  tilt = Tilt { fall: to_the_right, angle: landing_angle(to_the_right, [top]) }
  expect tilt.apply(to_the_right.pivot) == to_the_right.pivot
  expect (tilt.apply(top) - Point { x: 700.0 }).length() < 1.0
}

test "only a chair that falls away shows its underside" {
  backward = Fall { pivot: Point {}, toward: Point { z: -1.0 } }
  forward = Fall { pivot: Point {}, toward: Point { z: 1.0 } }
  expect not Camera { turn: 0.0 }.sees_underside()
  expect Camera { turn: 0.0, tilt: Tilt { fall: backward, angle: 1.2 } }.sees_underside()
  expect not Camera { turn: 0.0, tilt: Tilt { fall: forward, angle: 1.2 } }.sees_underside()
}
