// How a customer's body lies on a chair. Their weight is worked out from the same pose that's
// drawn.
import math { pi }
import ./customers { Customer }
import ./frame { Frame }
import ./space { Point }

// `knees` and `ankles` are midway between the left and the right. `spine` has a length of 1.
pub data Pose { hips: Point, spine: Point, neck: Point, knees: Point, ankles: Point }

// What a slouch changes. The angles are in degrees, and `swivel` turns the legs to the right.
data Attitude { hips: Point, lean_back: F64 = 0.0, lean_right: F64 = 0.0, swivel: F64 = 0.0 }

// `slouched` goes from 0, when they've just sat down, to 1.
pub fn Pose.new(customer: Customer, frame: Frame, slouched: F64) -> Pose {
  height = F64(customer.height) * 10.0
  Attitude { hips, lean_back, lean_right, swivel } = attitude(customer, frame, slouched)
  spine =
    Point { x: lean_right.to_radians().tan(), y: 1.0, z: -lean_back.to_radians().tan() }.unit()
  facing = Point { x: swivel.to_radians().sin(), z: swivel.to_radians().cos() }

  // A low seat pushes the knees up, and a high one leaves the feet dangling.
  (thigh, shin) = (0.235 * height, 0.27 * height)
  rise = (shin + ankle_height - hips.y).clamp(0.0, 0.6 * thigh)
  knees = hips + facing * (thigh * thigh - rise * rise).sqrt() + Point { y: rise }
  drop = min(shin, knees.y - ankle_height)
  ankles = knees + facing * (shin * shin - drop * drop).sqrt() - Point { y: drop }
  Pose { hips, spine, neck: hips + spine * (0.26 * height), knees, ankles }
}

const ankle_height = 40.0

fn attitude(customer: Customer, frame: Frame, slouched: F64) -> Attitude {
  front = F64(frame.seat.depth) / 2.0
  thigh = 2.35 * F64(customer.height)

  // They sit right back, unless the seat is too deep for their knees to clear it.
  seated = Point { y: F64(frame.seat_height()) + 60.0, z: max(135.0 - front, front - thigh + 70.0) }
  match customer.slouch {
    :upright => Attitude { hips: seated }
    :leaning if frame.back_height() == 0 => Attitude { hips: seated, lean_back: 48.0 * slouched }
    :leaning => Attitude {
      hips: seated + Point { z: 60.0 * slouched },
      lean_back: (F64(frame.back.parts[0].shape.lean) + 12.0) * slouched,
    }
    :perching => Attitude {
      hips: seated.toward(Point { ..seated, z: max(front - 170.0, seated.z) }, slouched),
      lean_back: -14.0 * slouched,
    }
    :listing => Attitude {
      hips: seated + Point { x: 40.0 * slouched },
      lean_right: 27.0 * slouched,
    }
    :fidgety => {
      sway = (2.5 * pi * slouched).sin()
      Attitude {
        hips: seated + Point { x: 20.0 * sway },
        lean_back: -9.0 * (1.5 * pi * slouched).sin().abs(),
        lean_right: 17.0 * sway,
        swivel: -14.0 * sway,
      }
    }
    :sprawled => Attitude {
      hips: seated.toward(Point { ..seated, x: -0.1 * F64(frame.seat.width), z: 0.0 }, slouched),
      lean_right: -46.0 * slouched,
      swivel: 62.0 * slouched,
    }
  }
}

// The trunk, head and arms are 68% of a person, the thighs 22%, and the shins and feet the rest.
pub const upper_body_share = 0.68

// Customers lift their heels for a trial, so all of their weight is on the chair.
pub fn Pose.center(self) -> Point {
  @hips.toward(@neck, 0.66) * upper_body_share
    + @hips.toward(@knees, 0.5) * 0.22
    + @knees.toward(@ankles, 0.5) * 0.10
}
