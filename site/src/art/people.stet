// Draws a customer, either as a face or sitting in a pose.
import ../rules/customers { Customer, Hat }
import ../rules/posture { Pose }
import ../rules/space { Curve, Point }
import ./camera { Camera, rod }

pub type Expression = pleasant | delighted | doubtful | mortified

pub view Avatar(customer: Customer, expression: Expression = :pleasant) {
  <svg
    class="person likeness-in-round complexion-{customer.complexion}"
    style.--hue="{customer.coat_hue}"
    viewBox="-175 -205 350 350"
    aria-hidden="true"
  >
    <ellipse class="coat" cy="190" rx="135" ry="105"/>
    <Head hat={customer.hat} expression={expression} glance={0.0}/>
  </svg>
}

// A head with a radius of 100. `glance` moves the face to the right.
view Head(hat: Hat, expression: Expression, glance: F64) {
  if hat == :bun { <circle class="hair" cy="-118" r="42"/> }
  if hat == :bonnet { <circle class="hat" cy="-14" r="128"/> }
  <circle class="skin" r="100"/>
  <g transform="translate({glance.to_fixed(0)} 0)">
    for x in [-54, 54] {
      <circle class="cheek" class.flushed={expression == :mortified} cx={x} cy="30" r="17"/>
    }
    for x in [-34, 34] { <circle class="dot" cx={x} cy="-2" r="9"/> }
    <path class="line" d={mouth(expression)}/>
  </g>
  <path class={if hat is :bare | :bun | :bonnet { "hair" } else { "hat" }} d={headgear(hat)}/>
}

table mouth(expression: Expression) -> Str {
  :pleasant  => "M-20 44q20 16 40 0"
  :delighted => "M-28 38q28 40 56 0z"
  :doubtful  => "M-20 54q20-14 42-4"
  :mortified => "M-14 54a14 18 0 1 0 28 0a14 18 0 1 0-28 0M-50-22l26-10M50-22l-26-10"
}

table headgear(hat: Hat) -> Str {
  :bare           => "M-101-6a102 104 0 0 1 202 0q-16-14-26-48q-70 30-140 4q-14 30-36 44z"
  :bun or :bonnet => "M-101-6a102 104 0 0 1 202 0q-70-16-101-62q-31 46-101 62z"
  :cap            => "M-98-42q4-78 98-78t98 78q-110-14-196 0q-50 12-44-8q10-14 48-12z"
  :topper         => "M-72-70l-8-118h160l-8 118h50q4 20-18 22h-208q-22-2-18-22z"
  :beret          => "M-92-46q-60-50 30-74q110-24 186 36q22 36-34 40q-90-24-182-2zM6-126l6-22"
}

type Cloth = coat | trousers | boot | skin

data Limb { outline: Text, cloth: Cloth }

pub view Sitter(customer: Customer, pose: Pose, camera: Camera, expression: Expression) {
  live head_radius = 62.0 + F64(customer.height) * 0.34
  live neck = camera.see(pose.neck)
  live head = camera.see(pose.neck + pose.spine * (@head_radius + 45.0))
  live nod = (@head.x - @neck.x).atan2(@neck.y - @head.y).to_degrees()

  <g class="person sitter complexion-{customer.complexion}" style.--hue="{customer.coat_hue}">
    for i, limb in limbs(customer, pose, camera) key i {
      <path class={limb.cloth.name} d={limb.outline}/>
    }
    <g transform="translate({@head.text()}) rotate({@nod.to_fixed(1)}) scale({(@head_radius / 100.0).to_fixed(2)})">
      <Head
        hat={customer.hat}
        expression={expression}
        glance={26.0 * camera.turn.to_radians().sin()}
      />
    </g>
  </g>
}

// The far side of the body comes first, and the near side last.
fn limbs(customer: Customer, pose: Pose, camera: Camera) -> List<Limb> {
  girth = F64(customer.hip_width()) / 2.0
  facing = (pose.knees - pose.hips).on_floor().unit()
  near = Point { x: facing.z, z: -facing.x } * (if camera.turn <= 0.0 { 1.0 } else { -1.0 })
  belly = girth * 0.72
  trunk = Curve { from: pose.hips + pose.spine * (belly - 62.0), to: pose.neck - pose.spine * 35.0 }
  arm(pose, near * -girth, camera)
    + leg(pose, near * -girth, facing, camera)
    + [limb(:coat, trunk, belly, girth * 0.58, camera)]
    + leg(pose, near * girth, facing, camera)
    + arm(pose, near * girth, camera)
}

// `side` reaches from the middle of the body to the outside of one hip.
fn leg(pose: Pose, side: Point, facing: Point, camera: Camera) -> List<Limb> {
  (knee, ankle) = (pose.knees + side * 0.5, pose.ankles + side * 0.5)
  thickness = side.length() * 0.24
  [
    limb(:trousers, Curve { from: knee, to: ankle }, thickness * 0.9, 24.0, camera),
    limb(:boot, Curve { from: ankle, to: ankle + facing * 100.0 }, 36.0, 30.0, camera),
    limb(:trousers, Curve { from: pose.hips + side * 0.42, to: knee }, 64.0, thickness, camera),
  ]
}

// The hands rest on the knees, except in a fall, when they fly up.
fn arm(pose: Pose, side: Point, camera: Camera) -> List<Limb> {
  shoulder = pose.neck - pose.spine * 50.0 + side * 0.55
  on_knee = pose.hips.toward(pose.knees, 0.72) + side * 0.55 + Point { y: 70.0 }
  hand = if camera.tilt is none { on_knee } else { shoulder + side * 1.2 + pose.spine * 330.0 }
  sleeve = Curve { from: shoulder, to: hand, bow: side * 0.3 + Point { y: -45.0, z: -35.0 } }
  [
    limb(:coat, sleeve, side.length() * 0.23, 28.0, camera),
    limb(:skin, Curve { from: hand, to: sleeve.at(1.05) }, 32.0, 30.0, camera),
  ]
}

fn limb(cloth: Cloth, curve: Curve, first_radius: F64, last_radius: F64, camera: Camera) -> Limb {
  outline =
    rod(camera.trace(curve, 8), along => first_radius + (last_radius - first_radius) * along)
  Limb { outline, cloth }
}
