// One instant of a trial sitting, with the forces drawn over it.
import ../rules/balance
import ../rules/sitting { Instant, seated_step }
import ../rules/skeleton { Skeleton }
import ../rules/space { Point, point_at }
import ../rules/strain { Stress, creak_limit }
import ../rules/verdict { Trial, takes_to }
import ./camera { Camera, Pixel, Tilt, landing_angle, line_through, polygon }
import ./furniture { Figure, Mood, Tint, Tints }
import ./keepsake { headroom }
import ./people { Expression, Sitter }
import ./woodwork

const strained_above = 80

pub fn tint_for(strain: Int) -> Tint? {
  if strain > creak_limit { return Tint.creaking }
  if strain > strained_above { Tint.strained } else { none }
}

// `fallen` goes from 0 to 1 while a chair that has tipped is on its way to the floor.
pub view Stage(trial: Trial, step: Size, fallen: F64, turn: F64, is_see_through: Bool) {
  live skeleton = Skeleton(trial.chair.frame)
  live instant = trial.sitting.instants[step]
  live camera = Camera {
    turn,
    tilt: if @instant.tips { tilt(trial, @skeleton, fallen) } else { none },
  }

  live creaks = @instant.stresses
    .filter(stress => stress.strain > creak_limit)
    .sorted_by(stress => -stress.strain)
  live lowered = F64(min(step, seated_step)) / F64(seated_step)

  <svg
    class="stage"
    viewBox={framing(trial, @camera, fallen)}
    role="img"
    aria-label="{trial.customer.name} tries {trial.chair.name}"
  >
    <ellipse class="rug" rx="860" ry="280"/>
    <ellipse class="rug-border" rx="790" ry="245"/>
    <path
      class="stance"
      d={polygon(
        balance.outline(trial.sitting.feet).map(spot => @camera.see_fixed(point_at(spot)))
      )}
    />
    <g class.trembling={not @creaks.is_empty()}>
      <Figure
        skeleton={@skeleton}
        camera={@camera}
        shine={trial.chair.shine}
        tints={tints(@instant)}
        loads={Map.of(@instant.stresses, stress => (stress.joint, stress.kilos))}
        mood={mood(trial, step, @creaks)}
      >
        <g
          opacity={@lowered * (if is_see_through { 0.25 } else { 1.0 })}
          transform="translate(0 {(@lowered - 1.0) * 160.0})"
        >
          <Sitter
            customer={trial.customer}
            pose={@instant.pose}
            camera={@camera}
            expression={expression(trial, step, @creaks)}
          />
        </g>
      </Figure>
    </g>
    <Plumb instant={@instant} camera={@camera}/>
    for i, creak in @creaks[..min(@creaks.size, 3)] key i {
      <Creak at={@camera.see(site_of(creak, @skeleton))} is_loudest={i == 0}/>
    }
  </svg>
}

fn tilt(trial: Trial, skeleton: Skeleton, fallen: F64) -> Tilt? {
  fall = try trial.sitting.fall()
  Tilt {
    fall,
    angle: fallen * fallen * min(landing_angle(fall, woodwork.extremities(skeleton)), 0.8),
  }
}

// The picture is as tall as the sitter, and follows them if they fall.
fn framing(trial: Trial, camera: Camera, fallen: F64) -> Text {
  top = headroom(trial.chair, trial.customer)
  drift = camera.tilt.map(tilt => camera.see_fixed(tilt.fall.toward).x * 450.0 * fallen) else 0.0
  "{(drift - 750.0).to_fixed(0)} {-top} 1500 {top + 300}"
}

fn tints(instant: Instant) -> Tints {
  var found = Tints()
  for stress in instant.stresses { found[stress.joint] = tint_for(stress.strain) else continue }
  found
}

fn mood(trial: Trial, step: Size, creaks: [Stress]) -> Mood {
  if not creaks.is_empty() { return :worried }
  if step < seated_step { return :calm }
  if takes_to(trial.chair, trial.customer) { :fond } else { :wary }
}

fn expression(trial: Trial, step: Size, creaks: [Stress]) -> Expression {
  if trial.sitting.instants[step].tips or not creaks.is_empty() { return :mortified }
  if step < sitting.last_step { return :pleasant }
  if trial.offer() is none { :doubtful } else { :delighted }
}

// A plumb line hangs from the middle of the combined weight.
view Plumb(instant: Instant, camera: Camera) {
  live ground = point_at(instant.weight.over)
  live bob = camera.see_fixed(@ground)
  live hook = camera.see_fixed(@ground + Point { y: instant.pose.hips.y - 110.0 })

  <g class="plumb" class.outside={instant.tips}>
    <path class="string" d={line_through([@hook, @bob])}/>
    <path class="bob" d="M {@bob.text()} l -22 -50 a 24 24 0 1 1 44 0 z"/>
  </g>
}

fn site_of(stress: Stress, skeleton: Skeleton) -> Point {
  if stress.joint == :seat { return Point { y: F64(skeleton.frame.leg_height()) } }
  skeleton.member(stress.joint).root
}

// The three loudest joints get a burst, and the first of them gets the word too.
view Creak(at: Pixel, is_loudest: Bool) {
  <g class="creak">
    if is_loudest {
      word = Pixel { x: if at.x < -60.0 { -620.0 } else { 620.0 }, y: max(at.y - 110.0, -380.0) }
      <path class="pointer" d={line_through([at, Pixel { x: word.x * 0.8, y: word.y + 15.0 }])}/>
      <text x={word.x} y={word.y.to_fixed(0)}>"creak!"</text>
    }
    <path
      transform="translate({at.text()})"
      d="M0-44l11 24 25-9-11 24 22 14-26 5 1 27-20-18-19 19 0-27-26-6 23-14-11-24 24 9z"
    />
  </g>
}
