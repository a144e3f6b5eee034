// Draws a chair. The colors are in styles/art.css.
import ../rules/chair { Chair }
import ../rules/frame { Frame, Joint }
import ../rules/skeleton { Skeleton }
import ./camera { Camera, Pixel }
import ./woodwork { Stick }

pub type Mood = calm | fond | wary | worried | dizzy

// A color that takes the place of a part's wood, to say something about it.
pub type Tint = mother | father | mutant | strained | creaking | chosen
pub type Tints = Map<Joint, Tint>

// The kilograms on each part.
pub type Loads = Map<Joint, F64>

// A chair by itself, scaled to fill its box.
pub view Portrait(frame: Frame, shine: Int = 0, turn: F64 = -30.0, tints: Tints = Map(), ...svg) {
  live skeleton = Skeleton(frame)
  live camera = woodwork.camera_on(@skeleton, turn)

  <svg viewBox={woodwork.bounds(@skeleton, @camera).view_box(75.0)} aria-hidden="true" ...>
    <Shadow frame={frame}/>
    <Figure skeleton={@skeleton} camera={@camera} shine={shine} tints={tints}/>
  </svg>
}

pub view Shadow(frame: Frame) {
  live reach = F64(frame.seat.width + frame.seat.depth) * 0.36

  <ellipse class="shadow" rx={@reach} ry={@reach * 0.32}/>
}

// Far things are drawn first. `children` is whoever is sitting in the chair.
pub view Figure(
  skeleton: Skeleton,
  camera: Camera,
  shine: Int,
  tints: Tints = Map(),
  loads: Loads = Map(),
  mood: Mood = :calm,
  children: view(),
) {
  live sticks = skeleton.members
    .map(member => woodwork.stick(member, camera))
    .sorted_by(stick => stick.depth.to_int_clamped())
  live slab = woodwork.slab(skeleton.frame, camera)
  live is_upturned = camera.sees_underside()
  live behind = @sticks.filter(stick => is_under_seat(stick) != @is_upturned)
  live before = @sticks.filter(stick => is_under_seat(stick) == @is_upturned)

  <g class="chair shine-{shine}">
    <path class="tail wood-{skeleton.frame.seat.wood.name}" d={@slab.tail}/>
    <Sticks sticks={@behind} tints={tints} loads={loads}/>
    if @is_upturned { children() }
    <g class="seat wood-{skeleton.frame.seat.wood.name}" data-tint={tints.get(:seat)?.name}>
      <path class="edge" d={@slab.edge}/>
      <path class="face" d={@slab.face}/>
      <path class="grain" d={@slab.grain}/>
    </g>
    <Sticks
      sticks={@before.filter(stick => not is_before_sitter(stick))}
      tints={tints}
      loads={loads}
    />
    <Face
      frame={skeleton.frame}
      camera={camera}
      mood={if camera.tilt is none { mood } else { :dizzy }}
    />
    if not @is_upturned { children() }
    <Sticks sticks={@before.filter(is_before_sitter)} tints={tints} loads={loads}/>
  </g>
}

fn is_under_seat(stick: Stick) -> Bool { stick.joint is :part(:fore | :hind, _) }

fn is_before_sitter(stick: Stick) -> Bool {
  stick.joint is :part(:arms, _) and stick.is_on_near_side
}

view Sticks(sticks: [Stick], tints: Tints, loads: Loads) {
  for i, stick in sticks key i {
    <g class="stick wood-{stick.wood.name}" data-tint={tints.get(stick.joint)?.name}>
      if stick.leaf is some(tip) {
        <path class="leaf" d="M {tip.text()} q -34 -34 6 -70 q 26 42 -6 70"/>
      }
      <path class="body" d={stick.outline}/>
      <path class="glint" d={stick.glint}/>

      // Beads run down a part that bears weight, and they're larger for a heavier load.
      if loads.get(stick.joint) is some(kilos) and kilos >= 0.5 {
        <path
          class="stream"
          stroke-width={(6.0 + 3.2 * kilos.sqrt()).to_fixed(1)}
          d={stick.to_floor}
        />
      }
    </g>
  }
}

view Face(frame: Frame, camera: Camera, mood: Mood) {
  live mouth = camera.see(woodwork.on_face(frame, 0.0, 0.0))

  <g class="chair-face" data-mood={mood.name}>
    <path class="line" transform="translate({@mouth.text()})" d={mouth_for(mood)}/>
    for across in [-1, 1] {
      <Eye at={camera.see(woodwork.on_face(frame, F64(across), 12.0))} mood={mood}/>
    }
  </g>
}

table mouth_for(mood: Mood) -> Str {
  :calm or :fond     => "M -18 -4 q 18 18 36 0"
  :wary              => "M -16 3 h 32"
  :worried or :dizzy => "M -20 4 q 7 -12 13 0 t 13 0 t 13 0"
}

view Eye(at: Pixel, mood: Mood) {
  <g transform="translate({at.text()})">
    <g class="eye">
      <circle class="white" r="34"/>
      match mood {
        :calm => {
          <circle class="pupil" cx="-5" cy="3" r="17"/>
          <circle class="spark" cx="-11" cy="-4" r="5"/>
        }
        :fond => <path class="line" d="M -18 7 q 18 -26 36 0"/>
        :wary => {
          <circle class="pupil" cx="8" cy="6" r="14"/>
          <path class="lid" d="M -34 0 a 34 34 0 0 1 68 0 z"/>
        }
        :worried => <circle class="pupil" cy="-12" r="9"/>
        :dizzy => <path class="line" d="M -13 -13 l 26 26 m 0 -26 l -26 26"/>
      }
    </g>
  </g>
}
