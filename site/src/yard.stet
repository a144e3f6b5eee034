// The yard behind the shop, where the herd grazes.
import ./advice { advice_for }
import ./art/camera { Camera, Pixel }
import ./art/furniture { Figure, Shadow }
import ./art/scenery { Backdrop, Sawdust }
import ./art/woodwork
import ./game
import ./rules/chair { Chair, days_to_grow }
import ./rules/shop { max_herd }
import ./rules/skeleton { Skeleton }

pub view Yard() {
  <section class="yard" aria-label="The yard">
    <Backdrop/>
    <ul class="herd" class.crowded={game.shop.herd.size > 5}>
      for chair in game.shop.herd { <Grazer chair={chair}/> }
    </ul>
    <footer>
      <p class="advice">{advice_for(game.shop)}</p>
      <p>"{game.shop.herd.size} of {max_herd} chairs"</p>
    </footer>
  </section>
}

view Grazer(chair: Chair) {
  live skeleton = Skeleton(chair.frame)
  live camera = woodwork.camera_on(@skeleton, if chair.id % 3 == 1 { 32.0 } else { -32.0 })
  live growth = 0.55 + 0.45 * F64(min(chair.days_old, days_to_grow)) / F64(days_to_grow)
  live gait = if @camera.tilt is not none {
    "fallen"
  } else if chair.frame.has(:rockers) {
    "rocking"
  } else {
    "walking"
  }

  live size = @growth * size_that_fits(@skeleton, @camera, grazes: @gait == "walking")

  // Each chair starts its animations at a different point, so that the herd isn't in step.
  <li style.--phase="{-(chair.id * 37 % 160) * 100}ms">
    <button
      class="plain grazer"
      aria-label="{chair.name}, {caption(chair)}"
      aria-pressed={game.chosen?.id == chair.id}
      on.click={await inspect(chair.id)}
    >
      <svg viewBox="-430 -1060 860 1200" aria-hidden="true" class.facing-right={@camera.turn > 0.0}>
        <Sawdust x={if @camera.turn > 0.0 { 330 } else { -330 }}/>
        <g class="roam" data-gait={@gait}>
          <g class="grow" style.scale="{@size}">
            <Shadow frame={chair.frame}/>
            <g class="graze">
              <g class="step">
                <Figure skeleton={@skeleton} camera={@camera} shine={chair.shine}/>
              </g>
            </g>
          </g>
        </g>
      </svg>
      <span class="tag"><b>{chair.name}</b><small>{caption(chair)}</small></span>
    </button>
  </li>
}

// How far a chair can reach from its place, wherever it has roamed, and still be within the yard on
// any screen. These and the swings below follow from styles/yard.css.
const room_beside = 590.0
const room_above = 1500.0
const room_below = 360.0

// For a part's thickness, or a leaf.
const margin = 50.0

// A chair is drawn at full size, unless it would then reach past the yard's edge as it swings.
fn size_that_fits(skeleton: Skeleton, camera: Camera, grazes: Bool) -> F64 {
  pivot = Pixel { x: 220.0, y: 40.0 }
  var size = 1.0
  for degrees in [-4.0, if grazes { 17.0 } else { 4.0 }] {
    (sin, cos) = (degrees.to_radians().sin(), degrees.to_radians().cos())
    for pixel in woodwork.outermost(skeleton, camera) {
      (ahead, down) = (pixel.x * camera.turn.sign() - pivot.x, pixel.y - pivot.y)
      (x, y) = (pivot.x + ahead * cos - down * sin, pivot.y + ahead * sin + down * cos)
      room_upright = if y < 0.0 { room_above } else { room_below }
      size = min(size, min(room_beside / (x.abs() + margin), room_upright / (y.abs() + margin)))
    }
  }

  size
}

// On a phone the chair's card is below the yard, and out of sight.
fn inspect(id: Size) {
  game.choose(id)
  await next_draw()
  Window.scroll_into_view("chair-actions")
}

fn caption(chair: Chair) -> Text {
  if chair.is_grown() { return chair.frame.description() }
  "{chair.frame.description()} foal"
}
