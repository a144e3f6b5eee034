// A trial from above, with the chair's front at the bottom: the kilograms on each foot, and where
// the weight falls.
import ../measured { Measured }
import ../rules/balance { Spot }
import ../rules/sitting { Instant, Sitting }
import ./camera { Pixel, line_through, polygon }

pub view FloorPlan(sitting: Sitting, step: Size) {
  live instant = sitting.instants[step]
  live trail = sitting.instants[..step + 1].map(past => flat(past.weight.over))
  live reach = half_size(sitting)

  <figure class="floor-plan" class.outside={@instant.tips}>
    <small>"Kilos on each foot"</small>
    <svg viewBox="{-@reach} {-@reach} {2 * @reach} {2 * @reach}" aria-hidden="true">
      <path class="stance" d={polygon(balance.outline(sitting.feet).map(flat))}/>
      for i, foot in sitting.feet key i {
        <circle class="foot" cx={foot.x} cy={foot.z} r={@reach / 6}/>
        <text class="load" x={foot.x} y={foot.z} font-size={@reach / 5}>
          if not @instant.tips { {@instant.on_feet[i].to_fixed(0)} }
        </text>
      }
      <path class="trail" d={line_through(@trail)}/>
      <circle
        class="weight"
        cx={@instant.weight.over.x}
        cy={@instant.weight.over.z}
        r={@reach / 13}
      />
    </svg>
    <figcaption><Measured text={caption(sitting.feet, @instant)}/></figcaption>
  </figure>
}

// The plan takes in the feet and everywhere that the weight goes, with a margin.
fn half_size(sitting: Sitting) -> Int {
  var farthest = 0
  for spot in sitting.feet + sitting.instants.map(instant => instant.weight.over) {
    farthest = max(farthest, max(spot.x.abs(), spot.z.abs()))
  }

  farthest * 5 / 4 + 10
}

fn caption(feet: [Spot], instant: Instant) -> Text {
  if balance.has_too_few_feet(feet) { return "Two feet can't surround a weight" }
  margin = balance.nearest_edge(feet, instant.weight.over).distance / 10.0
  side = if instant.tips { "outside" } else { "inside" }
  "{instant.weight.kilos().to_fixed(0)} kg falls {margin.to_fixed(1)} cm {side} the feet"
}

fn flat(spot: Spot) -> Pixel { Pixel { x: F64(spot.x), y: F64(spot.z) } }
