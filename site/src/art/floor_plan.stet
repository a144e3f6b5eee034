// A trial from above, with the chair's front at the bottom: the kilograms on each foot, and where
// the weight falls.
import ../rules/balance { Spot }
import ../rules/sitting { Sitting }
import ./camera { Pixel, line_through, polygon }

pub view FloorPlan(sitting: Sitting, step: Size) {
  live instant = sitting.instants[step]
  live trail = sitting.instants[..step + 1].map(past => flat(past.weight.over))
  live reach = (sitting.feet + sitting.instants.map(each => each.weight.over))
      .map(spot => max(spot.x.abs(), spot.z.abs()) * 5 / 4 + 10)
      .max()
    else 300
  live margin =
    (balance.nearest_edge(sitting.feet, @instant.weight.over).distance / 10.0).to_fixed(1)

  <figure class="floor-plan" class.outside={@instant.tips}>
    <small>"Kilos on each foot"</small>
    <svg viewBox="{-@reach} {-@reach} {2 * @reach} {2 * @reach}" aria-hidden="true">
      <path class="stance" d={polygon(balance.outline(sitting.feet).map(flat))}/>
      for i, foot in sitting.feet key i {
        <circle class="foot" cx={foot.x} cy={foot.z} r={@reach / 6}/>
        <text class="load" x={foot.x} y={foot.z} font-size={@reach / 5}>
          if not @instant.tips { {@instant.on_feet[i].to_fixed(0)} }
        </text>
      }
      <path class="trail" d={line_through(@trail)}/>
      <circle
        class="weight"
        cx={@instant.weight.over.x}
        cy={@instant.weight.over.z}
        r={@reach / 13}
      />
    </svg>
    <figcaption>
      "{@instant.weight.kilos().to_fixed(0)} kg falls {@margin} cm {if @instant.tips { "outside" } else { "inside" }} the feet"
    </figcaption>
  </figure>
}

fn flat(spot: Spot) -> Pixel { Pixel { x: F64(spot.x), y: F64(spot.z) } }
