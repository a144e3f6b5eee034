// All about the chair that's chosen in the yard.
import icons { Icon }
import ./anatomy { Anatomy }
import ./art/furniture { Portrait, Tints }
import ./care { PolishButton }
import ./double_press
import ./game
import ./lineage { Legend }
import ./nameplate { Nameplate }
import ./pairing { Pairing }
import ./rules/chair { Chair, max_shine }
import ./rules/frame { Joint }
import ./rules/skeleton { Skeleton }
import ./words/phrases { centimeters }

pub view ChairCard(chair: Chair) {
  var turn = -30
  var shows_parentage = false
  var is_pairing = false
  var part: Joint? = none

  live tints = highlighted(if @shows_parentage { lineage.tints(chair) } else { Tints() }, @part)

  fn find_mate(click: PointerEvent) {
    double_press.note_press(click)
    @is_pairing = true
  }

  <aside class="sheet chair-card" aria-label="About {chair.name}">
    <Nameplate chair={chair}><p class="muted">{introduction(chair)}</p></Nameplate>
    <div class="likeness">
      <div>
        <Portrait frame={chair.frame} shine={chair.shine} turn={F64(@turn)} tints={@tints}/>
        <input type="range" aria-label="Turn the chair" min="-75" max="75" value={edit @turn}/>
      </div>
      <Measures chair={chair}/>
    </div>
    if chair.parents is not none {
      <div class="parentage">
        <label>
          <input type="checkbox" role="switch" checked={edit @shows_parentage}/>"Color by parent"
        </label>
        if @shows_parentage { <Legend chair={chair}/> }
      </div>
    }
    <div class="actions" id="chair-actions">
      <button class="primary" disabled={not chair.can_breed()} on.click={find_mate(event)}>
        <Icon name={icons.heart}/>
        if chair.can_breed() {
          "Find a mate"
        } else if chair.is_grown() {
          "Resting"
        } else {
          "Too young"
        }
      </button>
      <button disabled={not chair.is_grown()} on.click={game.go_to(:floor)}>
        <Icon name={icons.armchair}/>"Trial"
      </button>
      <PolishButton chair={chair}/>
    </div>
    if @is_pairing { <Pairing mother={chair} on.close={@is_pairing = false}/> }
    <Anatomy chair={chair} selected={edit @part}/>
    <button class="link no-undo" on.click={await say_goodbye(chair.id, chair.name)}>
      "Turn {chair.name} loose"
    </button>
  </aside>
}

fn highlighted(take tints: Tints, part: Joint?) -> Tints {
  if part is some(joint) { tints[joint] = :chosen }
  tints
}

fn introduction(chair: Chair) -> Text {
  kind = "{chair.frame.seat.temper.name} {chair.frame.description()}"
  (mother, father) = chair.parents else return "A {kind}, born wild."
  "A {kind}, foal of {mother} and {father}."
}

view Measures(chair: Chair) {
  live frame = chair.frame
  live skeleton = Skeleton(@frame)

  <div>
    <dl class="measures">
      <dt>"Seat height"</dt><dd>{centimeters(@frame.seat_height())}</dd>
      <dt>"Width"</dt><dd>{centimeters(@frame.seat.width)}</dd>
      <dt>"Depth"</dt><dd>{centimeters(@frame.seat.depth)}</dd>
      <dt>"Back"</dt>
      <dd>
        if @frame.back_height() == 0 { "none" } else { {centimeters(@frame.back_height())} }
      </dd>
      <dt>"Weight"</dt><dd>"{@skeleton.weight().kilos().to_fixed(1)} kg"</dd>
      <dt>"Polish"</dt><dd>"{chair.shine} of {max_shine}"</dd>
    </dl>
    if not chair.is_grown() {
      <p class="remark">"It will be this size in {chair.days_to_go().with_noun("day", "days")}."</p>
    }
    if not @skeleton.stands_alone() {
      <p class="remark">"Its feet don't surround its weight, so it can't stand."</p>
    }
  </div>
}

fn say_goodbye(id: Size, take name: Text) {
  detail = "It will go and live in the woods, and won't come back."
  if await game.confirm("Turn {name} loose?", detail, "Turn loose") { game.turn_loose(id) }
}
