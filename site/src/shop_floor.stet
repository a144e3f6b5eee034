// The shop floor, where a customer tries a chair.
import icons { Icon }
import ./art/floor_plan { FloorPlan }
import ./art/stage { Stage }
import ./chair_picker { ChairPicker }
import ./game
import ./rules/chair { Chair }
import ./rules/customers { customer }
import ./rules/verdict { Trial }
import ./sounds
import ./verdict_card { VerdictCard }

const step_time = 45ms
const fall_frames = 30

// These stay as they are from one trial to the next.
var turn = -28
var is_see_through = false

pub view ShopFloor() {
  live grown = game.shop.herd.filter(chair => chair.is_grown())
  live chair = @grown.first_where(chair => chair.id == game.chosen?.id) else @grown.first()

  <div class="shop-floor">
    match (@chair, game.sitter) {
      (some(chair), some(number)) => {
        <TrialSitting key={(chair.id, number, game.trials_started)} chair={chair} number={number}/>
        <ChairPicker
          label="Chairs to try"
          chairs={@grown}
          chosen={chair.id}
          on.choose={game.choose(value)}
        />
      }
      (none, _) => <p class="empty">
        "There's no full-grown chair to sit on. Wait a day, or see the dealer."
      </p>
      (_, none) => <p class="empty">"Everyone has gone home happy. More will call tomorrow."</p>
    }
  </div>
}

view TrialSitting(chair: Chair, number: Size) {
  var step: Size = 0
  var fallen = 0.0
  var is_playing = true
  var is_over = false

  live trial = Trial(chair, customer(number))
  live last_step = @trial.sitting.instants.size - 1
  live instant = @trial.sitting.instants[@step]

  task play {
    run while @is_playing

    @step = 0
    while @step < @last_step {
      await sleep(step_time)
      @step += 1
    }

    scrub_to(@last_step)
  }

  task fall {
    run while @instant.tips

    for frame in 0..=fall_frames {
      @fallen = F64(frame) / F64(fall_frames)
      await sleep(20ms)
    }

    sounds.thump()
  }

  task creak {
    run while @instant.creaks()

    sounds.creak()
  }

  fn scrub_to(wanted: Size) {
    @is_playing = false
    @is_over = true
    @step = min(wanted, @last_step)
  }

  <section class="showroom" aria-label="Trial sitting">
    <div class="scene">
      <Stage
        trial={@trial}
        step={@step}
        fallen={if @instant.tips { @fallen } else { 0.0 }}
        turn={F64(@turn)}
        is_see_through={@is_see_through}
      />
      <FloorPlan sitting={@trial.sitting} step={@step}/>
    </div>
    <div class="controls">
      <button class="small" disabled={@is_playing} on.click={@is_playing = true}>
        <Icon name={icons.rotate_ccw}/>"Sit again"
      </button>
      <label>
        "Settle"
        <input type="range" min="0" max={@last_step} value={@step} on.input={scrub_to(value)}/>
      </label>
      <label>"Turn" <input type="range" min="-75" max="75" value={edit @turn}/></label>
      <label>
        <input type="checkbox" role="switch" checked={edit @is_see_through}/>"See through"
      </label>
    </div>
  </section>
  <VerdictCard trial={@trial} number={number} is_over={@is_over}/>
}
