// A row of small portraits, of which one is chosen.
import ./art/furniture { Portrait }
import ./rules/chair { Chair }
import ./words/phrases { centimeters }

pub view ChairPicker(label: Str, chairs: [Chair], chosen: Size?, on.choose: Size) {
  <div class="chair-picker" role="group" aria-label={label}>
    for chair in chairs {
      <button
        aria-label={chair.name}
        aria-pressed={chair.id == chosen}
        on.click={on.choose(chair.id)}
      >
        <Portrait frame={chair.frame} shine={chair.shine}/>
        <b>{chair.name}</b>
        <small>{centimeters(chair.frame.seat_height())}</small>
      </button>
    }
  </div>
}
