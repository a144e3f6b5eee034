// A dialog for news that's shown only once, which the second half of a double press mustn't close.
// Stet's own guard doesn't cover keys, or two presses that the browser counts apart.
import widgets/dialog
import ./save_notice { SaveNotice }

pub const double_press_time = 500ms

// How many pixels a finger may stray between the two halves.
const double_press_reach = 16.0

type Press = keyboard | pointer(x: F64, y: F64)

var opening_press = Press.keyboard

fn press_of(click: PointerEvent) -> Press {
  if click.click_count == 0 { :keyboard } else { :pointer(click.client_x, click.client_y) }
}

// A button that brings up an announcement or the mate dialog passes its click to this.
pub fn note_press(click: PointerEvent) { @opening_press = press_of(click) }

pub fn repeats_opening_press(click: PointerEvent) -> Bool {
  are_alike(@opening_press, press_of(click))
}

fn are_alike(first: Press, second: Press) -> Bool {
  match (first, second) {
    (:pointer(x, y), :pointer(to_x, to_y)) => (to_x - x).hypot(to_y - y) <= double_press_reach
    else => first == second
  }
}

// `dismissal` is the label of the button that closes it.
pub view Announcement(dismissal: Str, on.close, children: view(), ...dialog) {
  var is_fresh = true

  task wait_out_double_press {
    await sleep(double_press_time)
    @is_fresh = false
  }

  fn dismiss(press: Press) {
    if not (@is_fresh and are_alike(@opening_press, press)) { on.close() }
  }

  // A press outside sends `on.close`. So does Escape, but that's heard at once by `on.cancel`.
  <dialog.Dialog
    on.close={if not @is_fresh { on.close() }}
    on.cancel={if @is_fresh { on.close() }}
    ...
  >
    <SaveNotice/>
    children()
    <footer>
      <button class="primary" autofocus on.click={dismiss(press_of(event))}>{dismissal}</button>
    </footer>
  </dialog.Dialog>
}
