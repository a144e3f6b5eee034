// Keeps the second half of a double press from acting on the dialog that the first half opened.
// Stet's own guard doesn't cover keys, or two presses that the browser counts apart.
//
// A button that opens a dialog calls `note_press`, and one in the dialog that could appear under it
// asks `is_second_half`. ShopDialog starts the clock.

const double_press_time = 500ms

// How many pixels a finger may stray between the two halves.
const double_press_reach = 16.0

type Press = keyboard | pointer(x: F64, y: F64)

var opening_press = Press.keyboard

// Whether the dialog has been open so briefly that a press could be the second half of a double
// one.
pub live is_dialog_fresh = wait_out.running

pub action wait_out() {
  restart if running

  await sleep(double_press_time)
}

pub fn note_press(click: PointerEvent) { @opening_press = press_of(click) }

pub fn is_second_half(click: PointerEvent) -> Bool {
  @is_dialog_fresh and are_alike(@opening_press, press_of(click))
}

fn press_of(click: PointerEvent) -> Press {
  if click.click_count == 0 { :keyboard } else { :pointer(click.client_x, click.client_y) }
}

fn are_alike(first: Press, second: Press) -> Bool {
  match (first, second) {
    (:pointer(x, y), :pointer(to_x, to_y)) => (to_x - x).hypot(to_y - y) <= double_press_reach
    else => first == second
  }
}
