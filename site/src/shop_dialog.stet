// The frame of every dialog but a yes-or-no question. It repeats the notice of an unsaved move,
// since it can hide the page's, and it starts the guard against a double press.
import widgets/dialog
import ./double_press
import ./save_notice { SaveNotice }

// Escape and a press outside both send `on.close`.
pub view ShopDialog(on.close, children: view(), ...dialog) {
  task start_guard { double_press.wait_out() }

  <dialog.Dialog on.close={on.close()} ...>
    <SaveNotice/>
    children()
  </dialog.Dialog>
}
