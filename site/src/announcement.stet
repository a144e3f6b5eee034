// A dialog for news that's shown only once, which the second half of a double press mustn't close.
import ./double_press
import ./shop_dialog { ShopDialog }

// `dismissal` is the label of the button that closes it.
pub view Announcement(dismissal: Str, on.close, children: view(), ...dialog) {
  fn dismiss(click: PointerEvent) {
    if not double_press.is_second_half(click) { on.close() }
  }

  // A press outside sends `on.close`. So does Escape, but that's heard at once by `on.cancel`.
  <ShopDialog
    on.close={if not double_press.is_dialog_fresh { on.close() }}
    on.cancel={if double_press.is_dialog_fresh { on.close() }}
    ...
  >
    children()
    <footer>
      <button class="primary" autofocus on.click={dismiss(event)}>{dismissal}</button>
    </footer>
  </ShopDialog>
}
