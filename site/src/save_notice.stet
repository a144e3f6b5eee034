// The warning that play isn't being saved. The page draws it, and so does ShopDialog.
import ./game

pub view SaveNotice() {
  if game.is_last_move_unsaved {
    <p class="unsaved" role="alert">
      <b>"Your last move couldn't be saved."</b>
      " A reload would lose it. The browser's storage may be full."
    </p>
  }
}
