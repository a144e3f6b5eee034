// The warning that play isn't being saved. A dialog can hide the page's, so each draws its own.
import ./game

pub view SaveNotice() {
  if game.is_last_move_unsaved {
    <p class="unsaved" role="alert">
      <b>"Your last move couldn't be saved."</b>
      " A reload would lose it. The browser's storage may be full."
    </p>
  }
}
