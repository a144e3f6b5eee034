// The top of a chair's card, where it can be given a new name.
import browser
import icons { Icon }
import ./game
import ./rules/chair { Chair }
import ./rules/naming { is_same_name, tidied }
import ./rules/refusal { Refusal }

// `children` goes under the name.
pub view Nameplate(chair: Chair, children: view()) {
  var is_renaming = false

  fn open() {
    @is_renaming = true
    Window.focus("new-name")
  }

  fn close() {
    @is_renaming = false
    Window.focus("rename")
  }

  <header class="nameplate">
    <div>
      <h2>{chair.name}</h2>
      <button id="rename" class="ghost small" aria-expanded={@is_renaming} on.click={open()}>
        <Icon name={icons.pencil}/>"Rename"
      </button>
    </div>
    children()
  </header>
  if @is_renaming { <NameForm chair={chair} on.close={close()}/> }
}

view NameForm(chair: Chair, on.close) {
  var typed = chair.name
  var refusal: Refusal? = none

  fn save() {
    // Any move would replace a save that couldn't be read, and this isn't one.
    if is_same_name(chair.name, tidied(@typed)) { return on.close() }
    @refusal = game.rename(chair.id, @typed)
    if @refusal is none { on.close() } else { Window.focus("new-name") }
  }

  <form class="renaming" on.submit={save()} on.keydown.escape={on.close()}>
    <input
      id="new-name"
      aria-label="Name"
      aria-invalid={@refusal is not none}
      aria-describedby="name-refusal"
      autocomplete="off"
      spellcheck="false"
      value={edit @typed}
      on.input={@refusal = none}
      on.mount={element.select()}
    />
    <button class="primary">"Save"</button>
    <button type="button" on.click={on.close()}>"Cancel"</button>
    <p id="name-refusal" class="danger" role="alert">{@refusal?.words else ""}</p>
  </form>
}
