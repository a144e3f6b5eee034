// The mate dialog, in which a chair is given a mate and picks are made for their foal.
import random
import ./art/furniture { Portrait }
import ./birth { Birth }
import ./chair_picker { ChairPicker }
import ./customer_odds { CustomerOdds }
import ./double_press
import ./game
import ./lineage
import ./measured { Measured }
import ./rules/breeding { Picks, Piece, Role, pieces }
import ./rules/chair { Chair }
import ./rules/refusal { Refusal }
import ./rules/shop { Newborn, crowns_per_pick }
import ./shop_dialog { ShopDialog }
import ./words/phrases { centimeters }

// It opens with `mate` chosen and `picks` made. Once they're paired, the birth takes its place.
pub view Pairing(mother: Chair, mate: Size? = none, picks: Picks = Picks(), on.close) {
  var newborn: Newborn? = none

  fn close() {
    foal = @newborn?.id
    on.close()
    if foal is some(id) { game.choose(id) }
  }

  if @newborn is some(newborn) and game.shop.chair(newborn.id) is some(foal) {
    <Birth mother={mother} foal={foal} lost={newborn.lost} on.close={close()}/>
  } else {
    <ShopDialog class="pairing courting" aria-label="A mate for {mother.name}" on.close={close()}>
      <Courtship
        mother={mother}
        first_mate={mate}
        first_picks={picks}
        on.birth={@newborn = value}
        on.close={close()}
      />
    </ShopDialog>
  }
}

view Courtship(mother: Chair, first_mate: Size?, first_picks: Picks, on.birth: Newborn, on.close) {
  var father_id = first_mate
  var picks = first_picks

  live suitors = game.shop.herd.filter(chair => chair.id != mother.id and chair.can_breed())
  live father = @suitors.first_where(chair => chair.id == @father_id) else @suitors.first()
  live cost = @picks.size * crowns_per_pick
  live refusal: Refusal? = if game.shop.is_full() {
    :yard_full
  } else if @cost > game.shop.crowns {
    :too_poor
  } else {
    none
  }

  fn pair(click: PointerEvent) {
    // The button may have appeared under the one that opened the dialog.
    if double_press.is_second_half(click) { return }
    double_press.note_press(click)
    mate = @father else return
    if game.pair(mother.id, mate.id, @picks) is some(foal) { on.birth(foal) }
  }

  <h2>"A mate for {mother.name}"</h2>
  if @father is some(father) {
    <ChairPicker label="Mates" chairs={@suitors} chosen={father.id} on.choose={@father_id = value}/>
    <div class="courtship">
      <div class="picks">
        <b data-tint="mother">{mother.name}</b><b></b><b data-tint="father">{father.name}</b>
        for piece in pieces key piece.label() {
          <PickRow piece={piece} mother={mother} father={father} picks={edit @picks}/>
        }
      </div>
      <PossibleFoal mother={mother} father={father} picks={@picks}/>
    </div>
  } else {
    <p>"No other chair is both grown and rested. Try again tomorrow."</p>
  }
  <CustomerOdds mother={mother.as_parent()} father={@father?.as_parent()} picks={edit @picks}/>
  <footer>
    <p role="status" class.danger={@refusal is not none}>
      {
        @refusal?.words
          else "Each piece comes whole from one parent. Pick a side for {crowns_per_pick} crowns, or leave it to chance."
      }
    </p>
    <button on.click={on.close()}>"Not today"</button>
    <button
      class="primary"
      disabled={@father is none or @refusal is not none}
      on.click={pair(event)}
    >
      if @cost == 0 { "Pair them" } else { "Pair them for {@cost} crowns" }
    </button>
  </footer>
}

// One row of choices. Choosing a side a second time leaves the piece to chance again.
view PickRow(piece: Piece, mother: Chair, father: Chair, edit picks: Picks) {
  live picked = @picks.get(piece)

  fn toggle(role: Role) {
    if @picks.get(piece) == role { _ = @picks.swap_remove(piece) } else { @picks[piece] = role }
  }

  for role in Role.all {
    parent = if role == :mother { mother } else { father }
    <button
      data-tint={role.name}
      aria-label="{piece.label()} from {parent.name}"
      aria-description={lineage.summary(parent.frame, piece)}
      aria-pressed={@picked == role}
      on.click={toggle(role)}
    >
      <span><Measured text={lineage.summary(parent.frame, piece)}/></span>
    </button>
    if role == :mother {
      <span>
        {piece.label()}
        <small>
          if @picked is none { "by chance" } else { "chosen" }
        </small>
      </span>
    }
  }
}

// Leafs through the foals that the pair could have.
view PossibleFoal(mother: Chair, father: Chair, picks: Picks) {
  var leaf = 0

  live foal = imagine(mother, father, picks, @leaf)

  task leaf_through {
    loop {
      await sleep(1.4s)
      @leaf += 1
    }
  }

  <figure class="possible-foal">
    <Portrait frame={@foal.frame} tints={lineage.tints(@foal)}/>
    <figcaption>
      <small>"One possible foal"</small>
      <b>{@foal.frame.description()}</b>
      <small>"seat {centimeters(@foal.frame.seat_height())} high"</small>
    </figcaption>
  </figure>
}

fn imagine(mother: Chair, father: Chair, picks: Picks, seed: Int) -> Chair {
  var rng = random.new(seed)
  frame = breeding.cross(mother.as_parent(), father.as_parent(), picks, edit rng)
  Chair { id: 0, name: "", frame, parents: (mother.name, father.name) }
}
