// The announcement of a foal: where each piece came from, and whom it would suit.
import ./announcement { Announcement }
import ./art/furniture { Portrait }
import ./game
import ./lineage { Legend }
import ./measured { Measured }
import ./rules/breeding { Losses, pieces }
import ./rules/chair { Chair }
import ./rules/customers
import ./rules/forecast { care_to_suit }
import ./words/phrases { centimeters }
import ./words/predictions { care_in_words }

pub view Birth(mother: Chair, foal: Chair, lost: Losses, on.close) {
  <Announcement
    class="pairing"
    aria-label="A mate for {mother.name}"
    dismissal="Into the yard"
    on.close={on.close()}
  >
    <Introduction foal={foal} lost={lost}/>
  </Announcement>
}

view Introduction(foal: Chair, lost: Losses) {
  <hgroup>
    <h2>"Say hello to {foal.name}"</h2>
    <p>
      <Measured text="It will be a full-grown {foal.frame.description()} in two days, with its seat {centimeters(foal.frame.seat_height())} high."/>
    </p>
  </hgroup>
  <div class="birth">
    <figure>
      <Portrait frame={foal.frame} turn={30.0}/>
      <Portrait frame={foal.frame} tints={lineage.tints(foal)}/>
      <Legend chair={foal}/>
    </figure>
    <dl>
      for piece in pieces key piece.label() {
        <dt>{piece.label()}</dt>
        <dd>{lineage.history(foal.frame, lost, piece)}</dd>
      }
    </dl>
  </div>
  <ul class="suited" aria-label="Whom it would suit">
    for line in whom_it_would_suit(foal, game.shop.waiting) { <li>{line}</li> }
  </ul>
}

fn whom_it_would_suit(foal: Chair, waiting: [Size]) -> List<Text> {
  lines = waiting.map(customers.customer).filter_map(person => {
    "It would suit {person.name}, with {care_in_words(try care_to_suit(foal, person))}."
  })

  if lines.is_empty() { ["It would suit none of the waiting customers."] } else { lines }
}
