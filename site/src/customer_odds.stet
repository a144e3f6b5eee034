// What the mate dialog says of each waiting customer: their needs, and the odds of suiting them.
import ./game
import ./rules/breeding { Parent, Picks }
import ./rules/customers { Customer, customer }
import ./rules/odds { Odds, best_picks, cares_of, outcomes }
import ./words/needs { needs_in_words }
import ./words/predictions { odds_in_words }

// Until there's a father, this has only their needs.
pub view CustomerOdds(mother: Parent, father: Parent?, edit picks: Picks) {
  if father is not none and not game.shop.waiting.is_empty() {
    <p class="odds-note">"The odds leave out mutations."</p>
  }
  <ul class="customer-odds" aria-label="What the customers need">
    for number in game.shop.waiting {
      person = customer(number)
      <li>
        <b>"{person.name}, {person.kilos} kg"</b>
        <small>{needs_in_words(person)}</small>
        if father is some(mate) {
          <Chances mother={mother} father={mate} person={person} picks={edit @picks}/>
        }
      </li>
    }
  </ul>
}

view Chances(mother: Parent, father: Parent, person: Customer, edit picks: Picks) {
  // The trials depend on the pair alone, so a change of picks doesn't run them again.
  live all = outcomes(mother, father, person)
  live chances = Odds(@all, @picks)
  live best = best_picks(cares_of(@all))

  <p class="odds" class.hopeless={@chances.suiting == 0}>{odds_in_words(@chances, person)}</p>
  if @best is some(best) {
    <button class="small" aria-label="Pick for {person.name}" on.click={@picks = best}>
      "Pick for them"
    </button>
  }
}
