// The customers who are waiting, and what each of them needs.
import icons { Icon }
import ./art/people { Avatar }
import ./game
import ./prospects_dialog { ProspectsDialog }
import ./rules/customers { Customer, customer, villager_count }
import ./rules/shop
import ./rules/verdict

pub view Queue(chosen: Size?, on.choose: Size) {
  var asked_about: Size? = none

  <section class="queue" aria-label="Waiting customers">
    <p class="tally">
      <b>"{game.shop.villagers_seated()} of {villager_count}"</b>" villagers seated"
    </p>
    for number in game.shop.waiting {
      person = customer(number)
      <div class="caller">
        <button
          class="seat-them"
          aria-label="Seat {person.name}"
          aria-description={needs(person)}
          aria-pressed={number == chosen}
          on.click={on.choose(number)}
        >
          <Avatar customer={person}/>
          <span>
            <b>{person.name}</b>
            <small>"{person.height} cm, {person.kilos} kg, {person.slouch.habit}"</small>
            <small class="needs">{needs(person)}</small>
          </span>
        </button>
        <button
          class="ask"
          aria-label="Prospects for {person.name}"
          on.click={@asked_about = number}
        >
          <Icon name={icons.binoculars}/>"Prospects"
        </button>
      </div>
    }
    if game.shop.waiting.size < shop.max_waiting {
      <p class="vacancy">"Someone new will call tomorrow."</p>
    }
  </section>
  if @asked_about is some(number) {
    <ProspectsDialog key={number} number={number} on.close={@asked_about = none}/>
  }
}

pub fn needs(person: Customer) -> Text {
  (lowest, highest) = verdict.heights_that_suit(person)
  var words = "Seat {lowest}–{highest} cm, {person.least_seat_width() / 10}+ wide"
  if person.least_back_height() > 0 { words.add(", back {person.least_back_height() / 10}+") }
  if person.wish is some(wish) { words.add(", {wish.words}") }
  words
}
