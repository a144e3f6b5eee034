// The customers who are waiting, and what each of them needs.
import icons { Icon }
import ./art/people { Avatar }
import ./game
import ./prospects_dialog { ProspectsDialog }
import ./rules/customers { customer, villager_count }
import ./rules/shop
import ./words/needs { needs_in_words }

pub view Queue(chosen: Size?, on.choose: Size) {
  var asked_about: Size? = none

  <section class="queue" aria-label="Waiting customers">
    <p class="tally">
      <b>"{game.shop.villagers_seated()} of {villager_count}"</b>" villagers seated"
    </p>
    for number in game.shop.waiting {
      person = customer(number)
      <div class="caller">
        <button
          class="seat-them"
          aria-label="Seat {person.name}"
          aria-description={needs_in_words(person)}
          aria-pressed={number == chosen}
          on.click={on.choose(number)}
        >
          <Avatar customer={person}/>
          <span>
            <b>{person.name}</b>
            <small>"{person.height} cm, {person.kilos} kg, {person.slouch.habit}"</small>
            <small class="needs">{needs_in_words(person)}</small>
          </span>
        </button>
        <button
          class="ask"
          aria-label="Prospects for {person.name}"
          on.click={@asked_about = number}
        >
          <Icon name={icons.binoculars}/>"Prospects"
        </button>
      </div>
    }
    if game.shop.waiting.size < shop.max_waiting {
      <p class="vacancy">"Someone new will call tomorrow."</p>
    }
  </section>
  if @asked_about is some(number) {
    <ProspectsDialog key={number} number={number} on.close={@asked_about = none}/>
  }
}
