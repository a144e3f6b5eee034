// The dealer's cart, where wild chairs can be bought for their bloodlines.
import ./art/furniture { Portrait }
import ./game
import ./measured { Measured }
import ./rules/breeds { Breed }
import ./rules/refusal { Refusal }
import ./rules/shop { daily_crowns }
import ./words/phrases { centimeters }

table patter(breed: Breed) -> Str {
  :windsor => "Honest, and good for nothing heavier than a schoolteacher."
  :milker  => "One hind leg, which it passes on with pride."
  :nodder  => "Runners, arms and a tall back, all on the dainty side."
  :stilt   => "The longest legs in the county, and not much stance."
  :ox      => "Seldom heard to creak, or to do anything else."
  :stag    => "Long in the leg and stout in the back. Mind the antlers."
  :settle  => "Somebody's armchair, once, until it got ideas."
}

pub view Dealer() {
  <section class="counter">
    <hgroup>
      <h2>"The dealer's cart"</h2>
      <p>
        "Wild chairs come full-grown and ready to pair. If you're short, the day's shavings fetch {daily_crowns} crowns."
      </p>
    </hgroup>
    if game.shop.is_full() { <p class="alert warning">{Refusal.yard_full.words}</p> }
    <ul class="wares">
      for breed in Breed.all { <Ware breed={breed}/> }
    </ul>
  </section>
}

view Ware(breed: Breed) {
  live frame = breed.frame()

  <li class="sheet">
    <Portrait frame={@frame}/>
    <div>
      <h3>{breed.label}</h3>
      <p>{patter(breed)}</p>
      <small>
        <Measured text="{centimeters(@frame.seat_height())} high, {centimeters(@frame.seat.width)} wide, {@frame.seat.temper.name}"/>
      </small>
      <button
        aria-label="Buy for {breed.price} crowns: {breed.label}"
        disabled={game.shop.is_full() or game.shop.crowns < breed.price}
        on.click={game.buy(breed)}
      >
        "Buy for {breed.price} crowns"
      </button>
    </div>
  </li>
}
