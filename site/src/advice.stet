// What a new shopkeeper needs to be told: a line in the yard, and a page of instructions.
import ./rules/customers { villager_count }
import ./rules/naming { longest_name }
import ./rules/shop { Shop, daily_oil, daily_wax }
import ./shop_dialog { ShopDialog }

const lore = [
  "The shortest leg sets a chair's height. Longer ones bend at the knee, and creak there.",
  "Rungs ease the legs that they join. Girth counts for more than anything.",
  "A chair that's sold takes its bloodline with it, so pair it first.",
  "Perchers tip a chair forward. Splayed forelegs and paws keep it upright.",
  "Most foals have a mutation. It's the only way to legs that no wild chair has.",
  "Runners come with the hind legs, and a temper comes with the seat.",
]

pub fn advice_for(shop: Shop) -> Str {
  has_bred = shop.herd.any(chair => chair.parents is not none)
    or shop.sales.any(sale => sale.chair.parents is not none)
  if shop.is_full() {
    return "The yard is full. Sell a chair or turn one loose, to make room for foals."
  }

  if shop.herd.is_empty() {
    return "The yard is empty, but strays come by night. Press Next day."
  }

  if shop.herd.any(chair => chair.days_old == 0) {
    return "A foal takes two nights to grow. Press Next day when you're ready."
  }

  if has_bred { return lore[shop.day.floor_mod(lore.size)] }
  if shop.sales.is_empty() {
    return "Find each customer a chair that won't creak. Choose one of them, above, for a trial sitting."
  }

  "No wild chair will suit everyone. Choose a chair, and find it a mate."
}

pub view Instructions(on.close) {
  <ShopDialog class="instructions" aria-label="How to keep chairs" on.close={on.close()}>
    // If the button had the focus, a phone would open this at its end.
    <h2 tabindex="-1" autofocus>"How to keep chairs"</h2>
    <p>
      "There are {villager_count} villagers with nothing to sit on. See how few days it takes you to seat them all."
    </p>
    <dl>
      <dt>"Try"</dt>
      <dd>
        "Choose a customer, and then any grown chair. Blue beads show the weight on its way to the floor, and a red part is creaking. If the plumb line leaves the green patch between the feet, over they go. A trial is free."
      </dd>
      <dt>"Tend"</dt>
      <dd>
        "You get {daily_oil} drops of oil and {daily_wax} coats of wax a day. Oil quiets a joint. Polish wins over a wary chair, and raises its price."
      </dd>
      <dt>"Breed"</dt>
      <dd>
        "A foal takes its seat, forelegs, hind legs, back and arms each whole from one parent, and may add a mutation or two. A chair can have one foal a day."
      </dd>
      <dt>"Odds"</dt>
      <dd>
        "A chair would suit someone if they'd buy it once it's grown and has had its care: oil on each joint that creaks, and polish to win it over. A pair's pieces can fall in 32 ways, and each pick halves them. As you find a mate, you're told how many would suit each customer, leaving out mutations. “Pick for them” makes the fewest picks that leave only foals that suit."
      </dd>
      <dt>"Prospects"</dt>
      <dd>
        "A customer's prospects list the chairs that would suit them, and the three best pairs to breed from. If there are none, they name the dealer's breeds that would help, singly or else in pairs. Looking is free."
      </dd>
      <dt>"Rename"</dt>
      <dd>
        "Press Rename on a chair's card to give it a name of your own, of up to {longest_name} characters. It's free. You can't use the name of another chair in the yard, or of one of their parents."
      </dd>
      <dt>"Sell"</dt>
      <dd>
        "Customers buy a chair that fits, stands, keeps quiet and likes them. They'll wait as long as it takes, and they always say what bothered them."
      </dd>
    </dl>
    <footer><button class="primary" on.click={on.close()}>"Back to the chairs"</button></footer>
  </ShopDialog>
}
