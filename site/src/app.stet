import icons { Icon }
import widgets/dialog
import widgets/tabs
import widgets/toasts
import ./advice { Instructions }
import ./chair_card { ChairCard }
import ./dealer { Dealer }
import ./farewell { Farewell }
import ./game { Screen }
import ./ledger { Ledger }
import ./queue { Queue }
import ./save_notice { SaveNotice }
import ./shop_floor { ShopFloor }
import ./sounds { SoundSwitch }
import ./yard { Yard }

// No chair is turned loose, and no shop is wiped, without a yes.
claim before game.turn_loose(_) { game.confirm returned true }
claim before game.start_over() { game.confirm returned true }

view Page() {
  var is_reading = false

  <div class="app light">
    <header class="masthead">
      <h1>"A Small Herd of Chairs"</h1>
      <tabs.Tabs
        id="screens"
        aria-label="Places"
        items={Screen.all}
        selected={game.screen}
        on.select={game.go_to(value)}
      >
        view label(screen) { {screen.label} }
      </tabs.Tabs>
      <Stock/>
      <SoundSwitch/>
      <button class="ghost icon" aria-label="How to play" on.click={@is_reading = true}>
        <Icon name={icons.circle_question_mark}/>
      </button>
      <button class="next-day" on.click={game.next_day()}>
        <Icon name={icons.moon}/>"Next day"
      </button>
    </header>
    <main>
      <SaveNotice/>
      if game.is_save_unreadable {
        <p class="alert warning" role="alert">
          "Your saved shop couldn't be read. If you play on, the one that's shown here takes its place."
        </p>
      }
      // What was chosen, open or playing in one shop means nothing in the next.
      <Queue
        key={game.shop.seed}
        chosen={if game.screen == :floor { game.sitter } else { none }}
        on.choose={game.invite(value)}
      />
      <tabs.Panel id="screens" key={game.shop.seed}>
        match game.screen {
          :yard => <YardScreen/>
          :floor => <ShopFloor/>
          :dealer => <Dealer/>
          :ledger => <Ledger/>
        }
      </tabs.Panel>
    </main>
    if game.fresh_sale is some(sale) { <Farewell sale={sale}/> }
    if @is_reading { <Instructions on.close={@is_reading = false}/> }
    <dialog.ConfirmDialog/>
    <toasts.ToastList/>
  </div>
}

view YardScreen() {
  <div class="yard-screen">
    <Yard/>
    if game.chosen is some(chair) { <ChairCard key={chair.id} chair={chair}/> }
  </div>
}

view Stock() {
  <ul class="stock" aria-label="Stock">
    <li><Icon name={icons.sun}/>"Day {game.shop.day}"</li>
    <li><Icon name={icons.coins}/>{game.shop.crowns.with_noun("crown", "crowns")}</li>
    <li><Icon name={icons.droplet}/>"{game.shop.oil} oil"</li>
    <li><Icon name={icons.sparkles}/>"{game.shop.wax} wax"</li>
  </ul>
}
