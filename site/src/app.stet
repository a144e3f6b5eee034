import icons { Icon }
import widgets/dialog
import widgets/toasts
import ./chair_card { ChairCard }
import ./game
import ./queue { Queue }
import ./yard { Yard }

view Page() {
  <div class="app light">
    <header class="masthead">
      <h1>"A Small Herd of Chairs"</h1>
      <Stock/>
      <button class="next-day" on.click={game.next_day()}>
        <Icon name={icons.moon}/>"Next day"
      </button>
    </header>
    <Queue chosen={none} on.choose={}/>
    <main class="yard-screen">
      <Yard/>
      if game.chosen is some(chair) { <ChairCard key={chair.id} chair={chair}/> }
    </main>
    <dialog.ConfirmDialog/>
    <toasts.ToastList/>
  </div>
}

view Stock() {
  <ul class="stock" aria-label="Stock">
    <li><Icon name={icons.sun}/>"Day {game.shop.day}"</li>
    <li><Icon name={icons.coins}/>{game.shop.crowns.with_noun("crown", "crowns")}</li>
    <li><Icon name={icons.droplet}/>"{game.shop.oil} oil"</li>
    <li><Icon name={icons.sparkles}/>"{game.shop.wax} wax"</li>
  </ul>
}
