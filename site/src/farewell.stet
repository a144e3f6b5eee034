// The picture that's taken when a chair goes to its new home.
import ./announcement { Announcement }
import ./art/keepsake { Keepsake }
import ./game
import ./rules/customers { customer, villager_count }
import ./rules/shop { Sale }

pub view Farewell(sale: Sale) {
  live owner = customer(sale.customer)
  live to_go = villager_count - game.shop.villagers_seated()
  live is_finale = @to_go == 0 and sale.customer < villager_count

  <Announcement
    class="send-off"
    aria-label="Sold"
    dismissal="Wave them off"
    on.close={game.wave_off()}
  >
    <Keepsake chair={sale.chair} owner={@owner}/>
    if @is_finale {
      <h2>"The whole village is sitting comfortably"</h2>
      <p>
        "{sale.chair.name} goes home with {@owner.name}, and that makes all {villager_count}, in {sale.day.with_noun("day", "days")}. Word has spread, and visitors will keep coming for as long as you care to open."
      </p>
    } else {
      <h2>"{sale.chair.name} goes home with {@owner.name}"</h2>
      <p>
        "That's {sale.crowns} crowns in the till"
        if @to_go > 0 {
          ", and {@to_go.with_noun("villager", "villagers")} still standing."
        } else {
          "."
        }
      </p>
    }
  </Announcement>
}
