// The record of who has been seated, and on what.
import fields
import extra/data_table
import ./art/keepsake { Keepsake }
import ./art/people { Avatar }
import ./game
import ./rules/customers { customer, villager_count }
import ./rules/shop { Sale }

data Entry {
  chair_id: Int,
  day: Int,
  customer: Text,
  chair: Text,
  kind: Text,
  parents: Text,
  crowns: Int,
}

Entry is fields.Fields

fn entry_for(sale: Sale) -> Entry {
  Entry {
    chair_id: sale.chair.id,
    day: sale.day,
    customer: customer(sale.customer).name,
    chair: sale.chair.name,
    kind: sale.chair.frame.description(),
    parents: sale.chair.parents.map(((mother, father)) => "{mother} and {father}") else "wild",
    crowns: sale.crowns,
  }
}

pub view Ledger() {
  live columns = [
    data_table.column("day", "Day", numeric: true),
    data_table.column("customer", "Customer", cell_class: "wrap"),
    data_table.column("chair", "Chair", cell_class: "wrap"),
    data_table.column("kind", "Kind", cell_class: "wrap"),
    data_table.column("parents", "Parents", cell_class: "wrap"),
    data_table.column("crowns", "Crowns", numeric: true),
  ]
  live table = data_table.table(
    game.shop.sales.map(entry_for),
    entry => "{entry.chair_id}",
    @columns,
    is_paged: false,
  )

  <section class="counter">
    <h2>"The village"</h2>
    <ul class="album">
      for number in 0..villager_count { <Snapshot number={number}/> }
    </ul>
    <h2>"Sales"</h2>
    <data_table.Table table={@table} label="Sales" empty="You haven't sold a chair yet."/>
    <button class="link no-undo" on.click={await start_over()}>"Start a new shop"</button>
  </section>
}

view Snapshot(number: Size) {
  live villager = customer(number)

  <li class="sheet">
    if game.shop.sales.first_where(sale => sale.customer == number) is some(sale) {
      <Keepsake chair={sale.chair} owner={@villager}/>
      <p><b>{@villager.name}</b><small>"on {sale.chair.name}"</small></p>
    } else {
      <div class="keepsake"><Avatar customer={@villager} expression={:doubtful}/></div>
      <p>
        <b>{@villager.name}</b>
        <small>
          if game.shop.waiting.has(number) { "waiting" } else { "yet to call" }
        </small>
      </p>
    }
  </li>
}

fn start_over() {
  detail = "This herd and its ledger will be gone for good."
  if await game.confirm("Start a new shop?", detail, "Start over") { game.start_over() }
}
