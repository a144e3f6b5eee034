import test_tabs { BrowserTab, css, open_tab, wait }
import ./page_helpers { choose_in_picker, edited_save, open_saved, open_shop }
import ./rules/chair { Chair }
import ./rules/helpers { bodger, bramble, mongrel }
import ./rules/shop { Shop, staged }

with test_tabs

test "the ledger records a sale, and a new shop wipes it only if that's confirmed" {
  tab = open_tab("/")
  tab.click("Ledger")
  expect tab.is_visible("You haven't sold a chair yet.")
  tab.click("Next day")
  tab.click("Seat Young Alfie")
  tab.click("Tuffet")
  wait(3s)
  tab.click("Sell Tuffet for 40 crowns")
  tab.click("Wave them off")
  tab.click("Ledger")
  expect tab.texts(css("tbody td"))
    == ["2", "Young Alfie", "Tuffet", "three-legged stool", "wild", "40"]
  expect tab.texts(css(".album small"))[..4] == ["waiting", "on Tuffet", "waiting", "yet to call"]
  expect tab.count(css(".album .chair")) == 1

  tab.click("Start a new shop")
  tab.press("escape")
  expect tab.is_visible("1 of 12")
  tab.click("Start a new shop")
  tab.click("Start over")
  expect tab.is_visible("0 of 12") and tab.is_visible("Day 1") and tab.is_visible("5 of 10 chairs")
}

test "two chairs that were sold under one name each have their row" {
  var shop = Shop(1)
  for id in 0..2 { _ = shop.sell(id, id) }
  tab = open_saved(edited_save(shop, [("Tuffet", "Bramble")]))
  tab.click("Ledger")
  expect tab.texts(css("tbody td")).chunks(6).map(row => row.join(", ")) == [
    "1, Miss Pim, Bramble, chair, wild, 30",
    "1, Young Alfie, Bramble, three-legged stool, wild, 40",
  ]
}

// An entry could be cut short by the edge of its cell, of the table or of the window.
fn expect_sales_whole(tab: BrowserTab) {
  expect not tab.overflows_horizontally(css("td, td *, th, th *"))
  expect not tab.overflows_horizontally(css(".data-table, html"))
}

test "the table of sales shows a chair's name and both of its parents' in full" {
  var shop = Shop(4)
  shop.rename(bramble, "Madame Récamière")
  shop.rename(bodger, "Lord Creaksworth")
  tab = open_shop(shop)
  tab.click("Find a mate")
  choose_in_picker(tab, "Lord Creaksworth")
  for button in [
    "Pick for Colonel Thrupp",
    "Pair them for 9 crowns",
    "Into the yard",
    "Next day",
    "Next day",
    "Rename",
  ] {
    tab.click(button)
  }

  widest = "W".repeat(16)
  tab.type("Name", widest)
  for button in ["Save", "Seat Miss Pim"] { tab.click(button) }
  wait(3s)
  for button in ["Sell {widest} for 25 crowns", "Wave them off", "Ledger"] { tab.click(button) }
  for width in [1366, 320, 768, 1024, 1920] {
    tab.resize(width, 900)
    expect tab.texts(css("tbody td"))
      == ["3", "Miss Pim", widest, "chair", "Madame Récamière and Lord Creaksworth", "25"]
    expect_sales_whole(tab)
  }
}

const names = ["Jo", "Lord Creaksworth", "W".repeat(16), "כיסא", "Ǆ".repeat(16)]

// Sales of odd chairs, with long names and short ones, so that the rows differ in height.
fn open_ledger(count: Int) -> BrowserTab {
  sales = List.filled_by(count, id => {
    parents = (names[id / 2 % names.size], names[id / 3 % names.size])
    chair = Chair { id, name: names[id % names.size], frame: mongrel(id % 20, 30), parents }
    Sale { day: 1000 + id, customer: id, chair, crowns: 55 }
  })

  tab = open_shop(staged(Shop(1), sales: sales))
  tab.click("Ledger")
  tab
}

// At 770 pixels, the rows have only just stopped being cards.
test "whatever was sold and to whom, every entry is whole at any width" {
  set_time_limit(2m)
  tab = open_ledger(18)
  for width in 320..=1920 by 50 {
    tab.resize(width, 6000)
    expect tab.count(css("tbody td")) == 18 * 6
    expect_sales_whole(tab)
  }
}

test "a long ledger scrolls to its last sale, though only the rows in view are drawn" {
  set_time_limit(2m)
  tab = open_ledger(100)
  tab.resize(each(390, 1024), 800)
  expect not tab.is_visible("1099")
  for _ in 0..8 { tab.scroll_by(css("main"), 0.0, 9999.0) }
  expect 0.0 < tab.bounding_box(css("td", text: "1099")).y < 800.0
}
