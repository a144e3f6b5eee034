import json
import test_tabs { css, open_tab, wait }
import ./rules/shop { Shop }

with test_tabs

test "the ledger records a sale, and a new shop wipes it only if that's confirmed" {
  tab = open_tab("/")
  tab.click("Ledger")
  expect tab.is_visible("You haven't sold a chair yet.")
  tab.click("Next day")
  tab.click("Seat Young Alfie")
  tab.click("Tuffet")
  wait(3s)
  tab.click("Sell Tuffet for 40 crowns")
  tab.click("Wave them off")
  tab.click("Ledger")
  expect tab.texts(css("tbody td"))
    == ["2", "Young Alfie", "Tuffet", "three-legged stool", "wild", "40"]
  expect tab.texts(css(".album small"))[..4] == ["waiting", "on Tuffet", "waiting", "yet to call"]

  tab.click("Start a new shop")
  tab.press("escape")
  expect tab.is_visible("1 of 12")
  tab.click("Start a new shop")
  tab.click("Start over")
  expect tab.is_visible("0 of 12") and tab.is_visible("Day 1") and tab.is_visible("5 of 10 chairs")
}

test "two chairs that were sold under one name each have their row" {
  var shop = Shop(1)
  for id in 0..2 { _ = shop.sell(id, id) }
  tab = open_tab("/")
  tab.store(:local, "shop", json.encode(shop).replace("Tuffet", "Bramble"))
  tab.click("Ledger")
  expect tab.texts(css("tbody td")).chunks(6).map(row => row.join(", ")) == [
    "1, Miss Pim, Bramble, chair, wild, 30",
    "1, Young Alfie, Bramble, three-legged stool, wild, 40",
  ]
}
