import test_tabs { css }
import ./page_helpers { open_shop, sell_bramble, try_chair }
import ./rules/helpers { tuffet }
import ./rules/shop { Shop, staged }

with test_tabs

test "seating the last villager ends the game, and the shop stays open" {
  sales = List.filled_by(11, i => Sale {
    day: 1,
    customer: i + 1,
    chair: Shop(1).herd[tuffet],
    crowns: 5,
  })

  tab = open_shop(staged(Shop(1), sales: sales))
  tab.click("Next day")
  sell_bramble(tab)
  expect tab.is_visible("The whole village is sitting comfortably")
  expect tab.has_text(css("dialog"), "all 12, in 2 days")
  tab.click("Wave them off")
  tab.click("Next day")
  expect tab.is_visible("12 of 12") and tab.count(css(".queue .caller")) == 3
}

test "a sale to a visitor is in the ledger, and seats no villager" {
  tab = open_shop(staged(Shop(1), waiting: [33]))
  try_chair(tab, "Nurse Fenn", "Bramble")
  tab.click("Sell Bramble for 25 crowns")
  expect tab.is_visible("That's 25 crowns in the till, and 12 villagers still standing.")
  for button in ["Wave them off", "Ledger"] { tab.click(button) }
  expect tab.is_visible("0 of 12")
  expect tab.texts(css("tbody td")) == ["1", "Nurse Fenn", "Bramble", "chair", "wild", "25"]
  expect tab.texts(css(".album small")) == List.filled(12, "yet to call")
  expect tab.count(css(".album .chair")) == 0
}
