import test_tabs { css }
import ./page_helpers { open_shop, sell_bramble }
import ./rules/helpers { tuffet }
import ./rules/shop { Shop, staged }

with test_tabs

test "seating the last villager ends the game, and the shop stays open" {
  sales = List.filled_by(11, i => Sale {
    day: 1,
    customer: i + 1,
    chair: Shop(1).herd[tuffet],
    crowns: 5,
  })

  tab = open_shop(staged(Shop(1), sales: sales))
  tab.click("Next day")
  sell_bramble(tab)
  expect tab.is_visible("The whole village is sitting comfortably")
  expect tab.has_text(css("dialog"), "all 12, in 2 days")
  tab.click("Wave them off")
  tab.click("Next day")
  expect tab.is_visible("12 of 12") and tab.count(css(".queue .caller")) == 3
}
