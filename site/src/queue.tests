import test_tabs { css, open_tab }
import ./page_helpers { breed_for_the_colonel, court, open_shop, sell_chair, try_chair }
import ./rules/shop { Shop }

with test_tabs

test "three customers wait, and each says what they need" {
  tab = open_tab("/")
  expect tab.texts(css(".queue button b")) == ["Miss Pim", "Young Alfie", "Colonel Thrupp"]
  expect tab.texts(css(".needs")) == [
    "Seat 39–46 cm, 35+ wide",
    "Seat 27–34 cm, 29+ wide, three legs",
    "Seat 43–51 cm, 43+ wide, back 40+",
  ]
}

test "once everyone has gone home, nobody is tried or forecast until three more call" {
  set_time_limit(2m)
  tab = open_shop(Shop(4))
  breed_for_the_colonel(tab)
  for button in ["Into the yard", "Next day", "Next day"] { tab.click(button) }
  expect tab.is_visible("Day 3") and not tab.is_visible("Someone new will call tomorrow.")
  sell_chair(tab, "Miss Pim", "Bramble")
  expect tab.is_visible("Someone new will call tomorrow.")
  sell_chair(tab, "Young Alfie", "Tuffet")
  try_chair(tab, "Colonel Thrupp", "Clover")
  for button in ["Oil the left post", "Oil the right post"] { tab.click(button) }
  sell_chair(tab, "Colonel Thrupp", "Clover")
  tab.click("Shop floor")
  expect tab.is_visible("115 crowns")
  expect tab.is_visible("Everyone has gone home happy. More will call tomorrow.")

  tab.click("Yard")
  court(tab, "Nan", "Dowel")
  for words in ["odds", "would suit"] { expect not tab.has_text(css("dialog[open]"), words) }
  tab.click("Pair them")
  expect tab.texts(css(".suited li")) == ["It would suit none of the waiting customers."]
  for button in ["Into the yard", "Next day"] { tab.click(button) }
  expect tab.texts(css(".queue button b")) == ["Mr. Heron", "Granny Oake", "Dr. Lisle"]
}
