// The page as a whole. The tests of each screen and dialog are beside its own file.
import test_tabs { css, open_tab, role, wait }
import ./page_helpers { open_shop }
import ./rules/shop { Shop }

with test_tabs

test "the yard starts with five wild chairs, and one can be chosen" {
  tab = open_tab("/")
  expect tab.texts(css(".tag b")) == ["Bramble", "Tuffet", "Nan", "Dowel", "Bodger"]
  expect tab.is_visible("5 of 10 chairs")
  tab.click("Nan, rocker")
  expect tab.texts(css(".grazer[aria-pressed=true] b")) == ["Nan"]
}

test "the days pass, and outlast a reload" {
  tab = open_tab("/")
  expect tab.texts(css(".stock li")) == ["Day 1", "20 crowns", "4 oil", "2 wax"]
  tab.click("Next day")
  tab.reload()
  expect tab.texts(css(".stock li")) == ["Day 2", "22 crowns", "4 oil", "2 wax"]
}

test "the sound stays off once it's been turned off" {
  tab = open_tab("/")
  expect tab.attribute("Sound", "aria-pressed") == "true"
  tab.click("Sound")
  tab.reload()
  expect tab.attribute("Sound", "aria-pressed") == "false"
}

test "every screen fits a phone, where choosing a chair brings its buttons into view" {
  tab = open_tab("/")
  tab.resize(360, 640)
  tab.click("Bodger, stool")
  wait(1s)
  expect tab.bounding_box("Find a mate").y < 640.0
  for screen in ["Yard", "Shop floor", "Dealer", "Ledger"] {
    tab.click(screen)
    wait(3s)
    expect not tab.overflows_horizontally(css("html"))
  }
}

test "nothing that's clicked at random breaks the page" {
  set_time_limit(3m)
  tab = open_tab("/")
  tab.run_random_steps(120)
  expect tab.count(css(".app")) == 1
}

test "README.md's first sale and first foal go as it says, in any new shop" {
  tab = open_shop(Shop(each(0..8)))
  tab.click("Seat Miss Pim")
  wait(3s)
  expect tab.is_visible("Nothing bothered me at all. I'll take it!")
  for button in ["Sell Bramble for 30 crowns", "Wave them off"] { tab.click(button) }
  expect tab.is_visible("50 crowns") and tab.is_visible("1 of 12")

  tab.click("Prospects for Young Alfie")
  expect tab.texts(css(".prospect"))[..2] == [
    "Tuffet Needs no care.",
    "Tuffet and Bodger 16 of 32 would suit, or all with 1 pick for 3 crowns. Ready now.",
  ]

  tab.click(css(".prospect", showing: "Tuffet and Bodger"))
  expect tab.attribute("Hind legs from Tuffet", "aria-pressed") == "true"
  tab.click("Pair them for 3 crowns")
  expect tab.is_visible("Say hello to Clover")
  for button in ["Into the yard", "Next day", "Next day"] { tab.click(button) }
  expect tab.texts(css(".stock li"))[..2] == ["Day 3", "51 crowns"]
  expect tab.is_visible("Seat Mr. Heron")
  for button in ["Seat Young Alfie", "Clover"] { tab.click(button) }
  expect tab.is_visible(role(:img, "Young Alfie tries Clover"))
}
