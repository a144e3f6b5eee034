import test_tabs { BrowserTab, css, open_tab, role, wait }
import ./page_helpers { choose_in_picker, open_shop, sell_chair, try_chair }
import ./rules/helpers { first_foal, lisle }
import ./rules/shop { Shop, staged }

with test_tabs

test "the feet bear the chair alone at first, and then the sitter too" {
  tab = open_tab("/")
  try_chair(tab, "Miss Pim", "Bramble")

  // Bramble is 7.4 kg and she is 58. Their weight is 6 mm ahead of the middle, and the feet
  // are 195.
  expect tab.texts(css(".load")) == ["17", "17", "16", "16"]
  expect tab.is_visible("65 kg falls 18.9 cm inside the feet")
  expect tab.count(css(".creak")) == 0 and tab.count(css(".stream")) == 7
  tab.type("Settle", "0")
  expect tab.texts(css(".load")) == ["1", "1", "2", "2"]
}

test "a creak is marked on the joints that make it" {
  tab = open_tab("/")
  try_chair(tab, "Colonel Thrupp", "Tuffet")
  expect tab.is_visible("creak!")
  expect tab.count(css(".stage .stick[data-tint=creaking]")) >= 1
  expect tab.count(css(".creak")) == tab.count(css(".stage [data-tint=creaking]"))
}

test "a trial can be stopped partway and played again, and starts afresh for another chair" {
  tab = open_tab("/")
  tab.click("Seat Colonel Thrupp")
  wait(500ms)
  tab.type("Settle", "20")
  wait(2s)
  expect tab.value("Settle") == "20"
  tab.click("Sit again")
  wait(3s)
  expect tab.value("Settle") == "40"
  choose_in_picker(tab, "Nan")
  expect tab.value("Settle") != "40" and tab.is_visible(role(:img, "Colonel Thrupp tries Nan"))
}

// The angle that the trial is seen from, and how solid its sitter is.
fn turn_and_opacity(tab: BrowserTab) -> (Text, Text?) {
  (tab.value("Turn"), tab.attribute(css(".stage g[opacity]"), "opacity"))
}

test "Turn and See through last from one trial to the next, until a reload" {
  set_time_limit(2m)
  tab = open_tab("/")
  try_chair(tab, "Miss Pim", "Bramble")
  tab.type("Turn", "40")
  tab.click("See through")
  expect turn_and_opacity(tab) == ("40", some("0.25"))
  tab.click("Yard")
  try_chair(tab, "Young Alfie", "Tuffet")
  expect turn_and_opacity(tab) == ("40", some("0.25"))
  tab.reload()
  try_chair(tab, "Young Alfie", "Tuffet")
  expect turn_and_opacity(tab) == ("-28", some("1"))
}

test "a customer who's suited buys, once they've settled" {
  tab = open_tab("/")
  tab.click("Seat Miss Pim")
  expect tab.is_visible("Let me just settle…") and not tab.is_visible("Sell Bramble for 30 crowns")
  wait(3s)
  expect tab.is_visible("Nothing bothered me at all. I'll take it!")
    and tab.is_visible("Sell Bramble for 30 crowns")
  tab.click("Polish")
  tab.click("Sell Bramble for 35 crowns")
  expect tab.is_visible("Bramble goes home with Miss Pim")
  expect tab.is_visible("That's 35 crowns in the till, and 11 villagers still standing.")
  tab.click("Wave them off")
  expect tab.is_visible("55 crowns")
    and tab.is_visible("1 of 12")
    and tab.is_visible("4 of 10 chairs")
  expect tab.texts(css(".queue button b")) == ["Young Alfie", "Colonel Thrupp"]
}

test "a customer who isn't suited says why, and can't be sold to" {
  tab = open_tab("/")
  try_chair(tab, "Young Alfie", "Bodger")
  expect tab.texts(css(".gripes .serious")) == [
    "The seat is 46 cm high, and I need 27 to 34. My feet are dangling.",
    "I had my heart set on three legs.",
    "I don't think it likes me.",
  ]
  expect tab.texts(css(".gripes li:not(.serious)")) == ["The seat is rather deep for my legs."]
  expect tab.count(css(".verdict .primary")) == 0
}

test "a seat that's refused is set beside the range, and one that's a little off still sells" {
  tab = open_tab("/")
  try_chair(tab, "Colonel Thrupp", "Nan")
  expect tab.is_visible("The seat is 39 cm high, and I need 43 to 51. My knees are round my ears.")
  try_chair(tab, "Miss Pim", "Dowel")
  expect tab.is_visible("The seat is 53 cm high, and I need 39 to 46. My feet are dangling.")
  try_chair(tab, "Miss Pim", "Bodger")
  expect tab.texts(css(".gripes li")) == ["It's 3 cm higher than I'd like."]
  expect tab.is_visible("Sell Bodger for 25 crowns")
}

// Sells the first two villagers a chair each, which brings in Mr. Heron and Granny Oake.
fn reach_day_two(tab: BrowserTab) {
  sell_chair(tab, "Miss Pim", "Bramble")
  sell_chair(tab, "Young Alfie", "Tuffet")
  tab.click("Next day")
}

test "a chair tips when the weight leaves its feet, and stands again if the sitter sits back" {
  tab = open_tab("/")
  reach_day_two(tab)
  try_chair(tab, "Mr. Heron", "Dowel")
  expect tab.is_visible("It tipped me out forward!")
    and tab.has_text(css(".floor-plan"), "outside the feet")
  expect tab.count(css(".stage [data-mood=dizzy]")) == 1
  tab.type("Settle", "10")
  expect tab.has_text(css(".floor-plan"), "inside the feet")
    and tab.count(css(".stage [data-mood=dizzy]")) == 0
}

test "oiling the joints that creak wins a sale, and they keep their places in the list" {
  tab = open_tab("/")
  reach_day_two(tab)
  try_chair(tab, "Granny Oake", "Nan")
  expect tab.texts(css(".gripes li"))
    == ["The left post creaked, and so did 3 other joints. People looked at me."]
  expect tab.texts(css(".joints b"))[..2] == ["110%", "110%"]
  tab.click("Oil the left post")
  expect tab.texts(css(".joints b"))[..2] == ["77%", "110%"]
  tab.click("Oil the left hind leg")
  tab.click("Oil the right hind leg")
  expect tab.texts(css(".gripes li")) == ["The right post creaked. People looked at me."]
  tab.click("Oil the right post")
  expect tab.is_visible("Sell Nan for 40 crowns") and tab.count(css(".creak")) == 0
}

test "a foal isn't offered for sitting until it's grown" {
  tab = open_tab("/")
  tab.click("Find a mate")
  tab.click("Pair them")
  tab.click("Into the yard")
  expect tab.is_disabled("Trial")
  tab.click("Shop floor")
  tab.click("Next day")
  expect not tab.texts(css(".chair-picker b")).has("Clover")
  tab.click("Next day")
  expect tab.texts(css(".chair-picker b")).has("Clover")
}

test "the floor plan and the gauges are drawn from the trial's figures" {
  tab = open_tab("/")
  try_chair(tab, "Miss Pim", "Bramble")
  expect tab.attribute(css(".floor-plan .stance"), "d")
    == "M -200.0 -195.0 L 200.0 -195.0 L 200.0 195.0 L -200.0 195.0 Z"
  expect tab.attribute(css(".floor-plan .weight"), "cx") == "0"
  expect tab.attribute(css(".floor-plan .weight"), "cy") == "6"

  // A gauge is full at 200%, so that creaking starts at its middle.
  try_chair(tab, "Colonel Thrupp", "Bramble")
  expect tab.texts(css(".joints li:first-child :is(b, span:first-child:not([style]))"))
    == ["left side rung", "138%"]
  expect tab.attribute(css(".joints li:first-child .gauge span"), "style") == "width: 69%;"
  expect tab.count(css(".joints li")) == tab.count(css(".stage [data-tint=creaking]"))
}

test "a chair's face shows whether it takes to its sitter" {
  tab = open_tab("/")
  try_chair(tab, "Young Alfie", "Bodger")
  expect tab.attribute(css(".stage .chair-face"), "data-mood") == "wary"
  tab.click("Polish")
  tab.click("Polish")
  expect tab.attribute(css(".stage .chair-face"), "data-mood") == "fond"
  expect tab.is_visible("Bodger takes to Young Alfie.")
}

test "the floor plan's caption keeps each figure with its unit" {
  tab = open_tab("/")
  tab.click("Seat Miss Pim")
  wait(3s)
  for width in [1366, 360] {
    tab.resize(width, 768)
    expect tab.texts(css(".floor-plan .measure")) == ["65 kg", "18.9 cm"]
    expect tab.bounding_boxes(css(".floor-plan .measure")).all(box => box.height < 20.0)
  }
}

test "the floor plan and the green patch take in both tips of each runner" {
  rocker = Chair { ..first_foal(623, "Nan", "Bramble"), days_old: 2 }
  tab = open_shop(staged(Shop(1), herd: [rocker], waiting: [lisle]))
  tab.click("Seat Dr. Lisle")
  wait(3s)
  expect tab.count(css(".floor-plan .foot")) == 5
  expect tab.attribute(css(".floor-plan .stance"), "d")
    == "M -202.0 -313.0 L 202.0 -313.0 L 202.0 313.0 L -202.0 313.0 Z"
  expect tab.attribute(css(".stage .stance"), "d")?.split_text(" L ").list().size == 4
  expect tab.is_visible("81 kg falls 8.0 cm inside the feet")
  expect tab.is_visible("The seat is 39 cm high, and I need 42 to 49. My knees are round my ears.")
  expect not tab.has_text(css(".verdict"), "tipped")
}
