import test_tabs { BrowserTab, css, open_tab, wait }
import ./page_helpers { court, open_shop, press_pointer }
import ./rules/shop { Shop }

with test_tabs

test "the dialog says what each parent has to pass on" {
  tab = open_tab("/")
  court(tab, "Bramble", "Bodger")
  expect tab.texts(css(".picks button[data-tint=father]")) == [
    "56 cm wide, 60 mm oak, placid",
    "2 legs, 40 cm, 56 mm oak, paws",
    "2 legs, 40 cm, 56 mm oak, paws",
    "none",
    "none",
  ]

  expect tab.texts(css(".picks button[data-tint=mother]"))[2]
    == "2 legs, 40 cm, 36 mm beech, side rungs"
}

test "picks shape the foal, and are charged for" {
  tab = open_tab("/")
  court(tab, "Bramble", "Tuffet")
  for pick in [
    "Seat from Bramble",
    "Forelegs from Bramble",
    "Hind legs from Tuffet",
    "Back from Bramble",
  ] {
    tab.click(pick)
  }

  for _ in 0..4 {
    expect tab.texts(css(".possible-foal figcaption *"))
      == ["One possible foal", "three-legged chair", "seat 30 cm high"]
    wait(1.4s)
  }

  tab.click("Pair them for 12 crowns")
  expect tab.is_visible("Say hello to Clover")
  told = tab.texts(css(".birth dd"))
  expect told[2].starts_with("from Tuffet") or told[2].starts_with("mutation")
  expect told[3].contains("from Bramble") and not told[3].contains("Tuffet")
  expect tab.count(css(".birth .chair [data-tint=mother]")) >= 5
  expect tab.count(css(".birth svg + svg .stick:not([data-tint])")) == 0

  tab.click("Into the yard")
  expect tab.is_visible("8 crowns") and tab.is_visible("6 of 10 chairs")
  expect tab.has_text(css(".chair-card .nameplate"), "foal of Bramble and Tuffet")
    and tab.is_disabled("Too young")
}

test "a pick can be changed or taken back, and a closed dialog costs nothing" {
  tab = open_tab("/")
  court(tab, "Bramble", "Nan")
  tab.click("Seat from Bramble")
  tab.click("Seat from Nan")
  expect tab.is_visible("Pair them for 3 crowns")
  tab.click("Seat from Nan")
  expect tab.is_visible("Pair them")
  tab.click("Arms from Nan")
  tab.press("escape")
  expect tab.is_visible("20 crowns") and tab.is_visible("5 of 10 chairs")
  court(tab, "Bramble", "Nan")
  expect tab.is_visible("Pair them")
}

test "picks that cost too much still have their odds, and can be taken back until they don't" {
  tab = open_tab("/")
  for button in ["Dealer", "Buy for 15 crowns: Dwarf Milker"] { tab.click(button) }
  expect tab.is_visible("5 crowns")
  court(tab, "Bramble", "Bodger")
  tab.click("Pick for Colonel Thrupp")
  expect tab.texts(css(".odds"))[2].starts_with("4 of 4 would suit")
  expect tab.is_visible("You haven't enough crowns.") and tab.is_disabled("Pair them for 9 crowns")

  for pick in ["Seat from Bodger", "Back from Bramble"] { tab.click(pick) }
  expect tab.texts(css(".odds"))[2] == "4 of 16 would suit."
  expect not tab.is_visible("You haven't enough crowns.")
  tab.click("Pair them for 3 crowns")
  expect tab.is_visible("Say hello to Tenon") and tab.is_visible("2 crowns")
}

test "parents rest until morning, and the last chair has nobody to court" {
  tab = open_tab("/")
  for mother in ["Bramble, chair", "Nan, rocker"] {
    tab.click(mother)
    tab.click("Find a mate")
    tab.click("Pair them")
    tab.press("escape")
  }

  tab.click("Bodger, stool")
  tab.click("Find a mate")
  expect tab.is_visible("No other chair is both grown and rested. Try again tomorrow.")
  expect tab.is_disabled("Pair them")
  tab.click("Not today")
  tab.click("Dowel, stool")
  expect tab.is_disabled("Resting")
  tab.click("Next day")
  expect not tab.is_disabled("Find a mate")
}

test "a double press on Pair them makes one foal, and leaves its announcement open" {
  tab = open_shop(Shop(477))
  (width, height) = each((390, 844), (700, 900))
  tab.resize(width, height)
  tab.click("Find a mate")
  tab.hover("Pair them")
  for _ in 0..2 {
    press_pointer(tab)
    wait(200ms)
  }

  wait(2s)
  expect tab.is_visible("6 of 10 chairs") and tab.is_visible("Say hello to Clover")
}

fn is_in_view(tab: BrowserTab, target: Str) -> Bool {
  (box, window) = (tab.bounding_box(target), tab.bounding_box(css("dialog[open]")))
  window.y <= box.y and box.y + box.height <= window.y + window.height
}

test "on any screen, Pair them is in view as soon as the dialog opens, and stays there" {
  tab = open_tab("/")
  (width, height) = each((390, 844), (320, 568), (844, 390), (1366, 768))
  tab.resize(width, height)
  tab.click("Find a mate")
  wait(1s)
  expect is_in_view(tab, "Pair them") and tab.bounding_box("Pair them").y < F64(height - 32)
  tab.click("Arms from Tuffet")
  tab.scroll_by(css("dialog[open]"), 0.0, 2000.0)
  expect is_in_view(tab, "Pair them for 3 crowns")
}
