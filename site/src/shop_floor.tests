import test_tabs { BrowserTab, css, open_tab, role, wait }

with test_tabs

pub fn try_chair(tab: BrowserTab, sitter: Str, chair: Str) {
  tab.click("Seat {sitter}")
  tab.click(css(".chair-picker [aria-label={chair}]"))
  wait(3s)
}

test "the feet bear the chair alone at first, and then the sitter too" {
  tab = open_tab("/")
  try_chair(tab, "Miss Pim", "Bramble")

  // Bramble is 7.4 kg and she is 58. Their weight is 6 mm ahead of the middle, and the feet
  // are 195.
  expect tab.texts(css(".load")) == ["17", "17", "16", "16"]
  expect tab.is_visible("65 kg falls 18.9 cm inside the feet")
  expect tab.count(css(".creak")) == 0 and tab.count(css(".stream")) == 7
  tab.type("Settle", "0")
  expect tab.texts(css(".load")) == ["1", "1", "2", "2"]
}

test "a creak is marked on the joints that make it" {
  tab = open_tab("/")
  try_chair(tab, "Colonel Thrupp", "Tuffet")
  expect tab.is_visible("creak!")
  expect tab.count(css(".stage .stick[data-tint=creaking]")) >= 1
  expect tab.count(css(".creak")) == tab.count(css(".stage [data-tint=creaking]"))
}

test "a trial can be stopped partway and played again, and starts afresh for another chair" {
  tab = open_tab("/")
  tab.click("Seat Colonel Thrupp")
  wait(500ms)
  tab.type("Settle", "20")
  wait(2s)
  expect tab.value("Settle") == "20"
  tab.click("Sit again")
  wait(3s)
  expect tab.value("Settle") == "40"
  tab.click(css(".chair-picker [aria-label=Nan]"))
  expect tab.value("Settle") != "40" and tab.is_visible(role(:img, "Colonel Thrupp tries Nan"))
}
