import test_tabs { css, open_tab, role }

with test_tabs

test "the card gives the chosen chair's measures" {
  tab = open_tab("/")
  tab.click("Nan, rocker")
  expect tab.is_visible("A doting rocker, born wild.")
  expect tab.texts(css(".measures dd"))[..4] == ["39 cm", "46 cm", "40 cm", "64 cm"]
  tab.click("Tuffet, three-legged stool")
  expect tab.texts(css(".measures dd")) == ["31 cm", "33 cm", "31 cm", "none", "2.4 kg", "0 of 3"]
}

test "polish uses up the day's wax, and stops at three coats" {
  tab = open_tab("/")
  tab.click("Polish")
  tab.click("Polish")
  expect tab.is_visible("2 of 3") and tab.is_visible("0 wax") and tab.is_disabled("No wax left")
  tab.click("Next day")
  tab.click("Polish")
  expect tab.is_disabled("Gleaming") and tab.is_visible("1 wax")
}

test "a part that's chosen in the tree lights up, and can be oiled once" {
  tab = open_tab("/")
  tab.click(css("[role=treeitem]", text: "right foreleg wild"))
  expect tab.count(css(".chair-card [data-tint=chosen]")) == 1
  tab.click("Oil the right foreleg")
  expect tab.is_disabled("The right foreleg is oiled") and tab.is_visible("3 oil")

  // The choice of part doesn't carry over to a chair that may not have it.
  tab.click("Bodger, stool")
  expect tab.count(css(".chair-card [data-tint=chosen]")) == 0
}

test "a chair is turned loose only after a second thought" {
  tab = open_tab("/")
  tab.click("Turn Bramble loose")
  tab.press("escape")
  expect tab.is_visible("5 of 10 chairs")
  tab.click("Turn Bramble loose")
  tab.click("Turn loose")
  expect tab.texts(css(".tag b")) == ["Tuffet", "Nan", "Dowel", "Bodger"]
  expect tab.is_visible(role(:heading, "Tuffet"))
}

test "a chair that another tab has turned loose isn't mistaken for another" {
  (tab, other) = (open_tab("/"), open_tab("/"))
  tab.click("Turn Bramble loose")
  other.click("Turn Bramble loose")
  other.click("Turn loose")
  tab.click("Turn loose")
  expect tab.is_visible("4 of 10 chairs")
    and tab.is_visible("That chair isn't in the yard any more.")
}
