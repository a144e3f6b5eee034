import test_tabs { css, open_tab, role, wait }

with test_tabs

test "the advice follows what the shopkeeper has done" {
  tab = open_tab("/")
  expect tab.has_text(css(".advice"), "for a trial sitting")
  tab.click("Trial")
  wait(3s)
  tab.click("Sell Bramble for 30 crowns")
  tab.click("Wave them off")
  expect tab.has_text(css(".advice"), "find it a mate")
  tab.click("Find a mate")
  tab.click("Pair them")
  tab.click("Into the yard")
  expect tab.has_text(css(".advice"), "two nights to grow")
}

test "the instructions open and close" {
  tab = open_tab("/")
  tab.resize(390, 844)
  tab.click("How to play")
  expect tab.bounding_box(css(".instructions h2")).y > 0.0
  expect tab.is_visible(role(:heading, "How to keep chairs"))
  expect tab.texts(css(".instructions dt"))
    == ["Try", "Tend", "Breed", "Odds", "Prospects", "Rename", "Sell"]
  tab.click("Back to the chairs")
  expect not tab.is_visible(role(:heading, "How to keep chairs"))
}
