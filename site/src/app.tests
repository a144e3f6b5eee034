import test_tabs { css, open_tab, wait }

with test_tabs

test "the yard starts with five wild chairs, and one can be chosen" {
  tab = open_tab("/")
  expect tab.texts(css(".tag b")) == ["Bramble", "Tuffet", "Nan", "Dowel", "Bodger"]
  expect tab.is_visible("5 of 10 chairs")
  tab.click("Nan, rocker")
  expect tab.texts(css(".grazer[aria-pressed=true] b")) == ["Nan"]
}

test "the days pass, and outlast a reload" {
  tab = open_tab("/")
  expect tab.texts(css(".stock li")) == ["Day 1", "20 crowns", "4 oil", "2 wax"]
  tab.click("Next day")
  tab.reload()
  expect tab.texts(css(".stock li")) == ["Day 2", "22 crowns", "4 oil", "2 wax"]
}

test "the sound stays off once it's been turned off" {
  tab = open_tab("/")
  expect tab.attribute("Sound", "aria-pressed") == "true"
  tab.click("Sound")
  tab.reload()
  expect tab.attribute("Sound", "aria-pressed") == "false"
}

test "every screen fits a phone, where choosing a chair brings its buttons into view" {
  tab = open_tab("/")
  tab.resize(360, 640)
  tab.click("Bodger, stool")
  wait(1s)
  expect tab.bounding_box("Find a mate").y < 640.0
  for screen in ["Yard", "Shop floor", "Dealer", "Ledger"] {
    tab.click(screen)
    wait(3s)
    expect not tab.overflows_horizontally(css("html"))
  }
}

test "nothing that's clicked at random breaks the page" {
  set_time_limit(3m)
  tab = open_tab("/")
  tab.run_random_steps(120)
  expect tab.count(css(".app")) == 1
}
