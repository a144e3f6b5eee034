import test_tabs { BrowserTab, css, open_tab, role, wait }
import ./page_helpers { choose_in_picker, press_pointer }

with test_tabs

test "the yard starts with five wild chairs, and one can be chosen" {
  tab = open_tab("/")
  expect tab.texts(css(".tag b")) == ["Bramble", "Tuffet", "Nan", "Dowel", "Bodger"]
  expect tab.is_visible("5 of 10 chairs")
  tab.click("Nan, rocker")
  expect tab.texts(css(".grazer[aria-pressed=true] b")) == ["Nan"]
}

test "the days pass, and outlast a reload" {
  tab = open_tab("/")
  expect tab.texts(css(".stock li")) == ["Day 1", "20 crowns", "4 oil", "2 wax"]
  tab.click("Next day")
  tab.reload()
  expect tab.texts(css(".stock li")) == ["Day 2", "22 crowns", "4 oil", "2 wax"]
}

test "three customers wait, and each says what they need" {
  tab = open_tab("/")
  expect tab.texts(css(".queue button b")) == ["Miss Pim", "Young Alfie", "Colonel Thrupp"]
  expect tab.texts(css(".needs")) == [
    "Seat 39–46 cm, 35+ wide",
    "Seat 27–34 cm, 29+ wide, three legs",
    "Seat 43–51 cm, 43+ wide, back 40+",
  ]
}

test "the advice follows what the shopkeeper has done" {
  tab = open_tab("/")
  expect tab.has_text(css(".advice"), "for a trial sitting")
  tab.click("Trial")
  wait(3s)
  tab.click("Sell Bramble for 30 crowns")
  tab.click("Wave them off")
  expect tab.has_text(css(".advice"), "find it a mate")
  tab.click("Find a mate")
  tab.click("Pair them")
  tab.click("Into the yard")
  expect tab.has_text(css(".advice"), "two nights to grow")
}

test "the instructions open and close" {
  tab = open_tab("/")
  tab.resize(390, 844)
  tab.click("How to play")
  expect tab.bounding_box(css(".instructions h2")).y > 0.0
  expect tab.is_visible(role(:heading, "How to keep chairs"))
  expect tab.texts(css(".instructions dt"))
    == ["Try", "Tend", "Breed", "Odds", "Prospects", "Rename", "Sell"]
  tab.click("Back to the chairs")
  expect not tab.is_visible(role(:heading, "How to keep chairs"))
}

test "the sound stays off once it's been turned off" {
  tab = open_tab("/")
  expect tab.attribute("Sound", "aria-pressed") == "true"
  tab.click("Sound")
  tab.reload()
  expect tab.attribute("Sound", "aria-pressed") == "false"
}

test "every screen fits a phone, where choosing a chair brings its buttons into view" {
  tab = open_tab("/")
  tab.resize(360, 640)
  tab.click("Bodger, stool")
  wait(1s)
  expect tab.bounding_box("Find a mate").y < 640.0
  for screen in ["Yard", "Shop floor", "Dealer", "Ledger"] {
    tab.click(screen)
    wait(3s)
    expect not tab.overflows_horizontally(css("html"))
  }
}

// Expects that each figure with a unit in these sentences is one piece, which is on one line.
fn expect_unbroken(tab: BrowserTab, sentences: Literal) {
  var figures = List<Text>()
  for sentence in tab.texts(css(sentences)) {
    words = sentence.words().list()
    for i in 1..words.size {
      if words[i].first_bytes(2) is "cm" | "mm" | "kg" { figures.push("{words[i - 1]} {words[i]}") }
    }
  }

  expect tab.texts(css("{sentences} .measure")) == figures
  for width in [320, 360, 390, 700, 1366] {
    tab.resize(width, 768)
    expect tab.bounding_boxes(css("{sentences} .measure")).all(box => box.height < 22.0)
  }
}

test "no sentence that wraps parts a figure from its unit" {
  tab = open_tab("/")
  tab.click("Find a mate")
  expect_unbroken(tab, ".wishes button")
  tab.click("Pair them")
  expect_unbroken(tab, ".pairing hgroup p")
  tab.click("Into the yard")
  tab.click("Dealer")
  expect_unbroken(tab, ".counter small")
  tab.click("Seat Colonel Thrupp")
  choose_in_picker(tab, "Tuffet")
  wait(3s)
  expect_unbroken(tab, ".gripes li")
  expect_unbroken(tab, ".floor-plan figcaption")
}

// Goes to a button that brings up something to read which is shown only once. Returns that button,
// what it brings up, and the button that puts it away.
fn approach_announcement(tab: BrowserTab, is_birth: Bool) -> (Text, Text, Text) {
  tab.store(:local, "shop", none)
  tab.reload()
  tab.click(if is_birth { "Find a mate" } else { "Trial" })
  if is_birth { return ("Pair them", "Say hello to Clover", "Into the yard") }
  tab.type("Settle", "40")
  ("Sell Bramble for 30 crowns", "Bramble goes home with Miss Pim", "Wave them off")
}

test "on any screen, an announcement outlasts a double press, wherever the second lands" {
  set_time_limit(3m)
  tab = open_tab("/")
  is_birth = each(true, false)
  for (width, height) in [(320, 568), (390, 844), (844, 390), (700, 900), (1366, 768)] {
    tab.resize(width, height)
    for (down, gap) in [(0.1, 50ms), (0.9, 450ms)] {
      (button, news, _) = approach_announcement(tab, is_birth)
      tab.hover(button)
      box = tab.bounding_box(button)
      tab.point_at(button, box.width / 2.0, box.height * down)
      press_pointer(tab)
      wait(gap)
      press_pointer(tab)
      wait(1s)
      expect tab.is_visible(news)
      expect tab.is_visible(if is_birth { "6 of 10 chairs" } else { "4 of 10 chairs" })
    }
  }
}

test "an announcement outlasts a double press of a key, and a later press closes it" {
  set_time_limit(3m)
  tab = open_tab("/")
  (button, news, _) = approach_announcement(tab, is_birth: each(true, false))
  key = each("enter", "space")
  tab.focus(button)
  for pause in [200ms, 1s] {
    tab.press(key)
    wait(pause)
    expect tab.is_visible(news)
  }

  tab.press(key)
  expect not tab.is_visible(news) and tab.count(css("dialog[open]")) == 0
}

test "an announcement's button and Escape close it at once, and a press outside it does later" {
  set_time_limit(3m)
  tab = open_tab("/")
  tab.resize(390, 844)
  (button, news, dismissal) = approach_announcement(tab, is_birth: each(true, false))
  tab.hover(button)
  press_pointer(tab)
  expect tab.is_visible(news)
  (way, pause) =
    each(("button", 0s), ("button", 1s), ("escape", 0s), ("escape", 1s), ("outside", 1s))

  wait(pause)
  match way {
    "button" => tab.click(dismissal)
    "escape" => tab.press("escape")
    else => {
      tab.point_at(css("dialog[open]"), 100.0, -20.0)
      press_pointer(tab)
    }
  }

  expect not tab.is_visible(news) and tab.count(css("dialog[open]")) == 0
}
