import test_tabs { BrowserTab, css, open_tab, wait }
import ./page_helpers { press_pointer }

with test_tabs

// Goes to a button that brings up something to read which is shown only once. Returns that button,
// what it brings up, and the button that puts it away.
fn approach_announcement(tab: BrowserTab, is_birth: Bool) -> (Text, Text, Text) {
  tab.store(:local, "shop", none)
  tab.reload()
  tab.click(if is_birth { "Find a mate" } else { "Trial" })
  if is_birth { return ("Pair them", "Say hello to Clover", "Into the yard") }
  tab.type("Settle", "40")
  ("Sell Bramble for 30 crowns", "Bramble goes home with Miss Pim", "Wave them off")
}

test "on any screen, an announcement outlasts a double press, wherever the second lands" {
  set_time_limit(3m)
  tab = open_tab("/")
  is_birth = each(true, false)
  for (width, height) in [(320, 568), (390, 844), (844, 390), (700, 900), (1366, 768)] {
    tab.resize(width, height)
    for (down, gap) in [(0.1, 50ms), (0.9, 450ms)] {
      (button, news, _) = approach_announcement(tab, is_birth)
      tab.hover(button)
      box = tab.bounding_box(button)
      tab.point_at(button, box.width / 2.0, box.height * down)
      press_pointer(tab)
      wait(gap)
      press_pointer(tab)
      wait(1s)
      expect tab.is_visible(news)
      expect tab.is_visible(if is_birth { "6 of 10 chairs" } else { "4 of 10 chairs" })
    }
  }
}

test "an announcement outlasts a double press of a key, and a later press closes it" {
  set_time_limit(3m)
  tab = open_tab("/")
  (button, news, _) = approach_announcement(tab, is_birth: each(true, false))
  key = each("enter", "space")
  tab.focus(button)
  for pause in [200ms, 1s] {
    tab.press(key)
    wait(pause)
    expect tab.is_visible(news)
  }

  tab.press(key)
  expect not tab.is_visible(news) and tab.count(css("dialog[open]")) == 0
}

test "an announcement's button and Escape close it at once, and a press outside it does later" {
  set_time_limit(3m)
  tab = open_tab("/")
  tab.resize(390, 844)
  (button, news, dismissal) = approach_announcement(tab, is_birth: each(true, false))
  tab.hover(button)
  press_pointer(tab)
  expect tab.is_visible(news)
  (way, pause) =
    each(("button", 0s), ("button", 1s), ("escape", 0s), ("escape", 1s), ("outside", 1s))

  wait(pause)
  match way {
    "button" => tab.click(dismissal)
    "escape" => tab.press("escape")
    else => {
      tab.point_at(css("dialog[open]"), 100.0, -20.0)
      press_pointer(tab)
    }
  }

  expect not tab.is_visible(news) and tab.count(css("dialog[open]")) == 0
}

test "a birth has its own half second, however long the mate dialog was open before it" {
  tab = open_tab("/")
  (button, news, _) = approach_announcement(tab, is_birth: true)
  wait(each(300ms, 1s))
  tab.press_in(button, "enter")
  wait(450ms)
  tab.press("enter")
  expect tab.is_visible(news)
  wait(100ms)
  tab.press("enter")
  expect not tab.is_visible(news)
}
