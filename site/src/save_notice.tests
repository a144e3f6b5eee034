import json
import test_tabs { BoundingBox, BrowserTab, css, open_tab }
import ./game { Screen }
import ./page_helpers { choose_in_picker, is_inside, open_shop }
import ./rules/shop { Shop }

with test_tabs

fn says_unsaved(tab: BrowserTab) -> Bool { tab.screen().contains("couldn't be saved") }

fn dismiss_notices(tab: BrowserTab) {
  while tab.is_visible("Dismiss") { tab.click("Dismiss") }
}

test "with the storage full, every screen says that play isn't saved, until a move is" {
  tab = open_shop(Shop(1))
  if each(false, true) { tab.resize(390, 844) }
  tab.set_storage_full(true)
  tab.click("Next day")
  expect says_unsaved(tab)
  dismiss_notices(tab)
  tab.click("Find a mate")
  choose_in_picker(tab, "Bodger")
  for button in ["Pair them", "Into the yard", "Next day", "Next day"] { tab.click(button) }
  for screen in Screen.all {
    tab.click(screen.label)
    expect says_unsaved(tab)
  }

  tab.set_storage_full(false)
  expect says_unsaved(tab)
  tab.click("Next day")
  expect not says_unsaved(tab)
  tab.reload()
  expect tab.is_visible("Day 5") and tab.texts(css(".tag b")).last() == "Clover"
}

// The presses that make each move that changes the shop.
fn any_move() -> List<Text> {
  each(
    ["Next day"],
    ["Polish"],
    ["Seat Colonel Thrupp", "Oil the left post"],
    ["Rename", "Save"],
    ["Find a mate", "Pair them"],
    ["Trial", "Sell Bramble for 30 crowns"],
    ["Dealer", "Buy for 15 crowns: Dwarf Milker"],
    ["Turn Bramble loose", "Turn loose"],
    ["Ledger", "Start a new shop", "Start over"],
  )
}

fn press_all(tab: BrowserTab, presses: [Text]) {
  for button in presses {
    if button == "Save" { tab.type("Name", "Duchess") }
    tab.click(button)
    if button is "Trial" | "Seat Colonel Thrupp" { tab.type("Settle", "40") }
  }
}

// Expects the notice to be in the window, wherever that has been scrolled to, and in any dialog
// that's open. Once scrolled to the top, it has to be clear of every button.
fn expect_notice_in_sight(tab: BrowserTab, width: Int, height: Int) {
  front = if tab.count(css("dialog[open]")) > 0 { "dialog[open]" } else { ".app" }
  notice = css("{front} [role=alert]", showing: "couldn't be saved")
  in_view = BoundingBox { x: 0.0, y: 0.0, width: F64(width), height: F64(height) }
  expect tab.count(notice) == 1 and is_inside(tab.bounding_box(notice), in_view)
  tab.scroll_by(notice, 0.0, -9999.0)
  box = tab.bounding_box(notice)
  expect not tab.bounding_boxes(css("{front} button")).any(button => button.overlaps(box))
}

test "whichever move isn't saved, a notice is in sight until one is, and covers no button" {
  set_time_limit(5m)
  presses = any_move()
  (width, height) = each((1366, 768), (360, 640))
  tab = open_shop(Shop(1))
  tab.resize(width, height)
  tab.set_storage_full(true)
  press_all(tab, presses)
  dismiss_notices(tab)
  expect tab.stored(:local, "shop") == json.encode(Shop(1))
  expect_notice_in_sight(tab, width, height)

  tab.press("escape")
  tab.set_storage_full(false)
  tab.click("Next day")
  expect not says_unsaved(tab)
  stock = tab.texts(css(".stock li"))
  tab.reload()
  expect tab.texts(css(".stock li")) == stock
}

test "no dialog hides that the last move wasn't saved" {
  tab = open_shop(Shop(1))
  tab.resize(360, 640)
  tab.set_storage_full(true)
  tab.click("Next day")
  dismiss_notices(tab)
  for button in ["Find a mate", "Prospects for Miss Pim", "How to play"] {
    tab.click(button)
    expect_notice_in_sight(tab, 360, 640)
    tab.press("escape")
  }
}

test "neither a refused move nor another tab's saved one takes the notice away" {
  (tab, other) = (open_shop(Shop(1)), open_tab("/"))
  tab.set_storage_full(true)
  tab.click("Polish")
  dismiss_notices(tab)
  tab.set_storage_full(false)
  tab.click("Rename")
  tab.type("Name", "Nan")
  tab.click("Save")
  expect says_unsaved(tab)

  // To save this tab's shop now would erase the other's day.
  other.click("Next day")
  tab.click("Polish")
  expect says_unsaved(tab) and not says_unsaved(other)
  tab.reload()
  expect tab.texts(css(".stock li")) == ["Day 2", "22 crowns", "4 oil", "2 wax"]
  expect not says_unsaved(tab)
}
