// The steps and questions that several of the page's tests share. Chairs and customers to try them
// on are in rules/helpers.tests, and rules/shop.tests can stage a shop.
import json
import test_tabs { BoundingBox, BrowserTab, css, open_tab, wait }
import ./rules/shop { Shop }

// This was saved when a part could have only one mark.
pub const old_save: [u8] = embed "old_saves/one_mark_each.json"

pub fn open_shop(shop: Shop) -> BrowserTab { open_saved(json.encode(shop)) }

pub fn open_saved(text: Str) -> BrowserTab {
  tab = open_tab("/")
  load_save(tab, text)
  tab
}

// For a test of many shops, this is quicker than a tab for each.
pub fn load_save(tab: BrowserTab, text: Str) {
  tab.store(:local, "shop", text)
  tab.reload()
}

// A shop's save with some of its text replaced, for what no Shop could hold or no move could make.
pub fn edited_save(shop: Shop, edits: [(Str, Str)]) -> Text {
  var save = json.encode(shop)
  for (was, now) in edits {
    if not save.contains(was) {
      panic("the save doesn't have the text that's to be replaced")
    }

    save = save.replace(was, now)
  }

  save
}

pub fn choose_in_yard(tab: BrowserTab, name: Str) { tab.click(css(".grazer", showing: name)) }

// The picker is the row of portraits in the mate dialog and on the shop floor.
pub fn choose_in_picker(tab: BrowserTab, name: Str) {
  tab.click(css(".chair-picker [aria-label=\"{name}\"]"))
}

// Opens the mate dialog for two chairs.
pub fn court(tab: BrowserTab, mother: Str, father: Str) {
  choose_in_yard(tab, mother)
  tab.click("Find a mate")
  choose_in_picker(tab, father)
}

// Leaves a new shop at its first birth.
pub fn breed_for_the_colonel(tab: BrowserTab) {
  court(tab, "Bramble", "Bodger")
  tab.click("Pick for Colonel Thrupp")
  expect tab.texts(css(".odds"))[2] == "4 of 4 would suit, with 5 drops of oil for the neediest."
  tab.click("Pair them for 9 crowns")
}

// Seats a customer, and waits for them to settle.
pub fn try_chair(tab: BrowserTab, sitter: Str, chair: Str) {
  tab.click("Seat {sitter}")
  choose_in_picker(tab, chair)
  wait(3s)
}

pub fn sell_chair(tab: BrowserTab, buyer: Str, chair: Str) {
  try_chair(tab, buyer, chair)
  tab.click(css(".verdict .primary"))
  tab.click("Wave them off")
}

// The first sale that any new shop can make. Its send-off is left open.
pub fn sell_bramble(tab: BrowserTab) {
  tab.click("Seat Miss Pim")
  wait(3s)
  tab.click("Sell Bramble for 30 crowns")
}

// Presses wherever the pointer is. The browser counts two of these apart, and not as a double
// click.
pub fn press_pointer(tab: BrowserTab) {
  tab.pointer_down()
  tab.pointer_up()
}

pub fn is_inside(inner: BoundingBox, outer: BoundingBox) -> Bool {
  outer.x <= inner.x
    and inner.x + inner.width <= outer.x + outer.width
    and outer.y <= inner.y
    and inner.y + inner.height <= outer.y + outer.height
}
