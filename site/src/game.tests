// Saves that are old or damaged, and then shops that are shared between tabs.
import json
import test_tabs { BrowserTab, css, open_tab, wait }
import ./page_helpers { edited_save, old_save, open_saved, sell_bramble }
import ./rules/frame { Frame }
import ./rules/helpers { on_two_legs, tuffet }
import ./rules/shop { staged }

with test_tabs

test "a damaged save gives way to a new shop" {
  tab = open_saved(edited_save(Shop(1), [(`"crowns":20`, `"crowns":-5`)]))
  expect tab.is_visible("20 crowns") and tab.is_visible("5 of 10 chairs")
}

test "an old save opens, and its chairs keep the marks that they were given" {
  tab = open_saved(old_save.utf8_lossy())
  expect tab.texts(css(".stock li"))[..2] == ["Day 2", "22 crowns"]
  expect tab.texts(css(".tag b")) == ["Bramble", "Tuffet", "Nan", "Dowel", "Bodger", "Clover"]
  tab.click("Next day")
  tab.reload()
  tab.click("Clover, bench")
  expect tab.texts(css("[role=treeitem]"))[0] == "seat mutation: grew stouter"
}

const unread_notice =
  "Your saved shop couldn't be read. If you play on, the one that's shown here takes its place."

test "a player is told that their save couldn't be read, before a move replaces it" {
  from_a_later_version = edited_save(Shop(1), [(`"oak"`, `"yew"`)])
  tab = open_saved(from_a_later_version)
  expect tab.texts(css("[role=alert]")) == [unread_notice]
  expect tab.stored(:local, "shop") == from_a_later_version
  tab.click("Next day")
  expect tab.count(css("[role=alert]")) == 0
  expect tab.stored(:local, "shop.unread") == from_a_later_version
}

// The save with each of its figures in turn replaced.
fn with_each_figure(save: Str, figure: Int) -> List<Text> {
  var damaged = List<Text>()
  for start in 1..save.size {
    if save[start - 1] != ':' or not save[start].is_digit() { continue }
    var end = start
    while save[end].is_digit() { end += 1 }
    damaged.push("{save[..start]}{figure}{save[end..]}")
  }

  damaged
}

test "whatever figure in a save is damaged, the shop opens and works, or the player is told" {
  set_time_limit(3m)
  kid = Chair { ..Shop(1).herd[tuffet], parents: ("Ma", "Pa"), oiled: [:part(:hind, 0)] }
  tab = open_tab("/")
  for save in with_each_figure(json.encode(staged(Shop(1), herd: [kid])), each(-1, 0, 999_999)) {
    tab.store(:local, "shop", save)
    tab.reload()
    is_new_shop = tab.is_visible("5 of 10 chairs")
    expect is_new_shop == (json.try_decode<Shop>(save) is none)
    expect tab.texts(css("[role=alert]")).has(unread_notice) == is_new_shop
    if is_new_shop { continue }
    for button in ["Shop floor", "Next day", "Yard"] { tab.click(button) }
  }
}

test "a tab that's already open says so too, if another saves what it can't read" {
  tab = open_tab("/")
  tab.click("Next day")
  tab.store(:local, "shop", edited_save(Shop(1), [(`"oak"`, `"yew"`)]))
  expect tab.is_visible("Day 2") and tab.texts(css("[role=alert]")) == [unread_notice]
}

test "two tabs share one shop, and can't both sell a chair" {
  (tab, other) = (open_tab("/"), open_tab("/"))
  other.click("Seat Miss Pim")
  wait(3s)
  expect other.is_visible("Sell Bramble for 30 crowns")
  sell_bramble(tab)
  wait(3s)
  expect other.is_visible("50 crowns") and not other.is_visible("Sell Bramble for 30 crowns")
  expect other.is_visible("Sell Tuffet for 40 crowns")
}

fn breed_clover(tab: BrowserTab) {
  for button in ["Find a mate", "Pair them", "Into the yard"] { tab.click(button) }
}

test "a question left open about one shop's Clover doesn't turn the next shop's loose" {
  (tab, other) = (open_tab("/"), open_tab("/"))
  breed_clover(tab)
  tab.click("Turn Clover loose")
  for button in ["Ledger", "Start a new shop", "Start over"] { other.click(button) }
  breed_clover(other)
  tab.click("Turn loose")
  expect other.is_visible("6 of 10 chairs")
  expect tab.is_visible("Another tab has started a new shop, so nothing was changed.")
}

// Every shop's first foal has the same id and name.
fn save_with_clover(seed: Int, frame: Frame) -> Text {
  json.encode(staged(Shop(seed), herd: [Chair { id: 5, name: "Clover", frame, days_old: 2 }]))
}

test "a trial left in the background starts afresh for the next shop's Clover" {
  tab = open_saved(save_with_clover(1, Breed.ox.frame()))
  tab.click("Trial")
  wait(3s)
  tab.hide()
  tab.store(:local, "shop", save_with_clover(2, on_two_legs(Breed.ox.frame())))
  tab.show()
  wait(3s)
  expect tab.is_visible("It fell over before I'd even sat down.")
}

test "whatever a tab was in the middle of, the next shop is untouched and shows as it is" {
  set_time_limit(3m)
  (place, begun, answer): (Str, Text, Str?) = each(
    ("Yard", css("[role=treeitem]", text: "left post wild"), none),
    ("Yard", "Turn Clover loose", "Turn loose"),
    ("Yard", "Find a mate", none),
    ("Yard", "Prospects for Miss Pim", none),
    ("Shop floor", "Seat Colonel Thrupp", none),
    ("Ledger", "Start a new shop", "Start over"),
  )

  tab = open_saved(save_with_clover(1, Breed.windsor.frame()))
  tab.click(place)
  tab.click(begun)
  wait(3s)
  tab.hide()
  next_shop = save_with_clover(2, on_two_legs(Breed.ox.frame()))
  tab.store(:local, "shop", next_shop)
  tab.show()
  if answer is some(button) { tab.click(button) }
  expect tab.stored(:local, "shop") == next_shop

  fresh = open_tab("/")
  fresh.click(if place == "Shop floor" { begun } else { place })
  wait(3s)
  expect tab.texts(css("main")) == fresh.texts(css("main"))
}
