// Games that start from an odd saved state, or that are shared between tabs.
import json
import test_tabs { BoundingBox, BrowserTab, css, open_tab, wait }
import ./page_helpers {
  choose_in_picker, edited_save, is_inside, old_save, open_saved, open_shop, press_pointer,
  sell_bramble,
}
import ./rules/frame { Assembly, Frame, Place }
import ./rules/helpers { on_two_legs, tuffet }
import ./rules/parts { Part, SeatWidth, Shape, Temper }
import ./rules/shop { staged }

with test_tabs

test "seating the last villager ends the game, and the shop stays open" {
  sales = List.filled_by(11, i => Sale {
    day: 1,
    customer: i + 1,
    chair: Shop(1).herd[tuffet],
    crowns: 5,
  })

  tab = open_shop(staged(Shop(1), sales: sales))
  tab.click("Next day")
  sell_bramble(tab)
  expect tab.is_visible("The whole village is sitting comfortably")
  expect tab.has_text(css("dialog"), "all 12, in 2 days")
  tab.click("Wave them off")
  tab.click("Next day")
  expect tab.is_visible("12 of 12") and tab.count(css(".queue .caller")) == 3
}

test "a damaged save gives way to a new shop" {
  tab = open_saved(edited_save(Shop(1), [(`"crowns":20`, `"crowns":-5`)]))
  expect tab.is_visible("20 crowns") and tab.is_visible("5 of 10 chairs")
}

test "two tabs share one shop, and can't both sell a chair" {
  (tab, other) = (open_tab("/"), open_tab("/"))
  other.click("Seat Miss Pim")
  wait(3s)
  expect other.is_visible("Sell Bramble for 30 crowns")
  sell_bramble(tab)
  wait(3s)
  expect other.is_visible("50 crowns") and not other.is_visible("Sell Bramble for 30 crowns")
  expect other.is_visible("Sell Tuffet for 40 crowns")
}

test "nothing that's clicked at random breaks the page" {
  set_time_limit(3m)
  tab = open_tab("/")
  tab.run_random_steps(120)
  expect tab.count(css(".app")) == 1
}

test "the tree and the colors give each part's parent or mutation" {
  var frame = Breed.ox.frame()
  frame.seat_origin = :parent("Pa")
  frame.put(Breed.milker.frame().hind.passed_on_by("Ma"))
  frame.put(Breed.milker.frame().fore.passed_on_by("Ma"))
  frame.fore.reshape(1, Shape { ..frame.fore.parts[1].shape, girth: 53 })
  frame.fore.relabel(1, :mutation(:stouter))
  tab = open_shop(staged(Shop(1), herd: [
    Chair { id: 0, name: "Kid", frame, parents: ("Ma", "Pa") },
  ]))
  expect tab.texts(css("[role=treeitem]")) == [
    "seat from Pa",
    "left foreleg from Ma",
    "right foreleg mutation: grew stouter",
    "middle hind leg from Ma",
  ]

  expect tab.count(css(".chair-card .chair [data-tint]")) == 0
  tab.click("Color by parent")
  expect tab.attribute(css(".chair-card .seat"), "data-tint") == "father"
  expect tab.count(css(".chair-card .stick[data-tint=mother]")) == 2
  expect tab.count(css(".chair-card .stick[data-tint=mutant]")) == 1
  expect tab.texts(css(".legend [data-tint=mother]")) == ["Ma"]
}

test "the birth announcement and the list of parts give all of a seat's marks" {
  tab = open_shop(Shop(477))
  tab.click("Find a mate")
  choose_in_picker(tab, "Bodger")
  tab.click("Pair them")
  marks = "mutation: forgot to stop growing sideways and grew stouter"
  expect tab.texts(css(".birth dd")) == [marks, "from Bramble", "from Bramble", "none", "none"]
  expect tab.attribute(css(".birth .seat[data-tint]"), "data-tint") == "mutant"
  tab.click("Into the yard")
  expect tab.texts(css("[role=treeitem]"))[0] == "seat {marks}"
}

test "an old save opens, and its chairs keep the marks that they were given" {
  tab = open_saved(old_save.utf8_lossy())
  expect tab.texts(css(".stock li"))[..2] == ["Day 2", "22 crowns"]
  expect tab.texts(css(".tag b")) == ["Bramble", "Tuffet", "Nan", "Dowel", "Bodger", "Clover"]
  tab.click("Next day")
  tab.reload()
  tab.click("Clover, bench")
  expect tab.texts(css("[role=treeitem]"))[0] == "seat mutation: grew stouter"
}

test "the list of parts shows the longest marks in full" {
  var frame = Breed.milker.frame()
  frame.seat_origin = :mutations([:benched, :moody])
  frame.hind.relabel(0, :mutations([:fused, :splayed]))
  tab = open_shop(staged(Shop(1), herd: [
    Chair { id: 0, name: "Kid", frame, oiled: [:seat, :part(:hind, 0)] },
  ]))
  for width in [1366, 360] {
    tab.resize(width, 1600)
    expect not tab.overflows_horizontally(css("[role=treeitem] *"))
    rows = tab.bounding_boxes(css("[role=treeitem]"))
    expect rows.size == 4
      and every i in 1..rows.size { rows[i].y >= rows[i - 1].y + rows[i - 1].height - 0.5 }
    for words in tab.bounding_boxes(css("[role=treeitem] span")) {
      expect rows.any(row => is_inside(words, row))
    }
  }
}

fn breed_clover(tab: BrowserTab) {
  for button in ["Find a mate", "Pair them", "Into the yard"] { tab.click(button) }
}

test "a question left open about one shop's Clover doesn't turn the next shop's loose" {
  (tab, other) = (open_tab("/"), open_tab("/"))
  breed_clover(tab)
  tab.click("Turn Clover loose")
  for button in ["Ledger", "Start a new shop", "Start over"] { other.click(button) }
  breed_clover(other)
  tab.click("Turn loose")
  expect other.is_visible("6 of 10 chairs")
  expect tab.is_visible("Another tab has started a new shop, so nothing was changed.")
}

// Every shop's first foal has the same id and name.
fn save_with_clover(seed: Int, frame: Frame) -> Text {
  json.encode(staged(Shop(seed), herd: [Chair { id: 5, name: "Clover", frame, days_old: 2 }]))
}

test "a trial left in the background starts afresh for the next shop's Clover" {
  tab = open_saved(save_with_clover(1, Breed.ox.frame()))
  tab.click("Trial")
  wait(3s)
  tab.hide()
  tab.store(:local, "shop", save_with_clover(2, on_two_legs(Breed.ox.frame())))
  tab.show()
  wait(3s)
  expect tab.is_visible("It fell over before I'd even sat down.")
}

test "whatever a tab was in the middle of, the next shop is untouched and shows as it is" {
  set_time_limit(3m)
  (place, begun, answer): (Str, Text, Str?) = each(
    ("Yard", css("[role=treeitem]", text: "left post wild"), none),
    ("Yard", "Turn Clover loose", "Turn loose"),
    ("Yard", "Find a mate", none),
    ("Yard", "Prospects for Miss Pim", none),
    ("Shop floor", "Seat Colonel Thrupp", none),
    ("Ledger", "Start a new shop", "Start over"),
  )

  tab = open_saved(save_with_clover(1, Breed.windsor.frame()))
  tab.click(place)
  tab.click(begun)
  wait(3s)
  tab.hide()
  next_shop = save_with_clover(2, on_two_legs(Breed.ox.frame()))
  tab.store(:local, "shop", next_shop)
  tab.show()
  if answer is some(button) { tab.click(button) }
  expect tab.stored(:local, "shop") == next_shop

  fresh = open_tab("/")
  fresh.click(if place == "Shop floor" { begun } else { place })
  wait(3s)
  expect tab.texts(css("main")) == fresh.texts(css("main"))
}

const unread_notice =
  "Your saved shop couldn't be read. If you play on, the one that's shown here takes its place."

test "a player is told that their save couldn't be read, before a move replaces it" {
  from_a_later_version = edited_save(Shop(1), [(`"oak"`, `"yew"`)])
  tab = open_saved(from_a_later_version)
  expect tab.texts(css("[role=alert]")) == [unread_notice]
  expect tab.stored(:local, "shop") == from_a_later_version
  tab.click("Next day")
  expect tab.count(css("[role=alert]")) == 0
  expect tab.stored(:local, "shop.unread") == from_a_later_version
}

// The save with each of its figures in turn replaced.
fn with_each_figure(save: Str, figure: Int) -> List<Text> {
  var damaged = List<Text>()
  for start in 1..save.size {
    if save[start - 1] != ':' or not save[start].is_digit() { continue }
    var end = start
    while save[end].is_digit() { end += 1 }
    damaged.push("{save[..start]}{figure}{save[end..]}")
  }

  damaged
}

test "whatever figure in a save is damaged, the shop opens and works, or the player is told" {
  set_time_limit(3m)
  kid = Chair { ..Shop(1).herd[tuffet], parents: ("Ma", "Pa"), oiled: [:part(:hind, 0)] }
  tab = open_tab("/")
  for save in with_each_figure(json.encode(staged(Shop(1), herd: [kid])), each(-1, 0, 999_999)) {
    tab.store(:local, "shop", save)
    tab.reload()
    is_new_shop = tab.is_visible("5 of 10 chairs")
    expect is_new_shop == (json.try_decode<Shop>(save) is none)
    expect tab.texts(css("[role=alert]")).has(unread_notice) == is_new_shop
    if is_new_shop { continue }
    for button in ["Shop floor", "Next day", "Yard"] { tab.click(button) }
  }
}

test "a tab that's already open says so too, if another saves what it can't read" {
  tab = open_tab("/")
  tab.click("Next day")
  tab.store(:local, "shop", edited_save(Shop(1), [(`"oak"`, `"yew"`)]))
  expect tab.is_visible("Day 2") and tab.texts(css("[role=alert]")) == [unread_notice]
}

fn says_unsaved(tab: BrowserTab) -> Bool { tab.screen().contains("couldn't be saved") }

fn dismiss_notices(tab: BrowserTab) {
  while tab.is_visible("Dismiss") { tab.click("Dismiss") }
}

test "with the storage full, every screen says that play isn't saved, until a move is" {
  tab = open_shop(Shop(1))
  if each(false, true) { tab.resize(390, 844) }
  tab.set_storage_full(true)
  tab.click("Next day")
  expect says_unsaved(tab)
  dismiss_notices(tab)
  tab.click("Find a mate")
  choose_in_picker(tab, "Bodger")
  for button in ["Pair them", "Into the yard", "Next day", "Next day"] { tab.click(button) }
  for screen in Screen.all {
    tab.click(screen.label)
    expect says_unsaved(tab)
  }

  tab.set_storage_full(false)
  expect says_unsaved(tab)
  tab.click("Next day")
  expect not says_unsaved(tab)
  tab.reload()
  expect tab.is_visible("Day 5") and tab.texts(css(".tag b")).last() == "Clover"
}

// The presses that make each move that changes the shop.
fn any_move() -> List<Text> {
  each(
    ["Next day"],
    ["Polish"],
    ["Seat Colonel Thrupp", "Oil the left post"],
    ["Rename", "Save"],
    ["Find a mate", "Pair them"],
    ["Trial", "Sell Bramble for 30 crowns"],
    ["Dealer", "Buy for 15 crowns: Dwarf Milker"],
    ["Turn Bramble loose", "Turn loose"],
    ["Ledger", "Start a new shop", "Start over"],
  )
}

fn press_all(tab: BrowserTab, presses: [Text]) {
  for button in presses {
    if button == "Save" { tab.type("Name", "Duchess") }
    tab.click(button)
    if button is "Trial" | "Seat Colonel Thrupp" { tab.type("Settle", "40") }
  }
}

// Expects the notice to be in the window, wherever that has been scrolled to, and in any dialog
// that's open. Once scrolled to the top, it has to be clear of every button.
fn expect_notice_in_sight(tab: BrowserTab, width: Int, height: Int) {
  front = if tab.count(css("dialog[open]")) > 0 { "dialog[open]" } else { ".app" }
  notice = css("{front} [role=alert]", showing: "couldn't be saved")
  in_view = BoundingBox { x: 0.0, y: 0.0, width: F64(width), height: F64(height) }
  expect tab.count(notice) == 1 and is_inside(tab.bounding_box(notice), in_view)
  tab.scroll_by(notice, 0.0, -9999.0)
  box = tab.bounding_box(notice)
  expect not tab.bounding_boxes(css("{front} button")).any(button => button.overlaps(box))
}

test "whichever move isn't saved, a notice is in sight until one is, and covers no button" {
  set_time_limit(5m)
  presses = any_move()
  (width, height) = each((1366, 768), (360, 640))
  tab = open_shop(Shop(1))
  tab.resize(width, height)
  tab.set_storage_full(true)
  press_all(tab, presses)
  dismiss_notices(tab)
  expect tab.stored(:local, "shop") == json.encode(Shop(1))
  expect_notice_in_sight(tab, width, height)

  tab.press("escape")
  tab.set_storage_full(false)
  tab.click("Next day")
  expect not says_unsaved(tab)
  stock = tab.texts(css(".stock li"))
  tab.reload()
  expect tab.texts(css(".stock li")) == stock
}

test "no dialog hides that the last move wasn't saved" {
  tab = open_shop(Shop(1))
  tab.resize(360, 640)
  tab.set_storage_full(true)
  tab.click("Next day")
  dismiss_notices(tab)
  for button in ["Find a mate", "Prospects for Miss Pim", "How to play"] {
    tab.click(button)
    expect_notice_in_sight(tab, 360, 640)
    tab.press("escape")
  }
}

test "neither a refused move nor another tab's saved one takes the notice away" {
  (tab, other) = (open_shop(Shop(1)), open_tab("/"))
  tab.set_storage_full(true)
  tab.click("Polish")
  dismiss_notices(tab)
  tab.set_storage_full(false)
  tab.click("Rename")
  tab.type("Name", "Nan")
  tab.click("Save")
  expect says_unsaved(tab)

  // To save this tab's shop now would erase the other's day.
  other.click("Next day")
  tab.click("Polish")
  expect says_unsaved(tab) and not says_unsaved(other)
  tab.reload()
  expect tab.texts(css(".stock li")) == ["Day 2", "22 crowns", "4 oil", "2 wax"]
  expect not says_unsaved(tab)
}
