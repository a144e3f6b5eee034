// Games that start from an odd saved state, or that are shared between tabs.
import json
import test_tabs { BoundingBox, BrowserTab, css, open_tab, wait }
import ./page_helpers {
  choose_in_picker, edited_save, old_save, open_saved, open_shop, press_pointer,
}
import ./rules/customers { coats_to_win_over }
import ./rules/frame { Assembly, Frame, Place }
import ./rules/helpers { dowel, first_foal, heron, lisle, mongrel, nan, oake, pim, tuffet }
import ./rules/parts { Part, SeatWidth, Shape, Temper }
import ./rules/shop { staged }

with test_tabs

fn sell_bramble(tab: BrowserTab) {
  tab.click("Seat Miss Pim")
  wait(3s)
  tab.click("Sell Bramble for 30 crowns")
}

test "seating the last villager ends the game, and the shop stays open" {
  sales = List.filled_by(11, i => Sale {
    day: 1,
    customer: i + 1,
    chair: Shop(1).herd[tuffet],
    crowns: 5,
  })

  tab = open_shop(staged(Shop(1), sales: sales))
  tab.click("Next day")
  sell_bramble(tab)
  expect tab.is_visible("The whole village is sitting comfortably")
  expect tab.has_text(css("dialog"), "all 12, in 2 days")
  tab.click("Wave them off")
  tab.click("Next day")
  expect tab.is_visible("12 of 12") and tab.count(css(".queue .caller")) == 3
}

test "a chair that can't stand lies in the yard, and falls before anyone sits" {
  var frame = Breed.milker.frame()
  frame.put(Assembly(:fore, frame.hind.parts[0]))
  tab = open_shop(staged(Shop(1), herd: [Chair { id: 0, name: "Flop", frame, days_old: 2 }]))
  expect tab.attribute(css(".roam"), "data-gait") == "fallen"
  expect tab.is_visible("Its feet don't surround its weight, so it can't stand.")
  tab.click("Trial")
  wait(2s)
  expect tab.is_visible("It fell over before I'd even sat down.")
  expect tab.is_visible("Two feet can't surround a weight") and tab.count(css(".joints")) == 0
}

test "an empty yard says what to do, and a stray comes" {
  tab = open_shop(staged(Shop(1), herd: []))
  expect tab.is_visible("The yard is empty, but strays come by night. Press Next day.")
  tab.click("Shop floor")
  expect tab.is_visible("There's no full-grown chair to sit on. Wait a day, or see the dealer.")
  tab.click("Next day")
  expect tab.is_visible("A stray wandered into the yard overnight.")
  expect tab.count(css(".chair-picker button")) == 1
}

test "a full yard refuses foals and purchases, and says why" {
  herd =
    List.filled_by(10, id => Chair { id, name: "Odd {id}", frame: mongrel(id, 30), days_old: 2 })
  tab = open_shop(staged(Shop(1), herd: herd))
  tab.click("Find a mate")
  expect tab.is_disabled("Pair them") and tab.is_visible(Refusal.yard_full.words)
  tab.click("Not today")
  tab.click("Dealer")
  expect tab.is_disabled("Buy for 15 crowns: Dwarf Milker")
}

test "a damaged save gives way to a new shop" {
  tab = open_saved(edited_save(Shop(1), [(`"crowns":20`, `"crowns":-5`)]))
  expect tab.is_visible("20 crowns") and tab.is_visible("5 of 10 chairs")
}

test "two tabs share one shop, and can't both sell a chair" {
  (tab, other) = (open_tab("/"), open_tab("/"))
  other.click("Seat Miss Pim")
  wait(3s)
  expect other.is_visible("Sell Bramble for 30 crowns")
  sell_bramble(tab)
  wait(3s)
  expect other.is_visible("50 crowns") and not other.is_visible("Sell Bramble for 30 crowns")
  expect other.is_visible("Sell Tuffet for 40 crowns")
}

test "nothing that's clicked at random breaks the page" {
  set_time_limit(3m)
  tab = open_tab("/")
  tab.run_random_steps(120)
  expect tab.count(css(".app")) == 1
}

test "the tree and the colors give each part's parent or mutation" {
  var frame = Breed.ox.frame()
  frame.seat_origin = :parent("Pa")
  frame.put(Breed.milker.frame().hind.passed_on_by("Ma"))
  frame.put(Breed.milker.frame().fore.passed_on_by("Ma"))
  frame.fore.reshape(1, Shape { ..frame.fore.parts[1].shape, girth: 53 })
  frame.fore.relabel(1, :mutation(:stouter))
  tab = open_shop(staged(Shop(1), herd: [
    Chair { id: 0, name: "Kid", frame, parents: ("Ma", "Pa") },
  ]))
  expect tab.texts(css("[role=treeitem]")) == [
    "seat from Pa",
    "left foreleg from Ma",
    "right foreleg mutation: grew stouter",
    "middle hind leg from Ma",
  ]

  expect tab.count(css(".chair-card .chair [data-tint]")) == 0
  tab.click("Color by parent")
  expect tab.attribute(css(".chair-card .seat"), "data-tint") == "father"
  expect tab.count(css(".chair-card .stick[data-tint=mother]")) == 2
  expect tab.count(css(".chair-card .stick[data-tint=mutant]")) == 1
  expect tab.texts(css(".legend [data-tint=mother]")) == ["Ma"]
}

test "the floor plan and the green patch take in both tips of each runner" {
  rocker = Chair { ..first_foal(623, "Nan", "Bramble"), days_old: 2 }
  tab = open_shop(staged(Shop(1), herd: [rocker], waiting: [lisle]))
  tab.click("Seat Dr. Lisle")
  wait(3s)
  expect tab.count(css(".floor-plan .foot")) == 5
  expect tab.attribute(css(".floor-plan .stance"), "d")
    == "M -202.0 -313.0 L 202.0 -313.0 L 202.0 313.0 L -202.0 313.0 Z"
  expect tab.attribute(css(".stage .stance"), "d")?.split_text(" L ").list().size == 4
  expect tab.is_visible("81 kg falls 8.0 cm inside the feet")
  expect tab.is_visible("The seat is 39 cm high, and I need 42 to 49. My knees are round my ears.")
  expect not tab.has_text(css(".verdict"), "tipped")
}

// Opens a shop in which one customer has just tried one chair.
fn open_trial(chair: Chair, number: Size) -> BrowserTab {
  tab = open_shop(staged(Shop(1), herd: [Chair { ..chair, days_old: 2 }], waiting: [number]))
  tab.click("Trial")
  wait(3s)
  tab
}

fn listed_joints(tab: BrowserTab) -> List<Text> {
  tab.texts(css(".joints li > :is(b, span:first-child)")).chunks(2).map(row => row.join(" "))
}

test "side rungs creak under a percher, who then makes no offer" {
  tab = open_trial(Chair { ..first_foal(42, "Bramble", "Bodger"), shine: 1 }, heron)
  expect listed_joints(tab)
    == ["left side rung 161%", "right side rung 161%", "left hind leg 93%", "right hind leg 93%"]
  expect tab.texts(css(".gripes .serious"))
    == ["The left side rung creaked, and so did 1 other joint. People looked at me."]
  expect tab.count(css(".stage .stick[data-tint=creaking]")) == 2
  expect tab.count(css(".creak")) == 2 and tab.count(css(".verdict .primary")) == 0
}

test "a rocker's runners creak under a percher, and the beads on them are as large as his load" {
  tab = open_trial(Shop(1).herd[nan], heron)
  expect listed_joints(tab).filter(row => row.contains("runner"))
    == ["left runner 128%", "right runner 128%"]

  // Each front tip has 32.3 kg, and so each foreleg and each runner has too.
  expect tab.count(css(`.stick[data-tint=creaking] .stream[stroke-width="24.2"]`)) == 4
}

const no_cure = "No oil will cure a fall. Breed for feet that are farther apart:"

test "after a rocker falls, the advice leaves out paws and runners" {
  rocker = first_foal(13, "Tuffet", "Nan")
  expect rocker.frame.description() == "rocking stool"
  tab = open_trial(rocker, lisle)
  expect tab.is_visible("It tipped me out sideways!")
  expect tab.texts(css(".verdict .remark")) == ["{no_cure} a bigger seat or splayed legs."]
}

test "after a chair on bare legs falls, the advice has all four cures" {
  expect open_trial(Shop(1).herd[tuffet], lisle).texts(css(".verdict .remark"))
    == ["{no_cure} a bigger seat, splayed legs, paws or runners."]
}

test "after a two-legged chair falls, the advice is more legs, even if it has a runner" {
  var foal = first_foal(366, "Tuffet", "Bramble")
  expect foal.frame.count(:leg) == 2
  if each(false, true) {
    var hind = copy foal.frame.hind
    hind.grow(Part { shape: Shape { kind: :runner, wood: :pine, girth: 32 }, holder: 0 })
    foal.frame.put(hind)
    expect foal.frame.count(:runner) == 1
  }

  tab = open_trial(foal, pim)
  expect tab.is_visible("It fell over before I'd even sat down.")
  expect tab.texts(css(".verdict .remark"))
    == ["No oil will cure a fall. No chair can stand on two feet, so breed for more legs."]
}

test "after Dowel falls under Mr. Heron, the advice has all four cures" {
  expect open_trial(Shop(1).herd[dowel], heron).texts(css(".verdict .remark"))
    == ["{no_cure} a bigger seat, splayed legs, paws or runners."]
}

test "the birth announcement and the list of parts give all of a seat's marks" {
  tab = open_shop(Shop(477))
  tab.click("Find a mate")
  choose_in_picker(tab, "Bodger")
  tab.click("Pair them")
  marks = "mutation: forgot to stop growing sideways and grew stouter"
  expect tab.texts(css(".birth dd")) == [marks, "from Bramble", "from Bramble", "none", "none"]
  expect tab.attribute(css(".birth .seat[data-tint]"), "data-tint") == "mutant"
  tab.click("Into the yard")
  expect tab.texts(css("[role=treeitem]"))[0] == "seat {marks}"
}

test "an old save opens, and its chairs keep the marks that they were given" {
  tab = open_saved(old_save.utf8_lossy())
  expect tab.texts(css(".stock li"))[..2] == ["Day 2", "22 crowns"]
  expect tab.texts(css(".tag b")) == ["Bramble", "Tuffet", "Nan", "Dowel", "Bodger", "Clover"]
  tab.click("Next day")
  tab.reload()
  tab.click("Clover, bench")
  expect tab.texts(css("[role=treeitem]"))[0] == "seat mutation: grew stouter"
}

fn is_inside(inner: BoundingBox, outer: BoundingBox) -> Bool {
  outer.x <= inner.x
    and inner.x + inner.width <= outer.x + outer.width
    and outer.y <= inner.y
    and inner.y + inner.height <= outer.y + outer.height
}

test "the list of parts shows the longest marks in full" {
  var frame = Breed.milker.frame()
  frame.seat_origin = :mutations([:benched, :moody])
  frame.hind.relabel(0, :mutations([:fused, :splayed]))
  tab = open_shop(staged(Shop(1), herd: [
    Chair { id: 0, name: "Kid", frame, oiled: [:seat, :part(:hind, 0)] },
  ]))
  for width in [1366, 360] {
    tab.resize(width, 1600)
    expect not tab.overflows_horizontally(css("[role=treeitem] *"))
    rows = tab.bounding_boxes(css("[role=treeitem]"))
    expect rows.size == 4
      and every i in 1..rows.size { rows[i].y >= rows[i - 1].y + rows[i - 1].height - 0.5 }
    for words in tab.bounding_boxes(css("[role=treeitem] span")) {
      expect rows.any(row => is_inside(words, row))
    }
  }
}

// Chairs that all face the same way, and are all `tenths` of a second into their animations. Both
// of those follow from a chair's id.
fn in_step(frames: [Frame], tenths: Int, faces_right: Bool) -> List<Chair> {
  first = List
      .filled_by(480, id => id)
      .first_where(id => id * 37 % 160 == tenths and (id % 3 == 1) == faces_right)
    else panic("no id gives that pose")
  List.filled_by(frames.size, i => {
    Chair { id: first + 480 * i, name: "Peg", frame: frames[i], days_old: 2 }
  })
}

fn is_herd_whole(tab: BrowserTab) -> Bool {
  yard = tab.bounding_box(css(".yard"))
  tab.bounding_boxes(css(".herd :is(.body, .edge, .tail, .leaf, .white, .shadow)"))
    .all(box => is_inside(box, yard))
}

const deepest_graze = 56

test "a bench that grazes at the end of a full row is whole" {
  benches = List.filled(10, Breed.settle.frame())
  tab = open_shop(
    staged(Shop(1), herd: in_step(benches, deepest_graze, faces_right: each(false, true)))
  )
  tab.resize(1366, 768)
  expect is_herd_whole(tab)
}

// The largest that can be bred from this one, with a seat of the given width.
fn overgrown(take frame: Frame, width: SeatWidth) -> Frame {
  frame.seat.width = width
  for place in [Place.fore, :hind, :back] {
    var assembly = copy frame.at(place)
    for i, part in frame.at(place).parts {
      if part.holder is none {
        assembly.reshape(i, Shape { ..part.shape, length: 800, girth: 80, lean: 28 })
      }
    }

    frame.put(assembly)
  }

  frame
}

fn on_two_legs(take frame: Frame) -> Frame {
  frame.put(Breed.milker.frame().hind)
  frame.put(Assembly(:fore, frame.hind.parts[0]))
  frame
}

// Tries the chair in every place in a row, at each extreme of its gait, in each layout of the yard.
fn expect_always_whole(frame: Frame, herd_size: Int) {
  tab = open_tab("/")
  for tenths in [0, 22, deepest_graze, 78] {
    for faces_right in [false, true] {
      herd = in_step(List.filled(herd_size, frame), tenths, faces_right)
      tab.store(:local, "shop", json.encode(staged(Shop(1), herd: herd)))
      expect tab.count(css(".grazer")) == herd_size
      for width in [320, 525, 960, 1920] {
        tab.resize(width, 600)
        expect is_herd_whole(tab)
      }
    }
  }
}

test "the widest, the tallest, the rocking and the fallen all stay within the yard" {
  set_time_limit(5m)
  (stag, nodder) = (Breed.stag.frame(), Breed.nodder.frame())
  frame = each(
    overgrown(stag, 260),
    overgrown(stag, 1300),
    overgrown(nodder, 1300),
    overgrown(on_two_legs(stag), 470),
    Frame { ..overgrown(Breed.ox.frame(), 1300), fore: Breed.milker.frame().fore },
    overgrown(Breed.ox.frame(), 1300),
  )

  expect_always_whole(frame, herd_size: 5)
}

test "mongrels stay within the yard" {
  set_time_limit(5m)
  (seed, herd_size) = each((9, 5), (10, 10), (11, 5), (12, 10))
  expect_always_whole(mongrel(seed, generations: 40), herd_size)
}

test "the chairs that a shop starts with are drawn at full size" {
  tab = open_tab("/")
  expect tab.count(css(`.grow[style="scale: 1;"]`)) == 5
}

// A shop in which Miss Pim would buy Peg, but for one coat of polish.
fn one_coat_short(temper: Temper) -> Shop {
  var frame = Breed.windsor.frame()
  frame.seat.temper = temper
  shine = coats_to_win_over(temper, :upright) - 1
  staged(Shop(1), herd: [Chair { id: 0, name: "Peg", frame, days_old: 2, shine }])
}

test "a second press on Polish doesn't sell the chair that the first won over" {
  tab = open_shop(one_coat_short(:frisky))
  tab.resize(700, 900)
  tab.click("Trial")
  wait(3s)
  tab.point_at("Polish", 40.0, 6.0)
  for _ in 0..2 {
    press_pointer(tab)
    wait(300ms)
  }

  expect tab.is_visible("20 crowns") and tab.is_visible("Peg takes to Miss Pim.")
}

// Each shop is one press short of a sale, and the button is the one to press.
fn on_the_brink() -> (Shop, Text) {
  oiled: List<Joint> = [:part(:hind, 0), :part(:hind, 1), :part(:back, 0)]
  rocker = Chair { id: 0, name: "Splinter 12", frame: Breed.nodder.frame(), days_old: 2, oiled }
  each(
    (one_coat_short(:frisky), "Polish"),
    (one_coat_short(:doting), "Polish"),
    (staged(Shop(1), herd: [rocker], waiting: [oake]), "Oil the right post"),
  )
}

test "on any screen, Sell appears clear of where the buttons for oil and polish were" {
  set_time_limit(3m)
  (brink, last_press) = on_the_brink()
  tab = open_shop(brink)
  tab.click("Trial")
  wait(3s)
  for (width, height) in [
    (320, 568), (390, 844), (560, 1600), (700, 900), (950, 1600), (1366, 768),
  ] {
    tab.store(:local, "shop", json.encode(brink))
    tab.resize(width, height)
    tab.hover(last_press)
    were = tab.bounding_boxes(css(".verdict button"))
    tab.click(last_press)
    sell = tab.bounding_box(css(".verdict .primary"))
    expect not were.any(button => button.overlaps(sell))
    expect not tab.overflows_horizontally(css(".verdict, .verdict .primary"))
  }
}

fn breed_clover(tab: BrowserTab) {
  for button in ["Find a mate", "Pair them", "Into the yard"] { tab.click(button) }
}

test "a question left open about one shop's Clover doesn't turn the next shop's loose" {
  (tab, other) = (open_tab("/"), open_tab("/"))
  breed_clover(tab)
  tab.click("Turn Clover loose")
  for button in ["Ledger", "Start a new shop", "Start over"] { other.click(button) }
  breed_clover(other)
  tab.click("Turn loose")
  expect other.is_visible("6 of 10 chairs")
  expect tab.is_visible("Another tab has started a new shop, so nothing was changed.")
}

// Every shop's first foal has the same id and name.
fn save_with_clover(seed: Int, frame: Frame) -> Text {
  json.encode(staged(Shop(seed), herd: [Chair { id: 5, name: "Clover", frame, days_old: 2 }]))
}

test "a trial left in the background starts afresh for the next shop's Clover" {
  tab = open_saved(save_with_clover(1, Breed.ox.frame()))
  tab.click("Trial")
  wait(3s)
  tab.hide()
  tab.store(:local, "shop", save_with_clover(2, on_two_legs(Breed.ox.frame())))
  tab.show()
  wait(3s)
  expect tab.is_visible("It fell over before I'd even sat down.")
}

test "whatever a tab was in the middle of, the next shop is untouched and shows as it is" {
  set_time_limit(3m)
  (place, begun, answer): (Str, Text, Str?) = each(
    ("Yard", css("[role=treeitem]", text: "left post wild"), none),
    ("Yard", "Turn Clover loose", "Turn loose"),
    ("Yard", "Find a mate", none),
    ("Yard", "Prospects for Miss Pim", none),
    ("Shop floor", "Seat Colonel Thrupp", none),
    ("Ledger", "Start a new shop", "Start over"),
  )

  tab = open_saved(save_with_clover(1, Breed.windsor.frame()))
  tab.click(place)
  tab.click(begun)
  wait(3s)
  tab.hide()
  next_shop = save_with_clover(2, on_two_legs(Breed.ox.frame()))
  tab.store(:local, "shop", next_shop)
  tab.show()
  if answer is some(button) { tab.click(button) }
  expect tab.stored(:local, "shop") == next_shop

  fresh = open_tab("/")
  fresh.click(if place == "Shop floor" { begun } else { place })
  wait(3s)
  expect tab.texts(css("main")) == fresh.texts(css("main"))
}

const unread_notice =
  "Your saved shop couldn't be read. If you play on, the one that's shown here takes its place."

test "a player is told that their save couldn't be read, before a move replaces it" {
  from_a_later_version = edited_save(Shop(1), [(`"oak"`, `"yew"`)])
  tab = open_saved(from_a_later_version)
  expect tab.texts(css("[role=alert]")) == [unread_notice]
  expect tab.stored(:local, "shop") == from_a_later_version
  tab.click("Next day")
  expect tab.count(css("[role=alert]")) == 0
  expect tab.stored(:local, "shop.unread") == from_a_later_version
}

// The save with each of its figures in turn replaced.
fn with_each_figure(save: Str, figure: Int) -> List<Text> {
  var damaged = List<Text>()
  for start in 1..save.size {
    if save[start - 1] != ':' or not save[start].is_digit() { continue }
    var end = start
    while save[end].is_digit() { end += 1 }
    damaged.push("{save[..start]}{figure}{save[end..]}")
  }

  damaged
}

test "whatever figure in a save is damaged, the shop opens and works, or the player is told" {
  set_time_limit(3m)
  kid = Chair { ..Shop(1).herd[tuffet], parents: ("Ma", "Pa"), oiled: [:part(:hind, 0)] }
  tab = open_tab("/")
  for save in with_each_figure(json.encode(staged(Shop(1), herd: [kid])), each(-1, 0, 999_999)) {
    tab.store(:local, "shop", save)
    tab.reload()
    is_new_shop = tab.is_visible("5 of 10 chairs")
    expect is_new_shop == (json.try_decode<Shop>(save) is none)
    expect tab.texts(css("[role=alert]")).has(unread_notice) == is_new_shop
    if is_new_shop { continue }
    for button in ["Shop floor", "Next day", "Yard"] { tab.click(button) }
  }
}

test "a tab that's already open says so too, if another saves what it can't read" {
  tab = open_tab("/")
  tab.click("Next day")
  tab.store(:local, "shop", edited_save(Shop(1), [(`"oak"`, `"yew"`)]))
  expect tab.is_visible("Day 2") and tab.texts(css("[role=alert]")) == [unread_notice]
}

fn says_unsaved(tab: BrowserTab) -> Bool { tab.screen().contains("couldn't be saved") }

fn dismiss_notices(tab: BrowserTab) {
  while tab.is_visible("Dismiss") { tab.click("Dismiss") }
}

test "with the storage full, every screen says that play isn't saved, until a move is" {
  tab = open_shop(Shop(1))
  if each(false, true) { tab.resize(390, 844) }
  tab.set_storage_full(true)
  tab.click("Next day")
  expect says_unsaved(tab)
  dismiss_notices(tab)
  tab.click("Find a mate")
  choose_in_picker(tab, "Bodger")
  for button in ["Pair them", "Into the yard", "Next day", "Next day"] { tab.click(button) }
  for screen in Screen.all {
    tab.click(screen.label)
    expect says_unsaved(tab)
  }

  tab.set_storage_full(false)
  expect says_unsaved(tab)
  tab.click("Next day")
  expect not says_unsaved(tab)
  tab.reload()
  expect tab.is_visible("Day 5") and tab.texts(css(".tag b")).last() == "Clover"
}

// The presses that make each move that changes the shop.
fn any_move() -> List<Text> {
  each(
    ["Next day"],
    ["Polish"],
    ["Seat Colonel Thrupp", "Oil the left post"],
    ["Rename", "Save"],
    ["Find a mate", "Pair them"],
    ["Trial", "Sell Bramble for 30 crowns"],
    ["Dealer", "Buy for 15 crowns: Dwarf Milker"],
    ["Turn Bramble loose", "Turn loose"],
    ["Ledger", "Start a new shop", "Start over"],
  )
}

fn press_all(tab: BrowserTab, presses: [Text]) {
  for button in presses {
    if button == "Save" { tab.type("Name", "Duchess") }
    tab.click(button)
    if button is "Trial" | "Seat Colonel Thrupp" { tab.type("Settle", "40") }
  }
}

// Expects the notice to be in the window, wherever that has been scrolled to, and in any dialog
// that's open. Once scrolled to the top, it has to be clear of every button.
fn expect_notice_in_sight(tab: BrowserTab, width: Int, height: Int) {
  front = if tab.count(css("dialog[open]")) > 0 { "dialog[open]" } else { ".app" }
  notice = css("{front} [role=alert]", showing: "couldn't be saved")
  in_view = BoundingBox { x: 0.0, y: 0.0, width: F64(width), height: F64(height) }
  expect tab.count(notice) == 1 and is_inside(tab.bounding_box(notice), in_view)
  tab.scroll_by(notice, 0.0, -9999.0)
  box = tab.bounding_box(notice)
  expect not tab.bounding_boxes(css("{front} button")).any(button => button.overlaps(box))
}

test "whichever move isn't saved, a notice is in sight until one is, and covers no button" {
  set_time_limit(5m)
  presses = any_move()
  (width, height) = each((1366, 768), (360, 640))
  tab = open_shop(Shop(1))
  tab.resize(width, height)
  tab.set_storage_full(true)
  press_all(tab, presses)
  dismiss_notices(tab)
  expect tab.stored(:local, "shop") == json.encode(Shop(1))
  expect_notice_in_sight(tab, width, height)

  tab.press("escape")
  tab.set_storage_full(false)
  tab.click("Next day")
  expect not says_unsaved(tab)
  stock = tab.texts(css(".stock li"))
  tab.reload()
  expect tab.texts(css(".stock li")) == stock
}

test "no dialog hides that the last move wasn't saved" {
  tab = open_shop(Shop(1))
  tab.resize(360, 640)
  tab.set_storage_full(true)
  tab.click("Next day")
  dismiss_notices(tab)
  for button in ["Find a mate", "Prospects for Miss Pim", "How to play"] {
    tab.click(button)
    expect_notice_in_sight(tab, 360, 640)
    tab.press("escape")
  }
}

test "neither a refused move nor another tab's saved one takes the notice away" {
  (tab, other) = (open_shop(Shop(1)), open_tab("/"))
  tab.set_storage_full(true)
  tab.click("Polish")
  dismiss_notices(tab)
  tab.set_storage_full(false)
  tab.click("Rename")
  tab.type("Name", "Nan")
  tab.click("Save")
  expect says_unsaved(tab)

  // To save this tab's shop now would erase the other's day.
  other.click("Next day")
  tab.click("Polish")
  expect says_unsaved(tab) and not says_unsaved(other)
  tab.reload()
  expect tab.texts(css(".stock li")) == ["Day 2", "22 crowns", "4 oil", "2 wax"]
  expect not says_unsaved(tab)
}
