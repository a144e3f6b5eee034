import json
import test_tabs { BrowserTab, css, open_tab, role, wait }
import ./page_helpers { open_shop, press_pointer }
import ./rules/chair { Chair }
import ./rules/helpers { bracken, bramble, dot, dowel, nan, oake, pim, tuffet }
import ./rules/naming { name_for }
import ./rules/refusal { Refusal }
import ./rules/shop { Shop, staged }

with test_tabs

fn rows(tab: BrowserTab) -> List<Text> { tab.texts(css(".prospects li")) }

// Opens a customer's prospects, reads them and closes them.
fn read_prospects(tab: BrowserTab, name: Str) -> List<Text> {
  tab.click("Prospects for {name}")
  found = rows(tab)
  tab.click("Close")
  found
}

fn choose_row(tab: BrowserTab, list: Literal, name: Str) {
  tab.click(css("{list} button", showing: name))
}

test "a new shop's prospects list chairs and then pairs, and looking changes nothing" {
  tab = open_shop(Shop(4))
  expect read_prospects(tab, "Miss Pim") == [
    "Bramble Needs no care.",
    "Bodger Needs no care.",
    "Nan Needs 1 coat of polish.",
    "Bramble and Nan 32 of 32 would suit, with no picks. Ready now.",
    "Bramble and Bodger 32 of 32 would suit, with no picks. Ready now.",
    "Nan and Bodger 32 of 32 would suit, with no picks. Ready now.",
  ]

  expect read_prospects(tab, "Young Alfie") == [
    "Tuffet Needs no care.",
    "Tuffet and Bodger 16 of 32 would suit, or all with 1 pick for 3 crowns. Ready now.",
    "Bramble and Tuffet 12 of 32 would suit, or all with 2 picks for 6 crowns. Ready now.",
    "Tuffet and Nan 8 of 32 would suit, or all with 2 picks for 6 crowns. Ready now.",
  ]

  expect tab.count(css(".showroom")) == 0 and tab.stored(:local, "shop") == json.encode(Shop(4))
}

test "choosing a chair starts its trial with that customer" {
  tab = open_tab("/")
  tab.click("Prospects for Young Alfie")
  choose_row(tab, ".candidates", "Tuffet")
  expect tab.is_visible(role(:img, "Young Alfie tries Tuffet"))
    and tab.count(css("dialog[open]")) == 0
}

test "choosing a pair opens the mate dialog with its picks, and the foal is then a prospect" {
  tab = open_shop(Shop(4))
  tab.click("Dealer")
  tab.click("Prospects for Colonel Thrupp")
  expect rows(tab)
    == ["Bramble and Bodger 4 of 32 would suit, or all with 3 picks for 9 crowns. Ready now."]
  expect tab.is_visible("No chair in the yard would suit.")
    and not tab.is_visible("From the dealer")
  choose_row(tab, ".yard-pairs", "Bramble and Bodger")
  expect tab.count(css(".picks [aria-pressed=true]")) == 3
  for pick in ["Seat from Bodger", "Hind legs from Bodger", "Back from Bramble"] {
    expect tab.attribute(pick, "aria-pressed") == "true"
  }

  tab.click("Pair them for 9 crowns")
  tab.click("Into the yard")
  expect tab.texts(css(".chair-card h2")) == ["Clover"] and tab.is_visible("11 crowns")

  for (growing, waiting) in [
    (" It has 2 days to grow.", "in 2 days"),
    (" It has 1 day to grow.", "in 1 day"),
    ("", "now"),
  ] {
    tab.click("Prospects for Colonel Thrupp")
    expect rows(tab)[0] == "Clover Needs 2 drops of oil.{growing}"
    expect rows(tab)[1].starts_with("Bodger and Clover")
      and rows(tab)[1].ends_with("Ready {waiting}.")
    expect tab.count(css(".prospect:disabled"), showing: "Clover")
      == if waiting == "now" { 0 } else { tab.count(css(".prospect"), showing: "Clover") }
    tab.click("Close")
    tab.click("Next day")
  }
}

test "a pair that's put off leaves you at the mother's card, and its mate and picks are forgotten" {
  tab = open_shop(Shop(1))
  for button in ["Dealer", "Prospects for Young Alfie"] { tab.click(button) }
  choose_row(tab, ".yard-pairs", "Tuffet and Nan")
  expect tab.count(css(".picks [aria-pressed=true]")) == 2
  tab.click("Not today")
  expect tab.count(css("dialog[open]")) == 0 and tab.is_visible(css(".yard"))
  expect tab.texts(css(".chair-card h2")) == ["Tuffet"] and tab.is_visible("20 crowns")
  expect tab.stored(:local, "shop") == json.encode(Shop(1))

  tab.click("Find a mate")
  expect tab.texts(css(".chair-picker [aria-pressed=true] b")) == ["Bramble"]
  expect tab.count(css(".picks [aria-pressed=true]")) == 0 and tab.is_visible("Pair them")
}

test "the focus goes back to the customer when their prospects are done with" {
  tab = open_tab("/")
  tab.click("Prospects for Miss Pim")
  if each(false, true) { choose_row(tab, ".yard-pairs", "Bramble and Nan") }
  tab.press("escape")
  expect tab.count(css("dialog[open]")) == 0 and tab.is_focused("Prospects for Miss Pim")
}

test "a pair that's resting is listed, and can't be chosen until tomorrow" {
  var shop = Shop(1)
  shop.turn_loose(shop.pair(bramble, tuffet, Map()).id)
  tab = open_shop(shop)
  tab.click("Prospects for Colonel Thrupp")
  expect rows(tab)[0].ends_with("Ready in 1 day.") and tab.is_disabled(css(".yard-pairs button"))
}

fn on_day_two() -> Shop {
  var shop = Shop(1)
  for id in 0..2 { _ = shop.sell(id, id) }
  _ = shop.next_day()
  shop
}

test "the dealer's breeds are named only when the yard is no help" {
  tab = open_shop(on_day_two())
  expect read_prospects(tab, "Mr. Heron")
    == ["Nan and Dowel 4 of 32 would suit, or all with 3 picks for 9 crowns. Ready now."]
  tab.click("Prospects for Colonel Thrupp")
  expect tab.is_visible("From the dealer")
  expect rows(tab) == [
    "Common Windsor, 25 crowns It could have a foal that suits with Bodger.",
    "Highland Stag, 60 crowns It would suit by itself, with 4 drops of oil and 1 coat of polish. It could have a foal that suits with Nan, Dowel or Bodger.",
    "Chapel Settle, 80 crowns It could have a foal that suits with Bodger.",
  ]
}

test "open prospects follow what another tab does, and close if the customer goes home" {
  var shop = on_day_two()
  tab = open_shop(shop)
  tab.click("Prospects for Granny Oake")
  expect rows(tab)[0] == "Nan Needs 4 drops of oil."
  shop.oil_joint(nan, :part(:back, 0))
  tab.store(:local, "shop", json.encode(shop))
  expect rows(tab)[0] == "Nan Needs 3 drops of oil."

  shop.oil_joint(nan, :part(:back, 1))
  for leg in 0..2 { shop.oil_joint(nan, :part(:hind, leg)) }
  _ = shop.sell(nan, oake)
  tab.store(:local, "shop", json.encode(shop))
  expect tab.count(css("dialog[open]")) == 0
  expect not read_prospects(tab, "Mr. Heron").any(row => row.contains("Nan"))
}

const no_hope = "It will take more than one pairing, or a mutation."

test "if only two of the dealer's breeds would do, the three cheapest pairs are listed" {
  var shop = Shop(1)
  _ = shop.sell(bramble, pim)
  for id in [nan, dowel] { shop.turn_loose(id) }
  _ = shop.next_day()
  tab = open_shop(shop)
  tab.resize(320, 568)
  tab.click("Prospects for Mr. Heron")
  expect not tab.is_visible(no_hope)
  expect tab.texts(css(".prospects > :is(h3, p)")) == [
    "Chairs that would suit",
    "No chair in the yard would suit.",
    "The best pairs",
    "No pair in the yard could have a foal that suits.",
    "From the dealer",
    "No single breed would help, but two could have a foal that suits.",
  ]

  expect rows(tab) == [
    "Common Windsor and Tavern Stilt, 50 crowns 4 of 32 would suit.",
    "Hearthside Nodder and Tavern Stilt, 60 crowns 4 of 32 would suit.",
    "Tavern Stilt and Highland Stag, 85 crowns 4 of 32 would suit.",
  ]

  expect not tab.overflows_horizontally(css(".prospects, .prospect"))
  for button in ["Close", "Dealer", "Buy for 25 crowns: Common Windsor"] { tab.click(button) }
  expect read_prospects(tab, "Mr. Heron")
    == ["Tavern Stilt, 25 crowns It could have a foal that suits with Clover."]
}

test "a pair of breeds is listed once no single breed would help, even if it costs too much" {
  tab = open_shop(staged(Shop(1), waiting: [bracken, dot]))
  expect read_prospects(tab, "Keeper Bracken")
    == ["Highland Stag, 60 crowns It could have a foal that suits with Bodger."]
  for button in ["Bodger, stool", "Turn Bodger loose", "Turn loose"] { tab.click(button) }
  expect tab.is_visible("20 crowns")
  expect read_prospects(tab, "Keeper Bracken")
    == ["Oaken Ox and Highland Stag, 95 crowns 2 of 32 would suit."]
  tab.click("Prospects for Dot the Milkmaid")
  expect rows(tab).is_empty() and tab.is_visible(no_hope)
}

test "if nothing would do, the prospects say what it will take" {
  tab = open_shop(staged(Shop(1), waiting: [dot]))
  tab.click("Prospects for Dot the Milkmaid")
  expect rows(tab).is_empty() and tab.is_visible(no_hope)
}

test "a full yard of chairs that all need oil has ten prospects and three pairs, which fit a phone" {
  herd = List.filled_by(10, id => Chair { ..Shop(1).herd[nan], id, name: name_for(id) })
  tab = open_shop(staged(on_day_two(), herd: herd))
  tab.resize(320, 568)
  tab.click("Prospects for Granny Oake")
  expect rows(tab)[..10] == herd.map(chair => "{chair.name} Needs 4 drops of oil.")
  expect tab.texts(css(".yard-pairs b"))
    == ["Bramble and Tuffet", "Bramble and Nan", "Bramble and Dowel"]
  expect not tab.overflows_horizontally(css(".prospects, .prospect"))
  choose_row(tab, ".yard-pairs", "Bramble and Dowel")
  expect tab.is_disabled("Pair them") and tab.is_visible(Refusal.yard_full.words)
}

test "a double press on a pair doesn't pair them, though Pair them appears under it" {
  tab = open_shop(Shop(4))
  tab.resize(390, 500)
  pair = css(".yard-pairs button", showing: "Tuffet and Nan")
  tab.click("Prospects for Young Alfie")
  tab.click(pair)
  button = tab.bounding_box("Pair them for 6 crowns")
  tab.click("Not today")

  tab.click("Prospects for Young Alfie")
  (x, y) = (button.x + button.width / 2.0, button.y + button.height / 2.0)
  tab.hover(pair)
  row = tab.bounding_box(pair)
  tab.point_at(pair, x - row.x, y - row.y)
  for pause in [200ms, 1s] {
    press_pointer(tab)
    wait(pause)
    expect tab.is_visible("Pair them for 6 crowns") and tab.is_visible("20 crowns")
  }

  press_pointer(tab)
  expect tab.is_visible("Say hello to Clover")
}

test "choosing the chair that has just been tried starts its trial again, with no Sell to press" {
  tab = open_tab("/")
  tab.click("Seat Miss Pim")
  wait(3s)
  expect tab.is_visible("Sell Bramble for 30 crowns")
  tab.click("Prospects for Miss Pim")
  choose_row(tab, ".candidates", "Bramble")
  expect tab.is_visible("Let me just settle…") and not tab.is_visible("Sell Bramble for 30 crowns")
}
