import test_tabs { BrowserTab, css, open_tab, wait }
import ./page_helpers { breed_for_the_colonel, court, open_shop, press_pointer }
import ./rules/frame { Assembly, Frame, Place }
import ./rules/helpers { first_foal }
import ./rules/parts { Kind }
import ./rules/shop { Shop }

with test_tabs

test "the dialog says what each parent has to pass on" {
  tab = open_tab("/")
  court(tab, "Bramble", "Bodger")
  expect tab.texts(css(".picks button[data-tint=father]")) == [
    "56 cm wide, 60 mm oak, placid",
    "2 legs, 40 cm, 56 mm oak, paws",
    "2 legs, 40 cm, 56 mm oak, paws",
    "none",
    "none",
  ]

  expect tab.texts(css(".picks button[data-tint=mother]"))[2]
    == "2 legs, 40 cm, 36 mm beech, side rungs"
}

test "picks shape the foal, and are charged for" {
  tab = open_tab("/")
  court(tab, "Bramble", "Tuffet")
  for pick in [
    "Seat from Bramble",
    "Forelegs from Bramble",
    "Hind legs from Tuffet",
    "Back from Bramble",
  ] {
    tab.click(pick)
  }

  for _ in 0..4 {
    expect tab.texts(css(".possible-foal figcaption *"))
      == ["One possible foal", "three-legged chair", "seat 30 cm high"]
    wait(1.4s)
  }

  tab.click("Pair them for 12 crowns")
  expect tab.is_visible("Say hello to Clover")
  told = tab.texts(css(".birth dd"))
  expect told[2].starts_with("from Tuffet") or told[2].starts_with("mutation")
  expect told[3].contains("from Bramble") and not told[3].contains("Tuffet")
  expect tab.count(css(".birth .chair [data-tint=mother]")) >= 5
  expect tab.count(css(".birth svg + svg .stick:not([data-tint])")) == 0

  tab.click("Into the yard")
  expect tab.is_visible("8 crowns") and tab.is_visible("6 of 10 chairs")
  expect tab.has_text(css(".chair-card .nameplate"), "foal of Bramble and Tuffet")
    and tab.is_disabled("Too young")
}

test "a pick can be changed or taken back, and a closed dialog costs nothing" {
  tab = open_tab("/")
  court(tab, "Bramble", "Nan")
  tab.click("Seat from Bramble")
  tab.click("Seat from Nan")
  expect tab.is_visible("Pair them for 3 crowns")
  tab.click("Seat from Nan")
  expect tab.is_visible("Pair them")
  tab.click("Arms from Nan")
  tab.press("escape")
  expect tab.is_visible("20 crowns") and tab.is_visible("5 of 10 chairs")
  court(tab, "Bramble", "Nan")
  expect tab.is_visible("Pair them")
}

test "picks that cost too much still have their odds, and can be taken back until they don't" {
  tab = open_tab("/")
  for button in ["Dealer", "Buy for 15 crowns: Dwarf Milker"] { tab.click(button) }
  expect tab.is_visible("5 crowns")
  court(tab, "Bramble", "Bodger")
  tab.click("Pick for Colonel Thrupp")
  expect tab.texts(css(".odds"))[2].starts_with("4 of 4 would suit")
  expect tab.is_visible("You haven't enough crowns.") and tab.is_disabled("Pair them for 9 crowns")

  for pick in ["Seat from Bodger", "Back from Bramble"] { tab.click(pick) }
  expect tab.texts(css(".odds"))[2] == "4 of 16 would suit."
  expect not tab.is_visible("You haven't enough crowns.")
  tab.click("Pair them for 3 crowns")
  expect tab.is_visible("Say hello to Tenon") and tab.is_visible("2 crowns")
}

test "parents rest until morning, and the last chair has nobody to court" {
  tab = open_tab("/")
  for mother in ["Bramble, chair", "Nan, rocker"] {
    tab.click(mother)
    tab.click("Find a mate")
    tab.click("Pair them")
    tab.press("escape")
  }

  tab.click("Bodger, stool")
  tab.click("Find a mate")
  expect tab.is_visible("No other chair is both grown and rested. Try again tomorrow.")
  expect tab.is_disabled("Pair them")
  tab.click("Not today")
  tab.click("Dowel, stool")
  expect tab.is_disabled("Resting")
  tab.click("Next day")
  expect not tab.is_disabled("Find a mate")
}

// Breeds a foal, and returns its announcement's line for each piece.
fn announce(tab: BrowserTab, mother: Str, father: Str, pick: Str? = none) -> List<Text> {
  court(tab, mother, father)
  if pick is some(button) { tab.click(button) }
  tab.click(css(".pairing .primary"))
  tab.texts(css(".birth dd"))
}

const forelegs = 1
const hind_legs = 2

test "a row that was paid for says what it lost in fusing, and there's no refund" {
  tab = open_shop(Shop(237))
  expect announce(tab, "Nan", "Bramble", pick: "Hind legs from Nan")[hind_legs]
    == "mutation: leg fused into one; 2 runners were lost"
  expect tab.is_visible("17 crowns")
  expect announce(open_shop(Shop(237)), "Dowel", "Bramble", pick: "Hind legs from Dowel")[hind_legs]
    == "mutation: leg fused into one; 1 rung and 2 side rungs were lost"
}

test "a row that was left to chance says what it lost too" {
  expect announce(open_shop(Shop(623)), "Nan", "Bramble")[forelegs]
    == "mutation: leg fused into one; 1 rung was lost"
}

test "a part that sprouts on a fused leg is told beside those that were lost" {
  told = announce(open_shop(Shop(22529)), "Bodger", "Bramble", pick: "Hind legs from Bodger")
  expect told[hind_legs]
    == "mutation: leg fused into one; 2 paws were lost; mutation: runner sprouted"
}

test "a row of bare legs loses nothing in fusing" {
  told = announce(open_shop(Shop(13)), "Tuffet", "Bramble", pick: "Forelegs from Tuffet")
  expect told[forelegs] == "mutation: leg fused into one"
  expect not told.any(line => line.contains("lost"))
}

// The losses that a line of the announcement names, such as "2 paws".
fn losses_in(line: Str) -> List<Text> {
  var losses = List<Text>()
  for phrase in line.split_text("; ") {
    list = phrase.strip_suffix(" was lost") else phrase.strip_suffix(" were lost") else continue
    for loss in list.replace(" and ", ", ").split_text(", ") { losses.push(loss) }
  }

  losses.sorted()
}

// What the parent's row had that the foal's didn't inherit, other than legs.
fn missing_from(row: Assembly, parents_row: Assembly) -> List<Text> {
  var missing = List<Text>()
  for kind in Kind.all {
    kept = row.parts.count(part => part.shape.kind == kind and part.origin != :mutation(:sprouted))
    gone = parents_row.count(kind) - kept
    if kind != :leg and gone > 0 { missing.push(gone.with_noun(kind.noun, "{kind.noun}s")) }
  }

  missing.sorted()
}

// The first foal of a new shop, as it would have been with no mutations.
fn unmutated(seed: Int, mother: Chair, father: Chair) -> Frame {
  var rng = random.stream(seed, 5)
  breeding.cross(mother.as_parent(), father.as_parent(), Map(), edit rng)
}

test "whichever parent a fused row came from, the birth names all that it lost, and nothing else" {
  set_time_limit(3m)
  herd = Shop(0).herd
  (place, sprouts) = (each(Place.fore, Place.hind), each(false, true))
  var seed = 0
  for i, giver in herd {
    if giver.frame.at(place).count(:leg) == 1 { continue }
    mate = herd[(i + 1) % herd.size]
    (mother, father) = if i % 2 == 0 { (giver, mate) } else { (mate, giver) }

    // Looks for a birth in which the giver's row fuses, with or without a part sprouting on it.
    loop {
      seed += 1
      if unmutated(seed, mother, father).at(place).parts[0].origin != :parent(giver.name) {
        continue
      }

      row = first_foal(seed, mother.name, father.name).frame.at(place).parts
      if row[0].origin.marks().has(:fused) and (row.size > 1) == sprouts { break }
    }

    (foal, inherited) =
      (first_foal(seed, mother.name, father.name).frame, unmutated(seed, mother, father))
    tab = open_shop(Shop(seed))
    expect announce(tab, mother.name, father.name)[1..].map(line => losses_in(line))
      == Place.all.map(row => missing_from(foal.at(row), inherited.at(row)))
    tab.close()
  }
}

test "a double press on Pair them makes one foal, and leaves its announcement open" {
  tab = open_shop(Shop(477))
  (width, height) = each((390, 844), (700, 900))
  tab.resize(width, height)
  tab.click("Find a mate")
  tab.hover("Pair them")
  for _ in 0..2 {
    press_pointer(tab)
    wait(200ms)
  }

  wait(2s)
  expect tab.is_visible("6 of 10 chairs") and tab.is_visible("Say hello to Clover")
}

test "a birth says whom the foal would suit, and the Colonel buys it after that care" {
  tab = open_shop(Shop(4))
  breed_for_the_colonel(tab)
  expect tab.texts(css(".suited li")) == [
    "It would suit Miss Pim, with no care.",
    "It would suit Colonel Thrupp, with 2 drops of oil.",
  ]

  tab.click("Into the yard")
  expect tab.is_visible("11 crowns")
  for button in ["Next day", "Next day", "Seat Colonel Thrupp"] { tab.click(button) }
  wait(3s)
  tab.click("Oil the left post")
  expect tab.count(css(".verdict .primary")) == 0
  tab.click("Oil the right post")
  expect tab.is_visible("Sell Clover for 30 crowns")
}

test "a birth's forecast takes in the foal's mutations" {
  tab = open_shop(Shop(5))
  breed_for_the_colonel(tab)
  expect tab.has_text(css(".birth"), "leg grew shorter")
  expect tab.texts(css(".suited li")) == ["It would suit Miss Pim, with no care."]
}

test "a birth says so if the foal would suit nobody" {
  tab = open_shop(Shop(4))
  court(tab, "Bramble", "Tuffet")
  for pick in ["Forelegs from Tuffet", "Hind legs from Bramble"] { tab.click(pick) }
  tab.click("Pair them for 6 crowns")
  expect tab.texts(css(".suited li")) == ["It would suit none of the waiting customers."]
}

fn is_in_view(tab: BrowserTab, target: Str) -> Bool {
  (box, window) = (tab.bounding_box(target), tab.bounding_box(css("dialog[open]")))
  window.y <= box.y and box.y + box.height <= window.y + window.height
}

test "on any screen, Pair them is in view as soon as the dialog opens, and stays there" {
  tab = open_tab("/")
  (width, height) = each((390, 844), (320, 568), (844, 390), (1366, 768))
  tab.resize(width, height)
  tab.click("Find a mate")
  wait(1s)
  expect is_in_view(tab, "Pair them") and tab.bounding_box("Pair them").y < F64(height - 32)
  tab.click("Arms from Tuffet")
  tab.scroll_by(css("dialog[open]"), 0.0, 2000.0)
  expect is_in_view(tab, "Pair them for 3 crowns")
}

test "the birth announcement and the list of parts give all of a seat's marks" {
  tab = open_shop(Shop(477))
  court(tab, "Bramble", "Bodger")
  tab.click("Pair them")
  marks = "mutation: forgot to stop growing sideways and grew stouter"
  expect tab.texts(css(".birth dd")) == [marks, "from Bramble", "from Bramble", "none", "none"]
  expect tab.attribute(css(".birth .seat[data-tint]"), "data-tint") == "mutant"
  tab.click("Into the yard")
  expect tab.texts(css("[role=treeitem]"))[0] == "seat {marks}"
}
