import json
import random
import test_tabs { BrowserTab, css, open_tab, wait }
import ./page_helpers { breed_for_the_colonel, court, load_save, open_shop }
import ./rules/frame { Assembly, Frame, Place }
import ./rules/helpers { first_foal }
import ./rules/parts { Kind }
import ./rules/shop { Shop }

with test_tabs

// Breeds a foal, and returns its announcement's line for each piece.
fn announce(tab: BrowserTab, mother: Str, father: Str, pick: Str? = none) -> List<Text> {
  court(tab, mother, father)
  if pick is some(button) { tab.click(button) }
  tab.click(css(".pairing .primary"))
  tab.texts(css(".birth dd"))
}

const forelegs = 1
const hind_legs = 2

test "a row that was paid for says what it lost in fusing, and there's no refund" {
  set_time_limit(2m)
  tab = open_shop(Shop(237))
  expect announce(tab, "Nan", "Bramble", pick: "Hind legs from Nan")[hind_legs]
    == "mutation: leg fused into one; 2 runners were lost"
  expect tab.is_visible("17 crowns")
  expect announce(open_shop(Shop(237)), "Dowel", "Bramble", pick: "Hind legs from Dowel")[hind_legs]
    == "mutation: leg fused into one; 1 rung and 2 side rungs were lost"
}

test "a row that was left to chance says what it lost too" {
  expect announce(open_shop(Shop(623)), "Nan", "Bramble")[forelegs]
    == "mutation: leg fused into one; 1 rung was lost"
}

test "a part that sprouts on a fused leg is told beside those that were lost" {
  told = announce(open_shop(Shop(22529)), "Bodger", "Bramble", pick: "Hind legs from Bodger")
  expect told[hind_legs]
    == "mutation: leg fused into one; 2 paws were lost; mutation: runner sprouted"
}

test "a row of bare legs loses nothing in fusing" {
  told = announce(open_shop(Shop(13)), "Tuffet", "Bramble", pick: "Forelegs from Tuffet")
  expect told[forelegs] == "mutation: leg fused into one"
  expect not told.any(line => line.contains("lost"))
}

// The losses that a line of the announcement names, such as "2 paws".
fn losses_in(line: Str) -> List<Text> {
  var losses = List<Text>()
  for phrase in line.split_text("; ") {
    list = phrase.strip_suffix(" was lost") else phrase.strip_suffix(" were lost") else continue
    for loss in list.replace(" and ", ", ").split_text(", ") { losses.push(loss) }
  }

  losses.sorted()
}

// What the parent's row had that the foal's didn't inherit, other than legs.
fn missing_from(row: Assembly, parents_row: Assembly) -> List<Text> {
  var missing = List<Text>()
  for kind in Kind.all {
    kept = row.parts.count(part => part.shape.kind == kind and part.origin != :mutation(:sprouted))
    gone = parents_row.count(kind) - kept
    if kind != :leg and gone > 0 { missing.push(gone.with_noun(kind.noun, "{kind.noun}s")) }
  }

  missing.sorted()
}

// The first foal of a new shop, as it would have been with no mutations.
fn unmutated(seed: Int, mother: Chair, father: Chair) -> Frame {
  var rng = random.stream(seed, 5)
  breeding.cross(mother.as_parent(), father.as_parent(), Map(), edit rng)
}

test "whichever parent a fused row came from, the birth names all that it lost, and nothing else" {
  set_time_limit(3m)
  (tab, herd) = (open_tab("/"), Shop(0).herd)
  (place, sprouts) = (each(Place.fore, Place.hind), each(false, true))
  var seed = 0
  for i, giver in herd {
    if giver.frame.at(place).count(:leg) == 1 { continue }
    mate = herd[(i + 1) % herd.size]
    (mother, father) = if i % 2 == 0 { (giver, mate) } else { (mate, giver) }

    // Looks for a birth in which the giver's row fuses, with or without a part sprouting on it.
    loop {
      seed += 1
      if unmutated(seed, mother, father).at(place).parts[0].origin != :parent(giver.name) {
        continue
      }

      row = first_foal(seed, mother.name, father.name).frame.at(place).parts
      if row[0].origin.marks().has(:fused) and (row.size > 1) == sprouts { break }
    }

    (foal, inherited) =
      (first_foal(seed, mother.name, father.name).frame, unmutated(seed, mother, father))
    load_save(tab, json.encode(Shop(seed)))
    expect announce(tab, mother.name, father.name)[1..].map(line => losses_in(line))
      == Place.all.map(row => missing_from(foal.at(row), inherited.at(row)))
  }
}

test "the birth announcement and the list of parts give all of a seat's marks" {
  tab = open_shop(Shop(477))
  court(tab, "Bramble", "Bodger")
  tab.click("Pair them")
  marks = "mutation: forgot to stop growing sideways and grew stouter"
  expect tab.texts(css(".birth dd")) == [marks, "from Bramble", "from Bramble", "none", "none"]
  expect tab.attribute(css(".birth .seat[data-tint]"), "data-tint") == "mutant"
  tab.click("Into the yard")
  expect tab.texts(css("[role=treeitem]"))[0] == "seat {marks}"
}

test "a birth says whom the foal would suit, and the Colonel buys it after that care" {
  tab = open_shop(Shop(4))
  breed_for_the_colonel(tab)
  expect tab.texts(css(".suited li")) == [
    "It would suit Miss Pim, with no care.",
    "It would suit Colonel Thrupp, with 2 drops of oil.",
  ]

  tab.click("Into the yard")
  expect tab.is_visible("11 crowns")
  for button in ["Next day", "Next day", "Seat Colonel Thrupp"] { tab.click(button) }
  wait(3s)
  tab.click("Oil the left post")
  expect tab.count(css(".verdict .primary")) == 0
  tab.click("Oil the right post")
  expect tab.is_visible("Sell Clover for 30 crowns")
}

test "a birth's forecast takes in the foal's mutations" {
  tab = open_shop(Shop(5))
  breed_for_the_colonel(tab)
  expect tab.has_text(css(".birth"), "leg grew shorter")
  expect tab.texts(css(".suited li")) == ["It would suit Miss Pim, with no care."]
}

test "a birth says so if the foal would suit nobody" {
  tab = open_shop(Shop(4))
  court(tab, "Bramble", "Tuffet")
  for pick in ["Forelegs from Tuffet", "Hind legs from Bramble"] { tab.click(pick) }
  tab.click("Pair them for 6 crowns")
  expect tab.texts(css(".suited li")) == ["It would suit none of the waiting customers."]
}
