import test_tabs { BrowserTab, css, open_tab }
import ./page_helpers { choose_in_picker, court }

with test_tabs

fn open_dialog(mother: Str, mate: Str) -> BrowserTab {
  tab = open_tab("/")
  court(tab, mother, mate)
  tab
}

// Miss Pim's odds, Young Alfie's and the Colonel's.
fn shown_odds(tab: BrowserTab) -> List<Text> { tab.texts(css(".odds")) }

test "each customer has odds or obstacles, which follow the mate" {
  tab = open_dialog("Bramble", "Tuffet")
  expect tab.is_visible("The odds leave out mutations.")
  expect shown_odds(tab) == [
    "4 of 32 would suit.",
    "12 of 32 would suit.",
    "None of 32 would suit: 32 are too narrow, 28 creak, 24 are too low and 16 lack the back.",
  ]

  choose_in_picker(tab, "Bodger")
  expect shown_odds(tab) == [
    "32 of 32 would suit, with no care.",
    "None of 32 would suit: 32 are too high and 32 lack three legs.",
    "4 of 32 would suit.",
  ]
}

test "the odds follow the picks, down to one foal" {
  tab = open_dialog("Bramble", "Bodger")
  tab.click("Seat from Bodger")
  expect shown_odds(tab)[2] == "4 of 16 would suit."
  tab.click("Seat from Bramble")
  expect shown_odds(tab)[2]
    == "None of 16 would suit: 16 are too narrow, 8 creak and 8 lack the back."

  for piece in ["Seat", "Forelegs", "Hind legs", "Arms"] { tab.click("{piece} from Bodger") }
  tab.click("Back from Bramble")
  expect shown_odds(tab) == [
    "1 of 1 would suit, with no care.",
    "None of 1 would suit: 1 is too high and 1 lacks three legs.",
    "1 of 1 would suit, with 2 drops of oil.",
  ]
}

test "the picks stay where they are as the odds change length" {
  tab = open_dialog("Bramble", "Bodger")
  (width, height) = each((390, 844), (700, 1200), (1366, 768))
  tab.resize(width, height)
  tab.click("Seat from Bodger")
  before = tab.bounding_box("Seat from Bramble")
  tab.click("Seat from Bramble")
  expect tab.bounding_box("Seat from Bramble").y == before.y
}

fn shown_picks(tab: BrowserTab, parents: [Str]) -> List<Text> {
  labels = breeding.pieces.flat_map(piece => parents.map(name => "{piece.label()} from {name}"))
  labels.filter(label => tab.attribute(label, "aria-pressed") == "true")
}

test "picking for a customer replaces the picks, and spends nothing" {
  tab = open_dialog("Bramble", "Tuffet")
  expect tab.is_visible("Pick for Young Alfie") and not tab.is_visible("Pick for Colonel Thrupp")
  choose_in_picker(tab, "Bodger")
  for pick in ["Seat from Bramble", "Arms from Bodger"] { tab.click(pick) }
  tab.click("Pick for Colonel Thrupp")
  expect shown_picks(tab, ["Bramble", "Bodger"])
    == ["Seat from Bodger", "Hind legs from Bodger", "Back from Bramble"]
  expect shown_odds(tab)[2] == "4 of 4 would suit, with 5 drops of oil for the neediest."
  expect tab.is_visible("Pair them for 9 crowns") and tab.is_visible("20 crowns")
  tab.click("Pick for Miss Pim")
  expect shown_picks(tab, ["Bramble", "Bodger"]).is_empty() and tab.is_visible("Pair them")
  expect tab.stored(:local, "shop") is none
}

test "of two picks that would each do, the one that needs less care is taken" {
  tab = open_dialog("Dowel", "Bodger")
  expect shown_odds(tab)[0] == "24 of 32 would suit."
  tab.click("Hind legs from Bodger")
  expect shown_odds(tab)[0] == "16 of 16 would suit, with 2 drops of oil for the neediest."
  tab.click("Pick for Miss Pim")
  expect shown_picks(tab, ["Dowel", "Bodger"]) == ["Forelegs from Bodger"]
  expect shown_odds(tab)[0] == "16 of 16 would suit, with no care."
}
