// The strain that a verdict lists, its advice after a fall, and where Sell appears.
import json
import test_tabs { BrowserTab, css, open_tab, wait }
import ./page_helpers { open_shop, press_pointer, try_chair }
import ./rules/breeds { Breed }
import ./rules/customers { coats_to_win_over }
import ./rules/frame { Joint }
import ./rules/helpers { dowel, first_foal, heron, lisle, nan, oake, pim, tuffet }
import ./rules/parts { Part, Shape, Temper }
import ./rules/shop { Shop, staged }

with test_tabs

// Opens a shop in which one customer has just tried one chair.
fn open_trial(chair: Chair, number: Size) -> BrowserTab {
  tab = open_shop(staged(Shop(1), herd: [Chair { ..chair, days_old: 2 }], waiting: [number]))
  tab.click("Trial")
  wait(3s)
  tab
}

fn listed_joints(tab: BrowserTab) -> List<Text> {
  tab.texts(css(".joints li > :is(b, span:first-child)")).chunks(2).map(row => row.join(" "))
}

test "side rungs creak under a percher, who then makes no offer" {
  tab = open_trial(Chair { ..first_foal(42, "Bramble", "Bodger"), shine: 1 }, heron)
  expect listed_joints(tab)
    == ["left side rung 161%", "right side rung 161%", "left hind leg 93%", "right hind leg 93%"]
  expect tab.texts(css(".gripes .serious"))
    == ["The left side rung creaked, and so did 1 other joint. People looked at me."]
  expect tab.count(css(".stage .stick[data-tint=creaking]")) == 2
  expect tab.count(css(".creak")) == 2 and tab.count(css(".verdict .primary")) == 0
}

test "a rocker's runners creak under a percher, and the beads on them are as large as his load" {
  tab = open_trial(Shop(1).herd[nan], heron)
  expect listed_joints(tab).filter(row => row.contains("runner"))
    == ["left runner 128%", "right runner 128%"]

  // Each front tip has 32.3 kg, and so each foreleg and each runner has too.
  expect tab.count(css(`.stick[data-tint=creaking] .stream[stroke-width="24.2"]`)) == 4
}

test "once the oil has run out, each joint says whether it got any, and the dry ones wait a day" {
  tab = open_tab("/")
  try_chair(tab, "Colonel Thrupp", "Bramble")
  expect listed_joints(tab).size == 8
  expect listed_joints(tab)[..4]
    == ["left side rung 138%", "right side rung 138%", "left post 126%", "right post 126%"]
  for joint in ["left side rung", "right side rung", "left post", "right post"] {
    tab.click("Oil the {joint}")
  }

  expect listed_joints(tab)[..4]
    == ["left side rung 96%", "right side rung 96%", "left post 88%", "right post 88%"]
  oiled: List<Text> = List.filled(4, "Oiled")
  expect tab.texts(css(".joints button")) == oiled + List.filled(4, "No oil")
  expect tab.count(css(".joints button:disabled")) == 8

  tab.click("Next day")
  expect tab.texts(css(".joints button")) == oiled + List.filled(4, "Oil")
  expect tab.texts(css(".joints button:disabled")) == oiled
}

const no_cure = "No oil will cure a fall. Breed for feet that are farther apart:"

test "after a rocker falls, the advice leaves out paws and runners" {
  rocker = first_foal(13, "Tuffet", "Nan")
  expect rocker.frame.description() == "rocking stool"
  tab = open_trial(rocker, lisle)
  expect tab.is_visible("It tipped me out sideways!")
  expect tab.texts(css(".verdict .remark")) == ["{no_cure} a bigger seat or splayed legs."]
}

test "after a chair on bare legs falls, the advice has all four cures" {
  expect open_trial(Shop(1).herd[tuffet], lisle).texts(css(".verdict .remark"))
    == ["{no_cure} a bigger seat, splayed legs, paws or runners."]
}

test "after a two-legged chair falls, the advice is more legs, even if it has a runner" {
  var foal = first_foal(366, "Tuffet", "Bramble")
  expect foal.frame.count(:leg) == 2
  if each(false, true) {
    var hind = copy foal.frame.hind
    hind.grow(Part { shape: Shape { kind: :runner, wood: :pine, girth: 32 }, holder: 0 })
    foal.frame.put(hind)
    expect foal.frame.count(:runner) == 1
  }

  tab = open_trial(foal, pim)
  expect tab.is_visible("It fell over before I'd even sat down.")
  expect tab.texts(css(".verdict .remark"))
    == ["No oil will cure a fall. No chair can stand on two feet, so breed for more legs."]
}

test "after Dowel falls under Mr. Heron, the advice has all four cures" {
  expect open_trial(Shop(1).herd[dowel], heron).texts(css(".verdict .remark"))
    == ["{no_cure} a bigger seat, splayed legs, paws or runners."]
}

// A shop in which Miss Pim would buy Peg, but for one coat of polish.
fn one_coat_short(temper: Temper) -> Shop {
  var frame = Breed.windsor.frame()
  frame.seat.temper = temper
  shine = coats_to_win_over(temper, :upright) - 1
  staged(Shop(1), herd: [Chair { id: 0, name: "Peg", frame, days_old: 2, shine }])
}

test "a second press on Polish doesn't sell the chair that the first won over" {
  tab = open_shop(one_coat_short(:frisky))
  tab.resize(700, 900)
  tab.click("Trial")
  wait(3s)
  tab.point_at("Polish", 40.0, 6.0)
  for _ in 0..2 {
    press_pointer(tab)
    wait(300ms)
  }

  expect tab.is_visible("20 crowns") and tab.is_visible("Peg takes to Miss Pim.")
}

// Each shop is one press short of a sale, and the button is the one to press.
fn on_the_brink() -> (Shop, Text) {
  oiled: List<Joint> = [:part(:hind, 0), :part(:hind, 1), :part(:back, 0)]
  rocker = Chair { id: 0, name: "Splinter 12", frame: Breed.nodder.frame(), days_old: 2, oiled }
  each(
    (one_coat_short(:frisky), "Polish"),
    (one_coat_short(:doting), "Polish"),
    (staged(Shop(1), herd: [rocker], waiting: [oake]), "Oil the right post"),
  )
}

test "on any screen, Sell appears clear of where the buttons for oil and polish were" {
  set_time_limit(3m)
  (brink, last_press) = on_the_brink()
  tab = open_shop(brink)
  tab.click("Trial")
  wait(3s)
  for (width, height) in [
    (320, 568), (390, 844), (560, 1600), (700, 900), (950, 1600), (1366, 768),
  ] {
    tab.store(:local, "shop", json.encode(brink))
    tab.resize(width, height)
    tab.hover(last_press)
    were = tab.bounding_boxes(css(".verdict button"))
    tab.click(last_press)
    sell = tab.bounding_box(css(".verdict .primary"))
    expect not were.any(button => button.overlaps(sell))
    expect not tab.overflows_horizontally(css(".verdict, .verdict .primary"))
  }
}
