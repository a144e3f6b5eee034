// The yard's tags and advice, what it says when it's empty or full, and how the herd is drawn
// within its edges.
import json
import test_tabs { BrowserTab, css, open_tab, wait }
import ./page_helpers { breed_for_the_colonel, court, is_inside, open_shop }
import ./rules/breeds { Breed }
import ./rules/frame { Assembly, Frame, Place }
import ./rules/helpers { clover, mongrel, on_two_legs }
import ./rules/parts { SeatWidth, Shape }
import ./rules/refusal { Refusal }
import ./rules/shop { Shop, staged }

with test_tabs

test "a foal's tag and card follow its growth, and the advice then comes round every six days" {
  set_time_limit(2m)
  tab = open_shop(Shop(4))
  breed_for_the_colonel(tab)
  tab.click("Into the yard")
  var tags = List<Text>(), remarks = List<Text>(), lines = List<Text>()
  for _ in 1..=8 {
    tags.push(tab.texts(css(".tag small"))[clover])
    remarks.push(tab.texts(css(".chair-card .remark")).join(""))
    lines.extend(tab.texts(css(".advice")))
    tab.click("Next day")
  }

  expect tags[..3] == ["chair foal", "chair foal", "chair"]
  expect remarks[..3] == ["It will be this size in 2 days.", "It will be this size in 1 day.", ""]
  expect lines[1] == "A chair that's sold takes its bloodline with it, so pair it first."
  expect Set.of(lines[1..7]).size == 6 and lines[7] == lines[1]
}

test "a chair that can't stand lies in the yard, and falls before anyone sits" {
  var frame = Breed.milker.frame()
  frame.put(Assembly(:fore, frame.hind.parts[0]))
  tab = open_shop(staged(Shop(1), herd: [Chair { id: 0, name: "Flop", frame, days_old: 2 }]))
  expect tab.attribute(css(".roam"), "data-gait") == "fallen"
  expect tab.is_visible("Its feet don't surround its weight, so it can't stand.")
  tab.click("Trial")
  wait(2s)
  expect tab.is_visible("It fell over before I'd even sat down.")
  expect tab.is_visible("Two feet can't surround a weight") and tab.count(css(".joints")) == 0
}

test "an empty yard says what to do, and a stray comes" {
  tab = open_shop(staged(Shop(1), herd: []))
  expect tab.is_visible("The yard is empty, but strays come by night. Press Next day.")
  tab.click("Shop floor")
  expect tab.is_visible("There's no full-grown chair to sit on. Wait a day, or see the dealer.")
  tab.click("Next day")
  expect tab.is_visible("A stray wandered into the yard overnight.")
  expect tab.count(css(".chair-picker button")) == 1
}

test "a full yard refuses foals and purchases, and says why" {
  herd =
    List.filled_by(10, id => Chair { id, name: "Odd {id}", frame: mongrel(id, 30), days_old: 2 })
  tab = open_shop(staged(Shop(1), herd: herd))
  tab.click("Find a mate")
  expect tab.is_disabled("Pair them") and tab.is_visible(Refusal.yard_full.words)
  tab.click("Not today")
  tab.click("Dealer")
  expect tab.is_disabled("Buy for 15 crowns: Dwarf Milker")
}

test "five births fill the yard, and the dealer then sells nothing" {
  set_time_limit(2m)
  tab = open_tab("/")
  for day in 1..=5 {
    if day > 1 { tab.click("Next day") }
    court(tab, "Bramble", "Bodger")
    for button in ["Pair them", "Into the yard"] { tab.click(button) }
  }

  expect tab.texts(css(".advice"))
    == ["The yard is full. Sell a chair or turn one loose, to make room for foals."]
  for button in ["Next day", "Dealer"] { tab.click(button) }
  expect tab.is_visible("Day 6") and tab.is_visible("30 crowns")
  expect tab.is_visible("The yard is full. Sell a chair, or turn one loose.")
  expect tab.count(css(".wares button")) == 7 and tab.count(css(".wares button:enabled")) == 0
}

// Chairs that all face the same way, and are all `tenths` of a second into their animations. Both
// of those follow from a chair's id.
fn in_step(frames: [Frame], tenths: Int, faces_right: Bool) -> List<Chair> {
  first = List
      .filled_by(480, id => id)
      .first_where(id => id * 37 % 160 == tenths and (id % 3 == 1) == faces_right)
    else panic("no id gives that pose")
  List.filled_by(frames.size, i => {
    Chair { id: first + 480 * i, name: "Peg", frame: frames[i], days_old: 2 }
  })
}

fn is_herd_whole(tab: BrowserTab) -> Bool {
  yard = tab.bounding_box(css(".yard"))
  tab.bounding_boxes(css(".herd :is(.body, .edge, .tail, .leaf, .white, .shadow)"))
    .all(box => is_inside(box, yard))
}

const deepest_graze = 56

test "a bench that grazes at the end of a full row is whole" {
  benches = List.filled(10, Breed.settle.frame())
  tab = open_shop(
    staged(Shop(1), herd: in_step(benches, deepest_graze, faces_right: each(false, true)))
  )
  tab.resize(1366, 768)
  expect is_herd_whole(tab)
}

// The largest that can be bred from this one, with a seat of the given width.
fn overgrown(take frame: Frame, width: SeatWidth) -> Frame {
  frame.seat.width = width
  for place in [Place.fore, :hind, :back] {
    var assembly = copy frame.at(place)
    for i, part in frame.at(place).parts {
      if part.holder is none {
        assembly.reshape(i, Shape { ..part.shape, length: 800, girth: 80, lean: 28 })
      }
    }

    frame.put(assembly)
  }

  frame
}

// Tries the chair in every place in a row, at each extreme of its gait, in each layout of the yard.
fn expect_always_whole(frame: Frame, herd_size: Int) {
  tab = open_tab("/")
  for tenths in [0, 22, deepest_graze, 78] {
    for faces_right in [false, true] {
      herd = in_step(List.filled(herd_size, frame), tenths, faces_right)
      tab.store(:local, "shop", json.encode(staged(Shop(1), herd: herd)))
      expect tab.count(css(".grazer")) == herd_size
      for width in [320, 525, 960, 1920] {
        tab.resize(width, 600)
        expect is_herd_whole(tab)
      }
    }
  }
}

test "the widest, the tallest, the rocking and the fallen all stay within the yard" {
  set_time_limit(5m)
  (stag, nodder) = (Breed.stag.frame(), Breed.nodder.frame())
  frame = each(
    overgrown(stag, 260),
    overgrown(stag, 1300),
    overgrown(nodder, 1300),
    overgrown(on_two_legs(stag), 470),
    Frame { ..overgrown(Breed.ox.frame(), 1300), fore: Breed.milker.frame().fore },
    overgrown(Breed.ox.frame(), 1300),
  )

  expect_always_whole(frame, herd_size: 5)
}

test "mongrels stay within the yard" {
  set_time_limit(5m)
  (seed, herd_size) = each((9, 5), (10, 10), (11, 5), (12, 10))
  expect_always_whole(mongrel(seed, generations: 40), herd_size)
}

test "the chairs that a shop starts with are drawn at full size" {
  tab = open_tab("/")
  expect tab.count(css(`.grow[style="scale: 1;"]`)) == 5
}
