import test_tabs { css }
import ./page_helpers { is_inside, open_shop }
import ./rules/breeds { Breed }
import ./rules/parts { Shape }
import ./rules/shop { Shop, staged }

with test_tabs

test "the tree and the colors give each part's parent or mutation" {
  var frame = Breed.ox.frame()
  frame.seat_origin = :parent("Pa")
  frame.put(Breed.milker.frame().hind.passed_on_by("Ma"))
  frame.put(Breed.milker.frame().fore.passed_on_by("Ma"))
  frame.fore.reshape(1, Shape { ..frame.fore.parts[1].shape, girth: 53 })
  frame.fore.relabel(1, :mutation(:stouter))
  tab = open_shop(staged(Shop(1), herd: [
    Chair { id: 0, name: "Kid", frame, parents: ("Ma", "Pa") },
  ]))
  expect tab.texts(css("[role=treeitem]")) == [
    "seat from Pa",
    "left foreleg from Ma",
    "right foreleg mutation: grew stouter",
    "middle hind leg from Ma",
  ]

  expect tab.count(css(".chair-card .chair [data-tint]")) == 0
  tab.click("Color by parent")
  expect tab.attribute(css(".chair-card .seat"), "data-tint") == "father"
  expect tab.count(css(".chair-card .stick[data-tint=mother]")) == 2
  expect tab.count(css(".chair-card .stick[data-tint=mutant]")) == 1
  expect tab.texts(css(".legend [data-tint=mother]")) == ["Ma"]
}

test "the list of parts shows the longest marks in full" {
  var frame = Breed.milker.frame()
  frame.seat_origin = :mutations([:benched, :moody])
  frame.hind.relabel(0, :mutations([:fused, :splayed]))
  tab = open_shop(staged(Shop(1), herd: [
    Chair { id: 0, name: "Kid", frame, oiled: [:seat, :part(:hind, 0)] },
  ]))
  for width in [1366, 360] {
    tab.resize(width, 1600)
    expect not tab.overflows_horizontally(css("[role=treeitem] *"))
    rows = tab.bounding_boxes(css("[role=treeitem]"))
    expect rows.size == 4
      and every i in 1..rows.size { rows[i].y >= rows[i - 1].y + rows[i - 1].height - 0.5 }
    for words in tab.bounding_boxes(css("[role=treeitem] span")) {
      expect rows.any(row => is_inside(words, row))
    }
  }
}
