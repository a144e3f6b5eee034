import test_tabs { BrowserTab, css, open_tab }
import ./page_helpers { try_chair }

with test_tabs

// Expects that each figure with a unit in these sentences is one piece, which is on one line.
fn expect_unbroken(tab: BrowserTab, sentences: Literal) {
  var figures = List<Text>()
  for sentence in tab.texts(css(sentences)) {
    words = sentence.words().list()
    for i in 1..words.size {
      if words[i].first_bytes(2) is "cm" | "mm" | "kg" { figures.push("{words[i - 1]} {words[i]}") }
    }
  }

  expect tab.texts(css("{sentences} .measure")) == figures
  for width in [320, 360, 390, 700, 1366] {
    tab.resize(width, 768)
    expect tab.bounding_boxes(css("{sentences} .measure")).all(box => box.height < 22.0)
  }
}

test "no sentence that wraps parts a figure from its unit" {
  tab = open_tab("/")
  tab.click("Find a mate")
  expect_unbroken(tab, ".picks button")
  tab.click("Pair them")
  expect_unbroken(tab, ".pairing hgroup p")
  tab.click("Into the yard")
  tab.click("Dealer")
  expect_unbroken(tab, ".counter small")
  try_chair(tab, "Colonel Thrupp", "Tuffet")
  expect_unbroken(tab, ".gripes li")
  expect_unbroken(tab, ".floor-plan figcaption")
}
