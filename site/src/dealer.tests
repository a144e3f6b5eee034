import test_tabs { css, open_tab }

with test_tabs

test "a wild chair is paid for, and joins the yard full-grown" {
  tab = open_tab("/")
  tab.click("Dealer")
  expect tab.is_disabled("Buy for 25 crowns: Common Windsor")
  tab.click("Buy for 15 crowns: Dwarf Milker")
  expect tab.is_visible("5 crowns") and tab.texts(css(".grazer[aria-pressed=true] b")) == ["Clover"]
  expect not tab.is_disabled("Find a mate")
}
