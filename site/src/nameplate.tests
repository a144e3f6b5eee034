import json
import test_tabs { BrowserTab, css, open_tab, role, wait }
import ./page_helpers { choose_in_yard, court, edited_save, old_save, open_saved, open_shop }
import ./rules/shop { Shop }

with test_tabs

fn begin_renaming(tab: BrowserTab, was: Str, typed: Str) {
  choose_in_yard(tab, was)
  tab.click("Rename")
  tab.type("Name", typed)
}

fn rename(tab: BrowserTab, was: Str, typed: Str) {
  begin_renaming(tab, was, typed)
  tab.press("enter")
}

fn tags(tab: BrowserTab) -> List<Text> { tab.texts(css(".tag b")) }
fn heading(tab: BrowserTab) -> Text { tab.texts(css(".chair-card h2")).join("") }
fn refusal(tab: BrowserTab) -> Text { tab.texts(css(".renaming [role=alert]")).join("") }
fn is_field_open(tab: BrowserTab) -> Bool { tab.is_visible(css(".renaming input")) }

test "Rename opens a field with the present name, ready to type over" {
  tab = open_tab("/")
  tab.click("Rename")
  expect is_field_open(tab) and tab.value("Name") == "Bramble" and tab.is_focused("Name")
  for key in ["o", "x"] { tab.press(key) }
  expect tab.value("Name") == "ox"
}

test "a new name is free, shows at once, and is in the prospects after a reload" {
  tab = open_tab("/")
  begin_renaming(tab, "Bramble", "Duchess")
  if each(true, false) { tab.press("enter") } else { tab.click("Save") }
  expect tags(tab) == ["Duchess", "Tuffet", "Nan", "Dowel", "Bodger"] and heading(tab) == "Duchess"
  expect tab.is_focused("Rename") and not is_field_open(tab)
  expect tab.texts(css(".stock li")) == ["Day 1", "20 crowns", "4 oil", "2 wax"]
  tab.reload()
  tab.click("Prospects for Miss Pim")
  expect tab.texts(css(".prospects li"))[..4] == [
    "Duchess Needs no care.",
    "Bodger Needs no care.",
    "Nan Needs 1 coat of polish.",
    "Duchess and Nan 32 of 32 would suit, with no picks. Ready now.",
  ]
}

test "a chair is tried, sold and recorded under its new name" {
  tab = open_tab("/")
  rename(tab, "Bramble", "Duchess")
  tab.click("Seat Miss Pim")
  wait(3s)
  expect tab.is_visible("Duchess takes to Miss Pim.")
  tab.click("Sell Duchess for 30 crowns")
  expect tab.is_visible("Duchess goes home with Miss Pim")
  tab.click("Wave them off")
  tab.click("Ledger")
  expect tab.texts(css(".album small"))[0] == "on Duchess"
  expect tab.texts(css("tbody td")) == ["1", "Miss Pim", "Duchess", "chair", "wild", "30"]
}

test "spaces are tidied, and accents and punctuation are shown as they were typed" {
  tab = open_tab("/")
  rename(tab, "Nan", "  Old   Nodder ")
  tab.click("Rename")
  expect heading(tab) == "Old Nodder" and tab.value("Name") == "Old Nodder"
  rename(tab, "Old Nodder", "Madame Récamière")
  expect heading(tab) == "Madame Récamière"
  rename(tab, "Dowel", "<b>Stilts</b>")
  expect heading(tab) == "<b>Stilts</b>"
  expect tags(tab) == ["Bramble", "Tuffet", "Madame Récamière", "<b>Stilts</b>", "Bodger"]
}

test "a refused name gets its reason, and is left to be mended" {
  tab = if each(true, false) { open_shop(Shop(1)) } else { open_tab("/") }
  save = tab.stored(:local, "shop")
  begin_renaming(tab, "Tuffet", "")
  for (typed, reason) in [
    ("", "A name needs at least one character that isn't a space."),
    ("   ", "A name needs at least one character that isn't a space."),
    ("Nan", "Another chair in the yard has that name."),
    ("Lord Creaksworthy", "A name can have at most 16 characters."),
  ] {
    tab.type("Name", typed)
    expect refusal(tab) == ""
    tab.click("Save")
    expect refusal(tab) == reason and tab.value("Name") == typed and tab.is_focused("Name")
    expect heading(tab) == "Tuffet" and tab.stored(:local, "shop") == save
  }

  tab.press("backspace")
  tab.click("Save")
  expect heading(tab) == "Lord Creaksworth" and not is_field_open(tab)
}

test "Escape, Cancel, choosing another chair and saving the same name all change nothing" {
  tab = if each(true, false) { open_shop(Shop(1)) } else { open_tab("/") }
  save = tab.stored(:local, "shop")
  for by_key in [true, false] {
    begin_renaming(tab, "Bodger", "Ox")
    if by_key { tab.press("escape") } else { tab.click("Cancel") }
    expect heading(tab) == "Bodger" and tab.is_focused("Rename") and not is_field_open(tab)
  }

  begin_renaming(tab, "Bodger", "Ox")
  choose_in_yard(tab, "Nan")
  expect heading(tab) == "Nan" and not is_field_open(tab)
  tab.click("Rename")
  expect tab.value("Name") == "Nan"
  tab.click("Save")
  expect tab.is_focused("Rename") and not is_field_open(tab)
  expect tags(tab) == ["Bramble", "Tuffet", "Nan", "Dowel", "Bodger"]
  expect tab.stored(:local, "shop") == save
}

test "names change no odds, and a foal can be renamed on the day of its birth" {
  tab = open_shop(Shop(4))
  rename(tab, "Bodger", "Big Ox")
  court(tab, "Bramble", "Big Ox")
  expect tab.texts(css(".odds"))[2].starts_with("4 of 32")
  tab.click("Pick for Colonel Thrupp")
  tab.click("Pair them for 9 crowns")
  expect tab.is_visible("Say hello to Clover")
  expect tab.texts(css(".suited li")) == [
    "It would suit Miss Pim, with no care.",
    "It would suit Colonel Thrupp, with 2 drops of oil.",
  ]

  tab.click("Into the yard")
  rename(tab, "Clover", "For the Colonel")
  tab.click("Prospects for Colonel Thrupp")
  expect tab.texts(css(".prospects li"))[0]
    == "For the Colonel Needs 2 drops of oil. It has 2 days to grow."
}

test "in an old save, a foal's card gives its parents' new names, and its parts keep their colors" {
  tab = open_saved(old_save.utf8_lossy())
  choose_in_yard(tab, "Clover")
  tab.click("Color by parent")
  parts = tab.texts(css("[role=treeitem]")).join("; ")
  pink = tab.count(css(".chair-card .chair [data-tint=mother]"))
  expect parts.contains("from Bramble") and pink > 0

  rename(tab, "Bramble", "Duchess")
  rename(tab, "Bodger", "Bramble")
  choose_in_yard(tab, "Clover")
  tab.click("Color by parent")
  expect tab.has_text(css(".nameplate"), "foal of Duchess and Bramble.")
  expect tab.texts(css(".legend li")) == ["Duchess", "Bramble", "Mutation"]
  expect tab.texts(css("[role=treeitem]")).join("; ")
    == parts.replace("Bramble", "Duchess").replace("Bodger", "Bramble")
  expect tab.count(css(".chair-card .chair [data-tint=mother]")) == pink
}

test "two tabs can't give one name to two chairs, or rename a chair that has gone" {
  (tab, other) = (open_shop(Shop(1)), open_tab("/"))
  begin_renaming(tab, "Nan", "Duchess")
  rename(other, "Dowel", "Duchess")
  tab.click("Save")
  expect refusal(tab) == "Another chair in the yard has that name."

  tab.type("Name", "Countess")
  choose_in_yard(other, "Nan")
  for button in ["Turn Nan loose", "Turn loose"] { other.click(button) }
  expect tags(tab) == ["Bramble", "Tuffet", "Duchess", "Bodger"] and not is_field_open(tab)
}

test "a name that can't be seen, or is another's but for what can't be, is refused" {
  tab = open_shop(Shop(1))
  for (was, typed, reason) in [
    ("Nan", "\u{200b}", "A name needs at least one character that isn't a space."),
    ("Nan", "\u{202e}", "A name needs at least one character that isn't a space."),
    ("Dowel", "Nan\u{200b}", "Another chair in the yard has that name."),
    ("Bodger", "Tuf\u{ad}fet", "Another chair in the yard has that name."),
  ] {
    rename(tab, was, typed)
    expect tab.stored(:local, "shop") == json.encode(Shop(1))
    expect refusal(tab) == reason
    tab.click("Cancel")
  }
}

test "a name can't turn the writing round, but joined emoji and Hebrew are kept as typed" {
  astronaut = "\u{1f469}\u{200d}\u{1f680}"
  tab = open_tab("/")
  for (was, typed) in [("Nan", astronaut), ("Dowel", "כיסא"), ("Bramble", "\u{202e}abc")] {
    rename(tab, was, typed)
  }

  expect tags(tab) == ["abc", "Tuffet", astronaut, "כיסא", "Bodger"]
  tab.click("Seat Miss Pim")
  wait(3s)
  expect tab.texts(css(".verdict .primary")) == ["Sell abc for 30 crowns"]
}

test "a shop that was saved with such names opens, and they can be mended one at a time" {
  save = edited_save(Shop(1), [("Nan", "\u{200b}"), ("Bodger", "Tuf\u{ad}fet")])
  tab = open_saved(save)
  expect tab.is_visible("5 of 10 chairs")
  tab.click(css(".herd li:last-child .grazer"))
  tab.click("Rename")
  tab.type("Name", "Ox")
  tab.click("Save")
  expect tab.stored(:local, "shop") == save.replace("Tuf\u{ad}fet", "Ox")
}

const widest = "WWWWWWWWWWWWWWWW"

fn are_apart(tab: BrowserTab, neighbors: Literal) -> Bool {
  boxes = tab.bounding_boxes(css(neighbors))
  boxes.size > 1 and every at, box in boxes { not boxes[..at].any(other => other.overlaps(box)) }
}

fn fits(tab: BrowserTab, parts: Literal) -> Bool {
  not tab.overflows_horizontally(css("html")) and not tab.overflows_horizontally(css(parts))
}

test "on a phone, the widest name covers no neighbor, and its card shows it whole" {
  tab = open_tab("/")
  tab.resize(390, 844)
  rename(tab, "Tuffet", widest)
  expect are_apart(tab, ".tag") and fits(tab, ".tag, .tag b")
  expect heading(tab) == widest and fits(tab, ".chair-card, .chair-card h2")
  (name, button) = (tab.bounding_box(css(".chair-card h2")), tab.bounding_box("Rename"))
  expect button.x >= name.x + name.width and button.y < name.y + name.height

  choose_in_yard(tab, "Bramble")
  tab.click("Find a mate")
  expect are_apart(tab, ".chair-picker b") and fits(tab, "dialog[open], .chair-picker button")
}

test "the widest names fit wherever a name is shown" {
  set_time_limit(2m)
  var shop = Shop(4)
  for id in 0..5 { shop.rename(id, "{widest[1..]}{id}") }
  tab = open_shop(shop)
  tab.resize(each(320, 390, 700, 1366), 844)
  tab.click("Find a mate")
  expect fits(tab, "dialog[open], .chair-picker button, .picks")
  tab.click("Pair them")
  expect fits(tab, "dialog[open]")
  tab.click("Into the yard")
  rename(tab, "Clover", widest)
  for button in ["Color by parent", "Rename"] { tab.click(button) }
  expect are_apart(tab, ".tag") and fits(tab, ".tag, .chair-card, [role=treeitem] *")
  tab.click("Turn {widest} loose")
  expect fits(tab, "dialog[open]")
  tab.press("escape")

  tab.click("Prospects for Miss Pim")
  expect fits(tab, "dialog[open], .prospect")
  tab.click(css(".candidates button", showing: "W0"))
  wait(3s)
  expect fits(tab, ".chair-picker button, .verdict, .verdict .primary")
  tab.click(css(".verdict .primary"))
  expect fits(tab, "dialog[open]")
  tab.click("Wave them off")
  tab.click("Ledger")
  expect fits(tab, ".album li")
}
