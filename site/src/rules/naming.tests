import json
import ./customers { customer }
import ./helpers { bodger, bramble, clover, nan, pim, tuffet }
import ./odds { outcomes }
import ./shop { Shop }
import ./verdict { Trial }

fn herd_names(shop: Shop) -> List<Text> { shop.herd.map(chair => chair.name) }

test "a name is tidied, and is otherwise kept as it was typed" {
  var shop = Shop(1)
  shop.rename(nan, "  Old   Nodder ")
  expect shop.chair(nan)?.name == "Old Nodder"
  for name in ["Madame Récamière", "Madame Re\u{301}camier!", "<b>Stilts</b>", "7", "bramble"] {
    shop.rename(nan, " {name} ")
    expect herd_names(shop) == ["Bramble", "Tuffet", name, "Dowel", "Bodger"]
  }

  shop.rename(nan, "Nan")
  expect shop == Shop(1)
}

test "a name that's empty, too long or another chair's is refused, and nothing changes" {
  var shop = Shop(1)
  for blank in ["", "   ", "\u{a0}"] { expect shop.rename(tuffet, blank) fails Refusal.no_name }
  expect shop.rename(tuffet, "Lord Creaksworthy") fails Refusal.long_name
  expect shop.rename(tuffet, " Nan ") fails Refusal.name_taken
  expect shop.rename(clover, "Ghost") fails Refusal.gone
  expect shop.rename(tuffet, " Tuffet") succeeds
  expect shop == Shop(1)

  shop.rename(nan, "Zoë")
  expect shop.rename(tuffet, "Zoe\u{308}") fails Refusal.name_taken
}

fn with_property(name: Str) -> List<Char> {
  ranges = unicode.property_ranges(name) else panic("Unicode has no such property")
  var all = List<Char>()
  for ends in ranges.chunks(2) {
    for code in ends[0]..=ends[1] {
      all.push(Char.of(u32(code)) else panic("that's a surrogate"))
    }
  }

  all
}

// All that Unicode says has no picture, other than spaces. The last few are those that Chromium was
// also found to draw as nothing.
fn invisibles() -> List<Char> {
  with_property("Default_Ignorable_Code_Point")
    + with_property("Control").filter(c => not c.is_space())
    + ['\u{2800}', '\u{fff9}', '\u{fffa}', '\u{fffb}', '\u{fffc}']
}

test "no invisible character makes a name, or makes a taken one free" {
  var shop = Shop(1)
  shop.rename(bramble, "Old Zoë")
  _ = shop.pair(bramble, bodger, Map())
  shop.turn_loose(bodger)
  for c in invisibles() {
    for blank in ["{c}", " {c} {c}"] { expect shop.rename(nan, blank) fails Refusal.no_name }
    for twin in ["{c}Old Zoë", "O{c}ld Zoë", "Old {c} Zoë", "Old Zoe{c}\u{308}", "Old Zoë {c}"] {
      expect shop.rename(nan, twin) fails Refusal.name_taken
    }

    expect shop.rename(nan, "Bod{c}ger") fails Refusal.parents_name
  }
}

test "a name with an invisible character keeps any other chair from the name without it" {
  for c in invisibles() {
    var shop = Shop(1)
    shop.rename(nan, "Clo{c}ver")
    expect shop.rename(tuffet, "Clover") fails Refusal.name_taken
    _ = shop.buy(:milker)
    expect herd_names(shop).last() == "Clover 2"
  }
}

test "a name loses what sets the direction of writing, and keeps other invisible characters" {
  dropped = with_property("Bidi_Control") + ['\u{feff}']
  var shop = Shop(1)
  for c in invisibles() {
    shop.rename(nan, "{c} a{c}b")
    expect herd_names(shop)[nan] == if dropped.has(c) { "ab" } else { "{c} a{c}b" }
  }

  shop.rename(nan, "\u{202b}Lord Creaksworth\u{202c}")
  expect herd_names(shop)[nan] == "Lord Creaksworth"
}

test "a chair's own name isn't in its way, so invisible characters can be put in or taken out" {
  var shop = Shop(1)
  _ = shop.pair(nan, bodger, Map())
  for name in ["\u{1f469}\u{1f680}", "\u{1f469}\u{200d}\u{1f680}", "N\u{ad}an", "Nan"] {
    shop.rename(nan, name)
    expect herd_names(shop)[nan] == name and shop.herd[clover].parents?.0 == name
  }
}

test "an old save's names can be mended, but not into nothing or into another chair's" {
  save = json.encode(Shop(1))
    .replace("Bramble", "\u{202e}abc")
    .replace("Nan", "\u{200b}")
    .replace("Bodger", "Tuf\u{ad}fet")
  var shop = json.decode<Shop>(save)
  _ = shop.pair(tuffet, bodger, Map())
  expect shop.rename(nan, "") fails Refusal.no_name
  expect shop.rename(bodger, "Tuffet") fails Refusal.name_taken
  shop.rename(bramble, "abc")
  shop.rename(bodger, "Ox")
  expect herd_names(shop) == ["abc", "Tuffet", "\u{200b}", "Dowel", "Ox", "Clover"]
  expect shop.herd[clover].parents == ("Tuffet", "Ox")
}

test "a young or resting chair can be renamed" {
  var shop = Shop(1)
  _ = shop.pair(bramble, bodger, Map())
  shop.rename(clover, "Kid")
  shop.rename(bramble, "Ma")
  expect herd_names(shop) == ["Ma", "Tuffet", "Nan", "Dowel", "Bodger", "Kid"]
}

test "a name is free again once its chair has given it up or left" {
  var shop = Shop(1)
  _ = shop.sell(bramble, pim)
  shop.rename(tuffet, "Bramble")
  shop.rename(nan, "Tuffet")
  expect herd_names(shop) == ["Bramble", "Tuffet", "Dowel", "Bodger"]
}

test "a foal, a bought chair or a stray whose name is taken gets the next free number" {
  var shop = Shop(1)
  for id, name in ["Clover", "Clover 2", "Tenon", "Mortise"] { shop.rename(id, name) }
  _ = shop.pair(bramble, tuffet, Map())
  _ = shop.buy(:milker)
  expect herd_names(shop)[5..] == ["Clover 3", "Tenon 2"]
  for id in [bramble, tuffet, nan, bodger, clover, 6] { shop.turn_loose(id) }
  expect shop.next_day() and herd_names(shop) == ["Mortise", "Mortise 2"]
}

test "a foal knows its parents by their new names, even if they swap" {
  var shop = Shop(4)
  _ = shop.pair(bramble, bodger, Map())
  born = json.encode(shop.herd[clover])
  expect born.contains(`{"parent":"Bramble"}`) and born.contains(`{"parent":"Bodger"}`)
  for (id, name) in [(bramble, "Ox"), (bodger, "Bramble"), (bramble, "Bodger")] {
    shop.rename(id, name)
  }

  expect shop.herd[clover].parents == ("Bodger", "Bramble")
  expect json.encode(shop.herd[clover])
    == born.replace("Bramble", "Ox").replace("Bodger", "Bramble").replace("Ox", "Bodger")
}

test "the name of a parent that has left goes to no other chair while its foal is in the yard" {
  var shop = Shop(1)
  shop.rename(bodger, "Tenon")
  _ = shop.pair(bramble, bodger, Map())
  _ = shop.sell(bramble, pim)
  shop.turn_loose(bodger)
  for id in [nan, clover] {
    for name in ["Bramble", "Tenon"] { expect shop.rename(id, name) fails Refusal.parents_name }
  }

  _ = shop.buy(:milker)
  expect herd_names(shop).last() == "Tenon 2"
  shop.turn_loose(clover)
  expect shop.rename(nan, "Bramble") succeeds
}

test "the ledger keeps the names that a chair and its parents had at the sale" {
  var shop = Shop(4)
  _ = shop.pair(bramble, nan, Map())
  for _ in 0..2 { _ = shop.next_day() }
  for _ in 0..2 { shop.polish(clover) }
  shop.rename(clover, "Kid")
  _ = shop.sell(clover, pim)
  shop.rename(bramble, "Kid")
  expect shop.sales.map(sale => (sale.chair.name, sale.chair.parents))
    == [("Kid", some(("Bramble", "Nan")))]
}

// These are few, so that they often clash with each other and with the names of newcomers.
const wanted_names = [
  "Bramble", "Nan", "Clover", "Clover 2", "Tenon", "Mortise", "Pippin", "Duchess",
]

// Each number is a chair's place in the yard, or a name's among those that are wanted.
type Move = rename(u8, u8) | pair(u8, u8) | buy | sell(u8) | turn_loose(u8) | next_day

// Returns false if the move is refused.
fn make(move: Move, edit shop: Shop) -> Bool {
  ids = shop.herd.map(chair => chair.id) + [999]
  {
    match move {
      :rename(at, name) => shop.rename(ids[at % ids.size], wanted_names[name % wanted_names.size])
      :pair(one, other) => _ = shop.pair(ids[one % ids.size], ids[other % ids.size], Map())
      :buy => _ = shop.buy(:milker)
      :sell(at) => _ = shop.sell(ids[at % ids.size], pim)
      :turn_loose(at) => shop.turn_loose(ids[at % ids.size])
      :next_day => _ = shop.next_day()
    }
  } catch _ {
    return false
  }

  true
}

// Expects the chairs of one shop to be those of the other, but for their names. Each name in the
// one's yard, whether a chair's, a parent's or on a part, has to stand for just one in the other's.
fn expect_alike(named: Shop, plain: Shop) {
  expect (named.crowns, named.waiting, named.herd.size)
    == (plain.crowns, plain.waiting, plain.herd.size)
  var meanings = Set<(Text, Text)>()
  for at, chair in named.herd {
    twin = plain.herd[at]
    meanings.add((chair.name, twin.name))
    var expected = json.encode(Chair { ..twin, name: "" })
    if (chair.parents, twin.parents) is (some(parents), some(plain_parents)) {
      meanings.add((parents.0, plain_parents.0))
      meanings.add((parents.1, plain_parents.1))
      expected = expected
        .replace("\"{plain_parents.0}\"", "MOTHER")
        .replace("\"{plain_parents.1}\"", "\"{parents.1}\"")
        .replace("MOTHER", "\"{parents.0}\"")
    }

    expect json.encode(Chair { ..chair, name: "" }) == expected
  }

  for (name, plain_name) in meanings {
    for (other, plain_other) in meanings { expect (name == other) == (plain_name == plain_other) }
  }
}

test "a shop with renames plays as one without, and each name means one chair" (
  seed: u16,
  moves: List<Move>,
) {
  var named = Shop(seed), plain = Shop(seed)
  for move in moves {
    is_made = make(move, edit named)
    if move is not :rename(_, _) { expect make(move, edit plain) == is_made }
    expect_alike(named, plain)
  }
}

test "a name changes no trial, offer or odds" {
  var plain = Shop(each(0..4))
  _ = plain.pair(bramble, bodger, Map())
  var named = copy plain
  for id in 0..=clover { named.rename(id, "Chair {id}") }
  for person in plain.waiting.map(customer) {
    for at in [bramble, clover] {
      (trial, plain_trial) = (Trial(named.herd[at], person), Trial(plain.herd[at], person))
      expect trial.sitting == plain_trial.sitting and trial.gripes == plain_trial.gripes
      expect trial.offer() == plain_trial.offer()
    }

    expect outcomes(named.herd[clover].as_parent(), named.herd[tuffet].as_parent(), person)
      == outcomes(plain.herd[clover].as_parent(), plain.herd[tuffet].as_parent(), person)
  }
}
