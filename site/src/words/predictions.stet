// A forecast in words: the care that a chair needs, and the odds that a foal would suit.
import ../rules/breeding { ways }
import ../rules/customers { Customer }
import ../rules/forecast { Care }
import ../rules/odds { Odds, Tally }
import ./phrases { listed }

// Such as "2 drops of oil and 1 coat of polish".
pub fn care_in_words(care: Care) -> Text {
  var needs = List<Text>()
  if not care.drops.is_empty() {
    needs.push("{care.drops.size.with_noun("drop", "drops")} of oil")
  }

  if care.coats > 0 {
    needs.push("{care.coats.with_noun("coat", "coats")} of polish")
  }

  if needs.is_empty() { "no care" } else { listed(needs, "and") }
}

// Such as "4 of 32 would suit", which is out of all of a pair's foals unless picks have left fewer.
pub fn share_in_words(suiting: Int, foals: Int = ways.size) -> Text {
  if suiting == 0 { "None of {foals} would suit" } else { "{suiting} of {foals} would suit" }
}

// The share, and then what's wrong if no foal would suit, or the care if every one would.
pub fn odds_in_words(odds: Odds, customer: Customer) -> Text {
  share = share_in_words(odds.suiting, odds.foals)
  if odds.suiting == 0 {
    obstacles = odds.obstacles.map(tally => tally_in_words(tally, customer))
    return "{share}: {listed(obstacles, "and")}."
  }

  care = odds.neediest else return "{share}."
  whose = if odds.foals > 1 and care.amount() > 0 { " for the neediest" } else { "" }
  "{share}, with {care_in_words(care)}{whose}."
}

fn tally_in_words(tally: Tally, customer: Customer) -> Text {
  (are, s) = if tally.foals == 1 { ("is", "s") } else { ("are", "") }
  match tally.obstacle {
    :tipped => "{tally.foals} tip{s} over"
    :creaked => "{tally.foals} creak{s}"
    :too_high => "{tally.foals} {are} too high"
    :too_low => "{tally.foals} {are} too low"
    :too_narrow => "{tally.foals} {are} too narrow"
    :no_back => "{tally.foals} lack{s} the back"
    :lacks_wish => "{tally.foals} lack{s} {customer.wish?.words else panic("they have no wish")}"
    :unfriendly | :a_bit_high | :a_bit_low | :too_deep | :too_shallow =>
      panic("that gripe doesn't stop a sale after care")
  }
}
