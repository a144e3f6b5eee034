// A dull but patient shopkeeper plays the whole game, to show that it can be won.
import random { Rng }
import ./breeds { Breed }
import ./chair { Chair }
import ./customers { Customer, customer, villager_count }
import ./frame { Frame }
import ./shop { Shop }
import ./verdict { Trial }

// How far a chair is from suiting someone, leaving out what oil and polish would mend.
fn trouble(chair: Chair, sitter: Customer) -> Int {
  trial = Trial(Chair { ..chair, shine: 3, oiled: [] }, sitter)
  height_off = (chair.frame.seat_height() - sitter.best_seat_height()).abs()
  flaws = trial.gripes.count(gripe => gripe is :tipped | :too_narrow | :no_back | :lacks_wish)
  100 * flaws + max(height_off - 45, 0) + max(trial.sitting.peaks()[0].strain - 140, 0)
}

fn ranked_for(shop: Shop, sitter: Customer) -> List<(Int, Size)> {
  shop.herd.map(chair => (trouble(chair, sitter), chair.id)).sorted()
}

fn groom_and_sell(edit shop: Shop, id: Size, number: Size) {
  trial = Trial(shop.chair(id) else return, customer(number))
  for stress in trial.sitting.peaks() {
    if stress.strain > 100 and shop.oil > 0 { shop.oil_joint(id, stress.joint) }
  }

  if trial.gripes.has(:unfriendly) and shop.wax > 0 { shop.polish(id) }
  _ = shop.sell(id, number) catch _ { return }
}

// Goes to the dealer if no chair in the yard is wide enough, or none has what's wished for.
fn buy_what_is_lacking(edit shop: Shop, sitter: Customer) {
  if shop.herd.any(chair => has_the_makings(chair.frame, sitter)) { return }
  breed = Breed.all.first_where(breed => has_the_makings(breed.frame(), sitter)) else return
  if shop.crowns >= breed.price { _ = shop.buy(breed) }
}

fn has_the_makings(frame: Frame, sitter: Customer) -> Bool {
  if sitter.wish is some(wish) {
    frame.has(wish)
  } else {
    frame.seat.width >= sitter.least_seat_width()
  }
}

// Brings in wild blood, or the herd would end up all alike.
fn outcross(edit shop: Shop, best: Size, edit rng: Rng) {
  newcomer = shop.buy(Breed.all[rng.below(5)]) catch _ { return }
  _ = shop.pair(best, newcomer, Map()) catch _ { return }
}

fn play_a_day(edit shop: Shop, edit rng: Rng) {
  number = shop.waiting[0]
  ranked = ranked_for(shop, customer(number))
  for (_, id) in ranked[min(7, ranked.size)..] { shop.turn_loose(id) }
  buy_what_is_lacking(edit shop, customer(number))
  if ranked[0].0 == 0 { return groom_and_sell(edit shop, ranked[0].1, number) }
  if shop.day % 10 == 0 { outcross(edit shop, ranked[0].1, edit rng) }
  for (_, id) in ranked[..min(3, ranked.size)] {
    _ = shop.pair(id, shop.herd[rng.below(shop.herd.size)].id, Map()) catch _ { continue }
  }
}

test "the whole village can be seated, even by pairing at random" {
  set_time_limit(3m)
  var shop = Shop(each(1, 2, 3))
  var rng = random.new(0)
  while shop.villagers_seated() < villager_count and shop.day < 600 {
    play_a_day(edit shop, edit rng)
    _ = shop.next_day()
  }

  expect shop.villagers_seated() == villager_count
}
