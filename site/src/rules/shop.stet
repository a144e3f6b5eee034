// The whole game: the herd, the waiting customers, and all that a shopkeeper can do in a day.
import json { Json }
import random
import ./breeding { Foal, Losses, Parent, Picks }
import ./breeds { Breed }
import ./chair { Chair, days_to_grow, max_shine }
import ./customers { customer, villager_count }
import ./frame { Joint }
import ./naming { free_name, is_same_name, is_taken, passes_for, tidied }
import ./refusal { Refusal }
import ./verdict { Trial }

pub const max_herd = 10
pub const max_waiting = 3
pub const daily_oil = 4
pub const daily_wax = 2
pub const crowns_per_pick = 3

// What the day's shavings fetch as kindling. With it, a lost bloodline can always be bought back.
pub const daily_crowns = 2

pub data Sale { day: Int, customer: Size, chair: Chair, crowns: Int }
pub Sale is Json

// Customers are kept by their numbers. Every shop gives its chairs the same ids, so only the seed
// tells two shops apart.
pub type Shop {
  pub readonly seed: Int,
  next_id: Size = 0,
  next_customer: Size = 0,
  pub readonly day: Int = 1,
  pub readonly crowns: Int = 20,
  pub readonly oil: Int = daily_oil,
  pub readonly wax: Int = daily_wax,
  pub readonly herd: List<Chair> = [],
  pub readonly waiting: List<Size> = [],
  pub readonly sales: List<Sale> = [],
}
  claim @crowns >= 0 and @oil >= 0 and @wax >= 0
  claim @herd.size <= max_herd
  // These two aren't asked of every Shop, since a save that broke one would then be thrown away.
  claim every method {
    if (old self).tells_chairs_apart() { @tells_chairs_apart() }
  }
  claim every method {
    if (old self).serves_each_once() { @serves_each_once() }
  }
  claim every method { @seed == old @seed }
  // Only a sale changes the ledger.
  claim every method except [sell] { @sales == old @sales }

pub Shop is Json

// Each chair has an id of its own, which won't be given out again, and a name that no other
// could pass for.
spec fn Shop.tells_chairs_apart(self) -> Bool {
  every at, chair in @herd {
    chair.id < @next_id and every earlier in 0..at {
      @herd[earlier].id != chair.id and not passes_for(@herd[earlier].name, chair.name)
    }
  }
}

// Nobody is in the queue or the ledger twice, or in both, or will be let in again. So twelve sales
// to villagers are the whole village.
spec fn Shop.serves_each_once(self) -> Bool {
  is_queue_fair = every at, number in @waiting {
    number < @next_customer and every earlier in 0..at { @waiting[earlier] != number }
  }

  is_queue_fair and every at, sale in @sales {
    sale.customer < @next_customer
      and not @waiting.has(sale.customer)
      and every earlier in 0..at { @sales[earlier].customer != sale.customer }
  }
}

pub fn Shop.new(seed: Int) -> Shop {
  claim result.tells_chairs_apart() and result.serves_each_once()

  var shop = Shop { seed }
  for breed in [Breed.windsor, :milker, :nodder, :stilt, :ox] { shop.take_in(breed) }
  shop.open_door()
  shop
}

pub fn Shop.chair(self, id: Size) -> read Chair? { @herd.first_where(chair => chair.id == id) }

fn Shop.position_of(self, id: Size) -> Size {
  @herd.find_where(chair => chair.id == id) else fail Refusal.gone
}

// Whether `at` is the position in the herd of the chair that has this id.
spec fn Shop.is_at(self, id: Size, at: Size) -> Bool {
  at < @herd.size and @herd[at].id == id and every earlier in 0..at { @herd[earlier].id != id }
}

pub fn Shop.is_full(self) -> Bool { @herd.size >= max_herd }
pub fn Shop.villagers_seated(self) -> Int { @sales.count(sale => sale.customer < villager_count) }

fn Shop.take_in(edit self, breed: Breed) {
  if @is_full() { return }
  @herd.push(Chair {
    id: @next_id,
    name: free_name(@next_id, @herd),
    frame: breed.frame(),
    days_old: days_to_grow,
  })

  @next_id += 1
}

fn Shop.open_door(edit self) {
  while @waiting.size < max_waiting {
    @waiting.push(@next_customer)
    @next_customer += 1
  }
}

// Returns whether a stray wandered in. One does if there's no pair left to breed from.
pub fn Shop.next_day(edit self) -> Bool {
  claim @day == old @day + 1 and @crowns == old @crowns + 2 and @oil == 4 and @wax == 2
  claim result == (old @herd.size < 2)
  claim @herd.size == old @herd.size + (if result { 1 } else { 0 })
  claim if result {
    not is_taken(@herd[old @herd.size].name, @herd[..old @herd.size])
  }

  claim every i, was in old @herd {
    @herd[i].days_old == was.days_old + 1
      and @herd[i] == Chair { ..was, days_old: @herd[i].days_old, has_bred_today: false }
  }

  // Nobody gives up waiting, and the queue is filled by those who are next, with none skipped.
  claim @waiting.size == max(old @waiting.size, 3)
  claim @next_customer == old @next_customer + @waiting.size - old @waiting.size
  claim every i, number in @waiting {
    number
      == if i < old @waiting.size {
        (old @waiting)[i]
      } else {
        old @next_customer + i - old @waiting.size
      }
  }

  @day += 1
  @crowns += daily_crowns
  @oil = daily_oil
  @wax = daily_wax
  for edit chair in @herd {
    chair.days_old += 1
    chair.has_bred_today = false
  }

  @open_door()
  if @herd.size >= 2 { return false }
  @take_in(if @day % 2 == 0 { :windsor } else { :ox })
  true
}

spec fn parent(chair: Chair) -> Parent { Parent { name: chair.name, frame: chair.frame } }

spec fn Shop.is_ready_to_breed(self, id: Size) -> Bool {
  @chair(id) is some(chair) and chair.days_old >= 2 and not chair.has_bred_today
}

pub data Newborn { id: Size, lost: Losses }

pub fn Shop.pair(edit self, mother_id: Size, father_id: Size, picks: Picks) -> Newborn {
  claim if fails { identical(self, old self) }
  claim if succeeds {
    (old self).chair(mother_id) is some(ma)
      and (old self).chair(father_id) is some(pa)
      and @herd.last() is some(newborn)
      and newborn.id == result.id
      and not is_taken(newborn.name, @herd[..old @herd.size])
      and newborn.parents == (ma.name, pa.name)
      and newborn.days_old == 0
      and newborn.shine == 0
      and newborn.oiled.is_empty()
      and breeding.is_foal_of(parent(ma), parent(pa), Foal {
        frame: newborn.frame,
        lost: result.lost,
      })
      and breeding.is_as_picked(parent(ma), parent(pa), picks, Foal {
        frame: newborn.frame,
        lost: result.lost,
      })
  }

  // Any two grown and rested chairs can be paired, given room, and 3 crowns for each pick.
  claim succeeds
    == (mother_id != father_id
      and (old self).is_ready_to_breed(mother_id)
      and (old self).is_ready_to_breed(father_id)
      and old @herd.size < 10
      and old @crowns >= 3 * picks.size)

  claim if succeeds {
    @crowns == old @crowns - 3 * picks.size
      and identical(self, Shop { ..old self, herd: @herd, crowns: @crowns, next_id: @next_id })
  }

  // The parents have to rest, and no other chair is touched.
  claim if succeeds {
    @herd.size == old @herd.size + 1 and every i, was in old @herd {
      is_parent = (old self).is_at(mother_id, i) or (old self).is_at(father_id, i)
      @herd[i] == Chair { ..was, has_bred_today: was.has_bred_today or is_parent }
    }
  }

  (mother, father) = (@position_of(mother_id), @position_of(father_id))
  if mother == father { fail Refusal.same_chair }
  if not @herd[mother].is_grown() or not @herd[father].is_grown() { fail Refusal.too_young }
  if @herd[mother].has_bred_today or @herd[father].has_bred_today { fail Refusal.resting }
  if @is_full() { fail Refusal.yard_full }
  if @crowns < picks.size * crowns_per_pick { fail Refusal.too_poor }

  id = @next_id
  var rng = random.stream(@seed, id)
  Foal { frame, lost } =
    breeding.breed(@herd[mother].as_parent(), @herd[father].as_parent(), picks, edit rng)
  @herd[mother].has_bred_today = true
  @herd[father].has_bred_today = true
  parents = (@herd[mother].name, @herd[father].name)
  @herd.push(Chair { id, name: free_name(id, @herd), frame, parents })
  @next_id += 1
  @crowns -= picks.size * crowns_per_pick
  Newborn { id, lost }
}

pub fn Shop.oil_joint(edit self, id: Size, joint: Joint) {
  claim if fails { identical(self, old self) }
  claim succeeds
    == (old @oil > 0
      and (old self).chair(id) is some(dry)
      and dry.frame.has_joint(joint)
      and not dry.oiled.has(joint))

  claim if succeeds {
    identical(self, Shop { ..old self, herd: @herd, oil: old @oil - 1 })
      and @herd.size == old @herd.size
      and every i, was in old @herd {
        @herd[i] == Chair { ..was, oiled: @herd[i].oiled }
          and if (old self).is_at(id, i) {
            @herd[i].oiled == was.oiled + [joint]
          } else {
            @herd[i].oiled == was.oiled
          }
      }
  }

  at = @position_of(id)
  if not @herd[at].frame.has_joint(joint) or @herd[at].oiled.has(joint) { fail Refusal.no_need }
  if @oil == 0 { fail Refusal.no_oil }
  @herd[at].oiled.push(joint)
  @oil -= 1
}

pub fn Shop.polish(edit self, id: Size) {
  claim if fails { identical(self, old self) }
  claim succeeds == (old @wax > 0 and (old self).chair(id) is some(dull) and dull.shine < 3)
  claim if succeeds {
    identical(self, Shop { ..old self, herd: @herd, wax: old @wax - 1 })
      and @herd.size == old @herd.size
      and every i, was in old @herd {
        @herd[i] == Chair { ..was, shine: @herd[i].shine }
          and @herd[i].shine == was.shine + (if (old self).is_at(id, i) { 1 } else { 0 })
      }
  }

  at = @position_of(id)
  if @herd[at].shine == max_shine { fail Refusal.no_need }
  if @wax == 0 { fail Refusal.no_wax }
  @herd[at].shine += 1
  @wax -= 1
}

// The chair's foals in the yard know it by its new name too.
pub fn Shop.rename(edit self, id: Size, typed: Str) {
  claim if fails { identical(self, old self) }
  claim succeeds
    == ((old self).chair(id) is some(named)
      and (is_same_name(named.name, tidied(typed))
        or (naming.can_be_seen(tidied(typed))
          and naming.length_of(tidied(typed)) <= 16
          and not naming.is_anothers(tidied(typed), named.name, old @herd))))

  claim if succeeds {
    (old self).chair(id) is some(named)
      and if is_same_name(named.name, tidied(typed)) {
        identical(self, old self)
      } else {
        @chair(id)?.name == tidied(typed)
      }
  }

  // It's free, and changes nothing about any chair but names.
  claim identical(self, Shop { ..old self, herd: @herd })
  claim @herd.size == old @herd.size
    and every i, was in old @herd { naming.differ_only_in_names(@herd[i], was) }

  // No other chair is renamed, even one in an old save whose name could pass for this one's.
  claim every i, was in old @herd {
    was.name == (old self).chair(id)?.name or @herd[i].name == was.name
  }

  // No chair becomes a foal's parent by taking a name, or stops being one by giving it up.
  claim every f, foal in old @herd {
    every p, was in old @herd {
      (@herd[f].parents?.0 == @herd[p].name) == (foal.parents?.0 == was.name)
        and (@herd[f].parents?.1 == @herd[p].name) == (foal.parents?.1 == was.name)
    }
  }

  claim every i, was in old @herd { naming.credits_same_parents(@herd[i], was) }

  was = @herd[@position_of(id)].name
  name = tidied(typed)
  if is_same_name(was, name) { return }
  if naming.objection_to(name, was, @herd) is some(objection) { fail objection }
  @herd = @herd.map(chair => naming.after_renaming(chair, was, name))
}

spec fn Shop.has_lost(self, before: Shop, id: Size) -> Bool {
  any at in 0..before.herd.size {
    before.is_at(id, at) and @herd == before.herd[..at] + before.herd[at + 1..]
  }
}

spec fn Shop.has_seen_off(self, before: Shop, number: Size) -> Bool {
  any at in 0..before.waiting.size {
    before.waiting[at] == number and @waiting == before.waiting[..at] + before.waiting[at + 1..]
  }
}

// The customer tries the chair once more as it is now, and takes it home if it suits them. Returns
// what they paid.
pub fn Shop.sell(edit self, id: Size, number: Size) -> Int {
  claim if fails { identical(self, old self) }
  claim if succeeds {
    (old self).chair(id) is some(sold)
      and sold.is_grown()
      and verdict.suits(Trial(sold, customer(number)))
  }

  // A waiting customer always buys a grown chair that suits them.
  claim succeeds
    == (old @waiting.has(number)
      and (old self).chair(id) is some(tried)
      and tried.days_old >= 2
      and verdict.suits(Trial(tried, customer(number))))

  // They pay what they offered, and the ledger records it.
  claim if succeeds {
    (old self).chair(id) is some(sold)
      and Trial(sold, customer(number)).offer() == result
      and @sales == old @sales + [Sale { day: @day, customer: number, chair: sold, crowns: result }]
  }

  claim if succeeds {
    @crowns == old @crowns + result and @herd.size == old @herd.size - 1
  }

  // That chair and that customer leave, and nothing else changes.
  claim if succeeds { @has_lost(old self, id) and @has_seen_off(old self, number) }
  claim identical(self, Shop {
    ..old self,
    herd: @herd,
    waiting: @waiting,
    sales: @sales,
    crowns: @crowns,
  })

  at = @position_of(id)
  place_in_line = @waiting.find(number) else fail Refusal.left
  if not @herd[at].is_grown() { fail Refusal.too_young }
  crowns = Trial(@herd[at], customer(number)).offer() else fail Refusal.not_wanted
  @sales.push(Sale { day: @day, customer: number, chair: @herd.remove(at), crowns })
  _ = @waiting.remove(place_in_line)
  @crowns += crowns
  crowns
}

// Returns the new chair's id.
pub fn Shop.buy(edit self, breed: Breed) -> Size {
  claim if fails { identical(self, old self) }
  claim succeeds == (old @herd.size < 10 and old @crowns >= breed.price)
  claim if succeeds {
    @crowns == old @crowns - breed.price
      and @herd.last() is some(bought)
      and @herd == old @herd + [bought]
      and not is_taken(bought.name, old @herd)
      and bought == Chair { id: result, name: bought.name, frame: breed.frame(), days_old: 2 }
  }

  claim identical(self, Shop { ..old self, herd: @herd, crowns: @crowns, next_id: @next_id })

  if @is_full() { fail Refusal.yard_full }
  if @crowns < breed.price { fail Refusal.too_poor }
  id = @next_id
  @crowns -= breed.price
  @take_in(breed)
  id
}

pub fn Shop.turn_loose(edit self, id: Size) {
  claim succeeds == ((old self).chair(id) is not none)
  claim if fails { identical(self, old self) } else { @has_lost(old self, id) }
  claim identical(self, Shop { ..old self, herd: @herd })

  _ = @herd.remove(@position_of(id))
}
