// The saved game, and what the shopkeeper is looking at. Every change to the shop goes through
// here.
import storage
import widgets/dialog
import widgets/toasts
import ./rules/breeding { Picks }
import ./rules/breeds { Breed }
import ./rules/chair { Chair }
import ./rules/frame { Joint }
import ./rules/refusal { Refusal }
import ./rules/shop { Newborn, Sale, Shop }

var first_seed = new_seed()
live saved = storage.slot("shop", Shop(@first_seed), shows_notice: false)
pub live shop = @saved.value
pub live is_save_unreadable = @saved.is_unreadable
pub live is_last_move_unsaved = @saved.has_failed

pub table Screen | label: Str {
  yard           | "Yard"
  floor          | "Shop floor"
  dealer         | "Dealer"
  ledger         | "Ledger"
}

pub var screen = Screen.yard
var chosen_id: Size? = none
var sitter_number: Size? = none

// A trial starts afresh when this changes, even if it's of the same chair and customer.
pub var trials_started = 0

// The sale that has just been made, until its buyer is waved off.
pub var fresh_sale: Sale? = none

// If the chosen chair has left, the first one takes its place.
pub live chosen: Chair? =
  @shop.herd.first_where(chair => chair.id == @chosen_id) else @shop.herd.first()

// The number of the customer whose turn it is to try a chair.
pub live sitter: Size? =
  @shop.waiting.first_where(number => number == @sitter_number) else @shop.waiting.first()

fn new_seed() -> Int { Random.below(1_000_000_000) }

pub fn choose(id: Size) { @chosen_id = id }

pub fn go_to(screen: Screen) { @screen = screen }

pub fn invite(number: Size) {
  @sitter_number = number
  @screen = :floor
}

pub fn start_trial(id: Size, number: Size) {
  choose(id)
  invite(number)
  @trials_started += 1
}

pub fn next_day() {
  has_stray = @saved.change(it => it.next_day())
  if has_stray { toasts.show("A stray wandered into the yard overnight.") }
}

// The buttons are disabled for what can't be done, but another tab may have got there first.
fn explain(refusal: Refusal) { toasts.show(refusal.words, kind: :warning) }

// Asks before a step that can't be undone. A yes counts only for the shop that it was asked about,
// but until a shop is saved, it's the same as any other new one.
pub fn confirm(question: Str, detail: Str, accept: Str) -> Bool {
  asked_about = @saved.found?.seed
  if not await dialog.confirm(question, detail: detail, accept: accept, is_destructive: true) {
    return false
  }

  if asked_about is none or asked_about == @shop.seed { return true }
  toasts.show("Another tab has started a new shop, so nothing was changed.", kind: :warning)
  false
}

pub fn polish(id: Size) {
  @saved.change(it => it.polish(id)) catch refusal { explain(refusal) }
}

pub fn oil(id: Size, joint: Joint) {
  @saved.change(it => it.oil_joint(id, joint)) catch refusal { explain(refusal) }
}

// Returns why the name was refused, if it was, to be said beside the field.
pub fn rename(id: Size, typed: Str) -> Refusal? {
  @saved.change(it => it.rename(id, typed)) catch refusal { return refusal }
  none
}

pub fn turn_loose(id: Size) {
  @saved.change(it => it.turn_loose(id)) catch refusal { explain(refusal) }
}

pub fn pair(mother: Size, father: Size, picks: Picks) -> Newborn? {
  @saved.change(it => it.pair(mother, father, picks)) catch refusal {
    explain(refusal)
    return none
  }
}

pub fn sell(id: Size, number: Size) {
  _ = @saved.change(it => it.sell(id, number)) catch refusal { return explain(refusal) }
  @fresh_sale = @shop.sales.last()
  @screen = :yard
}

pub fn wave_off() { @fresh_sale = none }

pub fn buy(breed: Breed) {
  @chosen_id = @saved.change(it => it.buy(breed)) catch refusal { return explain(refusal) }
  @screen = :yard
}

pub fn start_over() {
  @saved.set(Shop(new_seed()))
  @chosen_id = none
  @sitter_number = none
  @screen = :yard
}
