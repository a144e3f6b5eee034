import ./breeds { Breed }
import ./chair { Chair }
import ./helpers { mongrel }

fn trial_of(breed: Breed, customer: Size, shine: Int = 0) -> Trial {
  Trial(Chair { id: 0, name: "Peg", frame: breed.frame(), shine }, customers.customer(customer))
}

fn said(trial: Trial) -> List<Text> { trial.gripes.map(gripe => complaint(gripe, trial)) }

test "a chair that fits draws no complaint, and polish raises the offer" {
  expect said(trial_of(:windsor, 0)).is_empty()
  expect trial_of(:windsor, 0).offer() == 30
  expect trial_of(:windsor, 0, shine: 2).offer() == 40
}

test "a small gripe is mentioned, and only lowers the offer" {
  // The Ox's seat is at 460 mm, and Miss Pim is best at 428.
  expect said(trial_of(:ox, 0)) == ["It's 3 cm higher than I'd like."]
  expect trial_of(:ox, 0).offer() == 25
}

test "a refusal gives every reason" {
  trial = trial_of(:milker, 2)
  expect trial.offer() is none
  expect said(trial) == [
    "The middle hind leg creaked, and so did 2 other joints. People looked at me.",
    "It's 16 cm too low. My knees are round my ears.",
    "It's too narrow for me. I need 43 cm across.",
    "I leaned back, and there was nothing there.",
    "I don't think it likes me.",
    "The seat is rather shallow for my legs.",
  ]
}

test "a fall is described by its direction" {
  expect said(trial_of(:stilt, 3))[0] == "It tipped me out forward!"
  expect said(trial_of(:milker, 5))[0] == "It tipped me out sideways!"
}

test "polish wins a wary chair over" {
  expect chairs_opinion(trial_of(:milker, 0, shine: 1))
    == "Peg is frisky, and wary of anyone who sits bolt upright. 1 more coat of polish would win it over."
  expect chairs_opinion(trial_of(:milker, 0, shine: 2)) == "Peg takes to Miss Pim."
  expect trial_of(:milker, 0, shine: 1).gripes.has(:unfriendly)
  expect not trial_of(:milker, 0, shine: 2).gripes.has(:unfriendly)
}

test "anyone can put any gripe into words" (seed: u16, number: u8) {
  trial = Trial(Chair { id: 0, name: "Peg", frame: mongrel(seed) }, customers.customer(number))
  expect said(trial).all(sentence => sentence.size > 10)
}

test "a sprawler needs a seat half as wide as they're tall" {
  expect said(trial_of(:ox, 8)).has("It's too narrow for me. I need 90 cm across.")
  expect not trial_of(:settle, 8).gripes.has(:too_narrow)
}
