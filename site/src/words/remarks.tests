import ../rules/breeds { Breed }
import ../rules/chair { Chair }
import ../rules/frame { Place }
import ../rules/helpers { mongrel, on_any_legs }
import ../rules/parts { Shape }

fn trial_of(breed: Breed, customer: Size, shine: Int = 0) -> Trial {
  Trial(Chair { id: 0, name: "Peg", frame: breed.frame(), shine }, customers.customer(customer))
}

fn said(trial: Trial) -> List<Text> { trial.gripes.map(gripe => complaint(gripe, trial)) }

test "a chair that fits draws no complaint, and polish raises the offer" {
  expect said(trial_of(:windsor, 0)).is_empty()
  expect trial_of(:windsor, 0).offer() == 30
  expect trial_of(:windsor, 0, shine: 2).offer() == 40
}

test "a small gripe is mentioned, and only lowers the offer" {
  // The Ox's seat is at 460 mm, and Miss Pim is best at 428.
  expect said(trial_of(:ox, 0)) == ["It's 3 cm higher than I'd like."]
  expect trial_of(:ox, 0).offer() == 25
}

test "a refusal gives every reason" {
  trial = trial_of(:milker, 2)
  expect trial.offer() is none
  expect said(trial) == [
    "The middle hind leg creaked, and so did 2 other joints. People looked at me.",
    "The seat is 31 cm high, and I need 43 to 51. My knees are round my ears.",
    "It's too narrow for me. I need 43 cm across.",
    "I leaned back, and there was nothing there.",
    "I don't think it likes me.",
    "The seat is rather shallow for my legs.",
  ]
}

test "a fall is described by its direction" {
  expect said(trial_of(:stilt, 3))[0] == "It tipped me out forward!"
  expect said(trial_of(:milker, 5))[0] == "It tipped me out sideways!"
}

test "polish wins a wary chair over" {
  expect chairs_opinion(trial_of(:milker, 0, shine: 1))
    == "Peg is frisky, and wary of anyone who sits bolt upright. 1 more coat of polish would win it over."
  expect chairs_opinion(trial_of(:milker, 0, shine: 2)) == "Peg takes to Miss Pim."
  expect trial_of(:milker, 0, shine: 1).gripes.has(:unfriendly)
  expect not trial_of(:milker, 0, shine: 2).gripes.has(:unfriendly)
}

test "anyone can put any gripe into words" (seed: u16, number: u8) {
  trial = Trial(Chair { id: 0, name: "Peg", frame: mongrel(seed) }, customers.customer(number))
  expect said(trial).all(sentence => sentence.size > 10)
}

test "a sprawler needs a seat half as wide as they're tall" {
  expect said(trial_of(:ox, 8)).has("It's too narrow for me. I need 90 cm across.")
  expect not trial_of(:settle, 8).gripes.has(:too_narrow)
}

test "a gripe about size says which way the chair is wrong, and by how much" {
  // The Stilt's seat is at 532 mm and the Settle's at 396, and Miss Pim is best at 428.
  expect said(trial_of(:stilt, 0))
    == ["The seat is 53 cm high, and I need 39 to 46. My feet are dangling."]
  expect said(trial_of(:settle, 0, shine: 1)) == ["It's 3 cm lower than I'd like."]

  // Alfie is best on a seat that's 288 deep, and the Ox's is 460.
  expect said(trial_of(:ox, 1)).has("The seat is rather deep for my legs.")

  // The Settle's back is 43 cm, and the Parson is 2 m tall.
  expect said(trial_of(:settle, 10)).has("The back stops short. I need 44 cm to lean on.")
}

test "a seat that's refused for its height is never said to be within the range" (number: u8) {
  sitter = customers.customer(number)
  (lowest, highest) = verdict.heights_that_suit(sitter)
  var frame = Breed.ox.frame()
  frame.fore.reshape(0, Shape {
    ..frame.fore.parts[0].shape,
    length: sitter.best_seat_height() + each(-46, 46) - frame.seat.thickness,
  })

  frame.fore.reshape(1, Shape { ..frame.fore.parts[0].shape, side: :right })
  for i in 0..2 { frame.hind.reshape(i, frame.fore.parts[i].shape) }
  sentence = said(Trial(Chair { id: 0, name: "Peg", frame }, sitter))
      .first_where(words => words.contains("I need {lowest} to {highest}."))
    else panic("the height wasn't refused")
  height = sentence.words().list()[3].to_int() else panic("no height was given")
  expect height < lowest or height > highest
}

test "a customer names the wish that the chair lacks" {
  (number, wish) = each((1, "three legs"), (4, "rockers"), (5, "arms"), (9, "antlers"))
  expect said(trial_of(:ox, number)).has("I had my heart set on {wish}.")
}

test "a leaner goes over backward on a deep stool whose hind legs have no splay" {
  var frame = Breed.stilt.frame()
  frame.seat.depth = 420
  for i in 0..2 {
    frame.hind.reshape(i, Shape { ..frame.hind.parts[i].shape, lean: 0 })
  }

  trial = Trial(Chair { id: 0, name: "Peg", frame }, customers.customer(10))
  expect said(trial)[0] == "It tipped me out backward!"
}

test "a wish that's granted raises the offer" { expect trial_of(:milker, 1).offer() == 40 }

// Whether a chair would stand by itself, given the biggest seat and the most splay.
fn can_be_stood_up(take frame: Frame) -> Bool {
  frame.seat.width = 1300
  for place in [Place.fore, :hind] {
    var row = copy frame.at(place)
    for i, part in frame.at(place).parts {
      if part.shape.kind == :leg { row.reshape(i, Shape { ..part.shape, lean: 28 }) }
    }

    frame.put(row)
  }

  Skeleton(frame).stands_alone()
}

test "with any legs, paws and runners, the advice after a fall names just the cures that could work" {
  skeleton = Skeleton(on_any_legs())
  advice = advice_after_fall(skeleton.frame)
  is_curable = can_be_stood_up(skeleton.frame)
  has_bare_foot = skeleton.members.any(member => {
    member.shape.kind == :leg and skeleton.spots().has(member.curve.to.spot())
  })

  has_runner = skeleton.members.any(member => member.shape.kind == :runner)
  expect advice.contains("more legs") == not is_curable
  expect advice.contains("a bigger seat") == is_curable
  expect advice.contains("splayed legs") == is_curable
  expect advice.contains("paws") == (is_curable and has_bare_foot)
  expect advice.contains("runners") == (is_curable and not has_runner)
}
