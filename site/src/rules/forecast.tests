import ./breeds { Breed }
import ./customers { customer }
import ./helpers { heron, mongrel, oake, pim, thrupp }
import ./skeleton { Skeleton }

fn wild(breed: Breed) -> Chair { Chair { id: 0, name: "Peg", frame: breed.frame() } }

fn drops_and_coats(chair: Chair, number: Size) -> (Int, Int)? {
  care = try care_to_suit(chair, customer(number))
  (care.drops.size, care.coats)
}

test "care counts only the oil and the polish that a chair still lacks" {
  nodder = wild(:nodder)
  expect drops_and_coats(nodder, oake) == (4, 0)
  expect drops_and_coats(Chair { ..nodder, oiled: [:part(:back, 0), :seat] }, oake) == (3, 0)
  expect drops_and_coats(nodder, pim) == (0, 1)
  expect drops_and_coats(Chair { ..nodder, shine: 3 }, pim) == (0, 0)
}

test "the obstacles are what care doesn't cure, and no small gripe is one" {
  expect Forecast(wild(:milker), customer(thrupp)).obstacles
    == [:creaked, :too_low, :too_narrow, :no_back]
  expect Forecast(wild(:stilt), customer(heron)).obstacles.has(:tipped)
  expect Forecast(wild(:ox), customer(pim)).obstacles.is_empty()
}

fn gets_offer(chair: Chair, sitter: Customer) -> Bool { Trial(chair, sitter).offer() is not none }

// Someone whom the chair is the right height for, so that the sitting decides.
fn sitter_for(chair: Chair, number: Size) -> Customer {
  height = (chair.frame.seat_height() * 100 / 255).clamp(100, 220)
  Customer { ..customer(number), height, wish: none }
}

test "a chair is a misfit just when a trial finds fault with its size or with what it lacks" (
  seed: u16,
  number: u8,
) {
  (frame, sitter) = (mongrel(seed), customer(number))
  gripes = Trial(Chair { id: 0, name: "Peg", frame }, sitter).gripes
  expect verdict.is_misfit(frame, sitter)
    == gripes.any(gripe => gripe is :too_high | :too_low | :too_narrow | :no_back | :lacks_wish)
}

test "a chair sells after its care and not after less, or else after no care at all" {
  var suited = 0, needy = 0
  for seed in 0..600 {
    frame = mongrel(seed)
    joints = [Joint.seat] + Skeleton(frame).members.map(member => member.joint)
    chair = Chair { id: 0, name: "Peg", frame, shine: seed % 4, oiled: joints[..seed % 3] }
    sitter = sitter_for(chair, seed)
    forecast = Forecast(chair, sitter)
    expect care_to_suit(chair, sitter) == forecast.care_if_it_suits()
    expect gets_offer(Chair { ..chair, oiled: joints, shine: 3 }, sitter)
      == forecast.obstacles.is_empty()

    Care { drops, coats } = forecast.care_if_it_suits() else continue
    cared = Chair { ..chair, oiled: chair.oiled + drops, shine: chair.shine + coats }
    expect gets_offer(cared, sitter)
    expect coats == 0 or not gets_offer(Chair { ..cared, shine: cared.shine - 1 }, sitter)
    for spared in drops {
      oiled = chair.oiled + drops.filter(joint => joint != spared)
      expect not gets_offer(Chair { ..cared, oiled }, sitter)
    }

    expect Set.of(drops).size == drops.size
    suited += 1
    if not drops.is_empty() { needy += 1 }
  }

  expect 100 < suited < 500 and needy > 30
}
