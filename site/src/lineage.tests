import ./rules/breeds { Breed }
import ./rules/frame { Assembly }
import ./rules/helpers { first_foal }
import ./rules/parts { Part }

const no_losses = Losses { fore: [], hind: [] }

test "a part with two marks is told with both, and has a mutation's color" {
  var frame = Breed.milker.frame()
  frame.put(Assembly(:hind, Part { ..frame.hind.parts[0], origin: :mutations([:fused, :longer]) }))
  expect history(frame, no_losses, :assembly(:hind))
    == "mutation: leg fused into one and grew longer"
  expect tints(Chair { id: 0, name: "Kid", frame, parents: ("Ma", "Pa") }).get(:part(:hind, 0))
    == Tint.mutant
}

fn told_of(seed: Int, piece: Piece) -> Text {
  history(first_foal(seed, "Bramble", "Bodger").frame, no_losses, piece)
}

test "legs that end up as their parent's bear its name and color" {
  foal = first_foal(13, "Bramble", "Bodger")
  for place in [Place.fore, :hind] {
    expect history(foal.frame, no_losses, :assembly(place)) == "from Bodger"
    for i in 0..foal.frame.at(place).parts.size {
      expect tints(foal).get(:part(place, i)) == Tint.father
    }
  }
}

test "a seat that differs in two ways is marked with both" {
  expect told_of(477, :seat) == "mutation: forgot to stop growing sideways and grew stouter"
}

test "a seat that ends up wider is only marked as wider" {
  expect first_foal(2536, "Bramble", "Bodger").frame.seat.width == 440
  expect told_of(2536, :seat) == "mutation: grew wider"
}

test "a fused leg says so, and isn't slimmer while it's stouter than its parent's" {
  expect first_foal(590, "Bramble", "Bodger").frame.fore.parts.map(part => part.shape.girth) == [42]
  expect told_of(590, :assembly(:fore)) == "mutation: leg fused into one"
}

test "a fused row counts each kind of part that it lost" {
  var frame = Breed.milker.frame()
  frame.hind.relabel(0, :mutation(:fused))
  lost = Losses { fore: [:rung], hind: [:runner, :stretcher, :paw, :rung, :stretcher, :runner] }
  expect history(frame, lost, :assembly(:hind))
    == "mutation: leg fused into one; 1 rung, 2 side rungs, 1 paw and 2 runners were lost"
}
