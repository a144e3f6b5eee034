import ./breeds { Breed }
import ./parts { Shape }

test "each wild breed is called what it looks like" {
  expect Breed.all.map(breed => breed.frame().description())
    == ["chair", "three-legged stool", "rocker", "stool", "stool", "antlered chair", "bench"]
}

test "the shortest leg sets the seat's height" {
  var frame = Breed.windsor.frame()
  expect frame.seat_height() == 395 + 40
  frame.put(Breed.milker.frame().hind)
  expect frame.seat_height() == 255 + 40
  expect frame.description() == "three-legged chair"
}

test "a part grows only from something that can hold it" {
  var legs = Breed.milker.frame().fore
  rung = Shape { kind: :rung, wood: :oak, girth: 20 }
  legs.grow(Part { shape: rung })
  legs.grow(Part { shape: rung, holder: 2 })
  legs.grow(Part { shape: Shape { ..rung, kind: :antler }, holder: 0 })
  expect legs.parts.size == 2
  legs.grow(Part { shape: rung, holder: 1 })
  expect legs.count(:rung) == 1
}

test "a saved frame with a loose part can't be read" {
  saved = json.encode(Breed.windsor.frame())
  expect json.try_decode<Frame>(saved) == Breed.windsor.frame()
  expect json.try_decode<Frame>(saved.replace(`"holder":2`, `"holder":9`)) is none
}
