// The pieces that a chair is made of, and where each one came from. Lengths are in millimeters.
import json { Json }

// A wood's strength is relative to beech's, and its density is in grams to the cubic centimeter.
pub table Wood | strength: F64 | density: F64 {
  pine         | 0.70          | 0.45
  cherry       | 0.90          | 0.58
  beech        | 1.00          | 0.70
  walnut       | 1.10          | 0.62
  oak          | 1.25          | 0.75
}

pub table Kind | noun: Str {
  leg          | "leg"
  paw          | "paw"
  runner       | "runner"
  rung         | "rung"
  stretcher    | "side rung"
  post         | "post"
  rail         | "rail"
  spindle      | "spindle"
  antler       | "antler"
  stump        | "arm"
  armrest      | "armrest"
}

// Which kinds of part can grow out of which.
pub table can_hold(holder: Kind, held: Kind) -> Bool {
  :leg             | :paw or :runner or :rung or :stretcher => true
  :post            | :rail                                  => true
  :rail            | :spindle                               => true
  :post or :antler | :antler                                => true
  :stump           | :armrest                               => true
  _                | _                                      => false
}

// Left and right are as seen by someone who faces the chair.
pub table Side | sign: Int {
  left         | -1
  middle       | 0
  right        | 1
}

pub type Carving = plain | turned | curvy
pub type Temper = placid | frisky | proud | doting

pub type Length = Int where 20 <= it <= 900
pub type Girth = Int where 10 <= it <= 90
pub type Degrees = Int where -60 <= it <= 60
pub type Percent = Int where 0 <= it <= 100

// What a foal inherits of a part. `level` is how far along its holder the part grows. A part that
// spans two others, as a rung does, ignores `length`.
pub data Shape {
  kind: Kind,
  wood: Wood,
  girth: Girth,
  side: Side = :middle,
  length: Length = 100,
  lean: Degrees = 0,
  level: Percent = 100,
  carving: Carving = :plain,
}

pub type SeatWidth = Int where 260 <= it <= 1300
pub type SeatDepth = Int where 240 <= it <= 600

pub data Seat {
  width: SeatWidth,
  depth: SeatDepth,
  thickness: Girth,
  wood: Wood,
  temper: Temper,
  is_round: Bool = false,
}

// A part's marks are told in this order, with the most striking first.
pub table Mutation | words: Str {
  sprouted         | "sprouted"
  fused            | "fused into one"
  benched          | "forgot to stop growing sideways"
  wider            | "grew wider"
  narrower         | "grew narrower"
  longer           | "grew longer"
  shorter          | "grew shorter"
  stouter          | "grew stouter"
  slimmer          | "grew slimmer"
  splayed          | "spread outward"
  regrained        | "changed wood"
  moody            | "has a temper of its own"
}

pub type SeveralMarks = List<Mutation> where it.size >= 2

// Only a chair that wasn't born in the yard has wild parts.
pub type Origin = wild | parent(name: Text) | mutation(Mutation) | mutations(SeveralMarks)

pub fn Origin.marks(self) -> List<Mutation> {
  match self {
    :wild | :parent(_) => []
    :mutation(mark) => [mark]
    :mutations(marks) => marks
  }
}

// The origin that has these marks, or this one if there are none.
pub fn Origin.marked(self, marks: [Mutation]) -> Origin {
  match marks {
    [] => self
    [mark] => :mutation(mark)
    else => :mutations(marks)
  }
}

pub fn Origin.renamed(self, was: Str, now: Str) -> Origin {
  if self == :parent(was) { :parent(now) } else { self }
}

// `holder` is the position in the same assembly of the part that this one grows from. It's none for
// a part that grows from the seat.
pub data Part { shape: Shape, holder: Size? = none, origin: Origin = :wild }

pub Seat is Json
pub Part is Json
