// The wild breeds, from which every chair in the yard descends.
import json { Json }
import ./frame { Assembly, Frame, Place }
import ./parts { Degrees, Girth, Kind, Length, Part, Percent, Seat, Shape }

pub table Breed | label: Str          | price: Int {
  windsor       | "Common Windsor"    | 25
  milker        | "Dwarf Milker"      | 15
  nodder        | "Hearthside Nodder" | 35
  stilt         | "Tavern Stilt"      | 25
  ox            | "Oaken Ox"          | 35
  stag          | "Highland Stag"     | 60
  settle        | "Chapel Settle"     | 80
}

pub Breed is Json

pub fn Breed.frame(self) -> Frame {
  match self {
    :windsor => windsor()
    :milker => milker()
    :nodder => nodder()
    :stilt => stilt()
    :ox => ox()
    :stag => stag()
    :settle => settle()
  }
}

fn windsor() -> Frame {
  leg = Shape { kind: :leg, wood: :beech, girth: 36, length: 395, lean: 7, carving: :turned }
  post = Shape { kind: :post, wood: :beech, girth: 32, length: 500, lean: 10, carving: :turned }
  Frame {
    seat: Seat { width: 420, depth: 410, thickness: 40, wood: :beech, temper: :placid },
    fore: pair(:fore, leg, rung(20, 50)),
    hind: pair(:hind, leg, on_both(:stretcher, 20, level: 66)),
    back: pair(:back, post, comb(56, 4)),
    arms: Assembly.empty(:arms),
  }
}

fn milker() -> Frame {
  leg = Shape { kind: :leg, wood: :pine, girth: 44, length: 255, lean: 17 }
  Frame {
    seat: Seat {
      width: 330,
      depth: 310,
      thickness: 50,
      wood: :pine,
      temper: :frisky,
      is_round: true,
    },
    fore: pair(:fore, leg),
    hind: Assembly(:hind, Part { shape: leg }),
    back: Assembly.empty(:back),
    arms: Assembly.empty(:arms),
  }
}

fn nodder() -> Frame {
  leg = Shape { kind: :leg, wood: :cherry, girth: 33, length: 350, lean: 4, carving: :turned }
  post = Shape { kind: :post, wood: :cherry, girth: 30, length: 640, lean: 16 }
  stump = Shape { kind: :stump, wood: :cherry, girth: 28, length: 210, carving: :turned }
  Frame {
    seat: Seat { width: 460, depth: 400, thickness: 36, wood: :cherry, temper: :doting },
    fore: pair(:fore, leg, rung(18, 45)),
    hind: pair(:hind, leg, on_both(:runner, 32)),
    back: pair(:back, post, rails(48, [40, 65, 90])),
    arms: pair(:arms, stump, on_both(:armrest, 36)),
  }
}

fn stilt() -> Frame {
  leg = Shape { kind: :leg, wood: :walnut, girth: 34, length: 490, lean: 5 }
  Frame {
    seat: Seat {
      width: 360,
      depth: 360,
      thickness: 42,
      wood: :walnut,
      temper: :proud,
      is_round: true,
    },
    fore: pair(:fore, leg, rung(20, 68)),
    hind: pair(:hind, leg, rung(20, 68) + on_both(:stretcher, 20, level: 50)),
    back: Assembly.empty(:back),
    arms: Assembly.empty(:arms),
  }
}

fn ox() -> Frame {
  leg = Shape { kind: :leg, wood: :oak, girth: 56, length: 400, lean: 6, carving: :curvy }
  Frame {
    seat: Seat { width: 560, depth: 460, thickness: 60, wood: :oak, temper: :placid },
    fore: pair(:fore, leg, on_both(:paw, 60)),
    hind: pair(:hind, leg, on_both(:paw, 60)),
    back: Assembly.empty(:back),
    arms: Assembly.empty(:arms),
  }
}

fn stag() -> Frame {
  leg = Shape { kind: :leg, wood: :walnut, girth: 43, length: 450, lean: 9, carving: :curvy }
  post = Shape { kind: :post, wood: :walnut, girth: 42, length: 520, lean: 8 }
  Frame {
    seat: Seat { width: 470, depth: 440, thickness: 44, wood: :walnut, temper: :proud },
    fore: pair(:fore, leg),
    hind: pair(:hind, leg),
    back: pair(:back, post, rails(60, [50, 85]) + antler(0, 4) + antler(1, 7)),
    arms: Assembly.empty(:arms),
  }
}

fn settle() -> Frame {
  leg = Shape { kind: :leg, wood: :pine, girth: 46, length: 340, lean: 3 }
  post = Shape { kind: :post, wood: :pine, girth: 46, length: 430, lean: 6 }
  stump = Shape { kind: :stump, wood: :pine, girth: 38, length: 190 }
  Frame {
    seat: Seat { width: 1020, depth: 420, thickness: 56, wood: :pine, temper: :doting },
    fore: pair(:fore, leg),
    hind: pair(:hind, leg, on_both(:stretcher, 26, level: 60)),
    back: pair(:back, post, comb(64, 7)),
    arms: pair(:arms, stump, on_both(:armrest, 44)),
  }
}

// A part that's still to be grown. It takes the wood of the assembly that it's in.
data Branch {
  on: Size,
  kind: Kind,
  girth: Girth,
  level: Percent = 100,
  length: Length = 100,
  lean: Degrees = 0,
}

// A left and a right part, which are at positions 0 and 1, and then their branches.
fn pair(place: Place, root: Shape, branches: [Branch] = []) -> Assembly {
  require root.kind == place.root

  var assembly = Assembly(place, Part { shape: Shape { ..root, side: :left } })
  assembly.grow(Part { shape: Shape { ..root, side: :right } })
  for branch in branches {
    Branch { on, kind, girth, level, length, lean } = branch
    shape = Shape { kind, wood: root.wood, girth, level, length, lean }
    assembly.grow(Part { shape, holder: on })
  }

  assembly
}

fn on_both(kind: Kind, girth: Girth, level: Percent = 100) -> List<Branch> {
  [Branch { on: 0, kind, girth, level }, Branch { on: 1, kind, girth, level }]
}

fn rung(girth: Girth, level: Percent) -> List<Branch> {
  [Branch { on: 0, kind: :rung, girth, level }]
}

fn rails(girth: Girth, levels: [Percent]) -> List<Branch> {
  levels.map(level => Branch { on: 0, kind: :rail, girth, level })
}

// A top rail, and evenly spaced spindles under it.
fn comb(girth: Girth, spindles: Int) -> List<Branch> {
  spindle_levels = List.filled_by(spindles, i => 100 * (i + 1) / (spindles + 1))
  rails(girth, [90])
    + spindle_levels.map(level => Branch { on: 2, kind: :spindle, girth: 16, level })
}

// A beam on `post` and its two tines. The beam will be at position `beam`.
fn antler(post: Size, beam: Size) -> List<Branch> {
  outward = if post == 0 { -1 } else { 1 }
  [
    Branch { on: post, kind: :antler, girth: 26, length: 220, lean: 32 * outward },
    Branch { on: beam, kind: :antler, girth: 18, length: 120, lean: -50 * outward, level: 40 },
    Branch { on: beam, kind: :antler, girth: 18, length: 110, lean: 40 * outward, level: 60 },
  ]
}
