// The accidents of birth. A part that sprouts or fuses is marked here. The other marks wait until
// the foal is finished, since a second accident can add to the first or undo it.
import random { Rng }
import ./frame { Assembly, Frame, Place }
import ./parts { Degrees, Kind, Mutation, Part, Seat, Shape, Side, Temper, Wood, can_hold }

// Whether two shapes differ only as a mutation can make them.
spec fn is_reshaping(before: Shape, after: Shape) -> Bool {
  after.lean >= before.lean
    and after == Shape {
      ..before,
      length: after.length,
      girth: after.girth,
      lean: after.lean,
      wood: after.wood,
    }
}

// Whether an assembly still has all of its parts, or else the one leg that several fused into, and
// any other part has sprouted. No leg sprouts beside a fused one.
pub spec fn is_variant(before: Assembly, after: Assembly) -> Bool {
  is_kept = after.parts.size >= before.parts.size and every i in 0..after.parts.size {
    part = after.parts[i]
    if i < before.parts.size {
      part == Part { ..before.parts[i], shape: part.shape }
        and is_reshaping(before.parts[i].shape, part.shape)
    } else {
      part.origin == :mutation(:sprouted)
        and (part.shape.kind != :leg or after.parts[0].shape.side != :middle)
    }
  }

  has_fused = before.place.root == :leg
    and can_fuse(before)
    and not after.has_several_legs()
    and after.parts[0].origin == :mutation(:fused)
    and is_reshaping(Shape { ..before.parts[0].shape, side: :middle }, after.parts[0].shape)
    and every i in 1..after.parts.size { after.parts[i].origin == :mutation(:sprouted) }
  after.place == before.place and (is_kept or has_fused)
}

pub spec fn is_variant_frame(before: Frame, after: Frame) -> Bool {
  after.seat_origin == before.seat_origin
    and after.seat.thickness >= before.seat.thickness
    and after.seat == Seat {
      ..before.seat,
      width: after.seat.width,
      thickness: after.seat.thickness,
      temper: after.seat.temper,
    }
    and is_variant(before.fore, after.fore)
    and is_variant(before.hind, after.hind)
    and is_variant(before.back, after.back)
    and is_variant(before.arms, after.arms)
}

// Changes either the seat, the length of all the legs, or one assembly.
pub fn mutate(edit frame: Frame, edit rng: Rng) {
  claim is_variant_frame(old frame, frame)

  match rng.below(10) {
    0..=1 => mutate_seat(edit frame.seat, edit rng)
    2..=4 => {
      // A growth spurt takes both rows of legs, or it would only bend the knees of one.
      mutation = if rng.chance(0.55) { Mutation.longer } else { Mutation.shorter }
      reshape_roots(edit frame.fore, mutation)
      reshape_roots(edit frame.hind, mutation)
    }
    5..=6 => mutate_assembly(edit frame.fore, edit rng)
    7 => mutate_assembly(edit frame.hind, edit rng)
    8 => mutate_assembly(edit frame.back, edit rng)
    else => mutate_assembly(edit frame.arms, edit rng)
  }
}

fn mutate_seat(edit seat: Seat, edit rng: Rng) {
  match pick(edit rng, [Mutation.wider, :wider, :narrower, :benched, :stouter, :moody]) {
    :wider => seat.width = min(seat.width + 70, 1300)
    :narrower => seat.width = max(seat.width - 50, 260)
    :benched => seat.width = min(seat.width + 560, 1300)
    :stouter => seat.thickness = min(seat.thickness + 12, 90)
    else => seat.temper = pick(edit rng, Temper.all)
  }
}

fn mutate_assembly(edit assembly: Assembly, edit rng: Rng) {
  claim is_variant(old assembly, assembly)

  if assembly.parts.is_empty() { return sprout_roots(edit assembly, edit rng) }
  match rng.below(12) {
    0..=1 => reshape_roots(edit assembly, :stouter)
    2 => reshape_roots(edit assembly, :slimmer)
    3 => reshape_roots(edit assembly, :splayed)
    4 => reshape_roots(edit assembly, :regrained)
    5 if assembly.place.root == :leg => fuse_legs(edit assembly)
    5 => reshape_roots(edit assembly, :longer)
    6 if assembly.place != :arms => sprout_middle(edit assembly)
    else => sprout_branches(edit assembly, edit rng)
  }
}

// Changes the parts that grow straight from the seat.
fn reshape_roots(edit assembly: Assembly, mutation: Mutation) {
  claim is_variant(old assembly, assembly)

  for i in 0..assembly.parts.size {
    part = assembly.parts[i]
    if part.holder is none { assembly.reshape(i, reshaped(part.shape, mutation)) }
  }
}

fn reshaped(shape: Shape, mutation: Mutation) -> Shape {
  match mutation {
    :longer => Shape { ..shape, length: min(shape.length + 40, 800) }
    :shorter => Shape { ..shape, length: max(shape.length - 40, 140) }
    :stouter => Shape { ..shape, girth: min(shape.girth + 9, 80) }
    :slimmer => Shape { ..shape, girth: max(shape.girth - 6, 20) }
    :splayed => Shape { ..shape, lean: splay(shape.lean, 7) }
    else => Shape { ..shape, wood: Wood.all[(Int(shape.wood) + 2) % Wood.all.size] }
  }
}

// Splaying stops at 28 degrees, and never draws a part back in.
fn splay(lean: Degrees, more: Int) -> Degrees { max(lean, min(lean + more, 28)) }

// A row of legs becomes one stout leg in the middle, which is how three-legged stools come about.
fn fuse_legs(edit legs: Assembly) {
  require legs.place.root == :leg

  if not can_fuse(legs) { return }
  legs = Assembly(legs.place, Part { shape: fused(legs.parts[0].shape), origin: :mutation(:fused) })
}

// A leg that has only just sprouted doesn't count, since the parent never had it.
fn can_fuse(legs: Assembly) -> Bool {
  legs.parts[1..].any(part => part.shape.kind == :leg and part.origin != :mutation(:sprouted))
}

pub fn fused(leg: Shape) -> Shape {
  Shape { ..leg, side: :middle, girth: min(leg.girth + 12, 80), lean: splay(leg.lean, 6) }
}

fn sprout(edit assembly: Assembly, shape: Shape, holder: Size?) {
  assembly.grow(Part { shape, holder, origin: :mutation(:sprouted) })
}

// A stool grows two bare posts, or a chair grows a pair of arms.
fn sprout_roots(edit assembly: Assembly, edit rng: Rng) {
  proved require assembly.parts.is_empty()
  claim is_variant(old assembly, assembly)

  wood = pick(edit rng, Wood.all)
  is_back = assembly.place == :back
  root = Shape {
    kind: assembly.place.root,
    wood,
    girth: 34,
    length: if is_back { 400 } else { 200 },
    lean: 8,
  }

  sprout(edit assembly, Shape { ..root, side: :left }, none)
  sprout(edit assembly, Shape { ..root, side: :right }, none)
  if is_back {
    sprout(edit assembly, Shape { kind: :rail, wood, girth: 60, level: 85 }, 0)
  } else {
    sprout(edit assembly, Shape { kind: :armrest, wood, girth: 38 }, 0)
    sprout(edit assembly, Shape { kind: :armrest, wood, girth: 38 }, 1)
  }
}

fn sprout_middle(edit assembly: Assembly) {
  if assembly.parts.any(part => part.holder is none and part.shape.side == :middle) { return }
  sprout(edit assembly, Shape { ..assembly.parts[0].shape, side: :middle }, none)
}

// Grows a new kind of branch from each part that can hold it, or from just one if it's a part that
// spans the frame.
fn sprout_branches(edit assembly: Assembly, edit rng: Rng) {
  claim is_variant(old assembly, assembly)

  kind = pick(edit rng, sproutable(assembly.place))
  level = 25 + rng.below(55)
  lean = 20 + rng.below(25)
  for i in 0..assembly.parts.size {
    holder = assembly.parts[i].shape
    if not can_hold(holder.kind, kind) or has_no_room(assembly, i, kind) { continue }
    sprout(edit assembly, branch_shape(kind, holder, level, lean), i)
    if kind is :rung | :rail { return }
  }
}

table sproutable(place: Place) -> List<Kind> {
  :fore => [:rung, :paw, :stretcher]
  :hind => [:rung, :paw, :stretcher, :runner, :runner]
  :back => [:rail, :spindle, :antler, :antler]
  :arms => [:armrest]
}

// Whether the part at `holder` has no room for another of this kind.
fn has_no_room(assembly: Assembly, holder: Size, kind: Kind) -> Bool {
  held = assembly.parts.filter(part => part.holder == holder).map(part => part.shape.kind)
  match kind {
    :paw | :runner => held.has(:paw) or held.has(:runner)
    :armrest => held.has(:armrest)
    else => false
  }
}

fn branch_shape(kind: Kind, holder: Shape, level: Int, lean: Int) -> Shape {
  shape = Shape { kind, wood: holder.wood, girth: 22, level }
  outward = if holder.side == :left or holder.lean < 0 { -1 } else { 1 }
  match kind {
    :paw | :runner | :armrest => Shape { ..shape, girth: holder.girth, level: 100 }
    :rail => Shape { ..shape, girth: 50 }
    :antler if holder.kind == :post => Shape {
      ..shape,
      length: 190,
      lean: lean * outward,
      level: 100,
    }
    :antler => Shape { ..shape, girth: 16, length: 100, lean: -lean * outward }
    else => shape
  }
}

fn pick<T: Copy>(edit rng: Rng, choices: [T]) -> T {
  rng.choice(choices) else panic("there's nothing to pick from")
}
