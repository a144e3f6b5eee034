// The accidents of birth. Each one marks every part that it changes or adds.
import random { Rng }
import ./frame { Assembly, Frame, Place }
import ./parts { Kind, Mutation, Part, Seat, Shape, Side, Temper, Wood, can_hold }

// Whether the only differences between two assemblies are marked as mutations. No part is lost,
// unless the whole assembly has been replaced.
pub spec fn has_only_marked_changes(before: Assembly, after: Assembly) -> Bool {
  is_kept = every i in 0..after.parts.size {
    after.parts[i].origin is :mutation(_)
      or (i < before.parts.size and after.parts[i] == before.parts[i])
  }

  is_replaced = after.parts.size > 0 and every part in after.parts { part.origin is :mutation(_) }
  after.place == before.place and is_kept and (after.parts.size >= before.parts.size or is_replaced)
}

pub spec fn is_marked_variant(before: Frame, after: Frame) -> Bool {
  is_same_seat = after.seat == before.seat and after.seat_origin == before.seat_origin
  (is_same_seat or after.seat_origin is :mutation(_))
    and has_only_marked_changes(before.fore, after.fore)
    and has_only_marked_changes(before.hind, after.hind)
    and has_only_marked_changes(before.back, after.back)
    and has_only_marked_changes(before.arms, after.arms)
}

// Changes either the seat, the length of all the legs, or one assembly.
pub fn mutate(edit frame: Frame, edit rng: Rng) {
  claim is_marked_variant(old frame, frame)

  match rng.below(10) {
    0..=1 => mutate_seat(edit frame, edit rng)
    2..=4 => {
      // A growth spurt takes both rows of legs, or it would only bend the knees of one.
      mutation = if rng.chance(0.55) { Mutation.longer } else { Mutation.shorter }
      reshape_roots(edit frame.fore, mutation)
      reshape_roots(edit frame.hind, mutation)
    }
    5..=6 => mutate_assembly(edit frame.fore, edit rng)
    7 => mutate_assembly(edit frame.hind, edit rng)
    8 => mutate_assembly(edit frame.back, edit rng)
    else => mutate_assembly(edit frame.arms, edit rng)
  }
}

fn mutate_seat(edit frame: Frame, edit rng: Rng) {
  var seat = frame.seat
  mutation = pick(edit rng, [Mutation.wider, :wider, :narrower, :benched, :stouter, :moody])
  match mutation {
    :wider => seat.width = min(seat.width + 70, 1300)
    :narrower => seat.width = max(seat.width - 50, 260)
    :benched => seat.width = min(seat.width + 560, 1300)
    :stouter => seat.thickness = min(seat.thickness + 12, 90)
    else => seat.temper = pick(edit rng, Temper.all)
  }

  if seat == frame.seat { return }
  frame.seat = seat
  frame.seat_origin = :mutation(mutation)
}

fn mutate_assembly(edit assembly: Assembly, edit rng: Rng) {
  claim has_only_marked_changes(old assembly, assembly)

  if assembly.parts.is_empty() { return sprout_roots(edit assembly, edit rng) }
  match rng.below(12) {
    0..=1 => reshape_roots(edit assembly, :stouter)
    2 => reshape_roots(edit assembly, :slimmer)
    3 => reshape_roots(edit assembly, :splayed)
    4 => reshape_roots(edit assembly, :regrained)
    5 if assembly.place.root == :leg => fuse_legs(edit assembly)
    5 => reshape_roots(edit assembly, :longer)
    6 if assembly.place != :arms => sprout_middle(edit assembly)
    else => sprout_branches(edit assembly, edit rng)
  }
}

// Changes the parts that grow straight from the seat.
fn reshape_roots(edit assembly: Assembly, mutation: Mutation) {
  claim has_only_marked_changes(old assembly, assembly)

  for i in 0..assembly.parts.size {
    part = assembly.parts[i]
    shape = reshaped(part.shape, mutation)
    if part.holder is none and shape != part.shape { assembly.reshape(i, shape, mutation) }
  }
}

fn reshaped(shape: Shape, mutation: Mutation) -> Shape {
  match mutation {
    :longer => Shape { ..shape, length: min(shape.length + 40, 800) }
    :shorter => Shape { ..shape, length: max(shape.length - 40, 140) }
    :stouter => Shape { ..shape, girth: min(shape.girth + 9, 80) }
    :slimmer => Shape { ..shape, girth: max(shape.girth - 6, 20) }
    :splayed => Shape { ..shape, lean: min(shape.lean + 7, 28) }
    else => Shape { ..shape, wood: Wood.all[(Int(shape.wood) + 2) % Wood.all.size] }
  }
}

// A row of legs becomes one stout leg in the middle, which is how three-legged stools come about.
fn fuse_legs(edit legs: Assembly) {
  require legs.place.root == :leg

  if legs.count(:leg) < 2 { return }
  leg = legs.parts[0].shape
  shape = Shape {
    ..leg,
    side: :middle,
    girth: min(leg.girth + 12, 80),
    lean: min(leg.lean + 6, 28),
  }

  legs = Assembly(legs.place, Part { shape, origin: :mutation(:fused) })
}

fn sprout(edit assembly: Assembly, shape: Shape, holder: Size?) {
  assembly.grow(Part { shape, holder, origin: :mutation(:sprouted) })
}

// A stool grows two bare posts, or a chair grows a pair of arms.
fn sprout_roots(edit assembly: Assembly, edit rng: Rng) {
  claim has_only_marked_changes(old assembly, assembly)

  wood = pick(edit rng, Wood.all)
  is_back = assembly.place == :back
  root = Shape {
    kind: assembly.place.root,
    wood,
    girth: 34,
    length: if is_back { 400 } else { 200 },
    lean: 8,
  }

  sprout(edit assembly, Shape { ..root, side: :left }, none)
  sprout(edit assembly, Shape { ..root, side: :right }, none)
  if is_back {
    sprout(edit assembly, Shape { kind: :rail, wood, girth: 60, level: 85 }, 0)
  } else {
    sprout(edit assembly, Shape { kind: :armrest, wood, girth: 38 }, 0)
    sprout(edit assembly, Shape { kind: :armrest, wood, girth: 38 }, 1)
  }
}

fn sprout_middle(edit assembly: Assembly) {
  if assembly.parts.any(part => part.holder is none and part.shape.side == :middle) { return }
  first = assembly.parts.first() else return
  sprout(edit assembly, Shape { ..first.shape, side: :middle }, none)
}

// Grows a new kind of branch from each part that can hold it, or from just one if it's a part that
// spans the frame.
fn sprout_branches(edit assembly: Assembly, edit rng: Rng) {
  claim has_only_marked_changes(old assembly, assembly)

  kind = pick(edit rng, sproutable(assembly.place))
  level = 25 + rng.below(55)
  lean = 20 + rng.below(25)
  for i in 0..assembly.parts.size {
    invariant has_only_marked_changes(old assembly, assembly)

    holder = assembly.parts[i].shape
    if not can_hold(holder.kind, kind) or is_taken(assembly, i, kind) { continue }
    sprout(edit assembly, branch_shape(kind, holder, level, lean), i)
    if kind is :rung | :rail { return }
  }
}

table sproutable(place: Place) -> List<Kind> {
  :fore => [:rung, :paw, :stretcher]
  :hind => [:rung, :paw, :stretcher, :runner, :runner]
  :back => [:rail, :spindle, :antler, :antler]
  :arms => [:armrest]
}

// Whether the part at `holder` has no room for another of this kind.
fn is_taken(assembly: Assembly, holder: Size, kind: Kind) -> Bool {
  held = assembly.parts.filter(part => part.holder == holder).map(part => part.shape.kind)
  match kind {
    :paw | :runner => held.has(:paw) or held.has(:runner)
    :armrest => held.has(:armrest)
    else => false
  }
}

fn branch_shape(kind: Kind, holder: Shape, level: Int, lean: Int) -> Shape {
  shape = Shape { kind, wood: holder.wood, girth: 22, level }
  outward = if holder.side == :left or holder.lean < 0 { -1 } else { 1 }
  match kind {
    :paw | :runner | :armrest => Shape { ..shape, girth: holder.girth, level: 100 }
    :rail => Shape { ..shape, girth: 50 }
    :antler if holder.kind == :post => Shape {
      ..shape,
      length: 190,
      lean: lean * outward,
      level: 100,
    }
    :antler => Shape { ..shape, girth: 16, length: 100, lean: -lean * outward }
    else => shape
  }
}

fn pick<T: Copy>(edit rng: Rng, choices: [T]) -> T {
  rng.choice(choices) else panic("there's nothing to pick from")
}
