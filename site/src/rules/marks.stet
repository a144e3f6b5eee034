// The marks on a foal. A mark is judged by setting the part beside its parent's.
import ./frame { Assembly, Frame, Place }
import ./mutations
import ./parts { Kind, Mutation, Origin, Part, Seat, Shape }

// A seat that gains more than this, in millimeters, has done more than grow wider twice.
const most_widening = 140

fn is_true_of_seat(mark: Mutation, was: Seat, now: Seat) -> Bool {
  match mark {
    :benched => now.width > was.width + most_widening
    :wider => was.width < now.width <= was.width + most_widening
    :narrower => now.width < was.width
    :stouter => now.thickness > was.thickness
    :moody => now.temper != was.temper
    else => false
  }
}

fn is_true_of_part(mark: Mutation, was: Shape, now: Shape) -> Bool {
  match mark {
    :longer => now.length > was.length
    :shorter => now.length < was.length
    :stouter => now.girth > was.girth
    :slimmer => now.girth < was.girth
    :splayed => now.lean > was.lean
    :regrained => now.wood != was.wood
    else => false
  }
}

// Marks each way in which `foal` differs from the frame that it inherited.
pub fn mark_changes(inherited: Frame, edit foal: Frame) {
  proved require mutations.is_variant_frame(inherited, foal)
  claim every parent: Text {
    if inherited.seat_origin == :parent(parent) { is_seat_from(parent, inherited.seat, foal) }
  }

  claim every place: Place, parent: Text, source: Assembly {
    if inherited.at(place) == source.passed_on_by(parent) {
      is_assembly_from(parent, source, foal.at(place))
    }
  }

  seat_marks = Mutation.all.filter(mark => is_true_of_seat(mark, inherited.seat, foal.seat))
  foal.seat_origin = foal.seat_origin.marked(seat_marks)
  mark_parts(inherited.fore, edit foal.fore)
  mark_parts(inherited.hind, edit foal.hind)
  mark_parts(inherited.back, edit foal.back)
  mark_parts(inherited.arms, edit foal.arms)
}

fn mark_parts(inherited: Assembly, edit assembly: Assembly) {
  proved require mutations.is_variant(inherited, assembly)
  claim assembly.place == inherited.place
  claim every parent: Text, source: Assembly {
    if inherited == source.passed_on_by(parent) { is_assembly_from(parent, source, assembly) }
  }

  spec before = assembly.parts
  for i in 0..assembly.parts.size {
    invariant assembly.place == inherited.place and assembly.parts.size == before.size
    invariant every j, part in before {
      assembly.parts[j]
        == if j < i { Part { ..part, origin: origin_of(part, j, inherited) } } else { part }
    }

    assembly.relabel(i, origin_of(assembly.parts[i], i, inherited))
  }
}

fn origin_of(part: Part, index: Size, inherited: Assembly) -> Origin {
  if part.origin == :mutation(:sprouted) { return part.origin }
  is_fused = part.origin == :mutation(:fused)
  part.origin.marked(marks_on(inherited.parts[index].shape, part.shape, is_fused))
}

fn marks_on(was: Shape, now: Shape, is_fused: Bool) -> List<Mutation> {
  Mutation.all.filter(mark => match mark {
    :fused => is_fused
    // Fusing accounts for its own girth and splay, so these two have to go beyond that.
    :stouter | :splayed if is_fused =>
      is_true_of_part(mark, was, now) and is_true_of_part(mark, mutations.fused(was), now)
    else => is_true_of_part(mark, was, now)
  })
}

// The kind of each part that grew on the inherited legs, if they've fused in the foal's row.
pub fn lost_in_fusing(inherited: Assembly, row: Assembly) -> List<Kind> {
  proved require row.place.root == :leg
  claim every parent: Text, source: Assembly {
    if inherited == source.passed_on_by(parent) { tells_of_losses(result, source, row) }
  }

  if not row.parts[0].origin.marks().has(:fused) { return [] }
  inherited.parts.map(part => part.shape.kind).filter(kind => kind != :leg)
}

// Whether the marks are all true, and the seat is as it was in every way that they don't mention.
spec fn tell_of_seat(marks: [Mutation], was: Seat, now: Seat) -> Bool {
  is_width_told = marks.has(:benched) or marks.has(:wider) or marks.has(:narrower)
  (every mark in marks { is_true_of_seat(mark, was, now) })
    and now == Seat {
      ..was,
      width: if is_width_told { now.width } else { was.width },
      thickness: if marks.has(:stouter) { now.thickness } else { was.thickness },
      temper: if marks.has(:moody) { now.temper } else { was.temper },
    }
}

// The same for a part. Fusing accounts for a move to the middle, 12 mm of girth and 6 degrees.
spec fn tell_of_part(marks: [Mutation], was: Shape, now: Shape) -> Bool {
  is_fused = marks.has(:fused)
  is_girth_told =
    marks.has(:stouter) or marks.has(:slimmer) or (is_fused and 0 <= now.girth - was.girth <= 12)
  is_lean_told = marks.has(:splayed) or (is_fused and 0 <= now.lean - was.lean <= 6)
  (every mark in marks { mark == :fused or is_true_of_part(mark, was, now) })
    and now == Shape {
      ..was,
      side: if is_fused { :middle } else { was.side },
      length: if marks.has(:longer) or marks.has(:shorter) { now.length } else { was.length },
      girth: if is_girth_told { now.girth } else { was.girth },
      lean: if is_lean_told { now.lean } else { was.lean },
      wood: if marks.has(:regrained) { now.wood } else { was.wood },
    }
}

// Whether something bears the parent's name if it's the same as theirs, and otherwise a mark.
spec fn is_labeled(origin: Origin, parent: Str, is_same: Bool) -> Bool {
  if is_same { origin == :parent(parent) } else { not origin.marks().is_empty() }
}

pub spec fn is_seat_from(parent: Str, source: Seat, foal: Frame) -> Bool {
  is_labeled(foal.seat_origin, parent, foal.seat == source)
    and tell_of_seat(foal.seat_origin.marks(), source, foal.seat)
}

// Whether `foal` has all of the parent's parts, or else the one leg that several fused into, with
// marks that tell how each differs. Any other part has to say that it sprouted.
pub spec fn is_assembly_from(parent: Str, source: Assembly, foal: Assembly) -> Bool {
  is_fused = foal.place.root == :leg and foal.parts[0].origin.marks().has(:fused)
  if is_fused and (not source.has_several_legs() or foal.has_several_legs()) { return false }
  inherited = if is_fused { 1 } else { source.parts.size }
  foal.parts.size >= inherited and every i in 0..foal.parts.size {
    part = foal.parts[i]
    has_fused = is_fused and i == 0
    if i < inherited {
      part.holder == source.parts[i].holder
        and part.origin.marks().has(:fused) == has_fused
        and is_labeled(part.origin, parent, part.shape == source.parts[i].shape and not has_fused)
        and tell_of_part(part.origin.marks(), source.parts[i].shape, part.shape)
    } else {
      part.origin == :mutation(:sprouted)
    }
  }
}

// Whether `lost` has each of the parent's parts, other than legs, that the foal went without. By
// `is_assembly_from`, that's all of them if its row fused, and otherwise none.
pub spec fn tells_of_losses(lost: [Kind], source: Assembly, foal: Assembly) -> Bool {
  is_fused = foal.place.root == :leg and foal.parts[0].origin.marks().has(:fused)
  every kind: Kind {
    lost.count(other => other == kind)
      == if is_fused and kind != :leg { source.count(kind) } else { 0 }
  }
}
