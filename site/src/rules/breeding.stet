// How a foal gets its frame. It takes its seat and each assembly whole from one parent or the
// other, and then may mutate.
import random { Rng }
import ./frame { Assembly, Frame, Place }
import ./marks
import ./mutations
import ./parts { Origin }

pub type Role = mother | father

// The five things that are inherited, each as a whole.
pub type Piece = seat | assembly(Place)

pub const pieces: List<Piece> = [
  :seat, :assembly(:fore), :assembly(:hind), :assembly(:back), :assembly(:arms),
]

pub fn Piece.label(self) -> Str {
  :assembly(place) = self else return "Seat"
  place.label
}

pub data Parent { name: Text, frame: Frame }

// The pieces that are to come from a certain parent. The others are left to chance.
pub type Wishes = Map<Piece, Role>

// Whether something bears the parent's name if it's the same as theirs, and otherwise a mark.
spec fn is_labeled(origin: Origin, parent: Parent, is_same: Bool) -> Bool {
  if is_same { origin == :parent(parent.name) } else { not origin.marks().is_empty() }
}

// Whether `foal` has all of the parent's parts, or else one leg that they fused into, with marks
// that tell how each differs. Any other part has to say that it sprouted.
spec fn is_assembly_from(parent: Parent, foal: Assembly) -> Bool {
  source = parent.frame.at(foal.place).parts
  is_fused = foal.place.root == :leg and foal.parts[0].origin.marks().has(:fused)
  inherited = if is_fused { 1 } else { source.size }
  foal.parts.size >= inherited and every i in 0..foal.parts.size {
    part = foal.parts[i]
    has_fused = is_fused and i == 0
    if i < inherited {
      part.holder == source[i].holder
        and part.origin.marks().has(:fused) == has_fused
        and is_labeled(part.origin, parent, part.shape == source[i].shape and not has_fused)
        and marks.tell_of_part(part.origin.marks(), source[i].shape, part.shape)
    } else {
      part.origin == :mutation(:sprouted)
    }
  }
}

spec fn is_from(parent: Parent, foal: Frame, piece: Piece) -> Bool {
  match piece {
    :seat => is_labeled(foal.seat_origin, parent, foal.seat == parent.frame.seat)
      and marks.tell_of_seat(foal.seat_origin.marks(), parent.frame.seat, foal.seat)
    :assembly(place) => is_assembly_from(parent, foal.at(place))
  }
}

pub spec fn is_foal_of(mother: Parent, father: Parent, foal: Frame) -> Bool {
  every piece: Piece { is_from(mother, foal, piece) or is_from(father, foal, piece) }
}

pub fn breed(mother: Parent, father: Parent, wishes: Wishes, edit rng: Rng) -> Frame {
  claim is_foal_of(mother, father, result)
  claim every piece, role in wishes {
    is_from(if role == :mother { mother } else { father }, result, piece)
  }

  var foal = cross(mother, father, wishes, edit rng)
  if rng.chance(0.7) { mutations.mutate(edit foal, edit rng) }
  if rng.chance(0.3) { mutations.mutate(edit foal, edit rng) }
  foal
}

// A foal as it would be with no mutations.
pub fn cross(mother: Parent, father: Parent, wishes: Wishes, edit rng: Rng) -> Frame {
  seat = donor(:seat, mother, father, wishes, edit rng)
  fore = donor(:assembly(:fore), mother, father, wishes, edit rng)
  hind = donor(:assembly(:hind), mother, father, wishes, edit rng)
  back = donor(:assembly(:back), mother, father, wishes, edit rng)
  arms = donor(:assembly(:arms), mother, father, wishes, edit rng)
  Frame {
    seat: seat.frame.seat,
    seat_origin: :parent(seat.name),
    fore: fore.frame.fore.passed_on_by(fore.name),
    hind: hind.frame.hind.passed_on_by(hind.name),
    back: back.frame.back.passed_on_by(back.name),
    arms: arms.frame.arms.passed_on_by(arms.name),
  }
}

fn donor(piece: Piece, mother: Parent, father: Parent, wishes: Wishes, edit rng: Rng) -> Parent {
  is_from_mother = if wishes.get(piece) is some(role) { role == :mother } else { rng.chance(0.5) }
  if is_from_mother { mother } else { father }
}
