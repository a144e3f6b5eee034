// How a foal gets its frame. It takes its seat and each assembly whole from one parent or the
// other, and then may mutate.
import random { Rng }
import ./frame { Assembly, Frame, Place }
import ./mutations

pub type Role = mother | father

// The five things that are inherited, each as a whole.
pub type Piece = seat | assembly(Place)

pub const pieces: List<Piece> = [
  :seat, :assembly(:fore), :assembly(:hind), :assembly(:back), :assembly(:arms),
]

pub fn Piece.label(self) -> Str {
  :assembly(place) = self else return "Seat"
  place.label
}

pub data Parent { name: Text, frame: Frame }

// The pieces that are to come from a certain parent. The others are left to chance.
pub type Wishes = Map<Piece, Role>

// Whether each part of `foal` is a marked mutation, or else is named for `parent` and is the same
// as that parent's part. And whether all of the parent's parts came, unless none did.
spec fn is_assembly_from(parent: Parent, foal: Assembly) -> Bool {
  source = parent.frame.at(foal.place).parts
  is_accounted_for = every i in 0..foal.parts.size {
    part = foal.parts[i]
    part.origin is :mutation(_)
      or (part.origin == :parent(parent.name)
        and i < source.size
        and part.shape == source[i].shape
        and part.holder == source[i].holder)
  }

  is_replaced = foal.parts.size > 0 and every part in foal.parts { part.origin is :mutation(_) }
  is_accounted_for and (foal.parts.size >= source.size or is_replaced)
}

spec fn is_from(parent: Parent, foal: Frame, piece: Piece) -> Bool {
  match piece {
    :seat => foal.seat_origin is :mutation(_)
      or (foal.seat_origin == :parent(parent.name) and foal.seat == parent.frame.seat)
    :assembly(place) => is_assembly_from(parent, foal.at(place))
  }
}

pub spec fn is_foal_of(mother: Parent, father: Parent, foal: Frame) -> Bool {
  every piece: Piece { is_from(mother, foal, piece) or is_from(father, foal, piece) }
}

pub fn breed(mother: Parent, father: Parent, wishes: Wishes, edit rng: Rng) -> Frame {
  claim is_foal_of(mother, father, result)
  claim every piece, role in wishes {
    is_from(if role == :mother { mother } else { father }, result, piece)
  }

  var foal = cross(mother, father, wishes, edit rng)
  if rng.chance(0.7) { mutations.mutate(edit foal, edit rng) }
  if rng.chance(0.3) { mutations.mutate(edit foal, edit rng) }
  foal
}

// A foal as it would be with no mutations.
pub fn cross(mother: Parent, father: Parent, wishes: Wishes, edit rng: Rng) -> Frame {
  seat = donor(:seat, mother, father, wishes, edit rng)
  fore = donor(:assembly(:fore), mother, father, wishes, edit rng)
  hind = donor(:assembly(:hind), mother, father, wishes, edit rng)
  back = donor(:assembly(:back), mother, father, wishes, edit rng)
  arms = donor(:assembly(:arms), mother, father, wishes, edit rng)
  Frame {
    seat: seat.frame.seat,
    seat_origin: :parent(seat.name),
    fore: fore.frame.fore.passed_on_by(fore.name),
    hind: hind.frame.hind.passed_on_by(hind.name),
    back: back.frame.back.passed_on_by(back.name),
    arms: arms.frame.arms.passed_on_by(arms.name),
  }
}

fn donor(piece: Piece, mother: Parent, father: Parent, wishes: Wishes, edit rng: Rng) -> Parent {
  is_from_mother = if wishes.get(piece) is some(role) { role == :mother } else { rng.chance(0.5) }
  if is_from_mother { mother } else { father }
}
