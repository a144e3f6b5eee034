// How a foal gets its frame. It takes its seat and each assembly whole from one parent or the
// other, and then may mutate.
import random { Rng }
import ./frame { Frame, Place }
import ./marks
import ./mutations
import ./parts { Kind }

pub type Role = mother | father

// The five things that are inherited, each as a whole.
pub type Piece = seat | assembly(Place)

pub const pieces: List<Piece> = [
  :seat, :assembly(:fore), :assembly(:hind), :assembly(:back), :assembly(:arms),
]

pub fn Piece.label(self) -> Str {
  :assembly(place) = self else return "Seat"
  place.label
}

pub data Parent { name: Text, frame: Frame }

// The pieces that the player has paid to have from a certain parent. The others are left to chance.
pub type Picks = Map<Piece, Role>

// The parts of a parent's legs that went when each row fused. Only the birth announcement tells of
// these, so they aren't saved.
pub data Losses { fore: List<Kind>, hind: List<Kind> }

pub fn Losses.at(self, place: Place) -> List<Kind> {
  match place {
    :fore => @fore
    :hind => @hind
    :back | :arms => []
  }
}

pub data Foal { frame: Frame, lost: Losses }

// Whether a piece of `foal` is the parent's and bears its name, but for what's marked or lost.
spec fn is_from(parent: Parent, foal: Foal, piece: Piece) -> Bool {
  match piece {
    :seat => marks.is_seat_from(parent.name, parent.frame.seat, foal.frame)
    :assembly(place) => {
      (source, assembly) = (parent.frame.at(place), foal.frame.at(place))
      marks.is_assembly_from(parent.name, source, assembly)
        and marks.tells_of_losses(foal.lost.at(place), source, assembly)
    }
  }
}

pub spec fn is_foal_of(mother: Parent, father: Parent, foal: Foal) -> Bool {
  every piece: Piece { is_from(mother, foal, piece) or is_from(father, foal, piece) }
}

// Whether each piece that was picked comes from the parent that was picked for it.
pub spec fn is_as_picked(mother: Parent, father: Parent, picks: Picks, foal: Foal) -> Bool {
  every piece, role in picks {
    is_from(if role == :mother { mother } else { father }, foal, piece)
  }
}

pub fn breed(mother: Parent, father: Parent, picks: Picks, edit rng: Rng) -> Foal {
  claim is_foal_of(mother, father, result)
  claim is_as_picked(mother, father, picks, result)

  inherited = cross(mother, father, picks, edit rng)
  var foal = copy inherited
  if rng.chance(0.7) { mutations.mutate(edit foal, edit rng) }
  if rng.chance(0.3) { mutations.mutate(edit foal, edit rng) }
  marks.mark_changes(inherited, edit foal)
  lost = Losses {
    fore: marks.lost_in_fusing(inherited.fore, foal.fore),
    hind: marks.lost_in_fusing(inherited.hind, foal.hind),
  }

  Foal { frame: foal, lost }
}

// A foal as it would be with no mutations.
pub fn cross(mother: Parent, father: Parent, picks: Picks, edit rng: Rng) -> Frame {
  // It's one of the foals that the odds count.
  claim any counted in ways {
    counted.is_left_by(picks) and result == counted.frame(mother, father)
  }

  way = Way {
    seat: donor(:seat, picks, edit rng),
    fore: donor(:assembly(:fore), picks, edit rng),
    hind: donor(:assembly(:hind), picks, edit rng),
    back: donor(:assembly(:back), picks, edit rng),
    arms: donor(:assembly(:arms), picks, edit rng),
  }

  prove ways.has(way) by { every_way_is_listed(way) }
  way.frame(mother, father)
}

fn donor(piece: Piece, picks: Picks, edit rng: Rng) -> Role {
  if picks.get(piece) is some(role) { return role }
  if rng.chance(0.5) { :mother } else { :father }
}

// One of the ways that the pieces can fall, as the parent that gives each.
pub data Way { seat: Role, fore: Role, hind: Role, back: Role, arms: Role }

pub const ways: List<Way> = List.filled_by(32, number => Way {
  seat: Role.all[number / 16],
  fore: Role.all[number / 8 % 2],
  hind: Role.all[number / 4 % 2],
  back: Role.all[number / 2 % 2],
  arms: Role.all[number % 2],
})

pub proof fn every_way_is_listed(way: Way) { claim ways.has(way) }

fn Way.donor_of(self, piece: Piece) -> Role {
  match piece {
    :seat => @seat
    :assembly(:fore) => @fore
    :assembly(:hind) => @hind
    :assembly(:back) => @back
    :assembly(:arms) => @arms
  }
}

// Whether the pieces could still fall this way, given the picks.
pub fn Way.is_left_by(self, picks: Picks) -> Bool {
  picks.all((piece, role) => @donor_of(piece) == role)
}

pub fn Way.frame(self, mother: Parent, father: Parent) -> Frame {
  seat = parent_in(@seat, mother, father)
  fore = parent_in(@fore, mother, father)
  hind = parent_in(@hind, mother, father)
  back = parent_in(@back, mother, father)
  arms = parent_in(@arms, mother, father)
  Frame {
    seat: seat.frame.seat,
    seat_origin: :parent(seat.name),
    fore: fore.frame.fore.passed_on_by(fore.name),
    hind: hind.frame.hind.passed_on_by(hind.name),
    back: back.frame.back.passed_on_by(back.name),
    arms: arms.frame.arms.passed_on_by(arms.name),
  }
}

fn parent_in(role: Role, mother: Parent, father: Parent) -> read Parent {
  if role == :mother { mother } else { father }
}
