// A living chair: its frame, its age, and the care that it has had.
import json { Json }
import ./breeding { Parent }
import ./frame { Frame, Joint, Place }
import ./naming { is_same_name, passes_for }

pub const max_shine = 3
pub const days_to_grow = 2

pub type Shine = Int where 0 <= it <= max_shine

// `parents` has the mother's name and then the father's, and is none for a wild chair.
pub data Chair {
  key id: Size,
  name: Text,
  frame: Frame,
  parents: (Text, Text)? = none,
  days_old: Size = 0,
  shine: Shine = 0,
  oiled: List<Joint> = [],
  has_bred_today: Bool = false,
}

pub Chair is Json

pub fn Chair.is_grown(self) -> Bool { @days_old >= days_to_grow }
pub fn Chair.can_breed(self) -> Bool { @is_grown() and not @has_bred_today }
pub fn Chair.days_to_go(self) -> Int { max(days_to_grow - @days_old, 0) }

pub fn Chair.days_until_it_can_breed(self) -> Int {
  max(@days_to_go(), if @has_bred_today { 1 } else { 0 })
}

pub fn Chair.as_parent(self) -> Parent { Parent { name: @name, frame: @frame } }

// This chair, once the one called `was` is called `now`. That may be itself, or one of its parents.
pub fn Chair.after_renaming(self, was: Str, now: Str) -> Chair {
  Chair {
    ..self,
    name: renamed(@name, was, now),
    frame: @frame.with_parent_renamed(was, now),
    parents: @parents.map(
      ((mother, father)) => (renamed(mother, was, now), renamed(father, was, now))
    ),
  }
}

fn renamed(name: Str, was: Str, now: Str) -> Text {
  if name == was { now } else { name }
}

// Whether this is `other` in all but its own name, its parents' and those that its parts bear.
pub spec fn Chair.is_but_for_names(self, other: Chair) -> Bool {
  self == Chair { ..other, name: @name, parents: @parents, frame: @frame }
    and (@parents is none) == (other.parents is none)
    and @frame.seat == other.frame.seat
    and @frame.seat_origin.marks() == other.frame.seat_origin.marks()
    and every place: Place {
      (parts, others) = (@frame.at(place).parts, other.frame.at(place).parts)
      parts.size == others.size and every i, part in parts {
        part.shape == others[i].shape
          and part.holder == others[i].holder
          and part.origin.marks() == others[i].origin.marks()
      }
    }
}

// Whether all that bore the mother's name in `before` bears the mother's now, and likewise the
// father's, and the two can still be told apart.
pub spec fn Chair.credits_parents_as(self, before: Chair) -> Bool {
  (old_mother, old_father) = before.parents else return true
  (mother, father) = @parents else return false
  (mother == father) == (old_mother == old_father)
    and credits(@frame, mother, before.frame, old_mother)
    and credits(@frame, father, before.frame, old_father)
}

spec fn credits(frame: Frame, name: Str, before: Frame, old_name: Str) -> Bool {
  (before.seat_origin != :parent(old_name) or frame.seat_origin == :parent(name))
    and every place: Place {
      every i, part in before.at(place).parts {
        part.origin != :parent(old_name) or frame.at(place).parts.get(i)?.origin == :parent(name)
      }
    }
}

pub fn Chair.is_called(self, name: Str) -> Bool { is_same_name(@name, name) }

pub fn Chair.has_parent(self, is_match: fn(Str) -> Bool) -> Bool {
  (mother, father) = @parents else return false
  is_match(mother) or is_match(father)
}

const names = [
  "Bramble", "Tuffet", "Nan", "Dowel", "Bodger", "Clover", "Tenon", "Mortise", "Pippin", "Burr",
  "Wobble", "Conker", "Hazel", "Gimlet", "Shim", "Peg", "Mallet", "Sorrel", "Bevel", "Acorn",
  "Tansy", "Knot", "Dovetail", "Chisel", "Fern", "Bobbin", "Splinter", "Linseed", "Rasp", "Willow",
  "Brad", "Thimble", "Kerf", "Parsnip", "Juniper", "Auger", "Muffin", "Ogee", "Teasel", "Shellac",
]

// Each id has a name of its own, which its chair arrives with unless that has been taken.
pub fn name_for(id: Size) -> Text {
  name = names[id % names.size]
  if id < names.size { name } else { "{name} {id / names.size + 1}" }
}

// The first of "Clover", "Clover 2", "Clover 3" and so on, from the id's own, that isn't taken.
pub fn free_name(id: Size, herd: [Chair]) -> Text {
  claim not is_taken(result, herd)

  // This follows from the first, but `Shop.pair` isn't proved in time without it.
  claim every chair in herd { not passes_for(chair.name, result) }
  claim is_taken(name_for(id), herd) or result == name_for(id)

  var number = id
  while is_taken(name_for(number), herd) { number += names.size }
  name_for(number)
}

// A part gives its parent only by name, so a parent's name stays taken while its foal is here.
pub fn is_taken(name: Str, herd: [Chair]) -> Bool {
  herd.any(chair => passes_for(chair.name, name) or chair.has_parent(it => passes_for(it, name)))
}

// Whether a name in the yard that isn't `own`, a chair's or a parent's, could pass for this one.
pub spec fn is_anothers(name: Str, own: Str, herd: [Chair]) -> Bool {
  any chair in herd {
    (chair.name != own and passes_for(chair.name, name))
      or (chair.parents is some((mother, father))
        and ((mother != own and passes_for(mother, name))
          or (father != own and passes_for(father, name))))
  }
}

pub proof fn names_differ(one: Size, other: Size) {
  claim one == other or name_for(one) != name_for(other)
}

expect name_for(0) == "Bramble" and name_for(40) == "Bramble 2"
expect Set.of(List.filled_by(200, id => name_for(id))).size == 200
