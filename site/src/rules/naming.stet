// The rules for chairs' names: what one may be, which are taken, what a newcomer is called, and
// what a rename changes.
//
// There are three ways to compare names, from the strictest to the loosest:
// - `==` tells which chair is meant, since a foal and its parts have exact copies of its parents'
//   names. An old save can have two chairs whose names are alike in both of the other ways.
// - `is_same_name` tells whether what's typed is the name that the chair already has.
// - `passes_for` tells whether a player could mix two names up, and so whether one is taken.
import unicode
import ./chair { Chair }
import ./frame { Frame, Place }
import ./refusal { Refusal }

pub const longest_name = 16

// What's typed, with no spaces at its ends, single ones inside, and nothing that could turn the
// words beside it round. A byte order mark goes too, since `words` would make a space of it.
pub fn tidied(typed: Str) -> Text {
  unicode.words(without(typed, c => sets_direction(c) or c == '\u{feff}')).join(" ")
}

fn without(text: Str, is_dropped: fn(Char) -> Bool) -> Text {
  var kept = ""
  for c in text.chars {
    if not is_dropped(c) { kept.push_char(c) }
  }

  kept
}

fn sets_direction(c: Char) -> Bool {
  c is '\u{61c}' | '\u{200e}' | '\u{200f}' | '\u{202a}'..='\u{202e}' | '\u{2066}'..='\u{2069}'
}

// Unicode's list leaves out the blank Braille cell, and the marks for annotations and objects.
fn is_invisible(c: Char) -> Bool {
  unicode.is_default_ignorable(c)
    or unicode.category(c) == :control
    or c is '\u{2800}' | '\u{fff9}'..='\u{fffc}'
}

// This is only for comparing. A name keeps its invisible characters, since some join emoji or
// letters.
fn as_seen(name: Str) -> Text { unicode.nfc(tidied(without(name, is_invisible))) }

pub fn can_be_seen(name: Str) -> Bool { not as_seen(name).is_empty() }

pub fn passes_for(one: Str, other: Str) -> Bool { as_seen(one) == as_seen(other) }

// A letter with its accent counts as one, however it was typed.
pub fn length_of(name: Str) -> Int { unicode.grapheme_count(name) }

// An accent can be typed in two ways, which nobody could tell apart.
pub fn is_same_name(one: Str, other: Str) -> Bool { unicode.nfc(one) == unicode.nfc(other) }

expect tidied("  Old   Nodder ") == "Old Nodder"
expect tidied("\u{a0}Old\t\u{3000}Nodder\n") == "Old Nodder"
expect length_of("Récamière") == 9 and length_of("Re\u{301}camie\u{300}re") == 9
expect is_same_name("Zoë", "Zoe\u{308}")
expect not is_same_name("Zoë", "Zoe") and not is_same_name("Nan", "nan")
expect passes_for("Zoë", "Zo\u{ad}e\u{308}")
expect not passes_for("Nan", "nan") and not passes_for("Nan", "N an")
expect not passes_for("Nan", "N\u{430}n")  // That's a Cyrillic a.

// Whose name a name could pass for. A part gives its parent only by name, so a parent's name stays
// taken while its foal is in the yard.
type Bearer = chair | parent

// A chair's `own` name isn't in its way, so invisible characters can be put in or taken out.
fn bearer_of(name: Str, herd: [Chair], own: Str? = none) -> Bearer? {
  if herd.any(chair => clashes(chair.name, name, own)) { return :chair }
  if herd.any(chair => has_parent(chair, it => clashes(it, name, own))) { return :parent }
  none
}

fn clashes(present: Str, name: Str, own: Str?) -> Bool {
  present != own and passes_for(present, name)
}

fn has_parent(chair: Chair, is_match: fn(Str) -> Bool) -> Bool {
  (mother, father) = chair.parents else return false
  is_match(mother) or is_match(father)
}

pub fn is_taken(name: Str, herd: [Chair]) -> Bool { bearer_of(name, herd) is not none }

// Why the chair that's called `own` can't have this tidied name instead, or none if it can.
pub fn objection_to(name: Str, own: Str, herd: [Chair]) -> Refusal? {
  if not can_be_seen(name) { return :no_name }
  if length_of(name) > longest_name { return :long_name }
  match try bearer_of(name, herd, own) {
    :chair => :name_taken
    :parent => :parents_name
  }
}

// A chair, once the one called `was` is called `now`. That may be itself, or one of its parents.
pub fn after_renaming(chair: Chair, was: Str, now: Str) -> Chair {
  Chair {
    ..chair,
    name: renamed(chair.name, was, now),
    frame: chair.frame.with_parent_renamed(was, now),
    parents: chair.parents.map(
      ((mother, father)) => (renamed(mother, was, now), renamed(father, was, now))
    ),
  }
}

fn renamed(name: Str, was: Str, now: Str) -> Text {
  if name == was { now } else { name }
}

const names = [
  "Bramble", "Tuffet", "Nan", "Dowel", "Bodger", "Clover", "Tenon", "Mortise", "Pippin", "Burr",
  "Wobble", "Conker", "Hazel", "Gimlet", "Shim", "Peg", "Mallet", "Sorrel", "Bevel", "Acorn",
  "Tansy", "Knot", "Dovetail", "Chisel", "Fern", "Bobbin", "Splinter", "Linseed", "Rasp", "Willow",
  "Brad", "Thimble", "Kerf", "Parsnip", "Juniper", "Auger", "Muffin", "Ogee", "Teasel", "Shellac",
]

// Each id has a name of its own, which its chair arrives with unless that has been taken.
pub fn name_for(id: Size) -> Text {
  name = names[id % names.size]
  if id < names.size { name } else { "{name} {id / names.size + 1}" }
}

expect name_for(0) == "Bramble" and name_for(40) == "Bramble 2"
expect Set.of(List.filled_by(200, id => name_for(id))).size == 200

// The first of "Clover", "Clover 2", "Clover 3" and so on, from the id's own, that isn't taken.
pub fn free_name(id: Size, herd: [Chair]) -> Text {
  claim not is_taken(result, herd)

  // This follows from the first, but `Shop.pair` isn't proved in time without it.
  claim every chair in herd { not passes_for(chair.name, result) }
  claim is_taken(name_for(id), herd) or result == name_for(id)

  var number = id
  while is_taken(name_for(number), herd) { number += names.size }
  name_for(number)
}

// Nothing calls this, as it's a rule in its own right. Two ids never have the same name of their
// own, however many chairs are born, and so `free_name` never tries a name twice.
pub proof fn names_differ(one: Size, other: Size) {
  claim one == other or name_for(one) != name_for(other)
}

// What follows is for the claims of `Shop.rename`. It says again, in its own way, what the code
// above has to do, so keep the two apart.

// Whether a name in the yard that isn't `own`, a chair's or a parent's, could pass for this one.
pub spec fn is_anothers(name: Str, own: Str, herd: [Chair]) -> Bool {
  any chair in herd {
    (chair.name != own and passes_for(chair.name, name))
      or (chair.parents is some((mother, father))
        and ((mother != own and passes_for(mother, name))
          or (father != own and passes_for(father, name))))
  }
}

// Whether `chair` is `other` in all but its own name, its parents' and those that its parts bear.
pub spec fn differ_only_in_names(chair: Chair, other: Chair) -> Bool {
  chair == Chair { ..other, name: chair.name, parents: chair.parents, frame: chair.frame }
    and (chair.parents is none) == (other.parents is none)
    and chair.frame.seat == other.frame.seat
    and chair.frame.seat_origin.marks() == other.frame.seat_origin.marks()
    and every place: Place {
      (parts, others) = (chair.frame.at(place).parts, other.frame.at(place).parts)
      parts.size == others.size and every i, part in parts {
        part.shape == others[i].shape
          and part.holder == others[i].holder
          and part.origin.marks() == others[i].origin.marks()
      }
    }
}

// Whether all that bore the mother's name in `before` bears the mother's now, and likewise the
// father's, and the two can still be told apart.
pub spec fn credits_same_parents(chair: Chair, before: Chair) -> Bool {
  (old_mother, old_father) = before.parents else return true
  (mother, father) = chair.parents else return false
  (mother == father) == (old_mother == old_father)
    and credits(chair.frame, mother, before.frame, old_mother)
    and credits(chair.frame, father, before.frame, old_father)
}

spec fn credits(frame: Frame, name: Str, before: Frame, old_name: Str) -> Bool {
  (before.seat_origin != :parent(old_name) or frame.seat_origin == :parent(name))
    and every place: Place {
      every i, part in before.at(place).parts {
        part.origin != :parent(old_name) or frame.at(place).parts.get(i)?.origin == :parent(name)
      }
    }
}
