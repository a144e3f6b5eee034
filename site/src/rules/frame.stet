// A chair's frame: a seat, and four assemblies that branch out from it.
import json { Json }
import ./parts { Kind, Origin, Part, Seat, Shape, can_hold }

pub const max_parts = 24
pub const bench_width = 850

// Where an assembly grows. `root` is the kind of part that joins it to the seat.
pub table Place | label: Str  | root: Kind {
  fore          | "Forelegs"  | :leg
  hind          | "Hind legs" | :leg
  back          | "Back"      | :post
  arms          | "Arms"      | :stump
}

// Whether `part` has something to grow from, given the parts that came before it.
pub fn is_attached(place: Place, earlier: [Part], part: Part) -> Bool {
  holder = part.holder else return part.shape.kind == place.root
  holder < earlier.size and can_hold(earlier[holder].shape.kind, part.shape.kind)
}

pub type Assembly { pub readonly place: Place, pub readonly parts: List<Part> }
  // Each part grows from the seat or from an earlier part, so none floats and none loops.
  claim every i in 0..@parts.size { is_attached(@place, @parts[..i], @parts[i]) }
  // A chair may have no back and no arms, but it has at least one leg at each end.
  claim @place.root != :leg or @parts.size > 0
  claim @parts.size <= max_parts

pub Assembly is Json

pub fn Assembly.new(place: Place, take first: Part) -> Assembly {
  require first.holder is none and first.shape.kind == place.root

  Assembly { place, parts: [first] }
}

pub fn Assembly.empty(place: Place) -> Assembly {
  require place.root != :leg

  Assembly { place, parts: [] }
}

// Adds a part, unless it has nothing to grow from or the assembly is full.
pub fn Assembly.grow(edit self, part: Part) {
  claim @place == old @place
  claim if old @parts.size < max_parts and is_attached(@place, old @parts, part) {
    @parts == old @parts + [part]
  } else {
    @parts == old @parts
  }

  if @parts.size < max_parts and is_attached(@place, @parts, part) { @parts.push(part) }
}

// Gives one part a new shape of the same kind.
pub fn Assembly.reshape(edit self, index: Size, shape: Shape) {
  require index < @parts.size and shape.kind == @parts[index].shape.kind

  @parts[index].shape = shape
}

pub fn Assembly.relabel(edit self, index: Size, take origin: Origin) {
  @parts[index].origin = origin
}

// The same assembly, with every part labeled as coming from the chair called `name`.
pub fn Assembly.passed_on_by(self, name: Str) -> Assembly {
  Assembly { place: @place, parts: @parts.map(part => Part { ..part, origin: :parent(name) }) }
}

fn Assembly.with_parent_renamed(self, was: Str, now: Str) -> Assembly {
  parts = @parts.map(part => Part { ..part, origin: part.origin.renamed(was, now) })
  Assembly { place: @place, parts }
}

pub fn Assembly.count(self, kind: Kind) -> Int { @parts.count(part => part.shape.kind == kind) }

pub spec fn Assembly.has_several_legs(self) -> Bool {
  any i in 1..@parts.size {
    @parts[0].shape.kind == :leg and @parts[i].shape.kind == :leg
  }
}

// Whether following holders from the part at `index` ends at the seat.
spec fn reaches_seat(assembly: Assembly, index: Size) -> Bool {
  decreases index

  part = assembly.parts.get(index) else return false
  holder = part.holder else return true
  holder < index and reaches_seat(assembly, holder)
}

pub proof fn every_part_reaches_the_seat(assembly: Assembly, index: Size) {
  require index < assembly.parts.size
  claim reaches_seat(assembly, index)
  decreases index

  if assembly.parts[index].holder is some(holder) { every_part_reaches_the_seat(assembly, holder) }
}

pub data Frame {
  seat: Seat,
  seat_origin: Origin = :wild,
  fore: Assembly,
  hind: Assembly,
  back: Assembly,
  arms: Assembly,
} where fore.place == :fore and hind.place == :hind and back.place == :back and arms.place == :arms

pub Frame is Json

pub fn Frame.at(self, place: Place) -> read Assembly {
  match place {
    :fore => @fore
    :hind => @hind
    :back => @back
    :arms => @arms
  }
}

// Puts an assembly in its place, instead of the one that was there.
pub fn Frame.put(edit self, take assembly: Assembly) {
  match assembly.place {
    :fore => @fore = assembly
    :hind => @hind = assembly
    :back => @back = assembly
    :arms => @arms = assembly
  }
}

// The same frame, with all that came from the chair called `was` labeled as coming from `now`.
pub fn Frame.with_parent_renamed(self, was: Str, now: Str) -> Frame {
  Frame {
    seat: @seat,
    seat_origin: @seat_origin.renamed(was, now),
    fore: @fore.with_parent_renamed(was, now),
    hind: @hind.with_parent_renamed(was, now),
    back: @back.with_parent_renamed(was, now),
    arms: @arms.with_parent_renamed(was, now),
  }
}

// A joint is where a part meets its holder. The seat counts as one too, since it can sag and creak.
pub type Joint = seat | part(place: Place, index: Size)
pub Joint is Json

pub fn Frame.has_joint(self, joint: Joint) -> Bool {
  :part(place, index) = joint else return true
  index < @at(place).parts.size
}

pub fn Frame.holder_of(self, joint: Joint) -> Joint? {
  :part(place, index) = joint else return none
  holder = @at(place).parts[index].holder else return Joint.seat
  Joint.part(place, holder)
}

pub fn Frame.count(self, kind: Kind) -> Int { Place.all.sum(place => @at(place).count(kind)) }

// The shortest leg sets the height, and longer ones bend at the knee to match it.
pub fn Frame.leg_height(self) -> Int {
  legs = (@fore.parts + @hind.parts).filter(part => part.shape.kind == :leg)
  legs.map(leg => Int(leg.shape.length)).min() else panic("a frame has legs")
}

pub fn Frame.seat_height(self) -> Int { @leg_height() + @seat.thickness }

// How far the back rises above the seat. It's 0 for a stool.
pub fn Frame.back_height(self) -> Int {
  posts = @back.parts.filter(part => part.shape.kind == :post)
  posts.map(post => Int(post.shape.length)).max() else 0
}

// The things that a customer may have set their heart on.
pub table Feature | words: Str {
  rockers         | "rockers"
  arms            | "arms"
  three_legs      | "three legs"
  antlers         | "antlers"
}

pub Feature is Json

pub fn Frame.has(self, feature: Feature) -> Bool {
  match feature {
    :rockers => @count(:runner) >= 2
    :arms => @count(:armrest) >= 2
    :three_legs => @count(:leg) == 3
    :antlers => @count(:antler) > 0
  }
}

// What a shopkeeper would call it, such as "three-legged stool".
pub fn Frame.description(self) -> Text {
  legs = match @count(:leg) {
    2 => "two-legged "
    3 => "three-legged "
    5 => "five-legged "
    6 => "six-legged "
    else => ""
  }

  antlers = if @has(:antlers) { "antlered " } else { "" }
  "{antlers}{legs}{@noun()}"
}

fn Frame.noun(self) -> Str {
  if @seat.width >= bench_width {
    return if @has(:rockers) { "rocking bench" } else { "bench" }
  }

  if @back_height() == 0 {
    return if @has(:rockers) { "rocking stool" } else { "stool" }
  }

  if @has(:rockers) { return "rocker" }
  if @has(:arms) { "armchair" } else { "chair" }
}
