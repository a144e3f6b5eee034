// Shows where each of a chair's parts came from, in words and in colors.
import ./art/furniture { Tint, Tints }
import ./rules/breeding { Losses, Piece }
import ./rules/chair { Chair }
import ./rules/frame { Frame, Joint, Place }
import ./rules/parts { Kind, Origin }
import ./words/phrases { centimeters, listed }

pub fn origin_in_words(origin: Origin) -> Text {
  match origin {
    :wild => "wild"
    :parent(name) => "from {name}"
    :mutation(_) | :mutations(_) => "mutation: {marks_in_words(origin)}"
  }
}

fn marks_in_words(origin: Origin) -> Text { origin.marks().map(mark => mark.words).join(" and ") }

pub fn origins(frame: Frame) -> List<(Joint, Origin)> {
  var all: List<(Joint, Origin)> = [(:seat, frame.seat_origin)]
  for place in Place.all {
    for index, part in frame.at(place).parts { all.push((:part(place, index), part.origin)) }
  }

  all
}

pub fn tint_of(origin: Origin, chair: Chair) -> Tint? {
  (mother, _) = try chair.parents
  match origin {
    :wild => none
    :parent(name) => if name == mother { Tint.mother } else { Tint.father }
    :mutation(_) | :mutations(_) => Tint.mutant
  }
}

pub fn tints(chair: Chair) -> Tints {
  var found = Tints()
  for (joint, origin) in origins(chair.frame) {
    found[joint] = tint_of(origin, chair) else continue
  }

  found
}

// Where one piece of a foal came from, such as "from Nan; mutation: paw sprouted".
pub fn history(frame: Frame, lost: Losses, piece: Piece) -> Text {
  :assembly(place) = piece else return origin_in_words(frame.seat_origin)
  var phrases = List<Text>()
  for part in frame.at(place).parts {
    phrase = if part.origin.marks().is_empty() {
      origin_in_words(part.origin)
    } else {
      "mutation: {part.shape.kind.noun} {marks_in_words(part.origin)}"
    }

    if not phrases.has(phrase) { phrases.push(phrase) }
  }

  // The fused leg is the row's first part.
  if not lost.at(place).is_empty() { phrases.insert(1, losses_in_words(lost.at(place))) }

  if phrases.is_empty() { "none" } else { phrases.join("; ") }
}

// Such as "1 rung and 2 side rungs were lost".
fn losses_in_words(lost: [Kind]) -> Text {
  counts = [Kind.rung, :stretcher, :paw, :runner]
    .filter(kind => lost.has(kind))
    .map(kind => lost.count(other => other == kind).with_noun(kind.noun, "{kind.noun}s"))
  "{listed(counts, "and")} {if lost.size == 1 { "was" } else { "were" }} lost"
}

// What a chair has to pass on in one piece, such as "2 legs, 40 cm, 56 mm oak, paws".
pub fn summary(frame: Frame, piece: Piece) -> Text {
  seat = frame.seat
  :assembly(place) = piece
    else return "{centimeters(seat.width)} wide, {seat.thickness} mm {seat.wood.name}, {seat.temper.name}"
  assembly = frame.at(place)
  root = assembly.parts.first()?.shape else return "none"
  count = assembly.count(root.kind).with_noun(root.kind.noun, "{root.kind.noun}s")
  extras = [Kind.runner, :paw, :rung, :stretcher, :antler]
    .filter(kind => assembly.count(kind) > 0)
    .map(kind => ", {kind.noun}{if assembly.count(kind) > 1 { "s" } else { "" }}")
  "{count}, {centimeters(root.length)}, {root.girth} mm {root.wood.name}{extras.join("")}"
}

pub view Legend(chair: Chair) {
  (mother, father) = chair.parents else return

  <ul class="legend">
    <li data-tint="mother">{mother}</li>
    <li data-tint="father">{father}</li>
    <li data-tint="mutant">"Mutation"</li>
  </ul>
}
