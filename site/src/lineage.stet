// Shows where each of a chair's parts came from, in words and in colors.
import ./art/furniture { Tint, Tints }
import ./rules/chair { Chair }
import ./rules/frame { Frame, Joint, Place }
import ./rules/parts { Origin }

pub fn origin_in_words(origin: Origin) -> Text {
  match origin {
    :wild => "wild"
    :parent(name) => "from {name}"
    :mutation(mutation) => "mutation: {mutation.words}"
  }
}

pub fn origins(frame: Frame) -> List<(Joint, Origin)> {
  var all: List<(Joint, Origin)> = [(:seat, frame.seat_origin)]
  for place in Place.all {
    for index, part in frame.at(place).parts { all.push((:part(place, index), part.origin)) }
  }

  all
}

pub fn tint_of(origin: Origin, chair: Chair) -> Tint? {
  (mother, _) = try chair.parents
  match origin {
    :wild => none
    :parent(name) => if name == mother { Tint.mother } else { Tint.father }
    :mutation(_) => Tint.mutant
  }
}

pub fn tints(chair: Chair) -> Tints {
  var found = Tints()
  for (joint, origin) in origins(chair.frame) {
    found[joint] = tint_of(origin, chair) else continue
  }

  found
}

pub view Legend(chair: Chair) {
  (mother, father) = chair.parents else return

  <ul class="legend">
    <li data-tint="mother">{mother}</li>
    <li data-tint="father">{father}</li>
    <li data-tint="mutant">"Mutation"</li>
  </ul>
}
