// A chair's parts as a tree, in which each one is listed under the part that it grows from.
import extra/tree_view { Item }
import ./care { OilButton }
import ./lineage { origin_in_words, origins }
import ./rules/chair { Chair }
import ./rules/frame { Joint }
import ./rules/parts { Origin }
import ./words/phrases { joint_name }

pub view Anatomy(chair: Chair, edit selected: Joint?) {
  live root = Item { ..item(chair, :seat, chair.frame.seat_origin), starts_open: true }

  <tree_view.Tree
    class="anatomy"
    label="Parts of {chair.name}"
    items={[@root]}
    selected={@selected.map(id_of)}
    selects_branches={true}
    on.select={
      @selected = origins(chair.frame).first_where(((joint, _)) => id_of(joint) == value)?.0
    }
  />
  <p class="selected-part">
    if @selected is some(joint) {
      <span>"The {joint_name(chair.frame, joint)}"</span>
      <OilButton chair={chair} joint={joint}/>
    } else {
      <small>"Choose a part to see it, or to oil it."</small>
    }
  </p>
}

fn id_of(joint: Joint) -> Text {
  :part(place, index) = joint else return "seat"
  "{place.name}-{index}"
}

fn item(chair: Chair, joint: Joint, origin: Origin) -> Item {
  held = origins(chair.frame).filter(((other, _)) => chair.frame.holder_of(other) == joint)
  oiled = if chair.oiled.has(joint) { " (oiled)" } else { "" }
  Item {
    id: id_of(joint),
    label: "{joint_name(chair.frame, joint)}{oiled}",
    detail: origin_in_words(origin),
    children: held.map(((other, its_origin)) => item(chair, other, its_origin)),
  }
}
