// Phrases that any screen may need: a length, a list, and the name of a joint.
import ../rules/frame { Frame, Joint }

pub fn centimeters(millimeters: Int) -> Text { "{(millimeters + 5) / 10} cm" }

// Such as "oak, beech or pine".
pub fn listed(items: [Text], conjunction: Str) -> Text {
  require not items.is_empty()

  last = items[items.size - 1]
  if items.size == 1 { last } else { "{items[..items.size - 1].join(", ")} {conjunction} {last}" }
}

// Such as "left foreleg", "rail" or "right runner".
pub fn joint_name(frame: Frame, joint: Joint) -> Text {
  :part(place, index) = joint else return "seat"
  parts = frame.at(place).parts
  kind = parts[index].shape.kind
  var root = index
  while parts[root].holder is some(holder) { root = holder }
  side = parts[root].shape.side.name
  row = if place == :fore { "front" } else { "hind" }
  match kind {
    :leg if place == :fore => "{side} foreleg"
    :leg | :paw => "{side} {row} {kind.noun}"
    :rung => "{row} rung"
    :rail | :spindle => kind.noun
    else => "{side} {kind.noun}"
  }
}
