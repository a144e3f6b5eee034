// A living chair: its frame, its age, and the care that it has had.
import json { Json }
import ./breeding { Parent }
import ./frame { Frame, Joint }

pub const max_shine = 3
pub const days_to_grow = 2

pub type Shine = Int where 0 <= it <= max_shine

// `parents` has the mother's name and then the father's, and is none for a wild chair.
pub data Chair {
  key id: Size,
  name: Text,
  frame: Frame,
  parents: (Text, Text)? = none,
  days_old: Size = 0,
  shine: Shine = 0,
  oiled: List<Joint> = [],
  has_bred_today: Bool = false,
}

pub Chair is Json

pub fn Chair.is_grown(self) -> Bool { @days_old >= days_to_grow }
pub fn Chair.can_breed(self) -> Bool { @is_grown() and not @has_bred_today }
pub fn Chair.days_to_go(self) -> Int { max(days_to_grow - @days_old, 0) }

pub fn Chair.days_until_it_can_breed(self) -> Int {
  max(@days_to_go(), if @has_bred_today { 1 } else { 0 })
}

pub fn Chair.as_parent(self) -> Parent { Parent { name: @name, frame: @frame } }
