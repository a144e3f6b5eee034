// What a customer asks for, in the line that the queue and the dialogs give.
import ../rules/customers { Customer }
import ../rules/verdict

// Such as "Seat 27–34 cm, 29+ wide, three legs".
pub fn needs_in_words(person: Customer) -> Text {
  (lowest, highest) = verdict.heights_that_suit(person)
  var words = "Seat {lowest}–{highest} cm, {person.least_seat_width() / 10}+ wide"
  if person.least_back_height() > 0 { words.add(", back {person.least_back_height() / 10}+") }
  if person.wish is some(wish) { words.add(", {wish.words}") }
  words
}
