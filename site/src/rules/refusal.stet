// Why the shop won't make a move, in the words that the player is given.

pub table Refusal | words: Str {
  gone            | "That chair isn't in the yard any more."
  left            | "That customer has already gone home."
  too_young       | "That chair is too young."
  resting         | "A chair can have only one foal a day."
  same_chair      | "It takes two chairs."
  yard_full       | "The yard is full. Sell a chair, or turn one loose."
  too_poor        | "You haven't enough crowns."
  no_oil          | "The oil can is empty until morning."
  no_wax          | "The wax is used up until morning."
  no_need         | "That wouldn't make any difference."
  not_wanted      | "The customer won't have that chair."
  no_name         | "A name needs at least one character that isn't a space."
  long_name       | "A name can have at most 16 characters."
  name_taken      | "Another chair in the yard has that name."
  parents_name    | "A chair in the yard has a parent of that name, and the two would be mixed up."
}
