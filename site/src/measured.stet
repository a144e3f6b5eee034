// A sentence in which no line breaks between a figure and its unit.

pub view Measured(text: Str) {
  for i, piece in pieces_of(text) key i {
    if i > 0 { " " }
    if piece.has(' ') { <span class="measure">{piece}</span> } else { {piece} }
  }
}

// The words of a sentence, with each unit joined to the figure before it.
fn pieces_of(text: Str) -> List<Text> {
  var pieces = List<Text>()
  for word in text.words() {
    is_unit = (word.strip_suffix(",") else word) is "cm" | "mm" | "kg"
    if is_unit and pieces.pop() is some(figure) {
      pieces.push("{figure} {word}")
    } else {
      pieces.push(word)
    }
  }

  pieces
}

expect pieces_of("2 legs, 40 cm, 56 mm oak") == ["2", "legs,", "40 cm,", "56 mm", "oak"]
