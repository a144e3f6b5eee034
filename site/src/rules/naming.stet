// What a chair may be called.
import unicode

pub const longest_name = 16

// What's typed, with no spaces at its ends, single ones inside, and nothing that could turn the
// words beside it round. A byte order mark goes too, since `words` would make a space of it.
pub fn tidied(typed: Str) -> Text {
  unicode.words(without(typed, c => sets_direction(c) or c == '\u{feff}')).join(" ")
}

fn without(text: Str, is_dropped: fn(Char) -> Bool) -> Text {
  var kept = ""
  for c in text.chars {
    if not is_dropped(c) { kept.push_char(c) }
  }

  kept
}

fn sets_direction(c: Char) -> Bool {
  c is '\u{61c}' | '\u{200e}' | '\u{200f}' | '\u{202a}'..='\u{202e}' | '\u{2066}'..='\u{2069}'
}

// Unicode's list leaves out the blank Braille cell, and the marks for annotations and objects.
fn is_invisible(c: Char) -> Bool {
  unicode.is_default_ignorable(c)
    or unicode.category(c) == :control
    or c is '\u{2800}' | '\u{fff9}'..='\u{fffc}'
}

// This is only for comparing. A name keeps its invisible characters, since some join emoji or
// letters.
fn as_seen(name: Str) -> Text { unicode.nfc(tidied(without(name, is_invisible))) }

pub fn can_be_seen(name: Str) -> Bool { not as_seen(name).is_empty() }

pub fn passes_for(one: Str, other: Str) -> Bool { as_seen(one) == as_seen(other) }

// A letter with its accent counts as one, however it was typed.
pub fn length_of(name: Str) -> Int { unicode.grapheme_count(name) }

// An accent can be typed in two ways, which nobody could tell apart.
pub fn is_same_name(one: Str, other: Str) -> Bool { unicode.nfc(one) == unicode.nfc(other) }

expect tidied("  Old   Nodder ") == "Old Nodder"
expect tidied("\u{a0}Old\t\u{3000}Nodder\n") == "Old Nodder"
expect length_of("Récamière") == 9 and length_of("Re\u{301}camie\u{300}re") == 9
expect is_same_name("Zoë", "Zoe\u{308}")
expect not is_same_name("Zoë", "Zoe") and not is_same_name("Nan", "nan")
expect passes_for("Zoë", "Zo\u{ad}e\u{308}")
expect not passes_for("Nan", "nan") and not passes_for("Nan", "N an")
expect not passes_for("Nan", "N\u{430}n")  // That's a Cyrillic a.
