// What a chair may be called.
import unicode

pub const longest_name = 16

// What's typed, with no spaces at its ends and single ones inside.
pub fn tidied(typed: Str) -> Text { unicode.words(typed).join(" ") }

// A letter with its accent counts as one, however it was typed.
pub fn length_of(name: Str) -> Int { unicode.grapheme_count(name) }

// An accent can be typed in two ways, which nobody could tell apart.
pub fn is_same_name(one: Str, other: Str) -> Bool { unicode.nfc(one) == unicode.nfc(other) }

expect tidied("  Old   Nodder ") == "Old Nodder"
expect tidied("\u{a0}Old\t\u{3000}Nodder\n") == "Old Nodder"
expect length_of("Récamière") == 9 and length_of("Re\u{301}camie\u{300}re") == 9
expect is_same_name("Zoë", "Zoe\u{308}")
expect not is_same_name("Zoë", "Zoe") and not is_same_name("Nan", "nan")
