// How a person's name may be spelled, and which spellings count as the same name.
import unicode

// Whether a name has a control character, or one that changes the order in which its letters are
// drawn. A direction mark does that between letters, but at either end it's left by a paste.
pub fn has_controls(name: Str) -> Bool {
  for char in without_end_marks(name).chars {
    if unicode.category(char) is :control or is_direction_mark(char) { return true }
    if char is '\u{202a}'..='\u{202e}' | '\u{2066}'..='\u{2069}' { return true }
  }

  false
}

fn without_end_marks(name: Str) -> Str { unicode.trim_where(name, is_direction_mark) }

fn is_direction_mark(char: Char) -> Bool { char is '\u{61c}' | '\u{200e}' | '\u{200f}' }
