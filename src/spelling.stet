// How a person's name may be spelled, and which spellings count as the same name.
import unicode

// Names that differ only in case, spacing or invisible characters have the same key.
pub fn name_key(name: Str) -> Text {
  var visible = ""
  for char in unicode.nfkc(name).chars {
    if not char.is_space() and not is_invisible(char) { visible.push_char(char) }
  }

  unicode.name_key(visible)
}

// Letters and symbols that are defined as blank, or that a browser draws as nothing.
const blanks = "\u{2800}\u{fffc}\u{13441}\u{13442}\u{16fe4}\u{1d159}"

// An unassigned or private character counts too, since some fonts draw nothing for one.
fn is_invisible(char: Char) -> Bool {
  if char.is_space() { return false }
  not unicode.is_printable(char) or unicode.is_default_ignorable(char) or blanks.chars.has(char)
}

pub fn has_invisibles(name: Str) -> Bool { name.chars.any(is_invisible) }

// Gives "ann[U+FFF9]".
pub fn spelled_out(name: Str) -> Text {
  var shown = ""
  for char in name.chars {
    shown.add(if is_invisible(char) { "[U+{Int(char).hex(4).upper_ascii()}]" } else { "{char}" })
  }

  shown
}

// Whether a name has a control character, or one that changes the order in which its letters are
// drawn. A direction mark does that between letters, but at either end it's left by a paste.
pub fn has_controls(name: Str) -> Bool {
  for char in without_end_marks(name).chars {
    if unicode.category(char) is :control or is_direction_mark(char) { return true }
    if char is '\u{202a}'..='\u{202e}' | '\u{2066}'..='\u{2069}' { return true }
  }

  false
}

pub fn without_end_marks(name: Str) -> Str { unicode.trim_where(name, is_direction_mark) }

fn is_direction_mark(char: Char) -> Bool { char is '\u{61c}' | '\u{200e}' | '\u{200f}' }
