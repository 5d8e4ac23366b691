// People's names: what one may be, which spellings count as the same, and how it's shown.
import error
import unicode
import ./state { State }

// A form shows the message that follows `where`.
pub type UserName = Text
  where not it.is_blank() and it.char_count() <= 100, "Enter a name of up to 100 characters."

// ## Giving a name

pub fn set_name(edit db: State, user_id: Str, name: UserName) {
  saved = db.names.get(user_id)
  if saved == name { return }
  if has_controls(name) {
    fail error.bad_request("That name has a hidden control or direction character. Type it afresh.")
  }

  if name_key(name).is_empty() { fail error.bad_request("Enter a name that can be seen.") }

  is_retyped = saved is some(own) and name_key(own) == name_key(name) and may_retype(db, own, name)
  if not is_retyped and is_taken(db, name) {
    fail error.conflict("Someone else has that name. Add an initial or a surname.")
  }

  db.names.put(user_id, name)
}

pub fn is_taken(db: State, name: Str) -> Bool { count_called(db, name) > 0 }

fn count_called(db: State, name: Str) -> Int {
  db.names.count_by(it => it.name_key, name_key(name))
}

// ## Showing a name

pub fn name_of(db: State, user_id: Str) -> Text { db.names.get(user_id) else "" }

// A history says who did what, so there a name mustn't pass for a colleague's.
pub fn name_in_history(db: State, user_id: Str) -> Text {
  name = name_of(db, user_id)
  if not has_invisibles(name) { return name }
  if would_be_refused(db, name) { spelled_out(name) } else { without_end_marks(name) }
}

// ## Names that an earlier release let through
//
// It allowed control characters, and a colleague's name with some invisible characters added. Such
// a name stays as it's saved, so two people may still share one.

fn is_shared(db: State, name: Str) -> Bool { count_called(db, name) > 1 }

fn would_be_refused(db: State, saved: Str) -> Bool { has_controls(saved) or is_shared(db, saved) }

// A shared name belongs to whoever has it with nothing invisible. So the other person can't drop
// their invisible characters and pass for its owner, and its owner can't add any, which would leave
// it with no owner.
fn may_retype(db: State, own: Str, typed: Str) -> Bool {
  not is_shared(db, own) or not (has_invisibles(own) or has_invisibles(typed))
}

// Gives "ann[U+FFF9]".
fn spelled_out(name: Str) -> Text {
  var shown = ""
  for char in name.chars {
    shown.add(if is_invisible(char) { "[U+{Int(char).hex(4).upper_ascii()}]" } else { "{char}" })
  }

  shown
}

// ## Spelling

// Names that differ only in case, spacing or invisible characters have the same key.
pub fn name_key(name: Str) -> Text {
  var visible = ""
  for char in unicode.nfkc(name).chars {
    if not char.is_space() and not is_invisible(char) { visible.push_char(char) }
  }

  unicode.name_key(visible)
}

// Letters and symbols that are defined as blank, or that a browser draws as nothing.
const blanks = "\u{2800}\u{fffc}\u{13441}\u{13442}\u{16fe4}\u{1d159}"

// An unassigned or private character counts too, since some fonts draw nothing for one.
fn is_invisible(char: Char) -> Bool {
  if char.is_space() { return false }
  not unicode.is_printable(char) or unicode.is_default_ignorable(char) or blanks.chars.has(char)
}

fn has_invisibles(name: Str) -> Bool { name.chars.any(is_invisible) }

// Whether a name has a control character, or one that changes the order in which its letters are
// drawn. A direction mark does that between letters, but at either end it's left by a paste.
pub fn has_controls(name: Str) -> Bool {
  for char in without_end_marks(name).chars {
    if unicode.category(char) is :control or is_direction_mark(char) { return true }
    if char is '\u{202a}'..='\u{202e}' | '\u{2066}'..='\u{2069}' { return true }
  }

  false
}

fn without_end_marks(name: Str) -> Str { unicode.trim_where(name, is_direction_mark) }

fn is_direction_mark(char: Char) -> Bool { char is '\u{61c}' | '\u{200e}' | '\u{200f}' }
