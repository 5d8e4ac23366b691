// Which characters count as invisible or as controls is taken from Unicode's own lists here, and
// not from the code's.

fn chars_of(property: Str) -> List<Char> {
  var chars = List<Char>()
  for range in (unicode.property_ranges(property) else panic("no such property")).chunks(2) {
    for code in range[0]..=range[1] { chars.push(Char.of(code) else never) }
  }

  chars
}

// The symbols are those that Chromium drew no ink for, and those that Unicode defines as blank.
fn invisible_chars() -> List<Char> {
  properties = [
    "Cc", "Cf", "White_Space", "Default_Ignorable_Code_Point", "Noncharacter_Code_Point",
  ]
  symbols = "\u{2800}\u{fb37}\u{fffc}\u{13441}\u{13442}\u{16fe4}\u{1d159}"
  properties.flat_map(property => chars_of(property)) + symbols.chars.list()
}

// Whether Bo can be given this name, when Ann has hers.
fn is_given(name: Str, anns: UserName = "Zoë Lee") -> Bool {
  var db = State {}
  db.names.put("ann", anns)
  db.names.put("bo", "bo")
  set_name(edit db, "bo", UserName.of(name) else return false) catch _ { return false }
  true
}

test "no character that draws nothing makes a name different, wherever it's put" {
  (before, after): (Str, Str) = each(("", "Zoë Lee"), ("Zoe", "\u{308} Lee"), ("Zoë Lee", ""))
  expect invisible_chars().filter(char => is_given("{before}{char}{after}")) == []
}

test "no run of them does, and they don't make a name by themselves" (picks: List<u16>) {
  chars = invisible_chars()
  run = picks.map(pick => "{chars[Int(pick) % chars.size]}").join("")
  expect not is_given("Zo{run}ë Lee") and not is_given(run)
}

test "a name that nobody has is refused just for a control, or a change of direction" {
  refused = invisible_chars().filter(char => not is_given("Bo{char}Diaz"))
  expect Set.of(refused) == Set.of(chars_of("Cc") + chars_of("Bidi_Control"))
}

test "no letter, digit or accent of any alphabet is refused, or goes uncounted" {
  set_time_limit(2m)
  invisible = Set.of(invisible_chars())
  written = chars_of(each("L", "M", "N")).filter(char => not invisible.has(char))
  expect written.filter(char => not is_given("ann{char}", anns: "ann")) == []
}

// ## Names that an earlier release let through

fn saved_earlier(bos: UserName) -> State {
  var db = State {}
  db.names.put("ann", "ann")
  db.names.put("bo", bos)
  db
}

test "a saved name stays, but a history doesn't let it pass for a colleague's" {
  (name, shown): (UserName, Str) = each(
    ("ann\u{fff9}", "ann[U+FFF9]"),
    ("a\u{1}nn", "a[U+0001]nn"),
    ("\u{202e}nna", "[U+202E]nna"),
    ("علی\u{200c}رضا", "علی\u{200c}رضا"),
    ("\u{200f}1 2", "1 2"),
  )
  var db = saved_earlier(name)
  set_name(edit db, "bo", name)
  expect db.names.get("bo") == name
  expect name_in_history(db, "bo") == shown and name_in_history(db, "ann") == "ann"
}

test "a name that's shared can be retyped only by its owner, and given up by either" {
  var db = saved_earlier("ann\u{fff9}")
  expect set_name(edit db, "bo", each("ann", "Ann", "ann\u{2800}")) fails _
  expect set_name(edit db, "ann", "ann\u{fff9}") fails _
  set_name(edit db, "ann", "Ann")
  set_name(edit db, "bo", "Bo")
  expect db.names.all().values() == ["Ann", "Bo"]
}
