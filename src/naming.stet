// Keeps the names of desks, or of people, so that a printed plan can't confuse any two of them.
import unicode
import ./csv_file { BadInput }

// Returns the text that a report's tables show for a name, without any spaces around it.
pub fn as_printed(name: Str) -> Text {
  // Most names are shown as they are, and a table for each would slow the reading.
  if not name.chars.any(char => char.is_unsafe_to_print()) { return unicode.trim(name) }
  unicode.trim(unicode.format_table([[Text(name)]], []))
}

// Each name prints differently from the others, and from an empty one.
pub spec fn print_differently(names: [Text]) -> Bool {
  every later, name in names {
    (if as_printed(name) returns text { text.size > 0 }) and every earlier in 0..later {
      if as_printed(names[earlier]) returns a and as_printed(name) returns b { a != b }
    }
  }
}

// The names of all the desks, or of all the people.
pub type Names {
  kind: Text,
  pub readonly positions: Map<Text, Size> = Map(),
  altered: Set<Text> = Set(),  // What's printed for the few names that aren't printed as written.
}
  claim print_differently(@positions.keys())
  claim every name in @positions.keys() {
    if as_printed(name) returns text { text == name or @altered.has(text) }
  }

// `kind` is what a complaint calls one of them.
pub fn Names.new(kind: Str) -> Names { Names { kind } }

pub fn Names.reserve(edit self, count: Size) { @positions.reserve(count) }

pub fn Names.add(edit self, name: Str) {
  claim if succeeds { @positions.keys() == old @positions.keys() + [Text(name)] }

  printed = as_printed(name)
  if printed.is_empty() { fail BadInput { message: "the {@kind} has no name" } }
  if @positions.has(name) { fail BadInput { message: "{name} is listed twice" } }
  if @altered.has(printed) or (printed != name and @positions.has(printed)) {
    fail BadInput { message: "\"{name}\" prints like an earlier name" }
  }

  if printed != name { @altered.add(printed) }
  @positions[name] = @positions.size
}

pub fn Names.find(self, name: Str) -> Size {
  @positions.get(name) else fail BadInput { message: "there's no {@kind} called \"{name}\"" }
}
