// The names of buildings, contracts and reinsurers.

import unicode

// Names are compared exactly, so a difference that can't be seen would make a second building or
// reinsurer, or slip past a scope. They're also printed as they are, so a control character could
// rewrite the amounts on a terminal.
pub type Name = Text
  where not it.is_empty() and it == it.trim(), "can't be blank, or begin or end with a space",
    not it.chars.any(c => c.is_unsafe_to_print()),
    "can't have a line break, a tab or a control character",
    not it.chars.any(c => is_invisible(c) or (c.is_space() and c != ' ')),
    "can't have an invisible character, or any space but the ordinary one",
    it == unicode.nfc(it), "must have each accented letter as one character (Unicode's NFC)"

// Unicode counts these three as symbols, though they print as nothing: the blank braille pattern,
// the object replacement character and the null notehead.
fn is_invisible(c: Char) -> Bool {
  unicode.is_default_ignorable(c) or c is '\u{2800}' | '\u{fffc}' | '\u{1d159}'
}

// Returns the first name that two of the items share.
internal fn repeated_name<T>(items: [T], name_of: pure fn(T) -> Name) -> Name? {
  claim (result is none) == items.all_distinct(name_of)

  var seen = Set<Text>()
  for at, item in items {
    invariant every name: Text {
      seen.has(name) == any i in 0..at { name_of(items[i]) == name }
    }

    name = name_of(item)
    if seen.has(name) { return name }
    seen.add(name)
  }

  none
}
