// The names of buildings, contracts and reinsurers.

// Names are compared exactly, so a stray space would make a second building or reinsurer. They're
// also printed as they are, so a control character could rewrite the amounts on a terminal.
pub type Name = Text
  where not it.is_empty() and it == it.trim(), "can't be blank, or begin or end with a space",
    not it.chars.any(c => c.is_unsafe_to_print()),
    "can't have a line break, a tab or a control character"

// Returns the first name that two of the items share.
internal fn repeated_name<T>(items: [T], name_of: pure fn(T) -> Name) -> Name? {
  claim (result is none) == items.all_distinct(name_of)

  var seen = Set<Text>()
  for at, item in items {
    invariant every name: Text {
      seen.has(name) == any i in 0..at { name_of(items[i]) == name }
    }

    name = name_of(item)
    if seen.has(name) { return name }
    seen.add(name)
  }

  none
}
