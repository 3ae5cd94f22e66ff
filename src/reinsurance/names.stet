// The names of buildings, contracts and reinsurers.

// Names are compared exactly, so a stray space would make a second building or reinsurer.
pub type Name = Text
  where not it.is_empty() and it == it.trim(), "can't be blank, or begin or end with a space"

// Returns the first name that two of the items share.
internal fn repeated_name<T>(items: [T], name_of: pure fn(T) -> Name) -> Name? {
  claim (result is none) == items.all_distinct(name_of)

  var seen = Set<Text>()
  for at, item in items {
    invariant every name: Text {
      seen.has(name) == any i in 0..at { name_of(items[i]) == name }
    }

    name = name_of(item)
    if seen.has(name) { return name }
    seen.add(name)
  }

  none
}
