// The names of buildings, contracts and reinsurers.

// Names are compared exactly, so a stray space would make a second building or reinsurer.
pub type Name = Text
  where not it.is_empty() and it == it.trim(), "can't be blank, or begin or end with a space"
