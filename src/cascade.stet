// Decides what a stylesheet has to say at each screen. Screens are numbered from the narrowest, and
// what's declared for one stays in force on the wider ones until it's overridden.

// The screens from `start` up to, but not including, `end`.
pub data Screens { start: Size, end: Size }

// Given the value that each screen needs, or none where any will do, returns the value that each
// screen has to declare, if any.
pub fn overrides(needed: [Text?]) -> List<Text?> {
  var declared = List<Text?>(), current: Text? = none
  for value in needed {
    if value is none or value == current {
      declared.push(none)
    } else {
      declared.push(value)
      current = value
    }
  }

  declared
}

// Returns each longest stretch of screens on which a region is hidden.
pub fn hidden_stretches(is_hidden: [Bool]) -> List<Screens> {
  var stretches = List<Screens>(), start: Size = 0
  for screen, hidden in is_hidden {
    if not hidden {
      start = screen + 1
    } else if screen + 1 == is_hidden.size or not is_hidden[screen + 1] {
      stretches.push(Screens { start, end: screen + 1 })
    }
  }

  stretches
}
