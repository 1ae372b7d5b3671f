// Decides what a stylesheet has to say at each screen. Screens are numbered from the narrowest, and
// what's declared for one stays in force on the wider ones until it's overridden.

// The screens from `start` up to, but not including, `end`.
pub data Screens { start: Size, end: Size }

// The value that these declarations leave in force, which is the last one.
pub spec fn in_force<T: Exact>(declared: [T?]) -> T? {
  last = declared.last() else return none
  if last is none { in_force(declared[..declared.size - 1]) } else { last }
}

// Given the value that each screen needs, or none where any will do, returns the value that each
// screen has to declare, if any.
pub fn overrides<T: Equal + Copy + Owned>(needed: [T?]) -> List<T?> {
  claim result.size == needed.size

  // Every screen ends up with the value that it needs.
  claim every i in 0..needed.size { needed[i] is none or in_force(result[..i + 1]) == needed[i] }

  // Nothing is declared unless it's needed, and isn't already in force.
  claim every i in 0..needed.size {
    result[i] is none or (result[i] == needed[i] and result[i] != in_force(result[..i]))
  }

  // It follows that a screen declares a value exactly when the last one that was needed is
  // different.
  claim every i in 0..needed.size {
    result[i] == if needed[i] == in_force(needed[..i]) { none } else { needed[i] }
  }

  var declared = List<T?>(), current: T? = none
  for at, value in needed {
    invariant declared.size == at and current == in_force(declared)
    invariant current == in_force(needed[..at])

    if value is none or value == current {
      declared.push(none)
    } else {
      declared.push(value)
      current = value
    }
  }

  declared
}

// Returns each longest stretch of screens on which a region is hidden.
pub fn hidden_stretches(is_hidden: [Bool]) -> List<Screens> {
  // A region is hidden on the screens that leave it out, and on no others.
  claim every screen in 0..is_hidden.size {
    is_hidden[screen] == any stretch in result { stretch.start <= screen < stretch.end }
  }

  // No stretch is empty, and no two could be joined.
  claim every stretch in result { stretch.start < stretch.end <= is_hidden.size }
  claim every j in 0..result.size {
    every i in 0..j { result[i].end < result[j].start }
  }

  var stretches = List<Screens>(), start: Size = 0
  for screen, hidden in is_hidden {
    invariant start <= screen and every i in start..screen { is_hidden[i] }

    invariant if screen < is_hidden.size and is_hidden[screen] {
      every stretch in stretches { stretch.end < start }
    }

    invariant every i in 0..screen {
      if is_hidden[i] and (i < start or screen == is_hidden.size or not is_hidden[screen]) {
        any stretch in stretches { stretch.start <= i < stretch.end }
      }
    }

    if not hidden {
      start = screen + 1
    } else if screen + 1 == is_hidden.size or not is_hidden[screen + 1] {
      stretches.push(Screens { start, end: screen + 1 })
    }
  }

  stretches
}
