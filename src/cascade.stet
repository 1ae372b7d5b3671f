// Decides what a stylesheet has to say at each screen. Screens are numbered from the narrowest, and
// what's declared for one stays in force on the wider ones until it's overridden.

// The screens from `start` up to, but not including, `end`.
pub data Screens { start: Size, end: Size }

// The value that these declarations leave in force, which is the last one.
pub spec fn in_force<T: Exact>(declared: [T?]) -> T? {
  last = declared.last() else return none
  if last is none { in_force(declared[..declared.size - 1]) } else { last }
}

// Given the value that each screen needs, or none where any will do, returns the value that each
// screen has to declare, if any.
pub fn overrides<T: Equal + Copy + Owned>(needed: [T?]) -> List<T?> {
  claim result.size == needed.size

  // Every screen ends up with the value that it needs.
  claim every i in 0..needed.size { needed[i] is none or in_force(result[..i + 1]) == needed[i] }

  // Nothing is declared unless it's needed, and isn't already in force.
  claim every i in 0..needed.size {
    result[i] is none or (result[i] == needed[i] and result[i] != in_force(result[..i]))
  }

  // It follows that a screen declares a value exactly when the last one that was needed is
  // different.
  claim every i in 0..needed.size {
    result[i] == if needed[i] == in_force(needed[..i]) { none } else { needed[i] }
  }

  var declared = List<T?>(), current: T? = none
  for at, value in needed {
    invariant declared.size == at and current == in_force(declared)
    invariant current == in_force(needed[..at])

    if value is none or value == current {
      declared.push(none)
    } else {
      declared.push(value)
      current = value
    }
  }

  declared
}

// Given the value that each screen needs, or none where it has to be left alone, returns each
// longest stretch of screens that need the same value.
pub fn stretches<T: Equal>(needed: [T?]) -> List<Screens> {
  // They cover the screens that need a value, and no others.
  claim every screen in 0..needed.size {
    (needed[screen] is not none) == any stretch in result { stretch.start <= screen < stretch.end }
  }

  // No stretch is empty, none could be longer, and no two overlap.
  claim every stretch in result { stretch.is_whole_run(needed) }
  claim every j in 0..result.size {
    every i in 0..j { result[i].end <= result[j].start }
  }

  var found = List<Screens>(), start: Size = 0
  for screen, value in needed {
    // The stretches before `start` are done, and the screens since then all need this value.
    invariant start <= screen and (start == screen or screen < needed.size)
    invariant every i in start..screen { needed[i] == needed[screen] }
    invariant every stretch in found { stretch.end <= start and stretch.is_whole_run(needed) }
    invariant every i in 0..start {
      (needed[i] is not none) == any stretch in found { stretch.start <= i < stretch.end }
    }

    if screen + 1 < needed.size and needed[screen + 1] == value { continue }
    if value is not none { found.push(Screens { start, end: screen + 1 }) }
    start = screen + 1
  }

  found
}

pub spec fn Screens.is_whole_run<T: Exact>(self, needed: [T?]) -> Bool {
  @start < @end <= needed.size
    and (every screen in @start..@end { needed[screen] == needed[@start] })
    and (@start == 0 or needed[@start - 1] != needed[@start])
    and (@end == needed.size or needed[@end] != needed[@start])
}
