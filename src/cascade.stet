// Decides what a stylesheet has to say for each of a page's layouts. They're numbered from the
// narrowest, and what's declared for one stays in force for the wider ones until it's overridden.

// The layouts from `start` up to, but not including, `end`.
pub data Run { start: Size, end: Size }

// The value that these declarations leave in force, which is the last one.
pub spec fn in_force<T: Exact>(declared: [T?]) -> T? {
  last = declared.last() else return none
  if last is none { in_force(declared[..declared.size - 1]) } else { last }
}

// Given the value that each layout needs, or none where any will do, returns the value that each
// layout has to declare, if any.
pub fn overrides<T: Equal + Copy + Owned>(needed: [T?]) -> List<T?> {
  claim result.size == needed.size

  // Every layout ends up with the value that it needs.
  claim every i in 0..needed.size { needed[i] is none or in_force(result[..i + 1]) == needed[i] }

  // Nothing is declared unless it's needed, and isn't already in force.
  claim every i in 0..needed.size {
    result[i] is none or (result[i] == needed[i] and result[i] != in_force(result[..i]))
  }

  // It follows that a layout declares a value exactly when the last one that was needed is
  // different.
  claim every i in 0..needed.size {
    result[i] == if needed[i] == in_force(needed[..i]) { none } else { needed[i] }
  }

  var declared = List<T?>(), current: T? = none
  for at, value in needed {
    invariant declared.size == at and current == in_force(declared)
    invariant current == in_force(needed[..at])

    if value is none or value == current {
      declared.push(none)
    } else {
      declared.push(value)
      current = value
    }
  }

  declared
}

// Given the value that each layout needs, or none where it has to be left alone, returns each
// longest run of layouts that need the same value.
pub fn runs<T: Equal>(needed: [T?]) -> List<Run> {
  // They cover the layouts that need a value, and no others.
  claim every i in 0..needed.size {
    (needed[i] is not none) == any run in result { run.start <= i < run.end }
  }

  // No run is empty, none could be longer, and no two overlap.
  claim every run in result { run.is_longest(needed) }
  claim every j in 0..result.size {
    every i in 0..j { result[i].end <= result[j].start }
  }

  var found = List<Run>(), start: Size = 0
  for at, value in needed {
    // The runs before `start` are done, and the layouts since then all need this value.
    invariant start <= at and (start == at or at < needed.size)
    invariant every i in start..at { needed[i] == needed[at] }
    invariant every run in found { run.end <= start and run.is_longest(needed) }
    invariant every i in 0..start {
      (needed[i] is not none) == any run in found { run.start <= i < run.end }
    }

    if at + 1 < needed.size and needed[at + 1] == value { continue }
    if value is not none { found.push(Run { start, end: at + 1 }) }
    start = at + 1
  }

  found
}

pub spec fn Run.is_longest<T: Exact>(self, needed: [T?]) -> Bool {
  @start < @end <= needed.size
    and (every at in @start..@end { needed[at] == needed[@start] })
    and (@start == 0 or needed[@start - 1] != needed[@start])
    and (@end == needed.size or needed[@end] != needed[@start])
}
