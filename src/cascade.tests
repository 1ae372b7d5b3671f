expect overrides(["a", "a", "b", "a"]) == [some("a"), none, some("b"), some("a")]

// A region that comes back to where it was needs no new position.
expect overrides([none, "a", none, "a", "b"]) == [none, some("a"), none, none, some("b")]

expect stretches<Str>([none, none]) == []

expect stretches(["a", "a", none, "a"])
  == [Screens { start: 0, end: 2 }, Screens { start: 3, end: 4 }]

expect stretches([none, "a", "b", "b"])
  == [Screens { start: 1, end: 2 }, Screens { start: 2, end: 4 }]
