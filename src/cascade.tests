expect overrides(["a", "a", "b", "a"]) == [some("a"), none, some("b"), some("a")]

// A region that comes back to where it was needs no new position.
expect overrides([none, "a", none, "a", "b"]) == [none, some("a"), none, none, some("b")]

expect hidden_stretches([false, false]) == []

expect hidden_stretches([true, true, false, true])
  == [Screens { start: 0, end: 2 }, Screens { start: 3, end: 4 }]
