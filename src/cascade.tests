expect overrides(["a", "a", "b", "a"]) == [some("a"), none, some("b"), some("a")]

// A region that comes back to where it was needs no new position.
expect overrides([none, "a", none, "a", "b"]) == [none, some("a"), none, none, some("b")]

expect runs<Str>([none, none]) == []

expect runs(["a", "a", none, "a"]) == [Run { start: 0, end: 2 }, Run { start: 3, end: 4 }]

expect runs([none, "a", "b", "b"]) == [Run { start: 1, end: 2 }, Run { start: 2, end: 4 }]
