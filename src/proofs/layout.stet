// The terms that relate the names seen so far to those that a layout asks for.

part of layout

// The names all differ, and none has been seen.
spec fn are_new(asked: [Request], seen: Set<Text>) -> Bool {
  have_distinct_names(asked) and every request in asked { not seen.has(request.name) }
}

// `after` has just these names, and those in `before`.
spec fn joins(asked: [Request], before: Set<Text>, after: Set<Text>) -> Bool {
  (every request in asked { after.has(request.name) })
    and (every name in before { after.has(name) })
    and every name in after {
      before.has(name) or any request in asked { request.name == name }
    }
}

proof fn still_new(first: [Request], second: [Request], both: [Request], seen: Set<Text>) {
  require are_new(first, seen), are_new(second, seen), both.size == first.size + second.size
  require every a in first {
    every b in second { a.name != b.name }
  }

  require every i in 0..both.size {
    both[i].name == if i < first.size { first[i].name } else { second[i - first.size].name }
  }

  claim are_new(both, seen)
}
