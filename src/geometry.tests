import ./layout { Layout, check }

fn described(layout: Layout) -> List<Text> {
  tree = check(layout)
  (bounds, scale) = canvas(tree)
  tiles(tree, bounds, scale).map(tile => {
    Rectangle { x, y } = tile.rectangle
    "{tile.name} {x.start.share}-{x.end.share} {y.start.share}-{y.end.share}"
  })
}

test "halves above thirds need a canvas of sixths" {
  halves: Layout = :columns([(1, :region("a")), (1, :region("b"))])
  thirds: Layout = :columns([(1, :region("c")), (2, :region("d"))])
  expect described(:rows([(1, halves), (3, thirds)]))
    == ["a 0-3 0-1", "b 3-6 0-1", "c 0-2 1-4", "d 2-6 1-4"]
}

test "an empty box, or a split with no parts, takes up its share" {
  blank: Layout = each(:empty, :rows([]), :columns([]))
  expect described(:columns([(2, blank), (1, :region("a"))])) == ["a 2-3 0-1"]
}

test "weights may add up to more than an Int holds" {
  most = Int.max_value()
  expect described(:columns([(most, :empty), (most, :empty), (1, :region("a"))]))
    == ["a 18446744073709551614-18446744073709551615 0-1"]
}
