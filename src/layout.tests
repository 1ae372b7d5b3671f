test "a name may be used once, however far apart its boxes are" {
  inner: Layout = :columns([(1, :region("b")), (1, :empty), (1, :empty)])
  check(:rows([(1, :region("a")), (1, inner)]))
  expect check(:rows([(1, :region("b")), (1, inner)])) fails :repeated_region("b")
}

fn nested(depth: Int) -> Layout {
  var layout = Layout.region("core")
  for _ in 1..depth { layout = :rows([(1, layout)]) }
  layout
}

test "a layout that's too deep is refused, and doesn't overflow the stack" {
  check(nested(1_000))
  expect check(nested(each(1_001, 200_000))) fails :too_deep
}

expect "{LayoutError.too_deep}" == "boxes are nested more than 1000 deep"
