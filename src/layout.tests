test "a name may be used once, however far apart its boxes are" {
  inner: Layout = :columns([(1, :region("b")), (1, :empty), (1, :empty)])
  expect check(:rows([(1, :region("a")), (1, inner)])) succeeds
  expect check(:rows([(1, :region("b")), (1, inner)])) fails :repeated_region("b")
}

fn nested(depth: Int) -> Layout {
  var layout = Layout.region("core")
  for _ in 1..depth { layout = :rows([(1, layout)]) }
  layout
}

test "a layout that's too deep is refused, and doesn't overflow the stack" {
  expect check(nested(1_000)) succeeds
  expect check(nested(each(1_001, 200_000))) fails :too_deep
}

expect "{LayoutError.too_deep}" == "boxes are nested more than 1000 deep"

test "a sized split with only weights is the same as a plain one" {
  plain: List<(Weight, Layout)> = [(2, :region("a")), (5, :empty)]
  sized: List<(Extent, Layout)> = [(:weight(2), :region("a")), (:weight(5), :empty)]
  expect check(:sized_rows(sized)) == check(:rows(plain))
  expect check(:sized_columns(sized)) == check(:columns(plain))
}

test "a sized split is checked as a plain one is" {
  expect check(:sized_rows([(:weight(1), nested(999))])) succeeds
  expect check(:sized_rows([(:weight(1), nested(1_000))])) fails :too_deep
  expect check(:sized_columns([
    (:weight(1), nested(2)),
    (:weight(1), :region("core")),
  ])) fails :repeated_region("core")
}

test "of a repeated name and too deep a nesting, the one that comes first is reported" {
  twice: Layout = :columns([(1, :region("a")), (1, :region("a"))])
  expect check(:rows([(1, twice), (1, nested(1_000))])) fails :repeated_region("a")
  expect check(:rows([(1, nested(1_000)), (1, twice)])) fails :too_deep
}
