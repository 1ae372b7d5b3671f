fn page_with(widths: [Width], layout: Layout = :region("a")) -> Page {
  breakpoints = widths.map(min_width => Breakpoint { min_width, layout })
  Page { name: "home", keyboard_order: ["a", "b"], base: :region("b"), breakpoints }
}

fn complaint(page: Page) -> Text {
  _ = flat_layouts_of(page) catch problem { return "{problem}" }
  "none"
}

expect flat_layouts_of(page_with([900, 1, 600])).map(flat => flat.min_width) == [0, 1, 600, 900]
expect complaint(page_with([600, 900, 600])) == "two layouts start at 600px"

expect complaint(page_with([600], :region("c")))
  == `in the layout from 600px, the region "c" isn't in keyboard_order`

expect complaint(page_with([600], :rows([(1, :region("a")), (1, :region("a"))])))
  == `in the layout from 600px, the region "a" appears more than once`

expect complaint(Page { ..page_with([]), keyboard_order: ["b", "a", "b"] })
  == `keyboard_order lists "b" more than once`

test "a name that CSS can't tell from another is refused" {
  message = `CSS can't match the NUL in "x\x00"`
  expect complaint(Page { ..page_with([]), name: "x\u{0}" }) == message
  expect complaint(Page { ..page_with([]), keyboard_order: ["b", "x\u{0}"] }) == message
}

test "a name that won't do as a class is named in the error" {
  page = Page { ..page_with([]), selectors: :classes }
  expect complaint(Page { ..page, name: "my home" })
    == `a class can't be empty or have whitespace, so "my home" isn't one`
  expect complaint(Page { ..page, name: "a" })
    == `the region "a" would have the same class as the page`
}
