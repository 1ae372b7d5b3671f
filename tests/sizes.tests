// Compares each layout's warnings about sizes with ones that are worked out with plain fractions.

import gridstyles { Layout, Page, flatten, styles }
import random
import ./cases { warnings_of }
import ./model { Container, Cuts, Fixing, Fraction, Narrow, Share, whole }

fn larger(a: Fraction, b: Fraction) -> Fraction {
  if a.is_below(b) { b } else { a }
}

fn is_squeezed(side: Share, with_nothing_taken: Share) -> Bool {
  side.size.is_below(whole(1)) and side.size.is_below(with_nothing_taken.size)
}

fn squeezed_in(container: Container, layout: Layout) -> List<Text> {
  spared = model.with_nothing_taken(container, layout)
  var names = List<Text>()
  for i, region in model.requested_in(container, layout) {
    if is_squeezed(region.x, spared[i].x) or is_squeezed(region.y, spared[i].y) {
      names.push(region.name)
    }
  }

  names
}

fn listed(names: [Text]) -> Text { `["` + names.join(`", "`) + `"]` }

// Only the smallest size comes from the package, and fixed.tests checks that.
fn deserved(page: Page, min_width: Int, layout: Layout) -> List<Text> {
  grid = flatten(layout)
  smallest = Container {
    width: model.of(grid.smallest_width),
    height: model.of(grid.smallest_height),
  }

  screen = model.sized(max(320, min_width), 320)
  var faults = List<Text>()

  // The generated keyboard order is often wrong, and that warning has to stay first.
  visual = model.requested(layout).map(region => region.name)
  keyboard = page.keyboard_order.filter(name => visual.has(name))
  if visual != keyboard {
    faults.push("shows {listed(visual)}, but a keyboard visits {listed(keyboard)}")
  }

  if screen.width.is_below(smallest.width) {
    faults.push("scrolls sideways, since it needs {smallest.width.top}px")
  }

  width = larger(screen.width, smallest.width)
  height = larger(screen.height, smallest.height)
  names = squeezed_in(Container { width, height }, layout)
  if not names.is_empty() {
    faults.push(
      "leaves {listed(names)} under a pixel in a container of {width.top}px by {height.top}px"
    )
  }

  faults.map(fault => "the layout from {min_width}px {fault}")
}

fn expect_deserved_warnings(page: Page) {
  expect warnings_of(page)
    == model.layouts_of(page).flat_map(((min_width, layout)) => deserved(page, min_width, layout))
}

test "each layout has just the warnings about sizes that it deserves" (seed: u64) {
  var rng = random.new(seed)
  for _ in 0..5 { expect_deserved_warnings(model.life_size_page(edit rng)) }
}

test "so does one with tiny or enormous parts" (
  base: Cuts,
  wider: List<(Narrow, Cuts)>,
  fixings: List<Fixing>,
) {
  expect_deserved_warnings(model.fixed_page_from(base, wider, fixings))
}

test "a layout with no fixed part has none" (base: Cuts, wider: List<(Narrow, Cuts)>) {
  expect styles(model.page_from(base, wider)).warnings.all(warning => warning is :out_of_order(_))
}
