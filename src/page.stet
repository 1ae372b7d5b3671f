// A page: its regions, and a layout for each range of screen widths.

import ./css_names
import ./fit { Demands }
import ./grid { Flattening, Grid, Placement, flatten }
import ./layout { Layout, LayoutError, in_quotes }
import ./requests { have_distinct_names, is_crowded, is_too_deep, requested, tree_of }

// A width in CSS pixels. The base layout is the one that starts at 0.
pub type Width = Int where it >= 1

// Where a layout starts, which may be at 0.
pub type Pixels = Int where it >= 0

// A layout that's used from `min_width` up to the next breakpoint.
pub data Breakpoint { min_width: Width, layout: Layout }

// The order in which a reader's eye takes in the regions.
pub type Reading =
  | by_rows     // By their top edges, and then by their left edges.
  | by_nesting  // All of one box before the next, as the layout names them.

// How the styles find the container and its regions by their names.
pub type Selectors =
  | attributes  // The container has its name as data-grid, and each region as data-region.
  | classes     // Each has its name as a class.

pub data Page {
  name: Text,                          // The container's name.
  keyboard_order: List<Text>,          // Each region's name, in the document's order.
  base: Layout,                        // For the narrowest screens.
  breakpoints: List<Breakpoint> = [],  // In any order.
  reading: Reading = :by_rows,
  selectors: Selectors = :attributes,
}

// Where a case has a width, it's that of the breakpoint at fault, or 0 for the base layout.
pub type PageError =
  | bad_layout(Int, LayoutError)
  | unlisted_region(Int, Text)
  | repeated_width(Int)
  | listed_twice(Text)
  | nul_in_name(Text)
  | not_a_class(Text)
  | shares_page_class(Text)

PageError is Shown {
  fn text(self) -> LogLine {
    match self {
      :bad_layout(width, problem) => "in the layout from {width}px, {problem}"
      :unlisted_region(width, name) => {
        "in the layout from {width}px, the region {in_quotes(name)} isn't in keyboard_order"
      }
      :repeated_width(width) => "two layouts start at {width}px"
      :listed_twice(name) => "keyboard_order lists {in_quotes(name)} more than once"
      :nul_in_name(name) => "CSS can't match the NUL in {in_quotes(name)}"
      :not_a_class(name) =>
        "a class can't be empty or have whitespace, so {in_quotes(name)} isn't one"
      :shares_page_class(name) =>
        "the region {in_quotes(name)} would have the same class as the page"
    }
  }
}

// The page has none of the mistakes that a PageError reports, leaving aside how deep it's nested.
pub spec fn is_valid(page: Page) -> Bool {
  has_valid_names(page)
    and is_valid_layout(page.base, page.keyboard_order)
    and (every breakpoint in page.breakpoints {
      is_valid_layout(breakpoint.layout, page.keyboard_order)
    })
    and page.breakpoints.all_distinct(breakpoint => breakpoint.min_width)
    and if page.selectors is :classes { has_valid_classes(page) }
}

pub spec fn has_too_deep_layout(page: Page) -> Bool {
  is_too_deep(page.base) or any breakpoint in page.breakpoints { is_too_deep(breakpoint.layout) }
}

spec fn has_valid_names(page: Page) -> Bool {
  not page.name.has(0)
    and (every name in page.keyboard_order { not name.has(0) })
    and page.keyboard_order.all_distinct(name => name)
}

// Each name is one that an element can have as a class, and no region has the container's.
spec fn has_valid_classes(page: Page) -> Bool {
  is_one_class(page.name)
    and every name in page.keyboard_order { is_one_class(name) and name != page.name }
}

spec fn is_one_class(name: [u8]) -> Bool {
  name.size > 0 and every byte in name { byte is not ' ' | '\t' | '\n' | '\r' | 12 }
}

// Each of the layout's parts has room, and each region has a name of its own, which is one of
// these.
spec fn is_valid_layout(layout: Layout, names: [Text]) -> Bool {
  have_distinct_names(requested(layout))
    and not is_crowded(layout)
    and every request in requested(layout) { names.has(request.name) }
}

// One of a page's layouts, flattened, and the width where it starts.
pub type FlatLayout {
  pub readonly min_width: Pixels,
  pub readonly grid: Grid,
  pub readonly demands: Demands,
  pub readonly placements: Map<Text, Placement>,
}
  // `placements` finds the grid's regions by name, and nothing else.
  claim every region in @grid.regions { @placements.get(region.name) == region }
  claim every name, _ in @placements {
    any region in @grid.regions { region.name == name }
  }

// The first layout starts at 0, and each of the others is wider than those before it.
pub spec fn are_in_order(layouts: [FlatLayout]) -> Bool {
  layouts.size > 0 and layouts[0].min_width == 0 and every j in 0..layouts.size {
    every i in 0..j { layouts[i].min_width < layouts[j].min_width }
  }
}

// Just the first `count` layouts start at or below this width.
pub spec fn has_reached(width: Int, count: Int, layouts: [FlatLayout]) -> Bool {
  0 <= count <= layouts.size
    and every at in 0..layouts.size { (layouts[at].min_width <= width) == (at < count) }
}

// Each of the page's layouts is among them, at its own width, and there are no others.
pub spec fn are_layouts_of(layouts: [FlatLayout], page: Page) -> Bool {
  (any flat in layouts { flat.is_of(0, page.base) })
    and (every breakpoint in page.breakpoints {
      any flat in layouts { flat.is_of(breakpoint.min_width, breakpoint.layout) }
    })
    and every flat in layouts {
      flat.is_of(0, page.base) or any breakpoint in page.breakpoints {
        flat.is_of(breakpoint.min_width, breakpoint.layout)
      }
    }
}

pub spec fn FlatLayout.is_of(self, min_width: Int, layout: Layout) -> Bool {
  @min_width == min_width and @grid.is_flattened(layout) and @demands.are_of(tree_of(layout))
}

// It has what it takes to find a region's size in a container, and whether that was taken from.
pub spec fn FlatLayout.can_be_measured(self) -> Bool {
  @grid.tracks_on(:x).fill_container()
    and @grid.tracks_on(:y).fill_container()
    and @grid.has_separate_regions()
    and @demands.x.taken_from.size == @grid.regions.size
    and @demands.y.taken_from.size == @grid.regions.size
}

// The names include each region of each layout, and have no repeats.
pub spec fn are_listed(layouts: [FlatLayout], names: [Text]) -> Bool {
  names.all_distinct(name => name) and every flat in layouts {
    every region in flat.grid.regions { names.has(region.name) }
  }
}

// Checks a page, and returns its layouts, flattened, from the narrowest to the widest.
pub fn flat_layouts_of(page: Page) -> List<FlatLayout> fails PageError {
  claim if is_valid(page) { succeeds or fails :bad_layout(_, :too_deep) } else { fails }
  claim if has_too_deep_layout(page) { fails } else { never fails :bad_layout(_, :too_deep) }
  claim if succeeds { are_in_order(result) }
  claim if succeeds {
    are_layouts_of(result, page) and are_listed(result, page.keyboard_order)
  }

  listed = listed_names(page)
  var layouts: List<FlatLayout> = [flat_layout_of(0, page.base, listed)]
  for at, breakpoint in page.breakpoints {
    invariant layouts.size == at + 1 and layouts[0].is_of(0, page.base)
    invariant every i in 0..at {
      layouts[i + 1].is_of(page.breakpoints[i].min_width, page.breakpoints[i].layout)
    }

    invariant every done in page.breakpoints[..at] {
      is_valid_layout(done.layout, page.keyboard_order) and not is_too_deep(done.layout)
    }

    invariant are_listed(layouts, page.keyboard_order)

    layouts.push(flat_layout_of(breakpoint.min_width, breakpoint.layout, listed))
  }

  prove every i in 1..layouts.size { layouts[i].min_width == page.breakpoints[i - 1].min_width }
  spec are_distinct = page.breakpoints.all_distinct(breakpoint => breakpoint.min_width)
  prove layouts.all_distinct(flat => flat.min_width) == are_distinct
  layouts.sort_by_int(flat => flat.min_width)
  prove layouts.all_distinct(flat => flat.min_width) == are_distinct
  for i in 1..layouts.size {
    width = layouts[i].min_width
    if width == layouts[i - 1].min_width { fail PageError.repeated_width(width) }
  }

  // This comes last, so that any other mistake gets the error that it gets with attributes.
  if page.selectors is :classes { check_classes(page) }

  layouts
}

fn check_classes(page: Page) {
  claim succeeds == has_valid_classes(page)
  claim never fails :bad_layout(_, _)

  if not css_names.can_be_class(page.name) { fail PageError.not_a_class(page.name) }

  for name in page.keyboard_order {
    if not css_names.can_be_class(name) { fail PageError.not_a_class(name) }

    // The container's selector would match this region too, and make it a grid.
    if name == page.name { fail PageError.shares_page_class(name) }
  }
}

fn listed_names(page: Page) -> Set<Text> {
  claim succeeds == has_valid_names(page)
  claim never fails :bad_layout(_, _)
  claim if succeeds {
    every name in result { page.keyboard_order.has(name) }
  }

  claim if succeeds {
    every name in page.keyboard_order { result.has(name) }
  }

  if not css_names.can_quote(page.name) { fail PageError.nul_in_name(page.name) }

  var listed = Set<Text>()
  for at, name in page.keyboard_order {
    invariant every earlier in listed {
      any i in 0..at { page.keyboard_order[i] == earlier }
    }

    if not css_names.can_quote(name) { fail PageError.nul_in_name(name) }
    if listed.has(name) { fail PageError.listed_twice(name) }
    listed.add(name)
  }

  listed
}

fn flat_layout_of(min_width: Pixels, layout: Layout, listed: Set<Text>) -> FlatLayout {
  claim if have_distinct_names(requested(layout))
      and not is_crowded(layout)
      and every request in requested(layout) { listed.has(request.name) } {
    succeeds or fails :bad_layout(_, :too_deep)
  } else {
    fails
  }

  claim if is_too_deep(layout) { fails } else { never fails :bad_layout(_, :too_deep) }
  claim if succeeds { result.is_of(min_width, layout) }
  claim if succeeds {
    every region in result.grid.regions { listed.has(region.name) }
  }

  Flattening { grid, demands } = flatten(layout) catch problem {
    fail PageError.bad_layout(min_width, problem)
  }

  // This is most likely a misspelling, which would otherwise hide the region that was meant.
  if grid.regions.first_where(region => not listed.has(region.name)) is some(unlisted) {
    fail PageError.unlisted_region(min_width, unlisted.name)
  }

  placements = Map.of(grid.regions, region => (region.name, region))
  FlatLayout { min_width, grid, demands, placements }
}
