// Warns of a layout whose regions a keyboard visits in another order than the eye does.

part proofs/out_of_order

import ../grid { Placement }
import ../page { FlatLayout, Page, are_listed }
import ../warnings { Warning }

// Both lists have just the regions that the layout shows. A `min_width` of 0 is the base layout.
pub data OrderMismatch { min_width: Int, visual: List<Text>, keyboard: List<Text> }

pub spec fn is_right_in(warnings: [Warning], flat: FlatLayout, page: Page) -> Bool {
  (any warning in warnings {
    warning is :out_of_order(found) and found.min_width == flat.min_width
  }) == is_deserved(flat, page)
}

// The eye reaches one region before another, and a keyboard reaches them the other way around.
spec fn is_deserved(flat: FlatLayout, page: Page) -> Bool {
  regions = flat.grid.regions
  any i in 0..regions.size {
    any j in 0..regions.size {
      (if page.reading is :by_nesting { i < j } else { is_above_or_left(regions[i], regions[j]) })
        and turn(regions[j].name, page) < turn(regions[i].name, page)
    }
  }
}

// How many of the page's regions come before this one in the document.
spec fn turn(name: Text, page: Page) -> Int {
  page.keyboard_order.find_where(other => other == name) else page.keyboard_order.size
}

spec fn is_above_or_left(a: Placement, b: Placement) -> Bool {
  a.rows.start < b.rows.start
    or (a.rows.start == b.rows.start and a.columns.start < b.columns.start)
}

pub fn find(flat: FlatLayout, page: Page) -> OrderMismatch? {
  proved require flat.grid.has_separate_regions(), flat.grid.has_distinct_names()
  proved require are_listed([flat], page.keyboard_order)
  claim (result is not none) == is_deserved(flat, page)
  claim if result is some(found) { found.min_width == flat.min_width }

  visual = visual_order(flat, page)

  // A keyboard skips the regions that are hidden.
  keyboard = page.keyboard_order.filter(name => flat.placements.has(name))
  proof keyboard_keeps_order(page.keyboard_order.size, page, flat)
  proof orders_agree(visual, keyboard, page)
  if visual == keyboard { return none }
  OrderMismatch { min_width: flat.min_width, visual, keyboard }
}

fn visual_order(flat: FlatLayout, page: Page) -> List<Text> {
  proved require flat.grid.has_separate_regions(), flat.grid.has_distinct_names()
  proved require every region in flat.grid.regions { page.keyboard_order.has(region.name) }
  claim every region in flat.grid.regions { result.has(region.name) }
  claim every name in result {
    any region in flat.grid.regions { region.name == name }
  }

  claim follows_keyboard(result, page) != is_deserved(flat, page)

  regions = match page.reading {
    :by_rows => flat.grid.regions.sorted_by(region => (region.rows.start, region.columns.start))
    :by_nesting => copy flat.grid.regions
  }

  regions.map(region => region.name)
}

pub fn sentence(found: OrderMismatch) -> LogLine {
  OrderMismatch { min_width, visual, keyboard } = found
  "the layout from {min_width}px shows {visual}, but a keyboard visits {keyboard}"
}
