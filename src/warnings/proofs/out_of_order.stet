// Why comparing two lists of names finds every jump back, and nothing else.

part of out_of_order

spec fn follows_keyboard(names: [Text], page: Page) -> Bool {
  every j in 0..names.size {
    every i in 0..j { turn(names[i], page) < turn(names[j], page) }
  }
}

proof fn keyboard_keeps_order(count: Int, page: Page, flat: FlatLayout) {
  require page.keyboard_order.all_distinct(name => name), 0 <= count <= page.keyboard_order.size

  spec visited = page.keyboard_order[..count].filter(name => flat.placements.has(name))
  claim follows_keyboard(visited, page) and every name in visited { turn(name, page) < count }

  if count > 0 { keyboard_keeps_order(count - 1, page, flat) }
}

proof fn orders_agree(visual: [Text], keyboard: [Text], page: Page) {
  require follows_keyboard(keyboard, page)
  require every name in visual { keyboard.has(name) }
  require every name in keyboard { visual.has(name) }
  claim (visual == keyboard) == follows_keyboard(visual, page)

  if follows_keyboard(visual, page) {
    same_members_sorted(visual, keyboard, (a, b) => turn(a, page) < turn(b, page))
  }
}
