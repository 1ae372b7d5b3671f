// What each screen needs declared, and why declaring just that draws it.

part of declarations

// The value that a screen needs, or none where any will do. Hiding and minimums are dealt with
// separately.
spec fn need(screen: Screen, element: Element, property: Property) -> Value? {
  match element {
    :container => match property {
      :display => :grid
      :template_columns => tracks(screen.grid.columns, screen.grid.column_offsets)
      :template_rows => tracks(screen.grid.rows, screen.grid.row_offsets)
      else => none
    }
    :region(name) => {
      placement = try screen.placements.get(name)
      match property {
        :column => :span(placement.columns)
        :row => :span(placement.rows)
        else => none
      }
    }
  }
}

// The last value that any of the first `count` screens needed.
spec fn last_need(count: Int, screens: [Screen], element: Element, property: Property) -> Value? {
  if count <= 0 or count > screens.size { return none }
  need(screens[count - 1], element, property) else last_need(count - 1, screens, element, property)
}

spec fn needs_change(screens: [Screen], at: Int, element: Element, property: Property) -> Bool {
  require 0 <= at < screens.size

  value = need(screens[at], element, property)
  value is not none and value != last_need(at, screens, element, property)
}

spec fn Declaration.is_change(self, screens: [Screen]) -> Bool {
  @widths.end is none and any at in 0..screens.size {
    @widths.start == screens[at].min_width
      and needs_change(screens, at, @element, @property)
      and need(screens[at], @element, @property) == @value
  }
}

// The value that a screen needs, or none where the page's own styles have to be left alone.
spec fn confined_need(screen: Screen, element: Element, property: Property) -> Value? {
  match (element, property) {
    (:container, :min_width) => minimum(screen.grid.smallest_width)
    (:container, :min_height) => minimum(screen.grid.smallest_height)
    (:region(name), :display) => if screen.placements.has(name) { none } else { :hidden }
    else => none
  }
}

spec fn is_confined(element: Element, property: Property) -> Bool {
  if element is :container { property is :min_width | :min_height } else { property is :display }
}

// It covers one whole stretch of the screens that need its value.
spec fn Declaration.is_stretch(self, screens: [Screen]) -> Bool {
  is_confined(@element, @property)
    and (any at in 0..screens.size {
      @widths.start == screens[at].min_width
        and (at == 0 or confined_need(screens[at - 1], @element, @property) != @value)
    })
    and (if @widths.end is some(end) {
      @widths.start < end and any screen in screens { screen.min_width == end }
    })
    and every screen in screens {
      if sets(self, @element, @property, screen.min_width) {
        confined_need(screen, @element, @property) == @value
      }
    }
}

spec fn are_called_for(sheet: [Declaration], screens: [Screen]) -> Bool {
  every declaration in sheet {
    declaration.is_change(screens) or declaration.is_stretch(screens)
  }
}

spec fn has_changes(
  sheet: [Declaration],
  screens: [Screen],
  element: Element,
  property: Property,
) -> Bool {
  every at in 0..screens.size {
    if needs_change(screens, at, element, property) {
      any declaration in sheet {
        declaration.element == element
          and declaration.property == property
          and declaration.widths.start == screens[at].min_width
      }
    }
  }
}

spec fn has_stretches(
  sheet: [Declaration],
  screens: [Screen],
  element: Element,
  property: Property,
) -> Bool {
  every screen in screens {
    if confined_need(screen, element, property) is not none {
      any declaration in sheet { sets(declaration, element, property, screen.min_width) }
    }
  }
}

spec fn covers_container(sheet: [Declaration], screens: [Screen]) -> Bool {
  has_changes(sheet, screens, :container, :display)
    and has_changes(sheet, screens, :container, :template_columns)
    and has_changes(sheet, screens, :container, :template_rows)
    and has_stretches(sheet, screens, :container, :min_width)
    and has_stretches(sheet, screens, :container, :min_height)
}

spec fn covers_region(sheet: [Declaration], screens: [Screen], name: Text) -> Bool {
  has_changes(sheet, screens, :region(name), :column)
    and has_changes(sheet, screens, :region(name), :row)
    and has_stretches(sheet, screens, :region(name), :display)
}

spec fn are_narrowest_first(sheet: [Declaration]) -> Bool {
  every j in 0..sheet.size {
    every i in 0..j { sheet[i].widths.start <= sheet[j].widths.start }
  }
}

// Finds the declaration that wins.
proof fn winner(width: Int, sheet: [Declaration], element: Element, property: Property) {
  require are_narrowest_first(sheet)
  claim match value_at(width, sheet, element, property) {
    none => every other in sheet { not sets(other, element, property, width) }
    some(value) => any last in sheet {
      sets(last, element, property, width) and last.value == value and every other in sheet {
        if sets(other, element, property, width) { other.widths.start <= last.widths.start }
      }
    }
  }

  if sheet.size > 0 { winner(width, sheet[..sheet.size - 1], element, property) }
}

proof fn same_value(
  width: Int,
  other: Int,
  sheet: [Declaration],
  element: Element,
  property: Property,
) {
  require every each in sheet {
    sets(each, element, property, width) == sets(each, element, property, other)
  }

  claim value_at(width, sheet, element, property) == value_at(other, sheet, element, property)

  if sheet.size > 0 {
    same_value(width, other, sheet[..sheet.size - 1], element, property)
  }
}

// A width that has reached `count` screens has the last value that one of those needed.
proof fn last_need_is_in_force(
  width: Int,
  count: Int,
  sheet: [Declaration],
  screens: [Screen],
  element: Element,
  property: Property,
) {
  require are_in_order(screens), has_reached(width, count, screens)
  require are_narrowest_first(sheet), are_called_for(sheet, screens)
  require not is_confined(element, property)
  require has_changes(sheet, screens, element, property)
  claim value_at(width, sheet, element, property) == last_need(count, screens, element, property)
  decreases count

  if count == 0 or needs_change(screens, count - 1, element, property) {
    winner(width, sheet, element, property)
  } else {
    // Nothing is declared for this screen, so it has what the one below it has.
    narrower = screens[count - 1].min_width - 1
    same_value(width, narrower, sheet, element, property)
    last_need_is_in_force(narrower, count - 1, sheet, screens, element, property)
  }
}

proof fn confined_need_is_in_force(
  width: Int,
  at: Int,
  sheet: [Declaration],
  screens: [Screen],
  element: Element,
  property: Property,
) {
  require are_in_order(screens), at >= 0, has_reached(width, at + 1, screens)
  require are_narrowest_first(sheet), are_called_for(sheet, screens)
  require is_confined(element, property), has_stretches(sheet, screens, element, property)
  claim value_at(width, sheet, element, property) == confined_need(screens[at], element, property)

  same_value(width, screens[at].min_width, sheet, element, property)
  winner(screens[at].min_width, sheet, element, property)
}

spec fn is_complete(sheet: [Declaration], screens: [Screen], names: [Text]) -> Bool {
  covers_container(sheet, screens) and every name in names { covers_region(sheet, screens, name) }
}

proof fn draws_screen(width: Int, at: Int, sheet: [Declaration], screens: [Screen], names: [Text]) {
  require are_in_order(screens),
    are_listed(screens, names),
    at >= 0,
    has_reached(width, at + 1, screens)
  require are_narrowest_first(sheet),
    are_called_for(sheet, screens),
    is_complete(sheet, screens, names)
  claim draws(sheet, width, screens[at].grid, names)

  last_need_is_in_force(width, at + 1, sheet, screens, :container, :display)
  last_need_is_in_force(width, at + 1, sheet, screens, :container, :template_columns)
  last_need_is_in_force(width, at + 1, sheet, screens, :container, :template_rows)
  confined_need_is_in_force(width, at, sheet, screens, :container, :min_width)
  confined_need_is_in_force(width, at, sheet, screens, :container, :min_height)
  prove every name in names {
    if screens[at].placements.get(name) is some(region) {
      value_at(width, sheet, :region(name), :display) is none
        and value_at(width, sheet, :region(name), :column) == :span(region.columns)
        and value_at(width, sheet, :region(name), :row) == :span(region.rows)
    } else {
      value_at(width, sheet, :region(name), :display) == :hidden
    }
  } by {
    confined_need_is_in_force(width, at, sheet, screens, :region(name), :display)
    last_need_is_in_force(width, at + 1, sheet, screens, :region(name), :column)
    last_need_is_in_force(width, at + 1, sheet, screens, :region(name), :row)
  }
}

proof fn called_for_is_news(
  declaration: Declaration,
  sheet: [Declaration],
  screens: [Screen],
  names: [Text],
) {
  require are_in_order(screens),
    are_narrowest_first(sheet),
    are_called_for(sheet, screens),
    is_complete(sheet, screens, names)
  require declaration.is_change(screens) or declaration.is_stretch(screens)
  require if declaration.element is :region(name) { names.has(name) }
  claim is_news(declaration, sheet)

  start = declaration.widths.start
  element = declaration.element
  if screens.find_where(screen => screen.min_width == start) is some(at) {
    if element is :region(_) {
      confined_need_is_in_force(start, at, sheet, screens, element, :display)
    }

    if declaration.is_change(screens) {
      last_need_is_in_force(start - 1, at, sheet, screens, element, declaration.property)
      last_need_is_in_force(start, at + 1, sheet, screens, element, declaration.property)
    } else {
      confined_need_is_in_force(start, at, sheet, screens, element, declaration.property)
      if at == 0 {
        winner(start - 1, sheet, element, declaration.property)
      } else {
        confined_need_is_in_force(start - 1, at - 1, sheet, screens, element, declaration.property)
      }
    }
  }
}

// They're all about one element, and set no property twice at one breakpoint.
spec fn are_for(sheet: [Declaration], element: Element) -> Bool {
  have_no_repeats(sheet) and every declaration in sheet { declaration.element == element }
}
