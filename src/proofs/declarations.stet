// What each layout needs declared, and why declaring just that draws it.

part of declarations

// The value that a layout needs, or none where any will do. Hiding and minimums are dealt with
// separately.
spec fn need(flat: FlatLayout, element: Element, property: Property) -> Value? {
  match element {
    :container => match property {
      :display => :grid
      :template_columns => template(flat.grid.tracks_on(:x))
      :template_rows => template(flat.grid.tracks_on(:y))
      else => none
    }
    :region(name) => {
      placement = try flat.placements.get(name)
      match property {
        :column => :span(placement.columns)
        :row => :span(placement.rows)
        else => none
      }
    }
  }
}

// The last value that any of the first `count` layouts needed.
spec fn last_need(
  count: Int,
  layouts: [FlatLayout],
  element: Element,
  property: Property,
) -> Value? {
  if count <= 0 or count > layouts.size { return none }
  need(layouts[count - 1], element, property) else last_need(count - 1, layouts, element, property)
}

spec fn needs_change(layouts: [FlatLayout], at: Int, element: Element, property: Property) -> Bool {
  require 0 <= at < layouts.size

  value = need(layouts[at], element, property)
  value is not none and value != last_need(at, layouts, element, property)
}

spec fn Declaration.is_change(self, layouts: [FlatLayout]) -> Bool {
  @widths.end is none and any at in 0..layouts.size {
    @widths.start == layouts[at].min_width
      and needs_change(layouts, at, @element, @property)
      and need(layouts[at], @element, @property) == @value
  }
}

// The value that a layout needs, or none where the page's own styles have to be left alone.
spec fn confined_need(flat: FlatLayout, element: Element, property: Property) -> Value? {
  match (element, property) {
    (:container, :min_width) => minimum(flat.grid.smallest_width)
    (:container, :min_height) => minimum(flat.grid.smallest_height)
    (:region(name), :display) => if flat.placements.has(name) { none } else { :hidden }
    else => none
  }
}

spec fn is_confined(element: Element, property: Property) -> Bool {
  if element is :container { property is :min_width | :min_height } else { property is :display }
}

// It covers one whole run of the layouts that need its value.
spec fn Declaration.is_run(self, layouts: [FlatLayout]) -> Bool {
  is_confined(@element, @property)
    and (any at in 0..layouts.size {
      @widths.start == layouts[at].min_width
        and (at == 0 or confined_need(layouts[at - 1], @element, @property) != @value)
    })
    and (if @widths.end is some(end) {
      @widths.start < end and any flat in layouts { flat.min_width == end }
    })
    and every flat in layouts {
      if sets(self, @element, @property, flat.min_width) {
        confined_need(flat, @element, @property) == @value
      }
    }
}

spec fn are_called_for(sheet: [Declaration], layouts: [FlatLayout]) -> Bool {
  every declaration in sheet {
    declaration.is_change(layouts) or declaration.is_run(layouts)
  }
}

spec fn has_changes(
  sheet: [Declaration],
  layouts: [FlatLayout],
  element: Element,
  property: Property,
) -> Bool {
  every at in 0..layouts.size {
    if needs_change(layouts, at, element, property) {
      any declaration in sheet {
        declaration.element == element
          and declaration.property == property
          and declaration.widths.start == layouts[at].min_width
      }
    }
  }
}

spec fn has_runs(
  sheet: [Declaration],
  layouts: [FlatLayout],
  element: Element,
  property: Property,
) -> Bool {
  every flat in layouts {
    if confined_need(flat, element, property) is not none {
      any declaration in sheet { sets(declaration, element, property, flat.min_width) }
    }
  }
}

spec fn covers_container(sheet: [Declaration], layouts: [FlatLayout]) -> Bool {
  has_changes(sheet, layouts, :container, :display)
    and has_changes(sheet, layouts, :container, :template_columns)
    and has_changes(sheet, layouts, :container, :template_rows)
    and has_runs(sheet, layouts, :container, :min_width)
    and has_runs(sheet, layouts, :container, :min_height)
}

spec fn covers_region(sheet: [Declaration], layouts: [FlatLayout], name: Text) -> Bool {
  has_changes(sheet, layouts, :region(name), :column)
    and has_changes(sheet, layouts, :region(name), :row)
    and has_runs(sheet, layouts, :region(name), :display)
}

spec fn are_narrowest_first(sheet: [Declaration]) -> Bool {
  every j in 0..sheet.size {
    every i in 0..j { sheet[i].widths.start <= sheet[j].widths.start }
  }
}

// Finds the declaration that wins.
proof fn winner(width: Int, sheet: [Declaration], element: Element, property: Property) {
  require are_narrowest_first(sheet)
  claim match value_at(width, sheet, element, property) {
    none => every other in sheet { not sets(other, element, property, width) }
    some(value) => any last in sheet {
      sets(last, element, property, width) and last.value == value and every other in sheet {
        if sets(other, element, property, width) { other.widths.start <= last.widths.start }
      }
    }
  }

  if sheet.size > 0 { winner(width, sheet[..sheet.size - 1], element, property) }
}

proof fn same_value(
  width: Int,
  other: Int,
  sheet: [Declaration],
  element: Element,
  property: Property,
) {
  require every each in sheet {
    sets(each, element, property, width) == sets(each, element, property, other)
  }

  claim value_at(width, sheet, element, property) == value_at(other, sheet, element, property)

  if sheet.size > 0 {
    same_value(width, other, sheet[..sheet.size - 1], element, property)
  }
}

// A width that has reached `count` layouts has the last value that one of those needed.
proof fn last_need_is_in_force(
  width: Int,
  count: Int,
  sheet: [Declaration],
  layouts: [FlatLayout],
  element: Element,
  property: Property,
) {
  require are_in_order(layouts), has_reached(width, count, layouts)
  require are_narrowest_first(sheet), are_called_for(sheet, layouts)
  require not is_confined(element, property)
  require has_changes(sheet, layouts, element, property)
  claim value_at(width, sheet, element, property) == last_need(count, layouts, element, property)
  decreases count

  if count == 0 or needs_change(layouts, count - 1, element, property) {
    winner(width, sheet, element, property)
  } else {
    // Nothing is declared for this layout, so it has what the one below it has.
    narrower = layouts[count - 1].min_width - 1
    same_value(width, narrower, sheet, element, property)
    last_need_is_in_force(narrower, count - 1, sheet, layouts, element, property)
  }
}

proof fn confined_need_is_in_force(
  width: Int,
  at: Int,
  sheet: [Declaration],
  layouts: [FlatLayout],
  element: Element,
  property: Property,
) {
  require are_in_order(layouts), at >= 0, has_reached(width, at + 1, layouts)
  require are_narrowest_first(sheet), are_called_for(sheet, layouts)
  require is_confined(element, property), has_runs(sheet, layouts, element, property)
  claim value_at(width, sheet, element, property) == confined_need(layouts[at], element, property)

  same_value(width, layouts[at].min_width, sheet, element, property)
  winner(layouts[at].min_width, sheet, element, property)
}

spec fn is_complete(sheet: [Declaration], layouts: [FlatLayout], names: [Text]) -> Bool {
  covers_container(sheet, layouts) and every name in names { covers_region(sheet, layouts, name) }
}

proof fn draws_layout(
  width: Int,
  at: Int,
  sheet: [Declaration],
  layouts: [FlatLayout],
  names: [Text],
) {
  require are_in_order(layouts),
    are_listed(layouts, names),
    at >= 0,
    has_reached(width, at + 1, layouts)
  require are_narrowest_first(sheet),
    are_called_for(sheet, layouts),
    is_complete(sheet, layouts, names)
  claim draws(sheet, width, layouts[at].grid, names)

  last_need_is_in_force(width, at + 1, sheet, layouts, :container, :display)
  last_need_is_in_force(width, at + 1, sheet, layouts, :container, :template_columns)
  last_need_is_in_force(width, at + 1, sheet, layouts, :container, :template_rows)
  confined_need_is_in_force(width, at, sheet, layouts, :container, :min_width)
  confined_need_is_in_force(width, at, sheet, layouts, :container, :min_height)
  prove every name in names {
    if layouts[at].placements.get(name) is some(region) {
      value_at(width, sheet, :region(name), :display) is none
        and value_at(width, sheet, :region(name), :column) == :span(region.columns)
        and value_at(width, sheet, :region(name), :row) == :span(region.rows)
    } else {
      value_at(width, sheet, :region(name), :display) == :hidden
    }
  } by {
    confined_need_is_in_force(width, at, sheet, layouts, :region(name), :display)
    last_need_is_in_force(width, at + 1, sheet, layouts, :region(name), :column)
    last_need_is_in_force(width, at + 1, sheet, layouts, :region(name), :row)
  }
}

proof fn called_for_is_news(
  declaration: Declaration,
  sheet: [Declaration],
  layouts: [FlatLayout],
  names: [Text],
) {
  require are_in_order(layouts),
    are_narrowest_first(sheet),
    are_called_for(sheet, layouts),
    is_complete(sheet, layouts, names)
  require declaration.is_change(layouts) or declaration.is_run(layouts)
  require if declaration.element is :region(name) { names.has(name) }
  claim is_news(declaration, sheet)

  start = declaration.widths.start
  element = declaration.element
  if layouts.find_where(flat => flat.min_width == start) is some(at) {
    if element is :region(_) {
      confined_need_is_in_force(start, at, sheet, layouts, element, :display)
    }

    if declaration.is_change(layouts) {
      last_need_is_in_force(start - 1, at, sheet, layouts, element, declaration.property)
      last_need_is_in_force(start, at + 1, sheet, layouts, element, declaration.property)
    } else {
      confined_need_is_in_force(start, at, sheet, layouts, element, declaration.property)
      if at == 0 {
        winner(start - 1, sheet, element, declaration.property)
      } else {
        confined_need_is_in_force(start - 1, at - 1, sheet, layouts, element, declaration.property)
      }
    }
  }
}

// They're all about one element, and set no property twice at one breakpoint.
spec fn are_for(sheet: [Declaration], element: Element) -> Bool {
  have_no_repeats(sheet) and every declaration in sheet { declaration.element == element }
}
