// The least screen that a layout is used on, which the warnings about size go by. Their specs write
// it out for themselves, to share no helper with the code.

import big { Integer }
import ../layout { Axis }
import ../page { FlatLayout }

// No screen is expected to be narrower or shorter than this, in pixels.
const least_side = 320

// Returns its width for :x, and its height for :y.
pub fn size_along(axis: Axis, flat: FlatLayout) -> Integer {
  Integer.from_int(if axis is :x { max(flat.min_width, least_side) } else { least_side })
}
