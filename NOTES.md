# Notes

## Open questions about the spec
- **Is a region squeezed if it only shares a tiny fixed part?** Here it isn't. In
  `columns(1px columns(1 a, 1 b), 1 c)`, a and b are half a pixel wide, but the fixed part gave them
  their width and took none of it. In `columns(100px columns(99px a, 1 b, 1 c), 1 d)`, b and c are
  squeezed, since a took from theirs.

## Rules that must always hold
1. Each region that I put in a layout gets one rectangle, and no two regions overlap, whatever the
   window's size.
2. Ignoring gaps, in any container from the smallest size up, each fixed part has exactly its
   pixels, and each weighted part has exactly its share of what's left in its box. Nothing is
   rounded.
3. At every screen width I see that width's layout: the regions that it leaves out are hidden, and
   the ones that it includes are back. The container has that layout's smallest width and height as
   its minimums, and where one is 0, it keeps what my own styles give it.
4. The styles say no more than they need to: no spare tracks, proportions in lowest terms, and no
   override that repeats what's already in force.
5. I'm warned about each layout whose visual order isn't the keyboard's order, and about no other
   layout's order.
6. No name that I choose can break the stylesheet, or style some other element.
7. A page that has no fixed part, and doesn't ask for classes, gets the same CSS, warnings and
   errors as it did before there were fixed parts, byte for byte.
8. A page that doesn't ask for classes gets the same CSS, warnings and errors as it did before there
   were classes, byte for byte, apart from the warnings of rule 10.
9. With classes, each region has the same place, and is hidden at the same screen widths, as with
   attributes.
10. I'm warned about each layout whose fixed parts stretch it or squeeze a region, just as README.md
    defines those, and at no other time. A layout with no fixed part never gets such a warning.

## Other rules
- The visual order is by rows, unless the page asks for nesting. By rows, it goes by the grid's
  order of lines, which is the order that they have in a very large container.
- A weight can't be 0, and nor can a fixed size. To hide a region, leave it out of the layout.
- A name can't appear twice in a layout, even if its two boxes touch.
- A page isn't refused for its cost.
- If a split has only fixed parts, what's left is blank, at its end.
- A layout's smallest width or height is the least whole number of pixels from which upward every
  split's fixed parts fit in its box, and no grid line has passed another. Fixed blanks count too.
- A layout is refused if a box that doesn't grow with the container is too small for its fixed
  parts, or if they fill it and it also has weighted parts. That goes for a box of blanks too.
- A layout gets one warning about scrolling sideways if its smallest width is more than both 320 and
  the width where it starts.
- A fixed blank takes from the weighted parts beside it, as a fixed region does. A blank that's left
  under a pixel gets no warning.
- A split with no parts is blank space, like `:empty`.
- A line that no region touches, such as one between two blanks, makes no track. It isn't kept even
  to avoid `calc()`.
- A region that's in `keyboard_order` and in no layout is hidden at every width.
- Hiding is `!important`, so a page's own `display` for a region can't defeat it.
- A minimum size isn't `!important`, so a page's own `min-width` or `min-height` replaces it, if
  that rule is more specific or comes later.
- Proportional tracks are `minmax(0, Nfr)`, so content that's too large overflows and doesn't
  stretch its track.
- A track that doesn't grow is in pixels: `50.5px` if a decimal is exact, or else `calc(100px / 3)`.
  An axis's other tracks are proportional if that's exact for all of them, and otherwise they're all
  percentages, as in `calc(25% - 240px)`.
- If a proportion has more than nine digits, all of that axis's are written with the decimal point
  moved by the same amount. So are the numbers in a `calc()` whose divisor does. No digit is
  dropped.
- Media queries use the range syntax, as in `(width >= 720px)`.
- Names are compared exactly, so `Nav` and `nav` are two regions.
- Each layout gets at most one warning about order, and hidden regions don't count toward it.
- A page selects all of its elements by attributes, or all by classes. Only the selectors differ:
  the declarations, their order, the media queries and the warnings are the same.
- A class is the name itself, in its own case, with nothing before or after it. Where CSS needs an
  escape, the selector has one, so `2col` is selected by `.\32 col`.
- With classes, a region may not have the page's name, since it would get the container's styles.
- With classes, a name that's empty or has white space is refused, since no element can have it.
- A page that's refused with attributes gets the same error with classes, even if it also has a name
  that classes rule out.
