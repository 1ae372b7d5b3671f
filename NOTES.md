# Notes

## Open questions about the spec
There are none.

## Rules that must always hold
1. Each region that I put in a layout gets one rectangle, and no two regions overlap, whatever the
   window's size.
2. Ignoring gaps, in any container from the smallest size up, each fixed part has exactly its
   pixels, and each weighted part has exactly its share of what's left in its box. Nothing is
   rounded.
3. At every screen width I see that width's layout: the regions that it leaves out are hidden, and
   the ones that it includes are back. So a region that's in `keyboard_order` and in no layout is
   always hidden. The container has that layout's smallest width and height as its minimums, and
   where one is 0, it keeps what my own styles give it.
4. The styles say no more than they need to: no spare tracks, proportions in lowest terms, and no
   override that repeats what's already in force. A line that no region touches, such as one between
   two blanks, makes no track, even where one would avoid `calc()`.
5. I get one warning about each layout whose visual order isn't the keyboard's order, and none about
   any other layout's order. Hidden regions don't count toward it.
6. No name that I choose can break the stylesheet, or style some other element.
7. A page selects all of its elements by attributes, or all by classes, and only the selectors
   differ. The declarations, their order, the media queries and the warnings are the same, so each
   region has the same place, and is hidden at the same screen widths.
8. I'm warned about each layout whose fixed parts stretch it or squeeze a region, just as README.md
   defines those, and at no other time. A layout with no fixed part never gets such a warning.

## Other rules
- A region that only shares a tiny fixed part isn't squeezed. In
  `columns(1px columns(1 a, 1 b), 1 c)`, a and b are half a pixel wide, but the fixed part gave them
  their width and took none of it. In `columns(100px columns(99px a, 1 b, 1 c), 1 d)`, b and c are
  squeezed, since a took from theirs.
- A fixed blank counts as a fixed region does: it has to fit in its box, and it takes from the
  weighted parts beside it. A box of blanks can be refused for having no room, but a blank that's
  left under a pixel gets no warning.
- A split with no parts is blank space, like `:empty`.
- Names are compared exactly, so `Nav` and `nav` are two regions.
- Hiding is `!important`, so a page's own `display` for a region can't defeat it.
- Proportional tracks are `minmax(0, Nfr)`, so content that's too large overflows and doesn't
  stretch its track.
- A track that doesn't grow is in pixels: `50.5px` if a decimal is exact, or else `calc(100px / 3)`.
  An axis's other tracks are proportional if that's exact for all of them, and otherwise they're all
  percentages, as in `calc(25% - 240px)`.
- If a proportion has more than nine digits, all of that axis's are written with the decimal point
  moved by the same amount. So are the numbers in a `calc()` whose divisor does. No digit is
  dropped.
- Media queries use the range syntax, as in `(width >= 720px)`.
