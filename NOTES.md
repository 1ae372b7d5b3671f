# Notes

## Open questions about the spec
- **What is "the visual order"?** A sidebar of two boxes beside one tall box can fairly be read in
  two ways. By default it's by top edge and then by left edge. A page can ask for the order of its
  nesting instead.
- **Is 0 a whole-number proportion?** Here it isn't, since the region would be visible and have no
  rectangle. To hide a region, leave it out of the layout.
- **May a name appear twice in a layout, if its two boxes touch?** Here it may not.
- **Should a page that's very costly be refused?** Here only its nesting is limited, since the spec
  asks for exact shares and gives no sizes. README.md says what that can cost. The alternative is a
  limit on the digits of a proportion, which would refuse some valid pages.

## Rules that must always hold
1. Each region that I put in a layout gets one rectangle, and no two regions overlap.
2. Ignoring gaps, each region gets exactly the share of the width and height that I asked for.
   Nothing is rounded.
3. At every screen width I see that width's layout: the regions that it leaves out are hidden, and
   the ones that it includes are back.
4. The styles say no more than they need to: no spare tracks, proportions in lowest terms, and no
   override that repeats what's already in force.
5. I'm warned about each layout whose visual order isn't the keyboard's order, and about no other.
6. No name that I choose can break the stylesheet, or style some other element.

## Other rules
- A split with no parts is blank space, like `:empty`.
- A line that no region touches, such as one between two blanks, makes no track.
- A region that's in `keyboard_order` and in no layout is hidden at every width.
- Hiding is `!important`, so a page's own `display` for a region can't defeat it.
- Tracks are `minmax(0, Nfr)`, so content that's too large overflows and doesn't stretch its track.
- If a proportion has more than nine digits, all of that axis's are written with the decimal point
  moved by the same amount. No digit is dropped.
- Media queries use the range syntax, as in `(width >= 720px)`.
- Names are compared exactly, so `Nav` and `nav` are two regions.
- Each layout gets at most one warning about order, and hidden regions don't count toward it.
