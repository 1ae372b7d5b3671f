# Reviews

## 2027-01-08, at c1b5ef9
I found no bug.

### What I tried
I added the package to a separate program, as README.md says, and called it from there.
- 18,000 random pages, with both kinds of selector, both readings, up to five layouts, fixed parts,
  blanks, odd names and numbers up to 2^63 - 1. I read their CSS back with a reader of my own, and
  compared it with exact fractions at both ends of each layout's widths, in the smallest container
  and a larger one. The tracks, places, hiding and minimums all agreed, and so did which layouts
  were warned about or refused for having no room.
- The edges: 1,000, 1,001 and a million levels, 10,000 and 10,001 lines, an empty page, a repeated
  width, names that are empty or 2 MB long, and names that classes rule out.
- README.md's first example, which prints what it shows, the demo, and three calls in tasks at once.
- Size: 100,000 rows took 0.3 s, whether plain, fixed, tied or in reverse order, and 2.5 s inside
  998 other splits. 10,000 breakpoints took under 0.1 s.

There's no browser here, so where I say what one would do, that's from reading the CSS. I didn't run
a JavaScript build.

### Gaps for the owner to decide
These follow the rules as written, but could hurt a user.
1. **A page can be forced to be very tall, with no warning.** In
   `columns(1 rows(300px a, 1 b), 3 rows(1 c, 9 d))`, all the parts fit from 300px. But lines keep
   their order, so the container gets `min-height: 3000px`. Turned on its side, such a layout gets
   `:too_wide`. Should a great height be warned about too?
2. **A region's other classes mustn't include another region's name.** With classes,
   `columns(1 menu, 3 main)` has `.home > .menu` and then `.home > .main`. So
   `<nav class="menu main">` is put on top of main. README.md says that an element may have other
   classes, and this isn't among the two things that it says to check.
3. **Pages that share a stylesheet can style each other's regions.** With classes, a page named side
   styles `.side`, which also matches the region side of any other page. That's handy for nesting,
   and a surprise otherwise. README.md gives the general rule.
4. **A page inside a region can spill over its neighbor.** If `columns(300px x, 1 y)` is the region
   side of `columns(200px side, 1 main)`, it has `min-width: 300px` in a track of 200px, and so
   covers 100px of main. Neither call warns, since each sees only its own page.
5. **A layout from a stranger can be costly.** 1,000 levels, with fixed parts and weights of 19
   digits, took 39 s and made 26 MB of CSS, as README.md warns. With weights up to 10,000, they took
   0.5 s.
