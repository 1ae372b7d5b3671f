# Reviews

## 2027-01-08, at c1b5ef9
I found no bug.

### What I tried
I added the package to a separate program, as README.md says, and called it from there.
- 18,000 random pages, with both kinds of selector, both readings, up to five layouts, fixed parts,
  blanks, odd names and numbers up to 2^63 - 1. I read their CSS back with a reader of my own, and
  compared it with exact fractions at both ends of each layout's widths, in the smallest container
  and a larger one. The tracks, places, hiding and minimums all agreed, and so did which layouts
  were warned about or refused for having no room.
- The edges: 1,000, 1,001 and a million levels, 10,000 and 10,001 lines, an empty page, a repeated
  width, names that are empty or 2 MB long, and names that classes rule out.
- README.md's first example, which prints what it shows, the demo, and three calls in tasks at once.
- Size: 100,000 rows took 0.3 s, whether plain, fixed, tied or in reverse order, and 2.5 s inside
  998 other splits. 10,000 breakpoints took under 0.1 s.

There's no browser here, so where I say what one would do, that's from reading the CSS. I didn't run
a JavaScript build.

### Gaps for the owner to decide
These follow the rules as written, but could hurt a user.
1. **A page can be forced to be very tall, with no warning.** In
   `columns(1 rows(300px a, 1 b), 3 rows(1 c, 9 d))`, all the parts fit from 300px. But lines keep
   their order, so the container gets `min-height: 3000px`. Turned on its side, such a layout gets
   `:too_wide`. Should a great height be warned about too?
2. **A region's other classes mustn't include another region's name.** With classes,
   `columns(1 menu, 3 main)` has `.home > .menu` and then `.home > .main`. So
   `<nav class="menu main">` is put on top of main. README.md says that an element may have other
   classes, and this isn't among the two things that it says to check.
3. **Pages that share a stylesheet can style each other's regions.** With classes, a page named side
   styles `.side`, which also matches the region side of any other page. That's handy for nesting,
   and a surprise otherwise. README.md gives the general rule.
4. **A page inside a region can spill over its neighbor.** If `columns(300px x, 1 y)` is the region
   side of `columns(200px side, 1 main)`, it has `min-width: 300px` in a track of 200px, and so
   covers 100px of main. Neither call warns, since each sees only its own page.
5. **A layout from a stranger can be costly.** 1,000 levels, with fixed parts and weights of 19
   digits, took 39 s and made 26 MB of CSS, as README.md warns. With weights up to 10,000, they took
   0.5 s.

## 2027-01-08, at 04ec93e
I found no bug. I looked where the review above didn't.

### What I tried
- **Other targets.** The tests pass by `stet test --js` and `--wasm`, which leave out the four that
  read a log. On both, 1,000 levels are accepted, and 1,001 and 5,000 are refused. A Stet web page
  that calls the package works in the simulated browser, with numbers up to 2^63 - 1.
- **`flatten`, by README.md's formula.** For 37,819 layouts, it agreed with exact fractions and with
  the CSS's tracks, and one pixel less than each smallest size was too small. The layouts had many
  ties, boxes that are just full, and numbers around 10^9, 2^32 and 2^63. Another 12,181 were
  refused by both `flatten` and `styles`.
- **The same layout said another way.** 10,000 layouts were repeated at two breakpoints, with scaled
  weights and needless boxes around their parts. None got an override.
- **Every Unicode character but NUL** in a name: alone, after `-` and after a letter, with both
  kinds of selector, leaving out whitespace with classes. Each selector read back as its name.
- **Messages,** printed and logged, with quotes, direction marks, names over 1,000 bytes and 200,000
  regions.
- **The ticket's two promises,** on 20,000 pages, a third of them refused. With attributes, they got
  the same CSS, warnings and errors as at 2a02bc0. With classes, only the selectors differed, apart
  from the names that classes rule out.
- **Large in two ways at once.** 1,000 regions reshuffled at each of 1,000 breakpoints took 3.3 s,
  and a treemap of 20,000 regions with fixed gutters took 1.1 s.

There's still no real browser here, so what one would show is from reading the CSS. JavaScript and
Wasm ran in node, which doesn't show that 1,000 levels fit on a browser's stack.

### More gaps for the owner to decide
These follow the rules as written too. The five above still stand.

6. **Fixed blanks as gutters can make a page far too wide.** This is gap 1's rule, on layouts that
   are more common. `rows(1 columns(1 a, 16px blank, 2 b), 1 columns(33 c, 16px blank, 67 d))` fits
   from 16px, and gets `min-width: 4816px`. Of 500 galleries with ten rows of four photos, weights
   from 600 to 4,000 and 8px gutters, 499 needed over 1920px, and the median was 11,060px. They get
   `:too_wide`, but it doesn't say which lines are at fault. README.md advises margins for spacing,
   and doesn't warn against this.
7. **A weighted region can shrink to nothing, with no warning.** The smallest size leaves no room
   for weighted parts. `columns(160px menu, 1 main, 160px aside)` gets `min-width: 320px`, so on a
   320px screen, main is 0 wide. With README.md's `height: 100vh`, `rows(400px hero, 1 main)` leaves
   main 0 high on any screen up to 400px high, such as a phone on its side.
8. **A fixed part can lower a page's own minimum.** `rows(64px header, 1 main)` gets
   `min-height: 64px`. That replaces an earlier `.home { min-height: 100vh }`, so a page that filled
   the window no longer does once its header is fixed. Rule 3 asks for this, and README.md doesn't
   mention the effect.
9. **Ordinary weights can make a huge stylesheet.** README.md's examples of cost have weights of 19
   digits, but photos' widths are enough. 1,000 rows of five, with weights from 600 to 4,000, made
   6 MB of CSS. 10,000 rows made 224 MB in 6 s, and with fixed gutters they took 11 s and 1.2 GB.
