# gridstyles

This Stet package writes the CSS that lays out a page, for programs such as dashboard and page
builders. You describe the page as boxes that are split into rows and columns, with a named region
in each box that has content. The package turns that into one flat CSS grid, in which each region
has exactly the share that you asked for.

You can give a different layout for each range of screen widths, and it writes only what changes
between them. It also warns you of a layout that may not serve its users, such as one whose regions
a keyboard visits in a different order than they appear.

## Getting started
In your own Stet project, run `stet add PATH/TO/THIS/FOLDER local/gridstyles`. Then save this as
example.stet. Each part of a split is a weight and what goes there, so the header gets a tenth of
the height. From a screen width of 720 pixels, an aside takes a quarter of the width below it.

```stet
import local/gridstyles { Breakpoint, Layout, Page }

fn main() {
  body: Layout = :columns([(3, :region("main")), (1, :region("aside"))])
  styles = gridstyles.styles(Page {
    name: "home",
    keyboard_order: ["header", "main", "aside"],
    base: :rows([(1, :region("header")), (9, :region("main"))]),
    breakpoints: [
      Breakpoint { min_width: 720, layout: :rows([(10, :region("header")), (90, body)]) },
    ],
  })

  for warning in styles.warnings { Log.line("{warning}") }
  Console.print(styles.css)
}
```

`stet run example.stet` prints this stylesheet:

```css
[data-grid="home"] {
  display: grid;
  grid-template-columns: minmax(0, 1fr);
  grid-template-rows: minmax(0, 1fr) minmax(0, 9fr);
}
[data-grid="home"] > [data-region="header"] {
  grid-column: 1 / 2;
  grid-row: 1 / 2;
}
[data-grid="home"] > [data-region="main"] {
  grid-column: 1 / 2;
  grid-row: 2 / 3;
}

@media (width < 720px) {
  [data-grid="home"] > [data-region="aside"] {
    display: none !important;
  }
}

@media (width >= 720px) {
  [data-grid="home"] {
    grid-template-columns: minmax(0, 3fr) minmax(0, 1fr);
  }
  [data-grid="home"] > [data-region="header"] {
    grid-column: 1 / 3;
  }
  [data-grid="home"] > [data-region="aside"] {
    grid-column: 2 / 3;
    grid-row: 2 / 3;
  }
}
```

In your HTML, make the regions direct children of the container, in the order of `keyboard_order`:

```html
<div data-grid="home" style="height: 100vh">
  <header data-region="header">…</header>
  <main data-region="main">…</main>
  <aside data-region="aside">…</aside>
</div>
```

To space regions apart, give them a margin. A CSS `gap` goes between every two tracks, including
those inside a region, so it shifts the proportions, and it makes tracks that are percentages
overflow.

For a larger example, demo/main.stet prints a whole dashboard with three layouts. In this folder,
build it with `stet build demo/main.stet -o tmp/demo`, run `tmp/demo > tmp/demo.html`, and open that
file in a browser.

## Describing a page
`styles(page)` returns the `css` and a list of `warnings`. A `Page` has these fields:

| Field | What it is |
|-|-|
| `name` | This is the container's `data-grid` attribute, or its class. |
| `keyboard_order` | This lists every region's name, in the order of the document. |
| `base` | This is the layout for the narrowest screens. |
| `breakpoints` | These are optional, and may be in any order. Each applies from its `min_width`, in pixels, up to the next. |
| `reading` | This says what counts as the visual order. `:by_rows`, the default, goes by top edge and then left edge, in a very large container. `:by_nesting` finishes each box before the next, which suits a stacked sidebar. |
| `selectors` | This says how the styles find the elements. `:attributes`, the default, goes by `data-grid` and `data-region`, and `:classes` goes [by class](#selecting-by-class). |

A `Layout` is one of these:

| Layout | What it is |
|-|-|
| `:region(name)` | This is a named region. A name may appear once in each layout, so even two boxes that touch can't share one. |
| `:rows([(weight, layout), …])` | This box is split from top to bottom. |
| `:columns([(weight, layout), …])` | This box is split from left to right. |
| `:sized_rows([(extent, layout), …])` | These rows may have [fixed parts](#fixed-parts). Each `Extent` is `:pixels(height)` or `:weight(weight)`. |
| `:sized_columns([(extent, layout), …])` | These columns may have fixed parts. Each `Extent` is `:pixels(width)` or `:weight(weight)`. |
| `:empty` | This is blank space. |

A region that a layout leaves out is hidden at just those widths, so elsewhere it keeps the
`display` that your own styles give it.

A `Weight`, a `FixedSize` in pixels and a breakpoint's `Width` are whole numbers from 1 up, and
anything less panics. Convert a number from a user with `Weight.of(n)`, `FixedSize.of(n)` or
`Width.of(n)`, which return none for those.

### Warnings
A page with warnings still gets its styles. Each `Warning` gives the width where its layout starts,
and is one of these. Only a layout with fixed parts can get the last three.

| Warning | What it means |
|-|-|
| `:out_of_order` | The visual order isn't the keyboard's. The warning has both orders. |
| `:too_many_tracks` | The grid is beyond the 10,000 lines that CSS asks browsers to handle. |
| `:too_wide` | The layout will scroll sideways on some of the screens that use it. |
| `:stretched` | The layout needs a larger container than its parts fit in, to keep its lines in order. |
| `:squeezed` | Fixed parts leave some regions under a pixel wide or high. |

A layout's warnings come in that order, with a stretched width before a stretched height.

### Errors
`styles` fails with a `PageError` for these mistakes:
- A layout repeats a name, or uses one that isn't in `keyboard_order`.
- A layout is nested over 1,000 levels deep. Each `Layout` is one level, so a region inside one
  split is two levels deep.
- A layout has a box with [no room](#the-fine-print-of-fixed-parts) for its parts.
- `keyboard_order` repeats a name, or two breakpoints have the same width.
- A name has a NUL, or the page selects by class and a name won't do as one.

Warnings and errors print and log as sentences of one line. Each name in them is quoted and escaped,
and is cut short after 1,000 bytes. So is a number that long, though the warning's field has it all.

## Selecting by class
If your markup has classes in place of those attributes, give the page `selectors: :classes`.

```stet
styles = gridstyles.styles(Page {
  name: "home",
  keyboard_order: ["header", "main"],
  base: :rows([(1, :region("header")), (9, :region("main"))]),
  selectors: :classes,
})
```

Only the selectors change, in the base styles and at every breakpoint:

```css
.home {
  display: grid;
  grid-template-columns: minmax(0, 1fr);
  grid-template-rows: minmax(0, 1fr) minmax(0, 9fr);
}
.home > .header {
  grid-column: 1 / 2;
  grid-row: 1 / 2;
}
.home > .main {
  grid-column: 1 / 2;
  grid-row: 2 / 3;
}
```

The container has the page's name as a class, and each region is the direct child that has the
region's name as one. They may have other classes too, within the limits below.

```html
<!doctype html>
<div class="home" style="height: 100vh">
  <header class="header dark">…</header>
  <main class="main">…</main>
</div>
```

Write each name just as your markup has it. It keeps its case, and is escaped for you where CSS
needs that, so `w-1/2` is selected by `.w-1\2f 2`. With classes, two more kinds of name are refused,
if the page has no other mistake:

| Error | What it means |
|-|-|
| `:not_a_class` | A name is empty, or has a space, tab, line break or form feed, so no element can have it as a class. |
| `:shares_page_class` | A region has the page's name, so it would get the container's styles too. |

The package can't see your markup, so check three things there:
- A region's other classes mustn't include another region's name, or the page's. With menu and then
  main as columns, `<nav class="menu main">` gets main's place, and lands on top of it.
- Every element that has the page's class becomes a container, even a `<body class="home">`.
- Without `<!doctype html>`, browsers ignore the case of a class, so they can't tell `Nav` from
  `nav`.

## Fixed parts
To fix a part's size, use `:sized_rows` or `:sized_columns`, where each part has either `:pixels` or
a `:weight`. They nest freely with plain `:rows` and `:columns`.

```stet
body: Layout = :sized_columns([
  (:pixels(240), :region("menu")),
  (:weight(3), :region("main")),
  (:weight(1), :region("aside")),
])

layout: Layout = :sized_rows([(:pixels(64), :region("header")), (:weight(1), body)])
```

Fixed parts take their pixels first, and weighted parts share what's left of the box. If a split has
only fixed parts, what's left is blank, at its end. That layout's container gets:

```css
[data-grid="home"] {
  display: grid;
  grid-template-columns: 240px minmax(0, 3fr) minmax(0, 1fr);
  grid-template-rows: 64px minmax(0, 1fr);
  min-width: 240px;
  min-height: 64px;
}
```

Where pixels and `fr` wouldn't be exact, tracks are written like `calc(25% - 240px)`. The two
minimums keep the container large enough for the layout, so a smaller window scrolls.

**If you get `:stretched`,** an edge in one row would pass an edge in another, unless the container
is large. One grid has to keep all of its lines in order, and the warning names the two regions.
Fixed blanks as gutters often cause this, so use margins for gutters instead. Or else make one of
the rows a page of its own inside a region, so that it has its own grid. The same goes for columns.

## Drawing a grid yourself
`flatten(layout)` returns the `Grid` of one layout, with no CSS. It fails with a `LayoutError` for a
repeated name, too deep a nesting or a box with no room.

| Field | What it is |
|-|-|
| `columns`, `rows` | These are the tracks' proportions. A track whose proportion is 0 doesn't grow. |
| `column_offsets`, `row_offsets` | These are the pixels to add to each track, as `numerators` over one `denominator`. They may be negative, and they're all 0 if no part is fixed. |
| `smallest_width`, `smallest_height` | These give the smallest container, in pixels. |
| `regions` | These are the tracks that each region spans, counted from 0. |

Proportions, offsets and sizes are `big.Integer`s. In a container of any `width` from the smallest
up, column `i` measures exactly this, and rows are worked out in the same way:

```text
width * columns[i] / (sum of columns) + column_offsets.numerators[i] / column_offsets.denominator
```

## Limits
**Pages that share a stylesheet.** With classes, a page's name also matches another page's region of
that name. A page named side styles `.side`, so it makes a grid of any other page's region side too.

**A page inside a region.** It can spill over its neighbor, if its minimum is larger than the
region. A page with a fixed column of 300 pixels, in a region that's 200 wide, covers 100 pixels of
the next region. Neither page is warned, since each call sees only its own page.

**Cost.** A page of 100,000 plain rows takes under a second. But exact shares need a common
denominator, and if many splits have large, unrelated totals, then time and memory grow at least as
the square of their number. Ordinary weights can be costly too: 1,000 rows of five photos, with
weights from 600 to 4,000, make about 6 MB of CSS. With weights of 19 digits, 1,000 rows can make
16 MB, and 4,000 can take 600 MB of memory even if they reduce to two columns. With fixed parts,
1,000 levels of such weights can take 40 seconds. A page is never refused for its cost, so limit the
size of a layout that comes from someone you don't trust.

## What's proved
`stet prove` checks these promises. The proofs cover every input, but only calls that return. They
rely on the claims of Stet's `big` package. The terms about size are defined in
[the fine print](#the-fine-print-of-fixed-parts).

**Grids.** In every grid that `flatten` returns, or that `styles` uses:
- Each region covers one rectangle of at least one cell, inside the grid, and no two overlap.
- The regions are just those of the layout. From the smallest size up, and ignoring gaps, each one's
  edges are exactly where the layout asks for them. So a fixed part has its pixels, and a weighted
  part has its share of what's left in its box.
- The smallest width and height are the least whole sizes from which every split's fixed parts fit,
  and no line has passed another.
- There are no spare tracks, and proportions and offsets are in lowest terms.

**Styles.** `styles` first decides what to declare, and then writes that as CSS. What it decides is
proved, with attributes and with classes alike. The CSS text is only tested.
- At every screen width, the container has the tracks of that width's layout. That layout's regions
  are in their places and keep their own `display`, and the page's other regions are hidden.
- At every screen width, the container's minimums are that layout's smallest width and height. Where
  one is 0, the styles leave that minimum alone.
- No declaration repeats what's already in force, places a hidden region, or sets the same thing as
  another at the same breakpoint.
- Nothing is declared but the container's `display`, tracks and minimums, and the `display` and
  place of the regions in `keyboard_order`.

**Warnings.** Each warning names one of the page's layouts, by the width where it starts. A layout
gets each one when it should, and at no other time:
- It gets `:out_of_order` if a keyboard visits two of its regions in the opposite order to the
  page's `reading`.
- It gets `:too_many_tracks` if it has over 10,000 lines across or down.
- It gets `:too_wide`, with its smallest width, if that's more than both 320 and the width where it
  starts.
- It gets `:stretched` for each of its width and height that's stretched, with the right sizes and
  the right two names.
- It gets `:squeezed` if it squeezes a region. The warning has the container's size and just the
  squeezed regions, in the layout's order, each with the ways that it's squeezed. Those include
  every region that has no width or no height in that container.

**Refusals.** A page or layout is refused if it has one of the mistakes under [Errors](#errors), and
otherwise it's accepted.

**Names.** Once a name is escaped, it's one quoted string, or with classes, one CSS identifier. So
it can't break out of its selector, its line or a `<style>` element. That the stylesheet uses the
escaped name everywhere is only tested.

**Panics.** No index is out of range, and no arithmetic overflows, in the package's own code. Other
panics aren't all ruled out, as the next section says.

## What's only tested
`stet test` checks these on examples and on generated inputs, so they could fail on others.
- The declarations are written correctly as text. That includes the media queries, the grouping into
  rules, which selector each gets, and the spelling of properties and numbers. Generated pages are
  read back by a small model of a browser, and compared with plain fractions at each breakpoint and
  between them. The CSS hasn't been tried in a real browser, which also rounds to its own pixels.
- Tracks that have fixed parts are written correctly. That includes the choice between `fr` and
  percentages, the sum inside each `calc()`, and the decimals. The model browser lays out generated
  layouts from their smallest size up, and they're compared with plain fractions.
- A layout with no fixed part is never too wide, stretched or squeezed.
- With classes, the text differs only in its selectors, and the warnings are the same. Generated
  pages are written both ways and compared.
- A selector matches its own element and no other, with hostile and generated names.
- An `:out_of_order` has the right two lists of names, no warning comes twice, and the warnings come
  in order.
- Each mistake gets the right error, and errors and warnings have the right words.
- A call doesn't panic for some other reason. A few steps check what they assume on every call, such
  as that a list of tracks isn't empty, a divisor isn't 0, and a stretched layout has two crossed
  lines with a region on each.
- A layout of 1,000 levels fits on the stack of a native program. A browser's stack is smaller, and
  hasn't been tried.

## The fine print of fixed parts
**Smallest size.** A grid's lines have the order that they have in a very large container. A
layout's smallest width is the least whole number of pixels from which every split's fixed parts fit
in its box, and no line has passed another. Its smallest height is found in the same way. One that's
above 0 is the container's minimum, at just that layout's screen widths, so a smaller window
scrolls. If the container has padding or a border, leave its `box-sizing` as `content-box`, or those
come out of the minimum.

**Least screen.** A layout's least screen is 320 high, and as wide as the larger of 320 and the
width where it starts. The three warnings about size go by it.

**Layouts that are too wide.** A layout gets `:too_wide` if its smallest width is more than its
least screen's. The warning has that `smallest_width`.

**Stretched layouts.** A layout *fits* from the least whole size at which every split's fixed parts,
blanks included, fit in its box. Keeping its lines in order can take far more, especially with fixed
blanks as gutters. It gets `:stretched` if its smallest width is more than both the width that it
fits from and its least screen's, and likewise for its height:

```text
the layout from 0px fits a height of 300px, but needs 3000px to keep the edges of "a" and "c" in order
```

The names come from the first two neighboring lines, from the top or the left, that have passed each
other at one pixel below the smallest size. For each, in the grid's order, the warning names the
layout's first region that has an edge on it. A program can read them as `first_region` and
`second_region`, and the sizes as `fitting_size` and `smallest_size`. The `axis` is `:x` for a
width, or `:y` for a height.

**Squeezed regions.** A layout is judged in a container the size of its least screen, enlarged where
needed to its smallest width and height. A region is squeezed if it's under one pixel wide or high
there, and fixed parts have taken something from that same width or height. A fixed part takes from
the weighted parts of its split, and so from whatever has a share of those. One `:squeezed` lists
them all:

```text
the layout from 0px leaves ["main"] under a pixel in a container of 320px by 320px
```

A program can read `container_width`, `container_height` and the `regions`. They're in the layout's
order, and each has its `name`, `is_too_narrow` and `is_too_short`.

The warning knows neither your real container nor what the content needs. A region may still vanish
in a container that's smaller than the screen, and one that's a single pixel wide gets no warning.

**A minimum of your own.** The container has just one `min-height`, so yours and the layout's
compete. The same goes for `min-width`. The layout's isn't `!important`, and its selector is as
specific as one class. So the more specific rule wins, or else the later one, even if it's smaller.
A layout's `min-height: 64px` replaces an earlier `.home { min-height: 100vh }`, and a later one
replaces it. To keep both, put a rule with `max()` after the package's CSS:

```css
.home { min-height: max(100vh, 64px); }
```

With attributes, select `[data-grid="home"]`. The 64 is the layout's `smallest_height`, which
`flatten` returns. If a breakpoint's layout has a different one, follow that rule with another:

```css
@media (width >= 720px) {
  .home { min-height: max(100vh, 400px); }
}
```

**No room.** Some boxes don't grow with the container, such as the inside of a fixed part. A layout
is refused with `:no_room` if such a box is too small for its own fixed parts, or if they fill it
and it also has weighted parts.
