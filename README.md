# gridstyles

A Stet package that turns nested rows, columns and named regions into one flat CSS grid. Give it a
layout for each range of screen widths, and it writes the base styles and only the overrides that
are needed. It warns you where a keyboard would visit the regions in a different order than they
appear.

## Getting started
Add the package with `stet add PATH/TO/THIS/FOLDER local/gridstyles`. Each part of a split is a
weight and what goes there.

```stet
import local/gridstyles { Breakpoint, Layout, Page }

fn main() {
  body: Layout = :columns([(3, :region("main")), (1, :region("aside"))])
  styles = gridstyles.styles(Page {
    name: "home",
    keyboard_order: ["header", "main", "aside"],
    base: :rows([(1, :region("header")), (9, :region("main"))]),
    breakpoints: [
      Breakpoint { min_width: 720, layout: :rows([(10, :region("header")), (90, body)]) },
    ],
  })

  for warning in styles.warnings { Log.line("{warning}") }
  Console.print(styles.css)
}
```

That prints:

```css
[data-grid="home"] {
  display: grid;
  grid-template-columns: minmax(0, 1fr);
  grid-template-rows: minmax(0, 1fr) minmax(0, 9fr);
}
[data-grid="home"] > [data-region="header"] {
  grid-column: 1 / 2;
  grid-row: 1 / 2;
}
[data-grid="home"] > [data-region="main"] {
  grid-column: 1 / 2;
  grid-row: 2 / 3;
}

@media (width < 720px) {
  [data-grid="home"] > [data-region="aside"] {
    display: none !important;
  }
}

@media (width >= 720px) {
  [data-grid="home"] {
    grid-template-columns: minmax(0, 3fr) minmax(0, 1fr);
  }
  [data-grid="home"] > [data-region="header"] {
    grid-column: 1 / 3;
  }
  [data-grid="home"] > [data-region="aside"] {
    grid-column: 2 / 3;
    grid-row: 2 / 3;
  }
}
```

The regions are direct children of the container, in the order of `keyboard_order`:

```html
<div data-grid="home" style="height: 100vh">
  <header data-region="header">…</header>
  <main data-region="main">…</main>
  <aside data-region="aside">…</aside>
</div>
```

To space regions apart, give them a margin. A CSS `gap` goes between every two tracks, including
those inside a region, so it shifts the proportions.

demo/main.stet prints a whole dashboard with three layouts. Build it with
`stet build demo/main.stet -o tmp/demo`, run `tmp/demo > tmp/demo.html`, and open that file.

## Reference
A `Layout` is one of these:

| Layout | What it is |
|-|-|
| `:region(name)` | A named region. A name may appear once in each layout. |
| `:rows([(weight, layout), …])` | A box that's split from top to bottom. |
| `:columns([(weight, layout), …])` | A box that's split from left to right. |
| `:empty` | Blank space. |

Each of these is one level of nesting, so a region inside one split is two levels deep.

A `Weight` and a breakpoint's `Width` are whole numbers from 1 up, and anything less panics. Convert
a number from a user with `Weight.of(n)` or `Width.of(n)`, which return none for those.

**`styles(page)`** returns `css` and `warnings`. A `Page` has:

| Field | What it is |
|-|-|
| `name` | The container's `data-grid` attribute. |
| `keyboard_order` | Every region's name, in the order of the document. |
| `base` | The layout for the narrowest screens. |
| `breakpoints` | Optional, in any order. Each applies from its `min_width`, in pixels, up to the next. |
| `reading` | What counts as the visual order. `:by_rows`, the default, goes by top edge and then left edge. `:by_nesting` finishes each box before the next, which suits a stacked sidebar. |

A region that a layout leaves out is hidden at just those widths, so elsewhere it keeps the
`display` that your own styles give it.

A `Warning` is `:out_of_order`, with the layout's width and both orders, or `:too_many_tracks`, for a
grid beyond the 10,000 lines that CSS asks browsers to handle. `styles` fails with a `PageError` if
a layout repeats a name, uses one that isn't in `keyboard_order` or is nested over 1,000 levels deep,
if `keyboard_order` repeats a name, if two breakpoints have the same width, or if a name has a NUL.
Warnings and errors print and log as sentences of one line. Each name in them is quoted and escaped,
and is cut short after 1,000 bytes.

**`flatten(layout)`** returns the `Grid` of one layout, for drawing it yourself: the proportions of
its `columns` and `rows`, as `big.Integer`s, and the tracks that each of its `regions` spans, counted
from 0. It fails with a `LayoutError` for a repeated name or too deep a nesting.

**Cost.** A page of 100,000 plain rows takes under a second. But exact shares need a common
denominator, and if many splits have large, unrelated totals, then time and memory grow at least as
the square of their number. With weights of 19 digits, 1,000 such rows can make 16 MB of CSS, and
4,000 can take 600 MB even if they reduce to two columns. So limit the size of a layout that comes
from someone you don't trust.

## What's proved
The proofs cover every input, for calls that return. They take the claims of Stet's `big` package
as given.

**Grids.** For every grid that `flatten` returns, or that `styles` uses:
- Each region covers one rectangle of at least one cell, inside the grid, and no two overlap.
- The regions are just those of the layout, and each one's four edges are at exactly the fractions
  of the width and height that the layout asks for.
- Each line between two tracks is some region's edge, and proportions are in lowest terms.
- No division on the way has a remainder, so the check for one never panics.

**Styles.** `styles` works out a list of declarations, and then writes that list as CSS. These are
proved of the list, where the last declaration that applies wins. Writing it is only tested.
- At every width, the container has the tracks of that width's layout. That layout's regions are in
  their places and keep their own `display`, and the page's other regions are hidden.
- No declaration repeats what's already in force, places a hidden region, or sets the same thing as
  another at the same breakpoint.
- Nothing is declared but the container's `display` and tracks, and the `display` and place of the
  regions in `keyboard_order`.

**Warnings.** Each layout has an `:out_of_order` with its width exactly if a keyboard visits some
two of its regions in the opposite order to the page's `reading`. It has a `:too_many_tracks` exactly
if it has over 10,000 lines on either axis. No warning has any other width.

**Refusals.** A page or layout is refused exactly if it has one of the mistakes in the Reference,
which include nesting beyond 1,000 levels.

**Names.** In a selector, each name is one quoted string. Nothing in it can end that string, its
line or a `<style>` element. That the string reads back as the same name is only tested.

**Panics.** No index, conversion or arithmetic in the package's own code can panic.

## What's only tested
- Writing the declarations as text: the media queries, the grouping into rules, which selector each
  gets, and the spelling of properties and numbers. Generated pages are read back by a small model of
  a browser, and compared with plain fractions at each breakpoint and between them. The CSS hasn't
  been tried in a real browser, which also rounds to its own pixels.
- That a selector matches its own element and no other, with hostile and generated names.
- The two lists of names in an `:out_of_order`, that no warning comes twice, and the warnings' order.
- Which error a mistake gets, and the wording of errors and warnings.
- That a call doesn't panic for some other reason. Writing a list of tracks checks at run time that
  it isn't empty, and the limit on nesting is what keeps the recursion within the stack.
