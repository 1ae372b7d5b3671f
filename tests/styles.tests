// Checks the whole text of some small stylesheets.

import gridstyles { Breakpoint, Layout, Page, styles }

test "wider screens get only what changes, and an absent region is hidden just where it's absent" {
  page = Page {
    name: "p",
    keyboard_order: ["main", "side", "ad", "unused"],
    base: :region("main"),
    breakpoints: [
      Breakpoint {
        min_width: 1200,
        layout: :columns([(4, :region("main")), (1, :region("side"))]),
      },
      Breakpoint { min_width: 600, layout: :columns([(2, :region("main")), (1, :region("side"))]) },
      Breakpoint { min_width: 900, layout: :columns([(4, :region("main")), (2, :region("ad"))]) },
    ],
  }

  expect styles(page).css == """
    [data-grid="p"] \{
      display: grid;
      grid-template-columns: minmax(0, 1fr);
      grid-template-rows: minmax(0, 1fr);
    }
    [data-grid="p"] > [data-region="main"] \{
      grid-column: 1 / 2;
      grid-row: 1 / 2;
    }
    [data-grid="p"] > [data-region="unused"] \{
      display: none !important;
    }

    @media (width < 900px) \{
      [data-grid="p"] > [data-region="ad"] \{
        display: none !important;
      }
    }

    @media (width < 600px) \{
      [data-grid="p"] > [data-region="side"] \{
        display: none !important;
      }
    }

    @media (width >= 600px) \{
      [data-grid="p"] \{
        grid-template-columns: minmax(0, 2fr) minmax(0, 1fr);
      }
      [data-grid="p"] > [data-region="side"] \{
        grid-column: 2 / 3;
        grid-row: 1 / 2;
      }
    }

    @media (width >= 900px) \{
      [data-grid="p"] > [data-region="ad"] \{
        grid-column: 2 / 3;
        grid-row: 1 / 2;
      }
    }

    @media (900px <= width < 1200px) \{
      [data-grid="p"] > [data-region="side"] \{
        display: none !important;
      }
    }

    @media (width >= 1200px) \{
      [data-grid="p"] \{
        grid-template-columns: minmax(0, 4fr) minmax(0, 1fr);
      }
      [data-grid="p"] > [data-region="ad"] \{
        display: none !important;
      }
    }

    """
}

test "a breakpoint that looks the same as the last layout adds nothing" {
  base: Layout = :columns([(1, :region("a")), (2, :region("b"))])
  same: Layout = :rows([(5, :columns([(10, :region("a")), (20, :region("b"))]))])
  page = Page { name: "p", keyboard_order: ["a", "b"], base }
  breakpoints = [Breakpoint { min_width: 600, layout: same }]
  expect styles(Page { ..page, breakpoints }).css == styles(page).css
}

test "a blank page gets one rule, for a grid of one cell, and no warning" {
  blank = styles(Page { name: "p", keyboard_order: [], base: :empty })
  expect blank.warnings == []
  expect blank.css == """
    [data-grid="p"] \{
      display: grid;
      grid-template-columns: minmax(0, 1fr);
      grid-template-rows: minmax(0, 1fr);
    }

    """
}
