// Checks pages that select their elements by class.

import gridstyles { Breakpoint, Layout, Page, styles }
import ./helpers/browser
import ./helpers/cases { fixed, header_and_main, weighted }
import ./helpers/generated { Cuts, Fixing, Narrow }
import ./helpers/pages { home, with_classes }

fn selectors_of(page: Page) -> List<Text> {
  styles(page).css.lines().filter_map(line => line.strip_suffix(" \{").map(start => Text(start)))
}

test "the container and its regions are selected by their classes" {
  expect styles(with_classes(home(header_and_main()))).css == """
    .home \{
      display: grid;
      grid-template-columns: minmax(0, 1fr);
      grid-template-rows: minmax(0, 1fr) minmax(0, 9fr);
    }
    .home > .header \{
      grid-column: 1 / 2;
      grid-row: 1 / 2;
    }
    .home > .main \{
      grid-column: 1 / 2;
      grid-row: 2 / 3;
    }

    """
}

test "a page that makes no choice, or asks for attributes, gets attributes" {
  page = home(header_and_main())
  expect selectors_of(each(page, Page { ..page, selectors: :attributes })) == [
    `[data-grid="home"]`,
    `[data-grid="home"] > [data-region="header"]`,
    `[data-grid="home"] > [data-region="main"]`,
  ]
}

test "classes are used at every breakpoint, for placing and for hiding" {
  body: Layout = :columns([(3, :region("main")), (1, :region("aside"))])
  page = Page {
    name: "home",
    keyboard_order: ["header", "main", "aside"],
    base: header_and_main(),
    breakpoints: [
      Breakpoint { min_width: 720, layout: :rows([(10, :region("header")), (90, body)]) },
    ],
    selectors: :classes,
  }

  expect styles(page).css == styles(with_classes(home(header_and_main()))).css + """

    @media (width < 720px) \{
      .home > .aside \{
        display: none !important;
      }
    }

    @media (width >= 720px) \{
      .home \{
        grid-template-columns: minmax(0, 3fr) minmax(0, 1fr);
      }
      .home > .header \{
        grid-column: 1 / 3;
      }
      .home > .aside \{
        grid-column: 2 / 3;
        grid-row: 2 / 3;
      }
    }

    """
}

test "a class is the name as it's written" {
  base = Layout.sized_columns([fixed(240, "side-bar"), weighted(3, "chart2"), weighted(1, "Notes")])
  page = Page { ..pages.page_of(base), name: "Sales_Board", selectors: :classes }
  expect selectors_of(page) == [
    ".Sales_Board",
    ".Sales_Board > .side-bar",
    ".Sales_Board > .chart2",
    ".Sales_Board > .Notes",
  ]

  (first_rule, _) = styles(page).css.cut('}')
  expect first_rule.contains("min-width: 240px;")
}

test "a warning is worded with classes as it is with attributes" {
  page = Page {
    ..home(:columns([(1, :region("a")), (1, :region("b"))])),
    keyboard_order: ["b", "a"],
  }

  expect styles(each(page, with_classes(page))).warnings.map(warning => "{warning}")
    == [`the layout from 0px shows ["a", "b"], but a keyboard visits ["b", "a"]`]
}

test "classes and attributes differ only in their selectors" (
  base: Cuts,
  wider: List<(Narrow, Cuts)>,
  fixings: List<Fixing>,
) {
  page = generated.fixed_page_from(base, wider, fixings)
  by_attribute = styles(page)
  by_class = styles(with_classes(page))
  expect browser.parse(by_class.css, :classes) == browser.parse(by_attribute.css, :attributes)
  expect by_class.warnings == by_attribute.warnings
}
