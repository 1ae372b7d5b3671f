// Checks pages that select their elements by class.

import gridstyles { Breakpoint, Layout, Page, PageError, styles }
import ./helpers/browser
import ./helpers/cases { fixed, weighted }
import ./helpers/generated { Cuts, Fixing, Narrow }
import ./helpers/pages

fn home(base: Layout) -> Page { Page { ..pages.page_of(base), name: "home" } }
fn with_classes(page: Page) -> Page { Page { ..page, selectors: :classes } }
fn header_and_main() -> Layout { :rows([(1, :region("header")), (9, :region("main"))]) }

fn selectors_of(page: Page) -> List<Text> {
  styles(page).css.lines().filter_map(line => line.strip_suffix(" \{").map(start => Text(start)))
}

test "the container and its regions are selected by their classes" {
  expect styles(with_classes(home(header_and_main()))).css == """
    .home \{
      display: grid;
      grid-template-columns: minmax(0, 1fr);
      grid-template-rows: minmax(0, 1fr) minmax(0, 9fr);
    }
    .home > .header \{
      grid-column: 1 / 2;
      grid-row: 1 / 2;
    }
    .home > .main \{
      grid-column: 1 / 2;
      grid-row: 2 / 3;
    }

    """
}

test "a page that makes no choice, or asks for attributes, gets attributes" {
  page = home(header_and_main())
  expect selectors_of(each(page, Page { ..page, selectors: :attributes })) == [
    `[data-grid="home"]`,
    `[data-grid="home"] > [data-region="header"]`,
    `[data-grid="home"] > [data-region="main"]`,
  ]
}

test "classes are used at every breakpoint, for placing and for hiding" {
  body: Layout = :columns([(3, :region("main")), (1, :region("aside"))])
  page = Page {
    name: "home",
    keyboard_order: ["header", "main", "aside"],
    base: header_and_main(),
    breakpoints: [
      Breakpoint { min_width: 720, layout: :rows([(10, :region("header")), (90, body)]) },
    ],
    selectors: :classes,
  }

  expect styles(page).css == styles(with_classes(home(header_and_main()))).css + """

    @media (width < 720px) \{
      .home > .aside \{
        display: none !important;
      }
    }

    @media (width >= 720px) \{
      .home \{
        grid-template-columns: minmax(0, 3fr) minmax(0, 1fr);
      }
      .home > .header \{
        grid-column: 1 / 3;
      }
      .home > .aside \{
        grid-column: 2 / 3;
        grid-row: 2 / 3;
      }
    }

    """
}

test "a class is the name as it's written" {
  base = Layout.sized_columns([fixed(240, "side-bar"), weighted(3, "chart2"), weighted(1, "Notes")])
  page = Page { ..pages.page_of(base), name: "Sales_Board", selectors: :classes }
  expect selectors_of(page) == [
    ".Sales_Board",
    ".Sales_Board > .side-bar",
    ".Sales_Board > .chart2",
    ".Sales_Board > .Notes",
  ]

  (first_rule, _) = styles(page).css.cut('}')
  expect first_rule.contains("min-width: 240px;")
}

test "a warning is worded as it is with attributes" {
  page = Page {
    ..home(:columns([(1, :region("a")), (1, :region("b"))])),
    keyboard_order: ["b", "a"],
  }

  expect styles(each(page, with_classes(page))).warnings.map(warning => "{warning}")
    == [`the layout from 0px shows ["a", "b"], but a keyboard visits ["b", "a"]`]
}

test "only the selectors depend on the choice" (
  base: Cuts,
  wider: List<(Narrow, Cuts)>,
  fixings: List<Fixing>,
) {
  page = generated.fixed_page_from(base, wider, fixings)
  by_attribute = styles(page)
  by_class = styles(with_classes(page))
  expect browser.parse(by_class.css, :classes) == browser.parse(by_attribute.css, :attributes)
  expect by_class.warnings == by_attribute.warnings
}

test "a repeated region is refused as it is with attributes" {
  base: Layout = :rows([(1, :region("a")), (1, :region("a"))])
  page = Page { name: "home", keyboard_order: ["a"], base }
  expect styles(each(page, with_classes(page))) fails :bad_layout(0, :repeated_region("a"))
}

test "a name that no element can have as a class is refused, but only with classes" {
  name = each("", " ", "side bar", " a", "a ", "a\tb", "a\nb", "a\rb", "a\u{c}b")
  page = each(Page { ..home(header_and_main()), name }, home(:region(name)), Page {
    ..home(:region("a")),
    keyboard_order: ["a", name],
  })

  expect styles(page) succeeds
  expect styles(with_classes(page)) fails :not_a_class(refused) and refused == name
}

test "a region with the page's name is refused, but only with classes" {
  page = each(home(:region("home")), Page { ..home(:region("a")), keyboard_order: ["a", "home"] })
  expect styles(page) succeeds
  expect styles(with_classes(page)) fails :shares_page_class("home")
  expect styles(with_classes(Page { ..page, name: "Home" })) succeeds
}

fn error_of(page: Page) -> PageError? {
  _ = styles(page) catch problem { return problem }
  none
}

test "a mistake gets the same error as with attributes, even if a name won't do as a class" {
  name = each("home", "my home", "a")
  page = Page { name, keyboard_order: ["a", "b"], base: :region("a") }
  at_600 = Breakpoint { min_width: 600, layout: :empty }
  mistaken = each(
    Page { ..page, base: :region("c") },
    Page { ..page, base: cases.inside_fixed([fixed(65, "a")]) },
    Page { ..page, keyboard_order: ["a", "b", "b"] },
    Page { ..page, keyboard_order: ["a", "\u{0}"] },
    Page { ..page, breakpoints: [at_600, at_600] },
  )

  expect styles(mistaken) fails problem and error_of(with_classes(mistaken)) == problem
}
