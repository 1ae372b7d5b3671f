// Prints a dashboard as a web page, and logs its warnings. Open the page, resize the window and
// press Tab.

import gridstyles { Breakpoint, Extent, Layout, Page }

fn dashboard() -> Page {
  figures: Layout = :columns([(1, :region("sales")), (1, :region("visits")), (1, :region("stock"))])
  details: Layout = :columns([(3, :region("chart")), (2, :region("orders"))])
  content: Layout = :rows([(1, figures), (3, details)])

  // The header and the menu keep their sizes, and the other regions share what's left.
  header: (Extent, Layout) = (:pixels(64), :region("header"))
  menu: (Extent, Layout) = (:pixels(240), :region("menu"))

  phone: Layout =
    :sized_rows([header, (:weight(2), :region("sales")), (:weight(5), :region("orders"))])
  tablet: Layout = :sized_rows([header, (:weight(1), content)])

  // The menu is last in the document, so showing it on the left earns a warning.
  beside_menu: Layout = :sized_columns([menu, (:weight(1), content)])
  desktop: Layout = :sized_rows([header, (:weight(1), beside_menu)])

  Page {
    name: "dashboard",
    keyboard_order: ["header", "sales", "visits", "stock", "chart", "orders", "menu"],
    base: phone,
    breakpoints: [
      Breakpoint { min_width: 640, layout: tablet },
      Breakpoint { min_width: 1100, layout: desktop },
    ],
  }
}

fn main() {
  page = dashboard()
  styles = gridstyles.styles(page)
  for warning in styles.warnings { Log.line("warning: {warning}") }

  // These names are our own. Names that come from users need escaping in HTML.
  regions = page.keyboard_order.map(name => "  <a href=\"#\" data-region=\"{name}\">{name}</a>")
  Console.print("""
    <!doctype html>
    <meta charset="utf-8">
    <meta name="viewport" content="width=device-width">
    <title>Dashboard</title>
    <style>
    body \{ margin: 0; font: 1.25rem system-ui; background: #eef1f6; }
    main \{ height: 100vh; }
    a \{ display: grid; place-items: center; margin: 4px; border-radius: 8px; background: white; }

    {styles.css}</style>
    <main data-grid="{page.name}">
    {regions.join("\n")}
    </main>
    """)
}
