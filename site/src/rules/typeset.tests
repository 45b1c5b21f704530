import ./heading { Heading }
import ./locators { parse_pages }

fn column(title: Str, cited: Str) -> List<Text> {
  item = Item {
    heading: Heading.parse(title),
    pages: parse_pages(cited),
    targets: [],
    subheading_count: 0,
  }

  set_lines(item, Style { column_width: 20 })
    .map(line => " ".repeat(line.indent) + line.spans.map(span => span.text).join(""))
}

test "a line may fill the column exactly, counting characters and not asterisks" {
  expect column("écueils", "10-12, *30-31*") == ["écueils, 10–12,", "    30–31"]
  expect column("écueil", "10-12, *30-31*") == ["écueil, 10–12, 30–31"]
}

test "indents take up room" {
  expect column("lamps: oil", "10, 20, 30, 40, 50, 60, 70, 80")
    == ["  oil, 10, 20, 30,", "      40, 50, 60,", "      70, 80"]
}

expect column("Llanfairpwllgwyngyllgogery", "4") == ["Llanfairpwllgwyngyllgogery,", "    4"]
