import random
import ./books { pick }
import ./heading { Heading }
import ./locators { parse_pages, parse_range }
import ./outline { Item }
import ./pages { Pages }
import ./rtf { write_rtf }

fn column(title: Str, cited: Str) -> List<Text> {
  item = Item {
    heading: Heading.parse(title),
    pages: parse_pages(cited),
    targets: [],
    subheading_count: 0,
  }

  set_lines(Paragraph { item }, Style { column_width: 20 })
    .map(line => " ".repeat(line.indent) + line.spans.map(span => span.text).join(""))
}

test "a line may fill the column exactly, counting characters and not asterisks" {
  expect column("écueils", "10-12, *30-31*") == ["écueils, 10–12,", "    30–31"]
  expect column("écueil", "10-12, *30-31*") == ["écueil, 10–12, 30–31"]
}

test "indents take up room" {
  expect column("lamps: oil", "10, 20, 30, 40, 50, 60, 70, 80")
    == ["  oil, 10, 20, 30,", "      40, 50, 60,", "      70, 80"]
}

expect column("Llanfairpwllgwyngyllgogery", "4") == ["Llanfairpwllgwyngyllgogery,", "    4"]

// Each is given as it's typed and as it should be printed, in RTF. A "#" is a page's number.
const typed_names: List<(Text, Text)> = [
  ("fog", "fog"), ("*Ark*", `{\i Ark}`), ("A* search", "A* search"), ("*NSYNC", "*NSYNC"),
  ("C*-algebras", "C*-algebras"), ("A* in *Ark*", `A* in {\i Ark}`), ("E*Trade", "E*Trade"),
]

const typed_pages: List<(Text, Text)> = [
  ("#", "#"), ("*#*", `{\i #}`), ("**#**", `{\b #}`), ("#*f*", `#{\i f}`), ("#*", "#*"),
  ("#**", "#**"), ("*#", "*#"),
]

test "each name and page is printed in its own way, whatever stands beside it" (seed: u64) {
  var rng = random.new(seed)
  names = rng.sample(typed_names, 4)
  pages = ["11", "22", "33"].map(number => {
    (typed, shown) = pick(edit rng, typed_pages)
    (typed.replace("#", number), shown.replace("#", number))
  })

  item = Item {
    heading: Heading.main(names[0].0),
    pages: Pages.of(pages.filter_map(page => parse_range(page.0))),
    targets: [Heading.main(names[1].0), Heading.main(names[2].0).child(names[3].0)],
    subheading_count: 0,
  }

  expected = "{names[0].1}, {pages.map(page => page.1).join(", ")}. \{\\i See also} "
    + "{names[1].1}; {names[2].1}: {names[3].1}"
  expect write_rtf([Paragraph { item }], :full).lines()[1]
    == `\pard\li480\fi-480 ` + expected + `\par`

  [line] =
    set_lines(Paragraph { item }, Style { column_width: 200 }) else panic("It fits on a line.")
  proof = line.spans.map(span => match span.face {
    :plain => span.text
    :italic => `{\i ` + span.text + `}`
    :bold => `{\b ` + span.text + `}`
  })

  expect proof.join("") == expected.replace("See also", `See} {\i also`)
}
