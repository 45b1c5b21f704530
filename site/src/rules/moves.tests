import ./helpers { index_of }
import ./locators { parse_pages }

fn refiled(index: Index, from: Str, to: Str) -> Index {
  Move.refile(index, Heading.parse(from), Heading.parse(to)).apply(index)
}

test "references follow a renamed heading, its subheadings, and even one that's missing" {
  before = index_of([
    ("lamps: oil", "4", ""), ("a", "", "lamps"), ("b", "", "lamps: oil"), ("c", "", "lamps: ool"),
  ])
  expect refiled(before, "lamps", "lights") == index_of([
    ("lights: oil", "4", ""), ("a", "", "lights"), ("b", "", "lights: oil"),
    ("c", "", "lights: ool"),
  ])
}

test "merging joins the pages of both headings, and of subheadings with the same name" {
  before = index_of([
    ("lamps", "1-5, *3*", "lights"), ("lamps: oil", "8-9", ""), ("lights", "4-6", ""),
    ("lights: oil", "9-12, 9f", ""),
  ])
  expect refiled(before, "lamps", "lights")
    == index_of([("lights", "1-6, *3*", ""), ("lights: oil", "8-12, 9f", "")])
}

test "promoting a subheading onto the reference to it leaves no loop" {
  before = index_of([("lamps: Argand", "7", ""), ("Argand", "", "lamps: Argand")])
  expect refiled(before, "lamps: Argand", "Argand")
    == index_of([("lamps", "", ""), ("Argand", "7", "")])
}

test "a heading that already referred to itself still does, so that it's flagged" {
  expect refiled(index_of([("a", "", "a")]), "a", "b") == index_of([("b", "", "b")])
}

test "a folded subheading gives its parent its pages and marks" {
  before = index_of([("lamps", "3", ""), ("lamps: oil", "2-4, 4t", ""), ("lamps: gas", "9", "")])
  expect Move.fold([Heading.parse("lamps: oil")]).apply(before)
    == index_of([("lamps", "2-4, 4t", ""), ("lamps: gas", "9", "")])
}

test "dividing moves only pages that the heading has" {
  var index = index_of([("storms", "1, 5-9, 7f, 12", "")])
  divide(edit index, Heading.main("storms"), parse_pages("5-9, 40"), Name { text: "of 1703" })
  expect index == index_of([("storms", "1, 7f, 12", ""), ("storms: of 1703", "5-9", "")])
}
