import ./index { Entry }
import ./locators { parse_pages }
import ./paragraph { indented, write_index }

test "a reference is a plain See only where there are no pages and no subheadings" {
  targets = ["wicks", "lamps: oil"].map(title => Heading.parse(title))
  var index = Index()
  index.file(Heading.main("Smith, J."), Entry { targets })
  index.file(Heading.parse("lamps: oil"), Entry { pages: parse_pages("121-125") })
  index.file(Heading.main("lamps"), Entry { targets: targets[..1] })
  index.file(Heading.main("fuel"), Entry { pages: parse_pages("3"), targets })
  expect write_index(indented(outline(index, Style {})), :chicago) == """
    fuel, 3. See also lamps: oil; wicks
    lamps. See also wicks
      oil, 121–25
    Smith, J. See lamps: oil; wicks

    """
}

expect write_index(indented(outline(Index(), Style {})), :full) == ""
