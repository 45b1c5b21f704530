import ./locators { parse_pages }

test "filing a subheading creates the headings above it" {
  var index = Index()
  index.file(Heading.parse("lamps: oil: whale"), Entry { pages: parse_pages("4") })
  expect index.entries.map((heading, _) => heading.title())
    == ["lamps", "lamps: oil", "lamps: oil: whale"]
  expect index.entries[Heading.main("lamps")] == Entry {}
}

test "filing a heading twice joins its pages, and repeats no reference" {
  (lamps, fuel, wicks) = (Heading.main("lamps"), Heading.main("fuel"), Heading.main("wicks"))
  var index = Index()
  index.file(lamps, Entry { pages: parse_pages("4-8"), targets: [fuel] })
  index.file(lamps, Entry { pages: parse_pages("6-9"), targets: [wicks, fuel] })
  expect index.entries.values() == [Entry { pages: parse_pages("4-9"), targets: [fuel, wicks] }]
}

test "deleting a heading takes its subheadings, and nothing else" {
  var index = Index()
  for title in ["lamps: oil: whale", "lamps: oilskins"] {
    index.file(Heading.parse(title), Entry {})
  }

  index.delete(Heading.parse("lamps: oil"))
  expect index.entries.map((heading, _) => heading.title()) == ["lamps", "lamps: oilskins"]
}
