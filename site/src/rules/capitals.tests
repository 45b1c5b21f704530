import ./helpers { printed, read_index }
import ./index { Entry }
import ./style { Layout, Style }

test "a small Latin letter becomes a capital, and the rest of the name stays" {
  (typed, meant) = each(
    ("fuel", "Fuel"),
    ("a", "A"),
    ("de Gaulle, Charles", "De Gaulle, Charles"),
    ("t-test", "T-test"),
    ("route 66", "Route 66"),
    ("écluses", "Écluses"),
    ("e\u{301}cluses", "E\u{301}cluses"),
    ("øre", "Øre"),
    ("ǆep", "ǅep"),
    ("ǰa", "J\u{30c}a"),
    ("ﬁsh", "Fish"),
  )
  expect with_capital(typed) == meant
}

test "opening quotation marks, brackets and italics are passed over" {
  form = each(
    "*#*",
    "**#**",
    "“#”",
    "‘#’",
    "\"#\"",
    "'#'",
    "«#»",
    "»#«",
    "„#“",
    "(#)",
    "[#]",
    "[“*#*”]",
    "*(#)*",
  )
  expect with_capital(form.replace("#", "black bb")) == form.replace("#", "Black bb")
}

test "a name is left if its first word has a capital or a digit" {
  name = each("eBay", "p53", "al-Qaeda", "pH meters", "d’Étaples", "*e*Bay", "(mRNA)", "Rome")
  expect with_capital(name) is none
}

test "a name is left if it doesn't begin with a small Latin letter" {
  name =
    each("3-ply", "β-blockers", "маяк", "灯台", ".net", "-ism", "’til", "*nix", "( a)", "(", "")
  expect with_capital(name) is none
}

fn capitalized(text: Str, layout: Layout = :indented) -> Text {
  printed(read_index(text), style: Style { main_headings: :capitalized, layout })
}

expect capitalized("") == ""

test "main headings get a capital, as do references to them, in either layout" {
  text = "fuel|  oil, 4|lamps, 3. See also fuel: oil; specific lamps|  gas, 6. See also towers|"
    + "towers, 2|wax. See candles"
  expect capitalized(text)
    == "Fuel|  oil, 4|Lamps, 3. See also Fuel: oil; specific lamps|  gas, 6. See also Towers|"
      + "Towers, 2|Wax. See candles"
  expect capitalized(text, layout: :run_in)
    == "Fuel: oil, 4|Lamps, 3; gas, 6 (see also Towers). See also Fuel: oil; specific lamps|"
      + "Towers, 2|Wax. See candles"
}

test "each name goes by its own first word" {
  text = "3-ply rope, 1|al-Qaeda, 2|*belle époque*, 3|“black ships”, 4|de Gaulle, Charles, 5|"
    + "eBay, 6|écluses, 7|p53, 8|pH meters, 9|β-blockers, 10"
  expect capitalized(text)
    == "3-ply rope, 1|al-Qaeda, 2|*Belle époque*, 3|“Black ships”, 4|De Gaulle, Charles, 5|"
      + "eBay, 6|Écluses, 7|p53, 8|pH meters, 9|β-blockers, 10"
}

test "a name is left if its capital would spell another main heading" {
  expect capitalized("China, 9|china, 3|porcelain. See china")
    == "China, 9|china, 3|Porcelain. See china"
  expect capitalized("fish, 1|ﬁsh, 2|nets. See ﬁsh") == "Fish, 1|ﬁsh, 2|Nets. See ﬁsh"
}

test "a subheading, a reference or a name in other type doesn't keep it from its capital" {
  expect capitalized("Asia|  China, 9|china, 3") == "Asia|  China, 9|China, 3"
  expect capitalized("Nature, 9|*nature*, 3") == "*Nature*, 3|Nature, 9"
  expect capitalized("china, 3|tea. See China: ports") == "China, 3|Tea. See China: ports"
}

test "a reference goes by its main heading alone" {
  expect capitalized("fuel, 1|  fuel, 2|wax. See fuel: coal; fuel: fuel; fuel oil; tar: fuel")
    == "Fuel, 1|  fuel, 2|Wax. See Fuel: coal; Fuel: fuel; fuel oil; tar: fuel"
}

test "entries and references keep the order of their typed names" {
  var index = read_index("(oil), 1|Oil!, 2")
  for name in ["oil", "Oil?"] { index.file(Heading.main(name), Entry {}) }
  index.file(Heading.main("wax"), Entry { targets: [Heading.main("oil"), Heading.main("Oil?")] })
  expect printed(index, style: Style { main_headings: :capitalized })
    == "(Oil), 1|Oil!, 2|Oil?|Oil|Wax. See Oil?; Oil"
}

test "a heading stays indented if its capital would get it misread" {
  expect capitalized("france|  Paris, 4|italy|  Milan, 6|  Rome, 7", layout: :run_in)
    == "France|  Paris, 4|Italy: Milan, 6; Rome, 7"
}
