test "a small Latin letter becomes a capital, and the rest of the name stays" {
  (typed, printed) = each(
    ("fuel", "Fuel"),
    ("a", "A"),
    ("de Gaulle, Charles", "De Gaulle, Charles"),
    ("t-test", "T-test"),
    ("route 66", "Route 66"),
    ("écluses", "Écluses"),
    ("e\u{301}cluses", "E\u{301}cluses"),
    ("øre", "Øre"),
    ("ǆep", "ǅep"),
    ("ǰa", "J\u{30c}a"),
    ("ﬁsh", "Fish"),
  )
  expect with_capital(typed) == printed
}

test "opening quotation marks, brackets and italics are passed over" {
  form = each(
    "*#*",
    "**#**",
    "“#”",
    "‘#’",
    "\"#\"",
    "'#'",
    "«#»",
    "»#«",
    "„#“",
    "(#)",
    "[#]",
    "[“*#*”]",
    "*(#)*",
  )
  expect with_capital(form.replace("#", "black bb")) == form.replace("#", "Black bb")
}

test "a name is left if its first word has a capital or a digit" {
  name = each("eBay", "p53", "al-Qaeda", "pH meters", "d’Étaples", "*e*Bay", "(mRNA)", "Rome")
  expect with_capital(name) is none
}

test "a name is left if it doesn't begin with a small Latin letter" {
  name =
    each("3-ply", "β-blockers", "маяк", "灯台", ".net", "-ism", "’til", "*nix", "( a)", "(", "")
  expect with_capital(name) is none
}
