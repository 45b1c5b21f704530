import ./helpers { raised }

test "a string is long at seven, and a range counts once" {
  expect raised("a, 1, 3, 5, 7, 9, 20-90, 80-99").is_empty()
  expect raised("a|  b, 1, 3, 5, 7, 9, 11, 11f") == ["Long string: a: b"]
}

test "a circle is raised once, and a reference into it leads nowhere" {
  expect raised("a. See d|b. See d|c. See b|d. See c") == ["Circular: b, d, c", "Leads nowhere: a"]
}

test "pages that may have been misread are raised" {
  expect raised("a, 45-12|b, 12 and so on|c|d, 4n2")
    == ["Odd pages: a", "Odd pages: b, 12 and so on", "No pages: c"]
}

test "a line that was broken among its pages raises nothing" {
  text = each(
    "keepers, 14; diet, 124–|    27; pay, 140",
    "keepers, 14,|    118–31: diet, 124; pay, 140|lamps, 68,|    70 (see also keepers)",
  )
  expect raised(text).is_empty()
}

expect raised("707, 45").is_empty()  // Only a subheading is taken for a page.
expect raised("").is_empty()

test "a sign is part of a name" {
  expect raised("C, 4|classes. See C++") == ["Leads nowhere: classes"]
  expect raised("C, 4|C++, 9").is_empty()
}

test "names that differ by any sign are two topics, and by punctuation are one" {
  sign = each(["+", "++", "#", "*", "%", "′", "♭", "°", "₂", "²", "$", "®"])
  expect raised("D, 4|z. See D{sign}") == ["Leads nowhere: z"]
  expect raised("D{sign}, 4|z. See D") == ["Leads nowhere: z"]
  expect raised("D, 4|D{sign}, 9|z. See d{sign}").is_empty()

  name = each("Fog-horn", "“fog horn”", "*fog horn*", "fog, horn", "fog–horn?", "_fog horn_")
  expect raised("fog horn, 4|z. See {name}").is_empty()
  expect raised("fog horn, 4|{name}, 9").size == 1
}

test "order is only looked at within one pasted entry" {
  expect raised("a, 112|a, 16|b, 40; c, 3").is_empty()
  expect raised("a, 40,|    3, 2|b, 5; c, 9; 4") == ["Out of order: a", "Out of order: b: c"]
}
