fn is_queried(name: Str, is_long_book: Bool = false) -> Bool {
  has_pages_in_name(Heading.main(name), is_long_book)
}

test "a name is queried if pages follow a comma in it, but not for a year, a sum or a word" {
  expect is_queried("lamps, 12 and elsewhere")
  expect not is_queried(each("Great Storm, 1703", "prize of £20,500", "Smeaton, John"))
  name = each("astronomy, x-ray", "art, 19th-century", "sea, life in", "Army, 8th")
  expect not is_queried(name, is_long_book: true)
}
