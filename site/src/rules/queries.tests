import random
import ./helpers { arranged, export_text, printed, queries_of, read_index }
import ./links { general_targets }
import ./reader { parse_index }

fn queries(text: Str) -> List<Text> {
  index = read_index(text)
  queries_of(index, general: general_targets(index)).map(query => {
    "{query.kind().label}: {query.headings().map(heading => heading.title()).join(", ")}"
  })
}

test "a string is long at seven, and a range counts once" {
  expect queries("a, 1, 3, 5, 7, 9, 20-90, 80-99").is_empty()
  expect queries("a|  b, 1, 3, 5, 7, 9, 11, 11f") == ["Long string: a: b"]
}

test "a circle is raised once, and a reference into it leads nowhere" {
  expect queries("a. See d|b. See d|c. See b|d. See c") == ["Circular: b, d, c", "Leads nowhere: a"]
}

test "pages that may have been misread are raised" {
  expect queries("a, 45-12|b, 12 and so on|c|d, 4n2")
    == ["Odd pages: a", "Odd pages: b, 12 and so on", "No pages: c"]
}

test "a line that was broken among its pages raises nothing" {
  text = each(
    "keepers, 14; diet, 124–|    27; pay, 140",
    "keepers, 14,|    118–31: diet, 124; pay, 140|lamps, 68,|    70 (see also keepers)",
  )
  expect queries(text).is_empty()
}

test "a general reference may begin with and, and is printed last" {
  lighthouses = "lighthouses, 3. See also towers; *and specific lighthouses*"
  rest = "specific gravity, 6|towers, 8"
  text = "{lighthouses}|oil, 5. See also individual fuels; towers; specific gravity|{rest}"
  expect queries(text).is_empty()
  expect printed(read_index(text))
    == "{lighthouses}|oil, 5. See also specific gravity; towers; individual fuels|{rest}"
}

test "any sound references come back unflagged, as they were worded, with the general ones last" (
  seed: u64,
) {
  var rng = random.new(seed)
  headings: List<Text> = ["and specific heat", "individual rights", "specific gravity", "wicks"]
  kinds = ["individual fuels", "names of ships", "Specific lighthouses"]
  var ordered = headings.filter(_ => rng.below(2) == 0)
  for kind in kinds {
    if rng.below(2) == 0 { ordered.push(["#", "*#*"][rng.below(2)].replace("#", kind)) }
  }

  closing = each("", "and #", "*and #*", "*and* #", "and *#*", "And #")
  if not closing.is_empty() { ordered.push(closing.replace("#", kinds[rng.below(3)])) }
  if ordered.is_empty() { return }

  var shuffled = copy ordered
  rng.shuffle(edit shuffled)
  text = "{headings.join(", 1|")}, 1|zinc, 2. See also {shuffled.join("; ")}"
  expect printed(read_index(text)).cut_last('|').1 == "zinc, 2. See also {ordered.join("; ")}"
  expect queries(text).is_empty()
}

test "a general reference keeps its under, isn't flagged, and reads back in either layout" {
  first = each("", "towers; ", "towers; individual fuels; ")
  general =
    each("", "under specific lamps; ", "under *names of ships*; ", "*under specific oils*; ")
  last = each("", "and #", "and under #", "*and under #*", "*and* under #", "And under *#*")
  targets = "{first}{general}{last.replace("#", "individual wicks")}".trim_suffix("; ")
  if targets.is_empty() { return }

  text = "cost, 2. See also {targets}|  oil. See {targets}|towers, 4"
  index = read_index(text)
  expect printed(index) == text and queries(text).is_empty()

  style = Style { layout: :run_in }
  expect arranged(index, style).paragraphs.size == 2
  expect printed(parse_index(export_text(index, style))) == text
}

test "a general reference with under is printed after the others, and one with and comes last" {
  text = "a. See and under specific fuels; towers; see under individual ships|towers, 4"
  expect printed(read_index(text))
    == "a. See towers; under individual ships; and under specific fuels|towers, 4"
}

expect queries("a. See under individual rights: speech|individual rights, 4")
  == ["Leads nowhere: a"]

expect queries("a. See b; and under c|b, 2") == ["Leads nowhere: a"]

test "a general reference shares the under of See under, and doesn't gain the entry's name" {
  (typed, meant) = each(
    (
      "under specific gravity; and specific fuels",
      "specific gravity: oil; and under specific fuels",
    ),
    ("under individual lamps; specific fuels", "under individual lamps; under specific fuels"),
    ("under individual lamps; and specific fuels", "under individual lamps; and specific fuels"),
  )
  index = parse_index("oil. See {typed}\nspecific gravity, 1")
  expect printed(index) == "oil. See {meant}|specific gravity, 1"
}

expect queries("a, 1. See also b; and c|b, 2") == ["Leads nowhere: a"]
expect queries("a. See individual rights: speech|individual rights, 4") == ["Leads nowhere: a"]
expect queries("ships, 4. See also *specific ships*").is_empty()
expect queries("707, 45").is_empty()  // Only a subheading is taken for a page.
expect queries("").is_empty()

test "a sign is part of a name" {
  expect queries("C, 4|classes. See C++") == ["Leads nowhere: classes"]
  expect queries("C, 4|C++, 9").is_empty()
}

test "names that differ by any sign are two topics, and by punctuation are one" {
  sign = each(["+", "++", "#", "*", "%", "′", "♭", "°", "₂", "²", "$", "®"])
  expect queries("D, 4|z. See D{sign}") == ["Leads nowhere: z"]
  expect queries("D{sign}, 4|z. See D") == ["Leads nowhere: z"]
  expect queries("D, 4|D{sign}, 9|z. See d{sign}").is_empty()

  name = each("Fog-horn", "“fog horn”", "*fog horn*", "fog, horn", "fog–horn?", "_fog horn_")
  expect queries("fog horn, 4|z. See {name}").is_empty()
  expect queries("fog horn, 4|{name}, 9").size == 1
}

test "order is only looked at within one pasted entry" {
  expect queries("a, 112|a, 16|b, 40; c, 3").is_empty()
  expect queries("a, 40,|    3, 2|b, 5; c, 9; 4") == ["Out of order: a", "Out of order: b: c"]
}
