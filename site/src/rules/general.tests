import random
import ./helpers { arranged, export_text, printed, raised, read_index }
import ./reader { parse_index }
import ./style { Style }

test "a general reference may begin with and, and is printed last" {
  lighthouses = "lighthouses, 3. See also towers; *and specific lighthouses*"
  rest = "specific gravity, 6|towers, 8"
  text = "{lighthouses}|oil, 5. See also individual fuels; towers; specific gravity|{rest}"
  expect raised(text).is_empty()
  expect printed(read_index(text))
    == "{lighthouses}|oil, 5. See also specific gravity; towers; individual fuels|{rest}"
}

test "any sound references come back unflagged, as they were worded, with the general ones last" (
  seed: u64,
) {
  var rng = random.new(seed)
  headings: List<Text> = ["and specific heat", "individual rights", "specific gravity", "wicks"]
  kinds = ["individual fuels", "names of ships", "Specific lighthouses"]
  var ordered = headings.filter(_ => rng.below(2) == 0)
  for kind in kinds {
    if rng.below(2) == 0 { ordered.push(["#", "*#*"][rng.below(2)].replace("#", kind)) }
  }

  closing = each("", "and #", "*and #*", "*and* #", "and *#*", "And #")
  if not closing.is_empty() { ordered.push(closing.replace("#", kinds[rng.below(3)])) }
  if ordered.is_empty() { return }

  var shuffled = copy ordered
  rng.shuffle(edit shuffled)
  text = "{headings.join(", 1|")}, 1|zinc, 2. See also {shuffled.join("; ")}"
  expect printed(read_index(text)).cut_last('|').1 == "zinc, 2. See also {ordered.join("; ")}"
  expect raised(text).is_empty()
}

test "a general reference keeps its under, isn't flagged, and reads back in either layout" {
  first = each("", "towers; ", "towers; individual fuels; ")
  general =
    each("", "under specific lamps; ", "under *names of ships*; ", "*under specific oils*; ")
  last = each("", "and #", "and under #", "*and under #*", "*and* under #", "And under *#*")
  targets = "{first}{general}{last.replace("#", "individual wicks")}".trim_suffix("; ")
  if targets.is_empty() { return }

  text = "cost, 2. See also {targets}|  oil. See {targets}|towers, 4"
  index = read_index(text)
  expect printed(index) == text and raised(text).is_empty()

  style = Style { layout: :run_in }
  expect arranged(index, style).paragraphs.size == 2
  expect printed(parse_index(export_text(index, style))) == text
}

test "a general reference with under is printed after the others, and one with and comes last" {
  text = "a. See and under specific fuels; towers; see under individual ships|towers, 4"
  expect printed(read_index(text))
    == "a. See towers; under individual ships; and under specific fuels|towers, 4"
}

expect raised("a. See under individual rights: speech|individual rights, 4") == ["Leads nowhere: a"]

expect raised("a. See b; and under c|b, 2") == ["Leads nowhere: a"]

test "a general reference shares the under of See under, and doesn't gain the entry's name" {
  (typed, meant) = each(
    (
      "under specific gravity; and specific fuels",
      "specific gravity: oil; and under specific fuels",
    ),
    ("under individual lamps; specific fuels", "under individual lamps; under specific fuels"),
    ("under individual lamps; and specific fuels", "under individual lamps; and specific fuels"),
  )
  index = parse_index("oil. See {typed}\nspecific gravity, 1")
  expect printed(index) == "oil. See {meant}|specific gravity, 1"
}

expect raised("a, 1. See also b; and c|b, 2") == ["Leads nowhere: a"]
expect raised("a. See individual rights: speech|individual rights, 4") == ["Leads nowhere: a"]
expect raised("ships, 4. See also *specific ships*").is_empty()
