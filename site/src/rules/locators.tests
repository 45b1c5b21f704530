import random
import ./books { pick }
import ./draft { Draft }
import ./heading { Heading }
import ./helpers { export_text, queries_of }
import ./style { Style }

fn tidy(text: Str, elision: Elision = :full) -> Text { write_pages(parse_pages(text), elision) }

test "ranges are read with any dash and any elision" {
  expect tidy("123-5, 201–09; 98 -- 102, 1496—500") == "98–102, 123–125, 201–209, 1496–1500"
  expect tidy("12-15, xi-xiv, 14-19, ix,") == "ix, xi–xiv, 12–19"
}

test "marks are kept as they were typed, and only like joins like" {
  expect tidy("*12*, 10-14, *12-13*, **40**, 45n3, Plate 2")
    == "10–14, *12–13*, **40**, 45n3, Plate 2"
  expect tidy("45f-47f, 47f, 47t, 50 (fig. 2.1), 60nn3-4, xiin2")
    == "xiin2, 45–47f, 47t, 50 (fig. 2.1), 60nn3-4"
}

test "the notes on a page go by their numbers" {
  expect tidy("42, 212n2, 212n9, 212n12") == "42, 212n2, 212n9, 212n12"
}

test "other marks keep their places among the notes, and so do notes that tie" {
  ordered = each(
    "xiin2, xiin12, 12n1",
    "212, 212f, 212n2, 212n12, 212t, *212*, 213n1",
    "*212*, *212n2*, *212n12*",
    "212n2, 212n12a, 212n12b, 212nn12–13",
    "45f12, 45f2",
  )
  expect tidy(ordered.split_text(", ").reversed().join(", ")) == ordered
}

test "any notes come back in order and as they were typed, however they're shuffled" (
  steps: List<(u8, u8)>,
  seed: u64,
) {
  spellings = [
    "@n#", "@n#a", "@nn#–9999", "@nn#-9999", "@n.#", "@ n#", "@ n. #", "@ (n. #)", "@N#", "*@n#*",
  ]
  var ordered = List<Text>(), rng = random.new(seed)
  for page in ["12", "212"] {
    ordered.push(page)
    ordered.push("{page}n")
    var note = 0
    for (step, pick) in steps {
      note += 1 + step % 40
      spelling = spellings[Int(pick) % spellings.size]
      ordered.push(spelling.replace("@", page).replace("#", "{note}"))
    }
  }

  var shuffled = copy ordered
  rng.shuffle(edit shuffled)
  expect tidy(shuffled.join(", ")) == ordered.join(", ")
}

test "a slip is kept, but isn't a usual mark" {
  slip = each("4o", "45-12", "12 14", "2:145", "45-")
  expect tidy(slip) == slip
  expect parse_range(slip) is some(range) and not is_usual(range.marking)
}

test "words aren't pages" {
  word =
    each("8th", "1850s", "10 Downing Street", "lit", "x-ray", "mix", "007", "0", "100000", "44 BC")
  expect parse_range(word) is none
}

expect parse_pages("12, twelve") fails NotAPage { text: "twelve" }

test "the examples in the Chicago Manual" {
  examples =
    "3–10, 71–72, 96–117, 321–28, 498–532, 808–33, 1087–89, 1100–1113, 1496–500, 12991–3001"
  expect tidy(examples, elision: :chicago) == examples
  expect tidy("100-104, 201-208, 1103-1104", elision: :chicago) == "100–104, 201–8, 1103–4"
}

expect tidy("10-12, 30-31, 114-118, 132-136, 198-210", elision: :shortest)
  == "10–12, 30–1, 114–18, 132–6, 198–210"

test "a range reads back as it was written" (a: PageNumber, b: PageNumber, elision: Elision) {
  (before, after) = each(("", ""), ("*", "*"), ("", "f"), ("plate ", ""), ("", "n12"))
  range = Range { first: min(a, b), last: max(a, b), marking: Marking { before, after } }
  expect parse_range(write_range(range, elision)) == range
}

// Consecutive numbers tempt a join, and 10 is spelled before 2.
const chapter_numbers: List<Int> = [1, 2, 3, 4, 10, 12, 13, 112]

test "tables numbered by chapter come back once each, in order, as typed and with no query" (
  picks: List<(u8, u8)>,
  seed: u64,
  elision: Elision,
) {
  var rng = random.new(seed)
  word = each("table", "Table", "figure", "fig.", "map", "plate", "pl.")
  numbers = Set.of((picks + [(5, 2)]).map(((chapter, place)) => {
    (chapter_numbers[chapter % 8], chapter_numbers[place % 8])
  }))

  ordered = numbers.keys().sorted().map(((chapter, place)) => {
    typed = "{word} {chapter}{pick(edit rng, ["-", "-", "‑", "."])}{place}"
    pick(edit rng, ["#", "#", "*#*"]).replace("#", typed)
  })

  var shuffled = ordered + ordered
  rng.shuffle(edit shuffled)
  (fog, haze) = (shuffled[..ordered.size].join(", "), shuffled[ordered.size..].join(", "))
  meant = "7, {ordered.join(", ")}"
  expect write_pages(parse_pages("{fog}, 7, {haze}").closed_up(), elision) == meant

  gap = pick(edit rng, [", ", "  ", " "])
  draft =
    Draft("fog{gap}7, {fog}\nhaze{gap}7, {haze}").refiled(Heading.main("haze"), Heading.main("fog"))
  style = Style { longest_string: 99, elision }
  expect export_text(draft.index, style) == "fog, {meant}\n"
  expect queries_of(draft.index, style: style) == []
}

test "a table with more after its two numbers isn't reworded, or joined to another" {
  typed = each("fig. 4-03", "fig. 4-5a", "fig. 4.2.1", "fig. 4.2–5.2", "fig. 4-2–4-5")
  expect tidy("{typed}, fig. 4.2").split_text(", ").sorted() == [typed, "fig. 4.2"].sorted()
  index = Draft("ale 1\nbeer 2\nfog{each(", ", " ")}{typed}").index
  expect index.entries.get(Heading.main("fog")).map(it => write_pages(it.pages, :full)) == typed
}

expect tidy("fig. 4–5.2, fig. 4.2") == "fig. 4.2, fig. 4–5.2"

test "an en dash makes a range after any word, and so does a hyphen after plates" {
  word = each("table", "figure", "fig.", "map", "plate", "pl.", "plates")
  expect tidy("{word} 12–3, {word} 13--15") == "{word} 12–15"
  expect tidy("Plates 12-3, Plates 13-15") == "Plates 12–15"
}

expect tidy("plates 45-12, 50") == "plates 45-12, plate 50"

test "a table that's numbered by chapter is read whole where it comes first, with no comma" {
  word = each("table", "figure", "fig.", "map", "plate", "pl.")
  typed = "{word} {each("3-4", "3.10", "12-3")}, {word} 12-5"
  index = Draft("high tides {typed}", separator: :space).index
  expect export_text(index, Style { elision: :full }) == "high tides, {typed}\n"
}

test "a name keeps its last word before a page or a range that's no table" {
  rest = each(" 12", " 12–14", ", 12-14", "  12-14")
  expect Draft("water table{rest}", separator: :space).index.has(Heading.main("water table"))
}
