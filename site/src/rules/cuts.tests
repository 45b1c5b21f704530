import ./helpers { printed, proposed, queries_of, read_index }
import ./index { Entry }
import ./outline { outline }
import ./pages { Pages, Range }
import ./paragraph { indented }
import ./places { Pick, Place }
import ./reader { parse_index }
import ./typeset { count_lines }

const narrow = Style { column_width: 20, longest_string: 5 }

fn proposals(index: Index, excess: Int) -> List<Cut> { proposed(index, narrow, excess).cuts }

fn shortened(text: Str, excess: Int) -> Text {
  index = read_index(text)
  printed(make_cuts(index, proposals(index, excess)))
}

test "the slightest subheadings go first, and no more go than have to" {
  text = "a, 1|  b, 10–19|  c, *4*|  d, 6–7"
  expect shortened(text, 0) == text
  expect shortened(text, 1) == "a, 1, *4*|  b, 10–19|  d, 6–7"
  expect shortened(text, 2) == "a, 1, *4*, 6–7|  b, 10–19"
}

test "a subheading stays if it's pointed to, is above one that is, or has more than pages to lose" {
  text = each(
    "a|  b, 1|z. See a: b",
    "a|  b, 1|    c, 2|z. See a: b: c",
    "a|  b, 1. See also z|z, 2",
    "a|  b, 1 and so on, 2",
  )
  expect shortened(text, 9) == text
}

test "a cut that's out of date leaves a subheading that has more to lose by now" {
  cuts = proposals(parse_index("a, 1\n  b, 2"), 1)
  expect cuts.size == 1
  text = each(
    "a, 1|  b, 2. See also a",
    "a, 1|  b, 2. See also z|z, 3",
    "a, 1|  b, 2|    c, 3",
    "a, 1|  b, 2|z. See a: b",
    "z, 3",
  )
  expect printed(make_cuts(read_index(text), cuts)) == text
}

test "a long string is a last resort" {
  text = "a, 1, 2, 3, 4, 5|  b, 6|  c, 7|y|  z, 10–19"
  expect shortened(text, 1) == "a, 1, 2, 3, 4, 5|  b, 6|  c, 7|y, 10–19"
  expect shortened(text, 2) == "a, 1, 2, 3, 4, 5, 6|  c, 7|y, 10–19"
}

test "a fold that only makes its parent run over is left out, unless another gains by it" {
  expect shortened("lighthouse keepers|  pay, 10", 1) == "lighthouse keepers|  pay, 10"
  expect shortened("lighthouse keepers|  diet, 20|  pay, 10", 1) == "lighthouse keepers, 10, 20"
}

// A place may have a third level, and a target always does.
data Filing { place: Place, detail: Pick?, page: u8, length: u8, target: (Place, Pick)? }

// One of these is long enough to fill a narrow column.
const words: List<Text> = ["fog", "lighthouses", "oil"]

fn heading_at(place: Place, detail: Pick?) -> Heading {
  heading = Heading { names: place.names(words: words) }
  if detail is some(pick) { heading.child(words[Int(pick)]) } else { heading }
}

test "each cut saves the lines that it says, alone or with the rest" (
  filings: List<Filing>,
  excess: u8,
) {
  var index = Index()
  for filing in filings {
    first = Int(filing.page) + 1
    pages = Pages.of([Range { first, last: first + filing.length % 4 }])
    index.file(heading_at(filing.place, filing.detail), Entry { pages })
    if filing.target is some((place, detail)) {
      index.file(Heading.main("signpost"), Entry { targets: [heading_at(place, detail)] })
    }
  }

  cuts = proposals(index, excess)
  for some_cuts in cuts.map(cut => [cut].list()) + [cuts] {
    after = make_cuts(index, some_cuts)
    expect count_lines(indented(outline(index, narrow)), narrow)
        - count_lines(indented(outline(after, narrow)), narrow)
      == some_cuts.sum(cut => cut.lines_saved)
  }
}

test "a page that ran over onto the next line outlasts the cuts" {
  index = parse_index("keepers, 14; diet, 124,\n    127; pay, 140\nlamps, 68")
  cuts = proposed(index, Style {}, 2).cuts
  expect printed(make_cuts(index, cuts)) == "keepers, 14, 124, 127, 140|lamps, 68"
}

// Says what becomes of a subheading that has this name, in an index that's too long.
fn fate(name: Str) -> List<Text> {
  index = parse_index("a, 1\n  {name}, 41")
  queries = queries_of(index, style: narrow)
  queries.map(query => Text(query.kind().label)) + proposals(index, 9).map(_ => Text("Cut"))
}

type Numbering = Int where 1 <= it <= 2000

test "a subheading that could be a page below 1000 is queried and kept, and any other is cut" (
  first: Numbering,
  more: u8,
) {
  numbers = each("{first}", "{first}–{first + more}")
  name = each(numbers, "*{numbers}*", "**{numbers}**", "{numbers}f", "{numbers}n3")
  expect fate(name) == [if first < 1000 { "Odd pages" } else { "Cut" }]
}

expect fate(each("999", "999-1002", "123–5", "plate 2")) == ["Odd pages"]
expect fate(each("1000", "xii", "8th", "10 Downing Street")) == ["Cut"]

test "a name that ends in a page below 1000 is kept with no query, and any other is cut" (
  first: Numbering,
  more: u8,
) {
  numbers = each("{first}", "{first}–{first + more}", "{first} - {first + more}")
  form = each(
    "bells #",
    "fog bells *#*",
    "*Apollo #*",
    "bells **#**",
    "bells [#]",
    "bells #f",
    "bells #n3",
    "bells # n.3",
    "bells # ff.",
    "bells # passim",
  )
  expect fate(form.replace("#", numbers)) == if first < 1000 { [] } else { ["Cut"] }
}

expect fate(each("Apollo 11", "bells 999-1002", "bells 4o", "bells plate 2")).is_empty()
expect fate(each("storm of 1703", "bells xii", "the 8th", "the 60s", "route 66 in")) == ["Cut"]

test "a page that couldn't be read is queried, and outlasts the cuts" {
  expect fate(each("bells, pp. 45-6", "bells, (45)", "bells,12 and so on")) == ["Odd pages"]
}

test "a subheading with no pages isn't cut, since its name is all that it says" {
  expect shortened("fog, 1, 1200; 1300", 9) == "fog, 1, 1200|  1300"
}

test "however a page is written, it's either read, or else queried and kept" {
  number = each("1", "45", "999", "xii", "XII")
  before = each("", "p. ", "pp. ", "page ", "†", "(", "***", "*plate ", "Plate ", "figs. ", "pl.")
  after = each("", ")", "*", "***", "f", "figs", " and so on")
  name = "bells,{each("", " ")}{before}{number}{after}"
  if parse_index("{name}, 41").has(Heading.main("bells")) { return }

  // Capitals are as likely to be part of a name, as in "Gates, William, III".
  expect if number == "XII" { not fate(name).has("Cut") } else { fate(name) == ["Odd pages"] }
}

test "a subheading stays if a reference that leads nowhere was meant for it" {
  text = each("keepers|  pay, 3|wages. See pay", "lamps|  oil for, 3|oil. See lamps: oil")
  expect shortened(text, 9) == text
}

test "however a reference is misworded, its subheading stays, and an unlike one goes" (place: u8) {
  title = "keepers (men): pay of"
  at = Int(place) % (title.size - 1)
  typed = each(
    "{title[..at]}{title[at + 1..]}",
    "{title[..at]}z{title[at..]}",
    "{title[..at]}{title[at + 1..at + 2]}{title[at..at + 1]}{title[at + 2..]}",
    "Pay of",
    "keepers: pay of",
    "keepers (men): pay",
    "keepers (men): pay of the crew",
    "keepers (men): pay of: in wartime",
  )
  expect shortened("keepers (men)|  diet, 2|  pay of, 3|wages. See {typed}", 9)
    .starts_with("keepers (men), 2|  pay of, 3|")
}

test "however a general See under is typed, just the subheadings that it means outlast the cuts" {
  reference = each(
    ". See under individual towers",
    ", 9. *See also under* specific towers",
    ". *See under names of towers*",
    " (see under Individual towers)",
    ". See Eddystone; and under specific towers",
    ". See Eddystone; *and under specific towers*",
    ". See Eddystone; see also under specific towers",
    ". See under Eddystone; and specific towers",
    "\n  See also under individual towers",
  )
  (entry, meant, others) = each(
    ("cost", "cost|Cost of|at *COST*|low-cost oil|oil (cost)", "costs|accost"),
    ("*Oil Lamps*", "oil lamps|“oil lamps” in", "oil|lamps, oil|oil and lamps"),
    ("éclairage", "Éclairage|l’éclairage", "éclair|rééclairage"),
    ("C++", "in c++", "in C"),
  )
  subheadings = "|{meant}|{others}".replace("|", ", 4\n  ")
  index = parse_index("Eddystone, 1\nBell Rock{subheadings}, 4\n{entry}{reference}")
  left = make_cuts(index, proposals(index, 99)).subheadings()[Heading.main("Bell Rock")]
  expect left.map(heading => Text(heading.name())).join("|") == meant
}

test "a general reference with no under keeps nothing, and one that's added stops an old cut" {
  plain = "a, 1|  cost, 2|cost. See individual towers"
  expect shortened(plain, 9) == "a, 1, 2|cost. See individual towers"

  cuts = proposals(read_index(plain), 9)
  under = plain.replace("See", "See under")
  expect printed(make_cuts(read_index(under), cuts)) == under
}
