import random
import ./books { make_up_book, pick }
import ./helpers { printed, read_index }
import ./locators { parse_pages, write_pages }
import ./model { Model, Names }

fn reread(text: Str) -> Text { printed(parse_index(text)) }

test "levels can be shown by spaces, tabs or dashes" {
  text = each(
    "lamps\n   oil, 4\n     whale, 5\n   gas, 6\nfog, 1",
    "\u{feff}lamps,\r\n\toil, 4\r\n\t\twhale, 5\r\n\r\n\tgas, 6\r\nfog,\u{a0}1\r\n",
    "lamps:\n– oil, 4\n– – whale, 5\n– gas, 6\nfog\t1",
  )
  expect reread(text) == "fog, 1|lamps|  gas, 6|  oil, 4|    whale, 5"
}

test "the title and the dividing letters are dropped, but a heading of one letter isn't" {
  expect reread("INDEX\nA\nAda, 1\nC\n  pointers, 2") == "Ada, 1|C|  pointers, 2"
}

test "lines that ran over are joined" {
  expect reread("fog, 1, 2,\n     3, 10–\n     12. See also\n     haze;\n     mist\nhaze, 5")
    == "fog, 1, 2, 3, 10–12. See also haze; mist|haze, 5"
}

test "a line runs over to a page, whatever follows that page" {
  expect reread("keepers, 14; diet, 124,\n    127; pay, 140\nlamps, 68")
    == "keepers, 14|  diet, 124, 127|  pay, 140|lamps, 68"
  expect reread("keepers, 14; diet, 124–\n    27; pay, 140")
    == "keepers, 14|  diet, 124–27|  pay, 140"
  expect reread(
    "keepers, 14,\n    118–31: diet, 124; pay, 140\nlamps, 68,\n    70 (see also keepers)"
  ) == "keepers, 14, 118–31|  diet, 124|  pay, 140|lamps, 68, 70. See also keepers"
}

test "a line's break doesn't decide whether a mark keeps its full stop" {
  expect reread("fog, 50 (fig. 2.1),112ff. See haze")
    == reread("fog, 50 (fig. 2.1),\n  112ff. See haze")
}

test "a broken range stays whole when each half has its own italics or bold" {
  fence = each("*", "**")
  expect reread("fog, {fence}124–{fence}\n    {fence}27{fence}; bells, 9")
    == "fog, {fence}124–27{fence}|  bells, 9"
}

test "a line doesn't run over to a subheading that only begins like a page" {
  line = each(
    "*2001: A Space Odyssey*, 4",
    "10 Downing Street, 4",
    "8th, 4",
    "1850s. See fog",
    "3:16 quoted, 4",
    "70 seeds, 4",
    "x-rays, 4",
  )
  expect reread("films,\n  {line}") == "films|  {line}"
}

test "a dash that isn't a range's doesn't take a page from the next line" {
  expect reread("Boeing—\n  707, 45") == "Boeing—|  707, 45"
  expect reread("fog, 45-\nox, 3") == "fog, 45-|ox, 3"
}

test "a reference on its own line belongs to the heading above it" {
  expect reread("lamps\n  oil, 4\n{each("  ", "")}*See also* fog\nfog, 1")
    == "fog, 1|lamps. See also fog|  oil, 4"
}

test "See under on its own line names the heading above it" {
  expect reread("lamps, 4\n  See also under fog\nfog\n  lamps, 3")
    == "fog|  lamps, 3|lamps, 4. See also fog: lamps"
}

test "a target is found whatever its case, its punctuation or its gloss" {
  expect reread("a. See Lamps, oil\nb. See Pharos\nc. See a, b\nlamps\n  oil, 4\nPharos (Egypt), 2")
    == "a. See lamps: oil|b. See Pharos (Egypt)|c. See a; b|lamps|  oil, 4|Pharos (Egypt), 2"
}

test "a target that could mean two headings isn't guessed at" {
  expect reread("a. See Mercury\nMercury (god), 1\nMercury (planet), 2")
    .starts_with("a. See Mercury|")
}

test "an index's habits are learned from its lines" {
  expect reread("apples 12, 14\npears 3") == "apples, 12, 14|pears, 3"
  expect reread("Apollo 11, 14\nMoon, 3") == "Apollo 11, 14|Moon, 3"
  expect parse_index("fog, 990, 1002\nstorms, 1703").has(Heading.main("storms"))
  expect parse_index("ale 1\nbeer 2\nfog 990, 1002").has(Heading.main("fog"))
  expect parse_index("fog, 990\nstorms, 1703").has(Heading.main("storms, 1703"))
}

test "lines that end in a high page have a say in whether the first comma is left out" {
  expect reread("Apollo 11, 14\nApollo 13, 20\nMoon, 3, 1002\nSun, 1100")
    == "Apollo 11, 14|Apollo 13, 20|Moon, 3, 1002|Sun, 1100"
}

test "a plate after a high page doesn't make a year of it" {
  expect parse_index("fog, 990, 1002, plate 2").has(Heading.main("fog"))
  expect parse_index("fog, 990, 1002\nhaze, 1004, plate 2").has(Heading.main("haze"))
  expect parse_index("fog, 990\nstorms, 1703, plate 2").has(Heading.main("storms, 1703"))
}

test "run-in subheadings are unfolded, each with its own references" {
  expect reread("lamps, 3: oil, *4* (see also fuel; whales); gas, 6; 8. See also wicks")
    == "lamps, 3. See also wicks|  gas, 6, 8|  oil, *4*. See also fuel; whales"
  expect reread("wars, 2; 1914, 30;\n  Crimean, 9") == "wars, 2|  1914, 30|  Crimean, 9"
}

test "a reference in brackets ends at its own bracket" {
  expect reread("lamps (see also Pharos (Egypt); fuel), 3; oil, 4. See also wicks")
    == "lamps, 3. See also fuel; Pharos (Egypt); wicks|  oil, 4"
}

test "the Holy See keeps its name and its pages, whatever follows it" {
  text = each("Holy See and Italy, *12*", "Holy See and Italy|  pacts, 4", "Holy See (Vatican)")
  expect printed(read_index(text)) == text
  expect reread("Holy See  12") == "Holy See, 12"
}

test "a colon in a title doesn't begin a subheading" {
  title = each("Star Wars: A New Hope, 4", "*Frankenstein; or, the modern Prometheus*, 9")
  expect reread(title) == title
}

expect reread("fog, 1-5\nfog, 4-9") == "fog, 1–9"
expect reread("Lennie. See Of Mice and Men") == "Lennie. See Of Mice and Men"
expect reread(" \n\n") == ""

test "any text can be read" (picks: List<u8>, noise: Text) {
  pieces = [
    "a", "é", ", ", "12", "-", "–", "\n", "  ", ". ", "See ", "also ", "under ", ";", ": ", "(",
    ")", "*", "iv", "1703",
  ]
  text = picks.map(pick => Text(pieces[Int(pick) % pieces.size])).join("")
  for heading, _ in parse_index("{text}\n{noise}").entries { expect not heading.name().is_empty() }
}

test "a made-up index is read with no heading, page or reference lost or invented" (seed: u64) {
  (text, model) = make_up_book(seed)
  expect model.differences(parse_index(text)) == []
}

// In these, "/" is a place where a column might break the line.
const breakable_pages: List<Text> = [
  "127", "124–/27", "101-/09", "98 -- /102", "12—/14", "12−/14", "12‑/14", "12‒/14", "998–/1002",
  "1204", "xii", "xi–/xiv", "45f–/47f", "12ff.", "212n2", "212nn3–/4", "212 nn. 3–/4", "*45*",
  "*45–/47*", "**45, /47**", "plate 2", "pl. 3–/4", "50 (fig. 2.1)", "45-/12",
]

const between_pages: List<Text> = [", /", ",/", "; pay, /", ": diet, /", " (see also fog); oil, /"]

const after_pages: List<Text> = [
  "", ".", ". See also fog", ". *See also* fog", ".See fog", " (see also fog)", "(see fog)",
  " see also Holy See", "; see also fog", ", see fog", " (see\n    also fog)", ";\n    pay, 9",
  ":\n  pay, 9",
]

fn one_of(choices: [Text], pick: u8) -> Str { choices[Int(pick) % choices.size] }

test "breaking an entry after a comma or a dash in its pages doesn't change how it's read" (
  earlier: List<(u8, u8)>,
  last: u8,
) {
  start = earlier.first_items(3).map(((page, between)) => {
    "{one_of(breakable_pages, page)}{one_of(between_pages, between)}"
  })

  for ending in after_pages {
    var text = "keepers, /{start.join("")}{one_of(breakable_pages, last)}{ending}\nfog, 1"

    // Numbers stay in a name if a year or a second colon follows, and there a break is a space.
    names = parse_index(text.replace("/", "")).entries.keys().map(heading => heading.title())
    if names.any(name => name.has(',')) { text = text.replace(",/", ", /") }

    pieces = text.split_text("/")
    whole = parse_index(pieces.join(""))
    for line_break in ["\n    ", "\r\n"] {
      expect parse_index(pieces.join(line_break)) == whole
      for at in 1..pieces.size {
        expect parse_index("{pieces[..at].join("")}{line_break}{pieces[at..].join("")}") == whole
      }
    }
  }
}

test "a bracket with no partner doesn't garble a reference" {
  expect reread("oil, 3 (see also fuel.") == "oil, 3. See also fuel"
  expect reread("oil, 3. See also fuel): gas") == "oil, 3. See also fuel): gas"
}

test "a reference is read when its italics run on into a title" {
  expect reread("ships, 4; *see also Titanic*\n*Titanic*, 5")
    == "ships, 4. See also *Titanic*|*Titanic*, 5"
}

test "a title's semicolon doesn't divide a reference" {
  text = "*Pamela; or, Virtue*, 9|virtue. See *Pamela; or, Virtue*"
  expect read_index(text).targets() == [Heading.main("*Pamela; or, Virtue*")]
}

test "a run-in subheading with no pages keeps the reference that follows it" {
  expect reread("lamps, 3; oil, 4; gas, see fuel") == "lamps, 3|  gas. See fuel|  oil, 4"
}

test "a reference is its entry's, however it's set off, emphasized or broken" {
  (entry, source) = each(
    ("ships, 4. S@", "ships"),
    ("ships, 4, s@", "ships"),
    ("ships, 4; s@", "ships"),
    ("ships, 4 (s@)", "ships"),
    ("ships, 4\n  s@", "ships"),
    ("ships, 4\n  liners, s@", "ships: liners"),
    ("ships, 4; liners, s@", "ships: liners"),
    ("ships, 4: liners. S@", "ships: liners"),
  )
  title = each("Titanic", "Pamela; or, Virtue", "Jaws: The Revenge")
  form = each(
    "~ *#*; *Ark*",
    "*~* *#*; *Ark*",
    "**~** *#*; *Ark*",
    "*~ #*; *Ark*",
    "*~ Ark*; *#*",
    "*~*\n      *#*; *Ark*",
    "*~:* *#*; *Ark*",
  )
  words = form.replace("#", title).replace("~", each("~", "~ also"))
  typed = entry.replace("S@", words.replace("~", "See")).replace("s@", words.replace("~", "see"))

  var model = Model {}
  names: Names = source.split_text(": ").map(name => Text(name))
  model.add_heading(names)
  model.citations.add((["ships"], "4"))
  for target in ["*{title}*", "*Ark*"] {
    model.add_heading([target])
    model.references.add((names, [target]))
  }

  expect model.differences(parse_index("{typed}\n*{title}*\n*Ark*")) == []
}

test "several targets may share one run of italics" {
  expect reread("*Ark*, 1\nships. *See Ark; and specific liners*")
    == "*Ark*, 1|ships. See *Ark*; *and specific liners*"
  expect reread("ships. *See specific liners; and names of tugs*")
    == "ships. See *specific liners*; *and names of tugs*"
  expect reread("*Ark*, 1\nships. *See Ark; see under Bede*").ends_with("*Ark*; *Bede*: ships")
}

// Each is given as it's typed and as it should be read. A "#" is the first digits of a page.
const long_locators: List<(Text, Text)> = [
  ("#1", "#1"),
  ("#1 - #3", "#1–#3"),
  ("#1 n. 3", "#1 n. 3"),
  ("#1 n.3", "#1 n.3"),
  ("#1nn4,6", "#1nn4,6"),
  ("#1nn4,6–9,12", "#1nn4,6–9,12"),
  ("#1 nn. 4, 6, 9", "#1 nn. 4, 6, 9"),
  ("#1nn4–6", "#1nn4–6"),
  ("#1 (fig. 2)", "#1 (fig. 2)"),
  ("#1 (figs. 2, 3, 5)", "#1 (figs. 2, 3, 5)"),
  ("*#1, #3, #5*", "*#1*, *#3*, *#5*"),
  ("_#1, #3, #5_", "_#1_, _#3_, _#5_"),
  ("[#1, #3, #5]", "[#1], [#3], [#5]"),
]

const plates: List<(Text, Text)> = [
  ("", ""),
  (", *pl. 2*", ", *pl. 2*"),
  (", plates 2, 4, 7", ", plate 2, plate 4, plate 7"),
]

test "pages that have commas and spaces of their own are read whole, and so is their card" (
  seed: u64,
) {
  var rng = random.new(seed)
  locators = ["2", "15", "30"].map(digits => {
    (typed, meant) = pick(edit rng, long_locators)
    (typed.replace("#", digits), meant.replace("#", digits))
  })

  ending = pick(edit rng, plates)
  typed = locators.map(it => it.0).join(", ") + ending.0
  meant = locators.map(it => it.1).join(", ") + ending.1
  gap = each(", ", ",", "  ", " ")
  name = pick(edit rng, ["fog", "Apollo 11", "Army, 8th", "water table"])
  index = parse_index("ale{gap}1\nbeer{gap}2\n{name}{gap}{typed}")
  expect index.entries.get(Heading.main(name)).map(it => write_pages(it.pages, :full)) == meant
  expect write_pages(parse_pages(typed), :full) == meant
  expect write_pages(parse_pages(meant), :full) == meant
}

expect reread("*Ark (ship)*, 1\n*Bede*, 2\nz. *See Ark, Bede*")
  .ends_with("See *Ark (ship)*; *Bede*")

test "indented subheadings may each end in a semicolon" {
  expect reread("lamps\n  gas, 6;\n  oil, 4") == "lamps|  gas, 6|  oil, 4"
}

expect reread("fog (see also haze), 12ff.") == "fog, 12ff. See also haze"

test "one full stop comes before a reference, and what's printed reads back the same" {
  index = parse_index("fog (see also haze), i, {each(breakable_pages).replace("/", "")}")
  expect printed(index).ends_with(". See also haze") and not printed(index).contains("..")
  expect parse_index(printed(index)) == index
}

test "a name that only looks like a mark or a reference is left alone" {
  expect reread("Canterbury, see\nfog, 3") == "Canterbury, see|fog, 3"
  expect parse_index("plan (b, 12, 14").has(Heading.main("plan (b"))
  expect reread("ale 1\nbeer 2\nFlight 19 B 12") == "ale, 1|beer, 2|Flight 19 B, 12"
}

expect reread("tides, table 12-3, table 12-5") == "tides, table 12-3, table 12-5"

expect reread("tides, plates 3-4, plates 4–6, table 12–13, table 13–15")
  == "tides, plates 3–6, table 12–15"
