import ./locators { write_range }

// Returns "name | pages | targets".
fn parts(text: Str, habits: Habits = Habits {}) -> Text {
  phrase = parse_phrase(text, habits: habits)
  cited = phrase.ranges.map(range => write_range(range, :full)).join(" ")
  "{phrase.name.text}|{cited}|{phrase.targets.map(it => it.title()).join("+")}"
}

test "a name keeps its commas, its numbers and its years" {
  expect parts("Smeaton, John, xi, 40-4, *42*.") == "Smeaton, John|xi 40–44 *42*|"
  expect parts("Apollo 11, 14,15") == "Apollo 11|14 15|"
  expect parts("1914, 23") == "1914|23|"
  expect parts("Great Storm, 1703, 45") == "Great Storm, 1703|45|"
  expect parts("World War, 1914-18") == "World War, 1914-18||"
  expect parts("Army, 8th, 12ff.") == "Army, 8th|12ff.|"
  expect parts("lamps:") == "lamps||"
}

test "the end of a sum of money isn't a page" {
  name = each("prize of £20,500", "$1,250,300", "fine of €2,100")
  expect parts(name) == "{name}||"
  expect parts("{name}, 145,146") == "{name}|145 146|"
  expect parts("{name},45") == "{name}|45|"
}

test "the rest of the index settles what one line can't" {
  expect parts("apples 12, 14", habits: Habits { omits_first_comma: true }) == "apples|12 14|"
  expect parts("apples  12, 14") == "apples|12 14|"
  expect parts("storms, 1703, 1800", habits: Habits { reads_years_as_pages: true })
    == "storms|1703 1800|"
}

test "a number that ends a name doesn't swallow a first page that has no comma" {
  name = each("Army, 8th", "prize of £20,500", "Great Storm, 1703")
  expect parts("{name}  10, 12") == "{name}|10 12|"
  expect parts("{name} 10, 12", habits: Habits { omits_first_comma: true }) == "{name}|10 12|"
  expect parts("prize of £20,500  i") == "prize of £20,500|i|"
  expect parts("fog, 8  10, 12") == "fog|8  10 12|"
}

test "a reference is found however it's punctuated" {
  line = each(
    "oil, 4. See also fuel; lamps: gas.",
    "oil, 4 (see also fuel; lamps: gas)",
    "oil, 4; see also fuel; lamps: gas",
    "oil, 4 see fuel; lamps: gas",
  )
  expect parts(line) == "oil|4|fuel+lamps: gas"
}

test "pages that follow a reference in brackets are the entry's" {
  expect parts("oil (see also fuel), 3, *5*") == "oil|3 *5*|fuel"
  expect parts("oil, 3 (see Pharos (Egypt); fuel), 5") == "oil|3 5|Pharos (Egypt)+fuel"
}

test "a name or a target keeps the full stop of an initial" {
  expect parts("Blair, E. See Orwell, G.") == "Blair, E.||Orwell, G."
  expect parts("World War I. See Great War") == "World War I||Great War"
}

expect parts("*Eats, Shoots*, *45, 47-9*, **50,51**")
  == "*Eats, Shoots*|*45* *47–49* **50** **51**|"

expect parts("oil. See under lamps; ships") == "oil||lamps: oil+ships: oil"
expect parts("gales, see Great Storm, 1703") == "gales||Great Storm, 1703"

test "a bishop's see isn't a reference" {
  expect parts("Holy See and Italy, 12") == "Holy See and Italy|12|"
  expect parts("Apostolic See and Italy, 12") == "Apostolic See and Italy|12|"
  expect parts("see of York") == "see of York||"
  expect parts("York (see of the archbishop), 4") == "York (see of the archbishop)|4|"
  expect parts("Lennie. See Of Mice and Men") == "Lennie||Of Mice and Men"
  expect parts("Holy See see Vatican") == "Holy See||Vatican"
  expect parts("Tennessee River") == "Tennessee River||"
}

test "pages that couldn't be read stay in the name" {
  expect parts("lamps, 12 and elsewhere, 56") == "lamps, 12 and elsewhere|56|"
}

test "a comma or a space inside a mark doesn't begin another page" {
  expect parts("fog, 334nn14,16, 340") == "fog|334nn14,16 340|"
  expect parts("fog 98 n. 3", habits: Habits { omits_first_comma: true }) == "fog|98 n. 3|"
}

test "a mark that's shared is given to each of its pages" {
  expect parts("fog, 45, plates 3, 4") == "fog|45 plate 3 plate 4|"
  expect parts("fog, _45, 47, 49_") == "fog|_45_ _47_ _49_|"
}

expect parts("fog, *plate 2*") == "fog|*plate 2*|"
expect parts("army of 12,500, 14") == "army of 12,500|14|"

expect parts("fog, 12nn14, 16, 212nn3, 215") == "fog|12nn14, 16 212nn3 215|"
