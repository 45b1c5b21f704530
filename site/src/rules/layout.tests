import random
import ./books { make_up_book }
import ./helpers { arranged, export_text, index_of, odd_index, printed, read_back, read_index }
import ./index { Index }
import ./outline { outline }
import ./reader { parse_index }
import ./typeset { count_lines }

const run_in = Style { layout: :run_in }

fn laid_out(text: Str) -> Text { printed(read_index(text), style: run_in) }

fn listed(index: Index) -> List<Text> {
  arranged(index, run_in).misread.map(it => it.item.heading.title())
}

test "a heading and its subheadings make one paragraph" {
  expect laid_out(
    "fuel, 4|lamps, 3. See also fuel|  oil, 12ff.|towers. See also lamps|  stairs. See fuel"
  ) == "fuel, 4|lamps, 3; oil, 12ff. See also fuel|towers: stairs (see fuel). See also lamps"
}

expect laid_out("") == ""

test "a heading with deeper entries has its own line, and its subheadings go by the same rule" {
  text = "keepers, 14. See also towers|  duties|    cleaning, 20|    watches, 22|  pay, 30|towers, 2|  stairs, 40"
  expect laid_out(text)
    == "keepers, 14. See also towers|  duties: cleaning, 20; watches, 22|  pay, 30|towers, 2; stairs, 40"
  expect count_lines(arranged(read_index(text), run_in).paragraphs, run_in) == 4
    and listed(read_index(text)) == []
}

test "a heading that would be misread stays indented, and is listed" {
  (title, text) = each(
    ("Boeing", "Boeing, 3|  707, 45|  history, 9"),
    ("France", "France|  Paris, 4"),
    ("lamps", "fuel, 4|lamps, 3. See also fuel|  oil"),
    ("air: Boeing", "air|  Boeing, 3|    707, 45"),
    ("notes", "notes, 3|  gas (first, 4|  oil) second, 5"),
  )
  expect laid_out(text) == text and listed(read_index(text)) == [title]
}

test "a heading that only looks like those is run in" {
  expect laid_out("Italy|  Milan, 6|  Rome, 7") == "Italy: Milan, 6; Rome, 7"
  expect laid_out("France, 2|  Paris, 4") == "France, 2; Paris, 4"
  expect laid_out("elections, 3|  1860, 45") == "elections, 3; 1860, 45"
  expect laid_out("lamps, 3|  oil") == "lamps, 3; oil"
  expect laid_out("a, 1|  b, 45*|  c d, 47*") == "a, 1; b, 45*; c d, 47*"
}

fn expect_same_in_both_layouts(index: Index, style: Style) {
  expect outline(read_back(index, Style { ..style, layout: :run_in }), style)
    == outline(read_back(index, Style { ..style, layout: :indented }), style)
}

test "a made-up book says the same in both layouts" (seed: u64, style: Style) {
  expect_same_in_both_layouts(parse_index(make_up_book(seed).0), style)
}

test "so does an index with any names that a card would take" (seed: u64, style: Style) {
  var rng = random.new(seed)
  for _ in 0..10 { expect_same_in_both_layouts(odd_index(edit rng), style) }
}

test "a paragraph that would join the line below it stays indented, with its neighbors" {
  index = index_of([
    ("fog: guns", "1", ""), ("lamps", "3", ""), ("lamps: oil;", "", ""), ("towers", "2", ""),
    ("wrecks: early", "9", ""),
  ])
  expect export_text(index, run_in)
    == "fog\n  guns, 1\nlamps, 3\n  oil;\ntowers, 2\nwrecks: early, 9\n"
  expect listed(index) == ["fog", "lamps"]
}

test "a loose line that's read alike in both layouts changes nothing" {
  expect laid_out("lamps, 3|  oil, 45-|towers, 2|  stairs, 4")
    == "lamps, 3; oil, 45-|towers, 2; stairs, 4"
}

test "a line with no name, or with a dash before it, says the same in both layouts" {
  entries: List<(Str, Str, Str)> = each(
    [("fog: guns", "1", ""), ("see it", "1200", ""), ("see it: oil", "3", "")],
    [("fog: guns: loud", "1", ""), ("fog: see it", "1200", ""), ("fog: see it: oil", "3", "")],
    [("fog: (", "990, 1002", ""), ("fog: (: oil", "3", "")],
    [("fog: guns", "1", ""), ("– – haze", "2", "")],
    [
      ("– – dash", "1", ""), ("fog", "1", ""), ("haze", "1", ""), ("mist: b: oil;", "", ""),
      ("mist: c", "2", ""),
    ],
  )
  expect_same_in_both_layouts(index_of(entries), Style {})
}
