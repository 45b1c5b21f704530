import random
import ./books { make_up_book }
import ./helpers { odd_index }
import ./heading { Heading }
import ./index { Entry, Index }
import ./locators { parse_pages }
import ./outline { outline }
import ./paragraph { write_index }
import ./reader { parse_index }
import ./typeset { count_lines }

const run_in = Style { layout: :run_in }

fn arranged(text: Str) -> Arrangement {
  arrange(outline(parse_index(text.replace("|", "\n")), run_in), run_in)
}

fn laid_out(text: Str) -> Text {
  write_index(arranged(text).paragraphs, :chicago).trim_end().replace("\n", "|")
}

fn listed(text: Str) -> List<Text> { arranged(text).misread.map(it => it.item.heading.title()) }

test "a heading and its subheadings make one paragraph" {
  expect laid_out(
    "fuel, 4|lamps, 3. See also fuel|  oil, 12ff.|towers. See also lamps|  stairs. See fuel"
  ) == "fuel, 4|lamps, 3; oil, 12ff. See also fuel|towers: stairs (see fuel). See also lamps"
}

expect laid_out("") == ""

test "a heading with deeper entries has its own line, and its subheadings go by the same rule" {
  text = "keepers, 14. See also towers|  duties|    cleaning, 20|    watches, 22|  pay, 30|towers, 2|  stairs, 40"
  expect laid_out(text)
    == "keepers, 14. See also towers|  duties: cleaning, 20; watches, 22|  pay, 30|towers, 2; stairs, 40"
  expect count_lines(arranged(text).paragraphs, run_in) == 4 and listed(text) == []
}

test "a heading that would be misread stays indented, and is listed" {
  (title, text) = each(
    ("Boeing", "Boeing, 3|  707, 45|  history, 9"),
    ("France", "France|  Paris, 4"),
    ("lamps", "fuel, 4|lamps, 3. See also fuel|  oil"),
    ("air: Boeing", "air|  Boeing, 3|    707, 45"),
    ("notes", "notes, 3|  gas (first, 4|  oil) second, 5"),
  )
  expect laid_out(text) == text and listed(text) == [title]
}

test "a heading that only looks like those is run in" {
  expect laid_out("Italy|  Milan, 6|  Rome, 7") == "Italy: Milan, 6; Rome, 7"
  expect laid_out("France, 2|  Paris, 4") == "France, 2; Paris, 4"
  expect laid_out("elections, 3|  1860, 45") == "elections, 3; 1860, 45"
  expect laid_out("lamps, 3|  oil") == "lamps, 3; oil"
  expect laid_out("a, 1|  b, 45*|  c d, 47*") == "a, 1; b, 45*; c d, 47*"
}

fn pasted_back(index: Index, style: Style) -> Index {
  text = write_index(arrange(outline(index, style), style).paragraphs, style.elision)
  parse_index(text, separator: :comma)
}

fn expect_same_in_both_layouts(index: Index, style: Style) {
  expect outline(pasted_back(index, Style { ..style, layout: :run_in }), style)
    == outline(pasted_back(index, Style { ..style, layout: :indented }), style)
}

test "a made-up book says the same in both layouts" (seed: u64, style: Style) {
  expect_same_in_both_layouts(parse_index(make_up_book(seed).0), style)
}

test "so does an index with any names that a card would take" (seed: u64, style: Style) {
  var rng = random.new(seed)
  for _ in 0..10 { expect_same_in_both_layouts(odd_index(edit rng), style) }
}

// Makes an index from titles and pages, as the cards would.
fn filed(entries: [(Text, Text)]) -> Index {
  var index = Index()
  for (title, pages) in entries {
    index.file(Heading.parse(title), Entry { pages: parse_pages(pages) })
  }

  index
}

test "a paragraph that would join the line below it stays indented, with its neighbors" {
  index = filed([
    ("fog: guns", "1"), ("lamps", "3"), ("lamps: oil;", ""), ("towers", "2"),
    ("wrecks: early", "9"),
  ])
  arrangement = arrange(outline(index, run_in), run_in)
  expect write_index(arrangement.paragraphs, :full)
    == "fog\n  guns, 1\nlamps, 3\n  oil;\ntowers, 2\nwrecks: early, 9\n"
  expect arrangement.misread.map(it => it.item.heading.title()) == ["fog", "lamps"]
}

test "a loose line that's read alike in both layouts changes nothing" {
  expect laid_out("lamps, 3|  oil, 45-|towers, 2|  stairs, 4")
    == "lamps, 3; oil, 45-|towers, 2; stairs, 4"
}

test "a line with no name, or with a dash before it, says the same in both layouts" {
  entries: List<(Text, Text)> = each(
    [("fog: guns", "1"), ("see it", "1200"), ("see it: oil", "3")],
    [("fog: guns: loud", "1"), ("fog: see it", "1200"), ("fog: see it: oil", "3")],
    [("fog: (", "990, 1002"), ("fog: (: oil", "3")],
    [("fog: guns", "1"), ("– – haze", "2")],
    [("– – dash", "1"), ("fog", "1"), ("haze", "1"), ("mist: b: oil;", ""), ("mist: c", "2")],
  )
  expect_same_in_both_layouts(filed(entries), Style {})
}
