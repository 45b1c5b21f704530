// The plan keeps its own count, so these make the cuts and set the whole index again.
import random
import ./books { make_up_book }
import ./cuts { make_cuts }
import ./helpers { arranged, odd_index, printed, proposed, read_index }
import ./index { Index }
import ./outline { outline }
import ./reader { parse_index }
import ./style { ColumnWidth, Layout }
import ./typeset { count_lines }

const run_in = Style { layout: :run_in }

fn length(index: Index, style: Style) -> Int {
  count_lines(arranged(index, style).paragraphs, style)
}

// Gives each cut and what it saves alone, then what they save together, and then what they leave.
fn planned(text: Str, excess: Int, kept: [Text] = []) -> List<Text> {
  index = read_index(text)
  proposal = proposed(index, run_in, excess, spared: kept.map(it => Heading.parse(it)))
  after = printed(make_cuts(index, proposal.cuts), style: run_in)
  proposal.cuts.map(
    cut => "{cut.folded.map(it => Text(it.heading.name())).join(" + ")}: {cut.lines_saved}"
  ) + ["all: {proposal.lines_saved}", after]
}

test "the folds that it takes to save one line make one cut" {
  text = "fog, 1|  bells, 2|  guns, 3|keepers, 118–131|  diet, 124|  families of, 126–129|  logbooks, 160|wages. See keepers: diet"
  expect planned(text, 3) == [
    "logbooks + families of: 1",
    "all: 1",
    "fog, 1; bells, 2; guns, 3|keepers, 118–31, 160; diet, 124|wages. See keepers: diet",
  ]
}

test "a cut may let the heading above be run in, and then another isn't needed" {
  text = "keepers, 14|  duties|    cleaning, {each("20", "20–25")}|  pay, 30|towers, 2"
  expect planned(text, each(2, 3))[..2] == ["cleaning: 2", "all: 2"]
  expect planned(text, 3, kept: ["keepers: duties: cleaning"])[..2] == ["pay: 1", "all: 1"]
}

test "cuts may save less together than their sum, or more" {
  expect planned("keepers, 14|  duties|    cleaning, 20|  pay of the principal keepers, 30", 9)
    == ["pay of the principal keepers: 1", "cleaning: 1", "all: 2", "keepers, 14, 30; duties, 20"]
  long = "cleaning of the lenses and the lamps"
  expect planned("men|  by day|    {long}, 20|  by night|    {long}, 30", 9)
    == ["{long}: 1", "{long}: 1", "all: 4", "men: by day, 20; by night, 30"]
}

test "a fold may let a heading that was misread be run in" {
  expect planned("preface, 3|  xii, 4|  notes, 10–19", 1)
    == ["xii: 2", "all: 2", "preface, 3, 4; notes, 10–19"]
}

test "a fold that would get its heading misread is passed over" {
  expect planned(
    "lamps, 3. See fuel|  burners, chimneys and their wicks, 10–19|  gas|  oil, 5|fuel, 4",
    9,
  )
    == [
      "burners, chimneys and their wicks: 1",
      "all: 1",
      "fuel, 4|lamps, 3, 10–19; gas; oil, 5. See also fuel",
    ]
}

fn expect_true_savings(index: Index, style: Style, excess: Int) {
  proposal = proposed(index, style, excess)
  before = length(index, style)
  expect before - length(make_cuts(index, proposal.cuts), style) == proposal.lines_saved
  for cut in proposal.cuts {
    expect cut.lines_saved >= 1
      and before - length(make_cuts(index, [cut]), style) == cut.lines_saved
    others = proposal.cuts.filter(other => other != cut)
    expect before - length(make_cuts(index, others), style) < proposal.lines_saved
  }
}

test "each cut saves what it says, as do all of them, and none is needless" (
  seed: u64,
  style: Style,
) {
  var rng = random.new(seed)
  index = if rng.chance(0.3) { parse_index(make_up_book(seed).0) } else { odd_index(edit rng) }
  column_width = ColumnWidth(20 + rng.below(30))
  for layout in Layout.all {
    expect_true_savings(index, Style { ..style, layout, column_width }, 1 + rng.below(12))
  }
}

const capitalized = Style { layout: :run_in, main_headings: :capitalized }

test "a cut is counted with the capitals, and names its entries as they're typed" {
  // As typed, this fold would also let "france: Paris, 4" be run in.
  index = parse_index(
    "france. See also wine\n  Paris\n    cafés and bistros of the Left Bank, 4\nwine, 2"
  )
  expect proposed(index, capitalized, 9).lines_saved < proposed(index, run_in, 9).lines_saved
  expect_true_savings(index, capitalized, 9)

  misread = parse_index("france. See also wine\n  Paris, 4\nwine, 2")
  expect proposed(misread, run_in, 9).cuts == []
  [cut] = proposed(misread, capitalized, 9).cuts else panic("There's one cut.")
  expect [cut.parent] == outline(make_cuts(misread, [cut]), capitalized)[..1]
  expect cut.folded.map(item => item.heading.title()) == ["france: Paris"] and cut.lines_saved == 1
}

test "no cut is proposed near a line that it could turn into a reference" {
  text = "Paris, 1|  oil, 990, 1002|    gas, 3|  see fog, 3|    guns of the northern lights, 1200|    horns, 12"
  expect planned(text, 9)[0] == "all: 0"
  small = read_index(text.replace("Paris", "paris"))
  expect proposed(small, capitalized, 9).cuts == []
}

test "the savings are true when a paragraph is too long to be read after each fold" {
  topics = List.filled_by(80, at => "  topic {at}th, {200 + 2 * at}–{201 + 2 * at}")
  text = each(
    "preface, 3|  xii, 4|#",
    "Boeing, 3|  707, 4|#",
    "lamps, 3. See fuel|#|  unlit|  wicks, 5",
    "lamps, 3. See fuel|#|  unlit, see of|  wicks, 5",
    "keepers|  duties|    cleaning, 20|#",
    "notes, 3|  a (first, 4|  b (second), 300–500|#|  zinc), 600–900",
  )
  index = read_index(text.replace("#", topics.join("|")))
  expect_true_savings(index, run_in, each(1, 20, 999))
}

// With this many candidates, the search counts a long trial only now and then.
test "the savings are true in an index of 1,500 entries" {
  set_time_limit(120s)
  var rng = random.new(1), text = ""
  for main in [
    "fog, 1. See lamps\n",
    "keepers\n  duties\n    cleaning, 20\n",
    "lamps\n  707, 4\n",
  ] {
    text.add(main)
    for at in 0..500 { text.add("  topic{at}, {1 + rng.below(900)}\n") }
  }

  expect_true_savings(parse_index(text), Style { layout: each(Layout.all) }, each(300, 9999))
}
