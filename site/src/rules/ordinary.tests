// Ordinary entries aren't read back, so this checks that the reader would have agreed.
import random { Rng }
import ./books { pick }
import ./heading { Heading }
import ./locators { parse_range }
import ./misreading { is_misread, say_the_same }
import ./name { tidy_name }
import ./pages { Pages }
import ./paragraph { Paragraph }
import ./punctuation { cut_closing_marks }
import ./reader { is_loose }

const words: List<Text> = [
  "oil", "Paris", "É", "J", "B", "Index", "7", "12", "500", "1200", "xii", "c", "plate", "n", "nn",
  "f", "ff", "see", "See", "Tennessee", "also", "under", "of", "and", "Jr",
]

const gaps: List<Text> = [
  " ", " ", " ", "", "", ", ", ",", ".", ". ", "-", "–", "'", "/", "!", "[", "]",
]

const signs: List<Text> = ["*", "**", "(", ")", "\"", "“", "”", ";", ":", ": ", "_", "\u{a0}"]
const wrappings: List<Text> = ["*#*", "**#**", "(#)", "\"#\"", "“#”"]

fn jumble(edit rng: Rng, size: Int) -> Text {
  var text = ""
  for at in 0..size {
    var word = if rng.chance(0.1) { jumble(edit rng, 2) } else { pick(edit rng, words) }
    if rng.chance(0.15) { word = pick(edit rng, wrappings).replace("#", word) }
    text.add(word)
    if rng.chance(0.05) { text.add(pick(edit rng, signs)) }
    if at + 1 < size or rng.chance(0.2) { text.add(pick(edit rng, gaps)) }
  }

  text
}

fn jumbled_name(edit rng: Rng) -> Text { tidy_name(jumble(edit rng, pick(edit rng, [1, 1, 2, 3]))) }

fn ordinary_item(edit rng: Rng, parent: Heading?) -> Item {
  loop {
    var pages = Pages(), targets = List<Heading>()
    for _ in 0..rng.below(3) {
      start = pick(edit rng, ["3", "12", "500", "1200", "xi", "*4", "plate 2", "[5"])
      mark = pick(edit rng, ["", "", "*", "ff.", ".", " ", "-"])
        + jumble(edit rng, pick(edit rng, [0, 0, 1]))
      if parse_range(start + mark) is some(range) { pages.add_all(Pages.of([range])) }
    }

    for _ in 0..pick(edit rng, [0, 0, 1, 2]) {
      main = Heading.main(jumbled_name(edit rng))
      targets.push(if rng.chance(0.3) { main.child(jumbled_name(edit rng)) } else { main })
    }

    heading = Heading.under(parent, jumbled_name(edit rng))
    item = Item {
      heading,
      pages,
      targets,
      subheading_count: if parent is none { 1 } else { 0 },
      comma_inside: if rng.chance(0.5) { cut_closing_marks(heading.name()).1 } else { "" },
    }

    if is_ordinary(item) { return item }
  }
}

test "ordinary entries are misread just when the reader says so, and are never loose" (seed: u64) {
  var rng = random.new(seed)
  for _ in 0..20 {
    var paragraph = Paragraph { item: ordinary_item(edit rng, none) }
    for _ in 0..1 + rng.below(3) {
      paragraph.run_in.push(ordinary_item(edit rng, paragraph.item.heading))
    }

    expect is_misread(paragraph, :full) != say_the_same([paragraph], paragraph.items(), :full)
    expect not paragraph.items().any(item => is_loose(Paragraph { item }.wording(:full)))
  }
}

fn bare(name: Str) -> Item {
  Item { heading: Heading.main(name), pages: Pages(), targets: [], subheading_count: 0 }
}

test "a name isn't ordinary if it would keep a full stop, or ends like a reference" {
  expect not is_ordinary(bare(each("Smith Jr", "ff", "a.b", "a.(b c)", "Tennessee under")))
}

test "most names are ordinary" {
  name = each("Dalén, Gustaf", "*Ark Royal* (ship)", "seeds", "“Smeaton's tower”", "707", "x-rays")
  expect is_ordinary(bare(name))
}
