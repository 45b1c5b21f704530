// Decides which headings have their subheadings run in.
import ./capitals { Capitals }
import ./locators { Elision }
import ./misreading { is_misread, say_the_same }
import ./ordinary { is_ordinary }
import ./outline { Item }
import ./paragraph { Paragraph, indented }
import ./reader { is_loose }
import ./style { Style }

// `misread` has the paragraphs that were left indented, since they wouldn't say the same. All the
// names here are spelled as they're printed.
pub data Arrangement {
  capitals: Capitals = Capitals([], :as_typed),
  paragraphs: List<Paragraph> = [],
  misread: List<Paragraph> = [],
  tangle: Tangle = Tangle {},
}

spec fn entries_of(paragraphs: [Paragraph]) -> [Item] {
  paragraphs.flat_map(paragraph => [paragraph.item] + paragraph.run_in)
}

// It has all of the heading's subheadings, none of them has its own, and it wouldn't be misread.
spec fn is_fit_to_run_in(paragraph: Paragraph, elision: Elision) -> Bool {
  paragraph.run_in.size == paragraph.item.subheading_count
    and (every item in paragraph.run_in { item.subheading_count == 0 })
    and not is_misread(paragraph, elision)
}

// The items are in the outline's order.
pub fn arrange(items: [Item], style: Style) -> Arrangement {
  // Whatever the layout, each entry is printed once, and in its place.
  claim entries_of(result.paragraphs) == items.map(item => result.capitals.printed(item))
  claim result.capitals == Capitals(items, style.main_headings)
  claim if style.main_headings == :as_typed { entries_of(result.paragraphs) == items }
  claim every paragraph in result.paragraphs {
    paragraph.run_in.is_empty()
      or (style.layout == :run_in and is_fit_to_run_in(paragraph, style.elision))
  }

  // The capitals come first, since "France: Paris" is misread where "france: Paris" isn't.
  capitals = Capitals(items, style.main_headings)
  Arrangement { ..lay_out(items.map(item => capitals.printed(item)), style), capitals }
}

fn lay_out(items: [Item], style: Style) -> Arrangement {
  if style.layout == :indented { return Arrangement { paragraphs: indented(items) } }

  // Most paragraphs can be read by themselves. Those near a loose line are also read together, and
  // all stay indented if they then say something else.
  tangle = Tangle(items, style.elision)
  var arrangement = run_headings_in(items, style.elision, Tangle {})
  tangled = arrangement.paragraphs.filter(paragraph => tangle.has(paragraph.item))
  if not say_the_same(tangled, items.filter(item => tangle.has(item)), style.elision) {
    arrangement = run_headings_in(items, style.elision, tangle)
  }

  arrangement.tangle = tangle
  arrangement
}

fn run_headings_in(items: [Item], elision: Elision, barred: Tangle) -> Arrangement {
  claim entries_of(result.paragraphs) == items
  claim every paragraph in result.paragraphs {
    paragraph.run_in.is_empty() or is_fit_to_run_in(paragraph, elision)
  }

  var arrangement = Arrangement {}, at = 0
  while at < items.size {
    invariant 0 <= at <= items.size and entries_of(arrangement.paragraphs) == items[..at]

    var paragraph = Paragraph { item: items[at] }
    below = items[at + 1..at + 1 + items[at].subheading_count]
    if not below.is_empty() and below.all(item => item.subheading_count == 0) {
      whole = Paragraph { item: items[at], run_in: below }
      if barred.has(whole.item) or is_misread(whole, elision) {
        arrangement.misread.push(whole)
      } else {
        paragraph = whole
      }
    }

    at += 1 + paragraph.run_in.size
    arrangement.paragraphs.push(paragraph)
  }

  arrangement
}

// The main headings that have a loose line under them, and the one on either side of each.
pub type Tangle { names: Set<Text> = Set() }

fn Tangle.new(items: [Item], elision: Elision) -> Tangle {
  families = items.chunks_by(item => item.heading.names[0]).list()
  var names = Set<Text>()
  for at, family in families {
    if not family.any(item => has_loose_line(item, elision)) { continue }
    for near in families[max(at - 1, 0)..min(at + 2, families.size)] {
      names.add(near[0].heading.names[0])
    }
  }

  Tangle { names }
}

pub fn Tangle.has(self, item: Item) -> Bool { @names.has(item.heading.names[0]) }

fn has_loose_line(item: Item, elision: Elision) -> Bool {
  not is_ordinary(item) and is_loose(Paragraph { item }.wording(elision))
}
