// Decides which headings have their subheadings run in.
import ./locators { Elision }
import ./misreading { is_misread, say_the_same }
import ./ordinary { is_ordinary }
import ./outline { Item }
import ./paragraph { Paragraph, indented }
import ./reader { is_loose }
import ./style { Style }

// `misread` has the paragraphs that were left indented, since they wouldn't say the same.
pub data Arrangement {
  paragraphs: List<Paragraph> = [],
  misread: List<Paragraph> = [],
  tangle: Tangle = Tangle { names: Set() },
}

// The items are in the outline's order.
pub fn arrange(items: [Item], style: Style) -> Arrangement {
  if style.layout == :indented { return Arrangement { paragraphs: indented(items) } }

  // Most paragraphs can be read by themselves. Those near a loose line are also read together.
  wanted = run_all_in(items).map(it => (it, is_misread(it, style.elision)))
  tangle = Tangle(items, style.elision)
  knot = settle(wanted.filter(((it, _)) => tangle.has(it.item))).paragraphs
  is_knot_misread = not say_the_same(knot, items.filter(it => tangle.has(it)), style.elision)
  settled = settle(wanted.map(((it, is_wrong)) => {
    (it, is_wrong or (is_knot_misread and tangle.has(it.item) and not it.run_in.is_empty()))
  }))

  Arrangement { ..settled, tangle }
}

// Each paragraph comes with whether it would be misread.
fn settle(wanted: [(Paragraph, Bool)]) -> Arrangement {
  var arrangement = Arrangement {}
  for (paragraph, is_wrong) in wanted {
    if is_wrong {
      arrangement.misread.push(paragraph)
      arrangement.paragraphs.extend(indented(paragraph.items()))
    } else {
      arrangement.paragraphs.push(paragraph)
    }
  }

  arrangement
}

// A heading is run in only if none of its subheadings has subheadings.
fn run_all_in(items: [Item]) -> List<Paragraph> {
  var paragraphs = List<Paragraph>(), at = 0
  while at < items.size {
    following = items[at + 1..at + 1 + items[at].subheading_count]
    run_in = if following.all(item => item.subheading_count == 0) { following } else { [] }
    paragraphs.push(Paragraph { item: items[at], run_in })
    at += 1 + run_in.size
  }

  paragraphs
}

// The main headings that have a loose line under them, and the one on either side of each.
pub type Tangle { names: Set<Text> }

fn Tangle.new(items: [Item], elision: Elision) -> Tangle {
  families = items.chunks_by(item => item.heading.names[0]).list()
  var names = Set<Text>()
  for at, family in families {
    if not family.any(
      item => not is_ordinary(item) and is_loose(Paragraph { item }.wording(elision))
    ) {
      continue
    }

    for near in families[max(at - 1, 0)..min(at + 2, families.size)] {
      names.add(near[0].heading.names[0])
    }
  }

  Tangle { names }
}

pub fn Tangle.has(self, item: Item) -> Bool { @names.has(item.heading.names[0]) }
