import random { Rng }
import ./books { pick }
import ./cuts { Proposal, propose }
import ./heading { Heading }
import ./index { Entry, Index }
import ./layout { arrange }
import ./locators { parse_pages }
import ./outline { outline }
import ./paragraph { indented, write_index }
import ./style { Style }

// The index as it's printed in the usual style, with "|" between its lines.
pub fn printed(index: Index) -> Text {
  write_index(indented(outline(index, Style {})), :chicago).trim_end().replace("\n", "|")
}

pub fn proposed(index: Index, style: Style, excess: Int, spared: [Heading] = []) -> Proposal {
  items = outline(index, style)
  propose(index, items, arrange(items, style), style, excess, spared)
}

const plain_names: List<Text> = ["fog", "oil", "lamps", "Paris", "Rome", "families of keepers", "a"]

// Each of these is misread somewhere, or changes how the lines around it are read.
const odd_names: List<Text> = [
  "707", "xii", "1860", "B", "Index", "Apollo 11", "storm, 1703", "army of 12,500", "N,2-dye",
  "Acme Corp.", "Smith, J.", "Wars: the sequel", "Wars: A Sequel", "gas; coke", "a (b", "c) d",
  "e (f)", "\"g", "h\"", "*Ark*", "*NSYNC", "A*", "Holy See", "York, see of", "to see it",
  "see fog", "fog, see", "oil;", "oil,", "pre-", "– dash", "– – dashes", "(", "of Paris",
  "under fog", "paris", "index", "ﬁg", "“Ode,”", "“Ode.”", "‘Ode", "on it,’ again",
]

const odd_pages: List<Text> = [
  "", "", "3", "40-44", "12ff.", "*7*", "45*", "*8", "9-", "xi", "1200", "990, 1002", "12nn3",
  "plate 2", "50 (figs. 2, 3)", "101, 203, 305, 407",
]

// Makes a small index as the cards could, with no reader to tidy its names.
pub fn odd_index(edit rng: Rng) -> Index {
  oddness = pick(edit rng, [0.0, 0.1, 0.3, 0.8])
  var index = Index(), headings = List<Heading>()
  for _ in 0..2 + rng.below(14) {
    name = pick(edit rng, if rng.chance(oddness) { odd_names } else { plain_names })
    parent = if rng.chance(0.8) {
      rng.choice(headings.filter(it => it.depth() < 3).first_items(4))
    } else {
      none
    }

    headings.push(Heading.under(parent, name))
  }

  for heading in headings {
    var entry = Entry { pages: parse_pages(pick(edit rng, odd_pages)) }
    if rng.chance(0.2) { entry.targets.push(pick(edit rng, headings)) }
    index.file(heading, entry)
  }

  index
}
