import random { Rng }
import ./books { pick }
import ./cuts { Proposal, propose }
import ./general { general_as_pasted }
import ./heading { Heading }
import ./index { Entry, Index }
import ./layout { Arrangement, arrange }
import ./locators { parse_pages }
import ./outline { outline }
import ./paragraph { write_index }
import ./queries { Query, find_queries }
import ./reader { Separator, parse_index }
import ./style { Style }
import ./survey { Survey }

// The tests write an index on one line, with "|" where each of its own lines ends.
pub fn with_line_breaks(text: Str) -> Text { text.replace("|", "\n") }

pub fn on_one_line(text: Str) -> Text { text.trim_end().replace("\n", "|") }

pub fn read_index(text: Str, separator: Separator? = none) -> Index {
  parse_index(with_line_breaks(text), separator: separator)
}

// Makes an index as the cards would. Each row has a heading, its pages and perhaps a target.
pub fn index_of(rows: [(Str, Str, Str)]) -> Index {
  var index = Index()
  for (title, cited, target) in rows {
    targets: List<Heading> = if target.is_empty() { [] } else { [Heading.parse(target)] }
    index.file(Heading.parse(title), Entry { pages: parse_pages(cited), targets })
  }

  index
}

pub fn arranged(index: Index, style: Style) -> Arrangement { arrange(outline(index, style), style) }

// The text that Export gives.
pub fn export_text(index: Index, style: Style) -> Text {
  write_index(arranged(index, style).paragraphs, style.elision)
}

// That text on one line.
pub fn printed(index: Index, style: Style = Style {}) -> Text {
  on_one_line(export_text(index, style))
}

// Exports the index, and pastes it back with Comma.
pub fn read_back(index: Index, style: Style) -> Index {
  parse_index(export_text(index, style), separator: :comma)
}

pub fn queries_of(
  index: Index,
  style: Style = Style {},
  general: Set<Heading> = Set(),
) -> List<Query> {
  find_queries(Survey(index), outline(index, style), style, general: general)
}

// Each query about an index that has just been pasted, as its kind and its headings.
pub fn raised(text: Str) -> List<Text> {
  index = read_index(text)
  queries_of(index, general: general_as_pasted(index)).map(query => {
    "{query.kind().label}: {query.headings().map(heading => heading.title()).join(", ")}"
  })
}

pub fn proposed(index: Index, style: Style, excess: Int, spared: [Heading] = []) -> Proposal {
  items = outline(index, style)
  propose(index, items, arrange(items, style), style, excess, spared)
}

const plain_names: List<Text> = ["fog", "oil", "lamps", "Paris", "Rome", "families of keepers", "a"]

// Each of these is misread somewhere, or changes how the lines around it are read.
const odd_names: List<Text> = [
  "707", "xii", "1860", "B", "Index", "Apollo 11", "storm, 1703", "army of 12,500", "N,2-dye",
  "Acme Corp.", "Smith, J.", "Wars: the sequel", "Wars: A Sequel", "gas; coke", "a (b", "c) d",
  "e (f)", "\"g", "h\"", "*Ark*", "*NSYNC", "A*", "Holy See", "York, see of", "to see it",
  "see fog", "fog, see", "oil;", "oil,", "pre-", "– dash", "– – dashes", "(", "of Paris",
  "under fog", "paris", "index", "ﬁg", "“Ode,”", "“Ode.”", "‘Ode", "on it,’ again",
]

const odd_pages: List<Text> = [
  "", "", "3", "40-44", "12ff.", "*7*", "45*", "*8", "9-", "xi", "1200", "990, 1002", "12nn3",
  "plate 2", "50 (figs. 2, 3)", "101, 203, 305, 407",
]

// Makes a small index as the cards could, with no reader to tidy its names.
pub fn odd_index(edit rng: Rng) -> Index {
  oddness = pick(edit rng, [0.0, 0.1, 0.3, 0.8])
  var index = Index(), headings = List<Heading>()
  for _ in 0..2 + rng.below(14) {
    name = pick(edit rng, if rng.chance(oddness) { odd_names } else { plain_names })
    parent = if rng.chance(0.8) {
      rng.choice(headings.filter(it => it.depth() < 3).first_items(4))
    } else {
      none
    }

    headings.push(Heading.under(parent, name))
  }

  for heading in headings {
    var entry = Entry { pages: parse_pages(pick(edit rng, odd_pages)) }
    if rng.chance(0.2) { entry.targets.push(pick(edit rng, headings)) }
    index.file(heading, entry)
  }

  index
}
