// A plain model of an index, which just lists its headings and what each cites and points to.
import ./index { Index }
import ./pages { Range }

pub type Names = List<Text>

// A page is spelled out with its mark, as in "*45*".
pub data Model {
  headings: Set<Names> = Set(),
  citations: Set<(Names, Text)> = Set(),
  references: Set<(Names, Names)> = Set(),
  out_of_order: List<Names> = [],  // Each of these has a query, which no export carries.
}

pub const front_matter: List<Text> = [
  "i", "ii", "iii", "iv", "v", "vi", "vii", "viii", "ix", "x", "xi", "xii", "xiii", "xiv", "xv",
]

pub fn spell_out(range: Range) -> List<Text> {
  List.filled_by(range.last - range.first + 1, at => {
    page = range.first + at
    number = if range.marking.is_roman { front_matter[page - 1] } else { "{page}" }
    "{range.marking.before}{number}{range.marking.after}"
  })
}

fn model_of(index: Index) -> Model {
  var model = Model {}
  for heading, entry in index.entries {
    model.headings.add(heading.names)
    for target in entry.targets { model.references.add((heading.names, target.names)) }
    for range in entry.pages.ranges {
      for page in spell_out(range) { model.citations.add((heading.names, page)) }
    }
  }

  model
}

fn retitle(names: Names, from: Names, to: Names) -> Names {
  if names.starts_with(from) { to + names[from.size..] } else { names }
}

pub fn Model.add_heading(edit self, names: Names) {
  for size in 1..=names.size { @headings.add(names[..size]) }
}

pub fn Model.moved(self, from: Names, to: Names) -> Model {
  var next = Model { out_of_order: @out_of_order.map(names => retitle(names, from, to)) }
  for names in @headings { next.add_heading(retitle(names, from, to)) }
  for (names, page) in @citations { next.citations.add((retitle(names, from, to), page)) }
  for (source, target) in @references {
    ends = (retitle(source, from, to), retitle(target, from, to))
    if ends.0 != ends.1 or source == target { next.references.add(ends) }
  }

  next
}

// The index as Capitalized prints it. The made-up names all begin in ASCII.
pub fn Model.capitalized(self) -> Model {
  var next = copy self
  for names in @headings {
    [name] = names else continue
    word = name.cut(' ').0
    if word.bytes.any(byte => byte is 'A'..='Z' | '0'..='9') { continue }
    at = word.bytes.skip(0, ascii_set("*\"'(["))
    printed = name[..at] + name[at..at + 1].upper_ascii() + name[at + 1..]
    if not @headings.has([printed]) { next = next.moved(names, [printed]) }
  }

  next
}

fn Model.facts(self) -> List<Text> {
  @headings.keys().map(names => names.join(" > "))
    + @citations.keys().map(((names, page)) => "{names.join(" > ")} cites {page}")
    + @references.keys().map(((names, target)) => "{names.join(" > ")} → {target.join(" > ")}")
}

// Says how an index differs from the model.
pub fn Model.differences(self, index: Index) -> List<Text> {
  (expected, found) = (@facts(), model_of(index).facts())
  expected.filter(fact => not found.has(fact)).map(fact => "lost: {fact}")
    + found.filter(fact => not expected.has(fact)).map(fact => "invented: {fact}")
}
