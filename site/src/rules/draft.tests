// Plays whole sessions against a model that just lists what each heading cites and points to.
import ./helpers { printed }
import ./locators { write_range }
import ./outline { outline }
import ./pages { Range }
import ./queries { find_queries }
import ./style { Style }
import ./survey { Survey }

// With so few names and pages, headings collide and ranges overlap all the time.
type Name = a | b | d
type Mark = plain | italic | figure
data Place { main: Name, sub: Name? }
type Filing = cite(Place, first: u8, more: u8, Mark) | refer(Place, target: Place)

fn Place.title(self) -> Text {
  if @sub is some(sub) { "{@main.name}: {sub.name}" } else { @main.name }
}

fn Mark.around(self, numbers: Str) -> Text {
  match self {
    :plain => numbers
    :italic => "*{numbers}*"
    :figure => "{numbers}f"
  }
}

data Model { citations: Set<(Text, Text)> = Set(), references: Set<(Text, Text)> = Set() }

fn begin(filings: [Filing]) -> (Draft, Model) {
  var text = "", model = Model {}
  for filing in filings {
    match filing {
      :cite(place, number, more, mark) => {
        first = Int(number % 12) + 1
        last = first + more % 4
        text.add("{place.title()}, {mark.around("{first}-{last}")}\n")
        for page in first..=last { model.citations.add((place.title(), mark.around("{page}"))) }
      }
      :refer(place, target) => {
        text.add("{place.title()} (see {target.title()})\n")
        model.references.add((place.title(), target.title()))
      }
    }
  }

  (Draft(text), model)
}

fn retitle(title: Str, from: Str, to: Str) -> Text {
  if title.strip_prefix(from) is some(rest) { "{to}{rest}" } else { title }
}

fn Model.after(self, from: Str, to: Str) -> Model {
  var next = Model {}
  for (title, page) in @citations { next.citations.add((retitle(title, from, to), page)) }
  for (source, target) in @references {
    moved = (retitle(source, from, to), retitle(target, from, to))
    if moved.0 != moved.1 or source == target { next.references.add(moved) }
  }

  next
}

fn model_of(index: Index) -> Model {
  var model = Model {}
  for heading, entry in index.entries {
    for target in entry.targets { model.references.add((heading.title(), target.title())) }
    for range in entry.pages.ranges {
      for page in range.first..=range.last {
        model.citations.add(
          (heading.title(), write_range(Range { ..range, first: page, last: page }, :full))
        )
      }
    }
  }

  model
}

test "what's exported after any moves has the model's pages and references" (
  filings: List<Filing>,
  moves: List<(Place, Place)>,
) {
  var (draft, model) = begin(filings)
  for (from, to) in moves {
    draft = draft.refiled(Heading.parse(from.title()), Heading.parse(to.title()))
    model = model.after(from.title(), to.title())
  }

  expect model_of(parse_index(printed(draft.index).replace("|", "\n"))) == model
}

// Whether a reader who tries every reference under a heading ever finds a page.
fn Model.leads_to_a_page(self, start: Str) -> Bool {
  var reached: List<Text> = [start]
  for _ in 0..@references.size {
    for (source, target) in @references {
      if reached.any(title => source.starts_with(title)) and not reached.has(target) {
        reached.push(target)
      }
    }
  }

  @citations.any(((cited, _)) => reached.any(title => cited.starts_with(title)))
}

test "every reference that strands a reader is flagged, and no other is said to" (
  filings: List<Filing>,
) {
  (draft, model) = begin(filings)
  queries = find_queries(Survey(draft.index), outline(draft.index, Style {}), Style {})
  flagged = queries.filter(query => query.kind().is_fault).flat_map(query => query.headings())
  for (source, target) in model.references {
    expect model.leads_to_a_page(target) or flagged.has(Heading.parse(source))
  }

  for query in queries {
    if query is :missing(_, target) | :dead_end(_, target) {
      expect not model.leads_to_a_page(target.title())
    }
  }
}
