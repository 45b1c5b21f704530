// Plays whole sessions against a model that just lists what each heading cites and points to.
import random
import ./books { make_up_book, pick }
import ./cuts { make_cuts }
import ./general { general_as_pasted }
import ./helpers { export_text, printed, proposed, queries_of, read_back, read_index }
import ./locators { parse_pages }
import ./model { Model, Names, spell_out }
import ./moves { divide }
import ./outline { outline }
import ./places { Place }
import ./steps { Step, choose_step, is_handed_down, take_step }
import ./style { Layout, Style }

// With so few pages and marks, ranges overlap all the time.
type Mark = plain | italic | figure
type Filing = cite(Place, first: u8, more: u8, Mark) | refer(Place, target: Place)

fn Mark.around(self, numbers: Str) -> Text {
  match self {
    :plain => numbers
    :italic => "*{numbers}*"
    :figure => "{numbers}f"
  }
}

fn begin(filings: [Filing]) -> (Draft, Model) {
  var text = "", model = Model {}
  for filing in filings {
    match filing {
      :cite(place, number, more, mark) => {
        first = Int(number % 12) + 1
        last = first + more % 4
        text.add("{place.title()}, {mark.around("{first}-{last}")}\n")
        model.add_heading(place.names())
        for page in first..=last { model.citations.add((place.names(), mark.around("{page}"))) }
      }
      :refer(place, target) => {
        text.add("{place.title()} (see {target.title()})\n")
        model.add_heading(place.names())
        model.references.add((place.names(), target.names()))
      }
    }
  }

  (Draft(text), model)
}

test "what's exported after any moves has the model's pages and references" (
  filings: List<Filing>,
  moves: List<(Place, Place)>,
) {
  var (draft, model) = begin(filings)
  for (from, to) in moves {
    draft = draft.refiled(Heading.parse(from.title()), Heading.parse(to.title()))
    model = model.moved(from.names(), to.names())
  }

  expect model.differences(read_index(printed(draft.index))) == []
}

fn named(names: Names) -> Heading { Heading { names } }

fn play(draft: Draft, at: Names, step: Step) -> Draft {
  heading = named(at)
  pages = draft.index.entries[heading].pages
  match step {
    :rename(to) => draft.revised(heading, Name { text: named(to).name() }, pages)
    :nest(to) | :promote(to) => draft.refiled(heading, named(to))
    :fold(to) => draft.merged(heading, named(to), false)
    :merge(to, leaves_reference) => draft.merged(heading, named(to), leaves_reference)
    :divide(name) => {
      var next = copy draft
      chosen = pages.ranges.filter(range => is_handed_down(spell_out(range)[0]))
      divide(edit next.index, heading, Pages.of(chosen), Name { text: name })
      next
    }
    :delete => draft.without(heading)
    :refer(target) => draft.with_added(heading, Entry { targets: [named(target)] })
    :stop_referring(target) => draft.repointed(heading, named(target), [])
  }
}

test "a made-up index agrees with the model through edits, cuts and an export" (
  seed: u64,
  style: Style,
) {
  var (text, model) = make_up_book(seed)
  var draft = Draft(text), rng = random.new(seed)
  for _ in 0..12 {
    (at, step) = choose_step(model, edit rng) else continue
    draft = play(draft, at, step)
    take_step(edit model, at, step)
    expect model.differences(draft.index) == []
  }

  cuts = proposed(draft.index, style, rng.below(8)).cuts
  for cut in cuts {
    for item in cut.folded {
      // A cut changes no reference, not even one to a deleted heading that was below it.
      folded = model.moved(item.heading.names, cut.parent.heading.names)
      model = Model { ..folded, references: model.references }
    }
  }

  exported = export_text(make_cuts(draft.index, cuts), style)
  if style.main_headings == :capitalized { model = model.capitalized() }
  expect model.differences(parse_index(exported)) == []
}

// Whether a reader who tries every reference under a heading ever finds a page.
fn leads_to_a_page(model: Model, start: Names) -> Bool {
  var reached: List<Names> = [start]
  for _ in 0..model.references.size {
    for (source, target) in model.references {
      if reached.any(title => source.starts_with(title)) and not reached.has(target) {
        reached.push(target)
      }
    }
  }

  model.citations.any(((cited, _)) => reached.any(title => cited.starts_with(title)))
}

test "every reference that strands a reader is flagged, and no other is said to" (
  filings: List<Filing>,
) {
  (draft, model) = begin(filings)
  queries = queries_of(draft.index)
  flagged = queries.filter(query => query.kind().is_fault).flat_map(query => query.headings())
  for (source, target) in model.references {
    expect leads_to_a_page(model, target) or flagged.has(named(source))
  }

  for query in queries {
    if query is :missing(_, target) | :dead_end(_, target) {
      expect not leads_to_a_page(model, target.names)
    }
  }
}

test "whatever its heading is called, a reference that edits have stranded is flagged" (seed: u64) {
  var (text, model) = make_up_book(seed)
  var draft = Draft(text), rng = random.new(seed)
  for _ in 0..12 {
    (at, step) = choose_step(model, edit rng) else continue
    draft = play(draft, at, step)
    take_step(edit model, at, step)
  }

  queries = queries_of(draft.index, general: general_as_pasted(parse_index(text)))
  for (source, target) in model.references {
    expect queries.has(:missing(named(source), named(target))) == not model.headings.has(target)
  }
}

// In these, "#" is a number. The order of the first kind counts, and the rest are passed over.
const counted: List<Text> = ["#", "#", "#–40", "#n", "#n3", "# n. 3", "#nn4–6"]

const passed_over: List<Text> = [
  "*#*", "**#**", "#f", "#ff.", "#*", "[#]", "*#n3*", "xii", "iin3", "plate #", "table #-3",
]

// Returns the pages, and whether they're out of order.
fn type_pages(edit rng: random.Rng) -> (Text, Bool) {
  var locators = List<Text>(), starts = List<Int>()
  for _ in 0..=rng.below(5) {
    (page, counts) = (9 + rng.below(4), rng.chance(0.6))
    if counts { starts.push(page) }
    locators.push(pick(edit rng, if counts { counted } else { passed_over }).replace("#", "{page}"))
  }

  (locators.join(", "), starts != starts.sorted())
}

fn queried_for_order(draft: Draft) -> List<Names> {
  queries_of(draft.index)
    .filter(query => query.kind().label == "Out of order")
    .flat_map(query => query.headings().map(heading => heading.names))
    .sorted()
}

test "each entry that was pasted out of order has a query, until it's dealt with" (
  places: Set<Place>,
  seed: u64,
) {
  var text = "", model = Model {}, rng = random.new(seed)
  for place in places {
    (pages, is_out_of_order) = type_pages(edit rng)
    text.add("{place.title()}, {pages}\n")
    model.add_heading(place.names())
    if pages.contains("xii") { model.citations.add((place.names(), "xii")) }
    if is_out_of_order { model.out_of_order.push(place.names()) }
  }

  var draft = Draft(text)
  expect queried_for_order(draft) == model.out_of_order.sorted()
  for round in 0..8 {
    (at, step) = choose_step(model, edit rng) else break
    if rng.chance(0.1) {
      pages = parse_pages("xii, {100 + round}")
      draft = draft.revised(named(at), Name { text: named(at).name() }, pages)
      model.out_of_order.retain(names => names != at)
    }

    draft = play(draft, at, step)
    take_step(edit model, at, step)
    expect queried_for_order(draft) == model.out_of_order.sorted()
  }

  cuts = proposed(draft.index, Style {}, 9).cuts
  for cut in cuts {
    for item in cut.folded {
      model = model.moved(item.heading.names, cut.parent.heading.names)
    }
  }

  expect queried_for_order(Draft { ..draft, index: make_cuts(draft.index, cuts) })
    == model.out_of_order.sorted()
}

test "a merge is refused just when a query about the name is listed and doesn't stand" {
  var draft = Draft("a, 1\n  707, 45\n  b, pp. 4, 5\n  c, 4o, 2\n  d 12, 14\ne, 3 or so, 9\nz, 1")
  items = outline(draft.index, Style {})
  queries = queries_of(draft.index)
  if each(false, true) { draft.standing.add(each(queries)) }
  for item in items.filter(it => it.heading != Heading.main("z")) {
    query = Query.pages_in_name(item.heading)
    merged = some(draft.merged(item.heading, Heading.main("z"), each(false, true))) catch _ { none }
    expect (merged is none) == (queries.has(query) and not draft.standing.has(query))
  }
}

fn is_name_queried(draft: Draft, heading: Heading) -> Bool {
  queries_of(draft.index).has(:pages_in_name(heading))
}

test "in a long book, a fold or a merge keeps each page that was typed, or waits on a query" (
  seed: u64,
) {
  var rng = random.new(seed)
  pages = List.filled_by(1 + rng.below(5), _ => {
    number = pick(edit rng, [1, 997, 1500, 2098, 3000]) + rng.below(5)
    pick(edit rng, ["#", "#", "*#*", "**#**", "#f", "#n3"]).replace("#", "{number}")
  })

  draft = Draft("fog, 990, 1005\n  bells, {pages.join(", ")}\nhaze, 3")
  heading = draft.index.subheadings()[Heading.main("fog")][0]
  into = Heading.main(each("fog", "haze"))
  merged = draft.merged(heading, into, each(false, true)) catch _ {
    expect is_name_queried(draft, heading)
    return
  }

  cited = merged.index.entries[into].pages.ranges.flat_map(spell_out)
  expect pages.filter(page => not cited.has(page)) == []
}

test "a high number after a comma is queried just when it could be a page of this book" {
  (pages, is_long) = each(
    ("999", false),
    ("plate 1200", false),
    ("1000", true),
    ("998–1001", true),
    ("*1005*", true),
    ("2500n3", true),
  )
  (name, is_due) = each(
    ("storm, 999", true),
    ("storm, 1000", is_long),
    ("storm,2100", is_long),
    ("storm, 1703–4, effects of", is_long),
    ("storm, 2101", false),
    ("storm, 1850s", false),
    ("storm of 1703", false),
    ("1703", false),
  )
  heading = Heading.main("fog").child(name)
  draft = Draft("fog, 3")
    .with_added(heading, Entry { pages: parse_pages("45") })
    .with_added(Heading.main("haze").child("dust"), Entry { pages: parse_pages(pages) })
  expect is_name_queried(draft, heading) == is_due
  expect ((some(draft.merged(heading, Heading.main("fog"), false)) catch _ { none }) is none)
    == is_due
}

// In a paste, a reference to a heading that's gone finds another, if just one has the same words.
fn as_pasted(model: Model) -> Model {
  references = model.references.keys().map(((source, target)) => {
    alike = model.headings.keys().filter(names => unquoted(names) == unquoted(target))
    (copy source, if alike.size == 1 { copy alike[0] } else { copy target })
  })

  Model { ..model, references: Set.of(references) }
}

fn unquoted(names: Names) -> List<Char> {
  names.join(" ").char_list().filter(c => c is not '“' | '”' | '‘' | '’')
}

test "titles with a comma inside read back from the export, after any edits and in either layout" (
  seed: u64,
  layout: Layout,
) {
  var text = "", model = Model {}, rng = random.new(seed)
  titles: List<Text> = [
    "“Ode,”", "“Ode”,", "‘Ode,’", "\"Apollo 11,\"", "*Lamia,*", "on “Ode,”", "fog,",
  ]
  for page in 1..=6 {
    (main, sub) = (pick(edit rng, titles), pick(edit rng, titles))
    names: Names = [main.replace(",", ""), sub.replace(",", "")]
    text.add("{main} {page}\n  {sub} {page}f\n")
    model.add_heading(names)
    model.citations.extend([(names[..1].list(), "{page}"), (names, "{page}f")])
  }

  var draft = Draft(text)
  for _ in 0..8 {
    expect as_pasted(model).differences(read_back(draft.index, Style { layout })) == []
    (at, step) = choose_step(model, edit rng) else break
    draft = play(draft, at, step)
    take_step(edit model, at, step)
  }
}

test "an entry's comma goes where it goes, and isn't forced on the entry that takes it in" {
  draft = Draft("“Odes”, 3\n  “Psyche,” 45\n“Sonnets,” 7\n  “Homer”, 9")
  (from, to, meant) = each(
    ("“Odes”: “Psyche”", "“Odes”", "“Odes”, 3, 45|“Sonnets,” 7|  “Homer”, 9"),
    ("“Sonnets”: “Homer”", "“Sonnets”", "“Odes”, 3|  “Psyche,” 45|“Sonnets,” 7, 9"),
    ("“Odes”: “Psyche”", "“Psyche”", "“Odes”, 3|“Psyche,” 45|“Sonnets,” 7|  “Homer”, 9"),
    ("“Sonnets”", "“Odes”", "“Odes”, 3, 7|  “Homer”, 9|  “Psyche,” 45"),
    ("“Sonnets”", "sonnets", "“Odes”, 3|  “Psyche,” 45|sonnets, 7|  “Homer”, 9"),
  )
  expect printed(draft.refiled(Heading.parse(from), Heading.parse(to)).index) == meant
}
