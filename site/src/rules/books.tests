// Makes up a book's index, and types it as some publisher might. This uses none of the page's code,
// so its model says what the reader ought to find.
import random { Rng }
import ./model { Model, Names, front_matter }

// Many of these have a number, a numeral, a "see" or some punctuation that could be misread.
const main_names: List<Text> = [
  "lamp",
  "lamps",
  "Smeaton, John",
  "Dalén, Gustaf",
  "King, M. L., Jr.",
  "*Forfarshire*",
  "Pharos (Alexandria)",
  "Great Storm (1703)",
  "Apollo 11",
  "Holy See",
  "St. Ives",
  "x-rays",
  "Louis XIV",
  "10 Downing Street",
  "1850s",
  "John 3:16",
  "prize of £20,500",
  "ivy",
  "*2001: A Space Odyssey*",
  "Army, 8th",
  "A* search",
  "specific gravity",
  "individual rights",
  "army of 12,500",
  "*Pamela; or, Virtue*",
]

const sub_names: List<Text> = [
  "lamps", "oil for", "and the Admiralty", "of 1703", "8th report", "Smeaton's tower", "1860",
  "civil use",
]

// In these, "#" is the page or the range.
const marks: List<Text> = ["#", "#", "#", "*#*", "**#**", "#f", "#t", "#n3", "#n12", "#*"]

// In these, "#" is the pages and "@" is the targets.
const run_in_references: List<Text> = ["# (see also @)", " (see also @)#"]

const line_references: List<Text> =
  run_in_references + ["#. See also @", "#. *See* @", "#; see also @"]

table Layout | indent: Str {
  spaces     | "  "
  tabs       | "\t"
  dashes     | "– "
  run_in     | ""
}

data Typist {
  rng: Rng,
  layout: Layout,
  before_pages: Text,
  dash: Text,
  line_end: Text,
  after_subheading: Text,
  elides: Bool,
  is_long_book: Bool,
  model: Model = Model {},
}

pub fn pick<T: Copy>(edit rng: Rng, choices: [T]) -> T { choices[rng.below(choices.size)] }

pub fn make_up_book(seed: u64) -> (Text, Model) {
  var rng = random.new(seed)
  var typist = Typist {
    layout: pick(edit rng, Layout.all),
    before_pages: pick(edit rng, [", ", ", ", "  ", " "]),
    dash: pick(edit rng, ["-", "–"]),
    line_end: pick(edit rng, ["\n", "\r\n"]),
    after_subheading: pick(edit rng, ["", "", ";"]),
    elides: rng.chance(0.5),
    is_long_book: rng.chance(0.3),
    rng,
  }

  text = typist.type_index()
  (text, typist.model)
}

fn Typist.type_index(edit self) -> Text {
  // Where only a space comes before the pages, "army of 12,500" can be read as having two.
  readable = main_names.filter(name => @before_pages != " " or not name.starts_with("army of"))
  for main in @rng.sample(readable, 6) { @add_headings([main]) }

  var lines = List<Text>()
  for names in @model.headings.keys() {
    entry = @type_entry(names)
    if @layout == :run_in and names.size > 1 {
      lines[lines.size - 1].add("; {entry}")
    } else {
      // Before a deeper line with no dash, a semicolon would make this a run-in entry.
      is_open = @layout != :dashes
        and @model.headings.any(other => other != names and other.starts_with(names))
      stop = if names.size > 1 and not is_open { @after_subheading } else { "" }
      lines.push("{@layout.indent.repeat(names.size - 1)}{entry}{stop}")
    }
  }

  // The reader goes by an index's habits (README.md, Limits). These plain lines show how long the
  // book is, and keep the names that end in a number from being most of it.
  pages: List<Text> = if @is_long_book { ["990", "1002"] } else { ["9"] }
  numbered = @model.headings.keys().count(names => names.join("").bytes.last() is some('0'..='9'))
  for count in 0..=numbered {
    name = "{"z".repeat(count)}zinc"
    lines.push("{name}{@before_pages}{pages.join(", ")}")
    @model.headings.add([name])
    for page in pages { @model.citations.add(([name], page)) }
  }

  lines.join(@line_end)
}

fn Typist.add_headings(edit self, names: Names) {
  @model.headings.add(names)
  if names.size == if @layout == :run_in { 2 } else { 3 } { return }
  count = @rng.below(4 - names.size)
  for name in @rng.sample(sub_names, count) { @add_headings(names + [name]) }
}

fn Typist.type_entry(edit self, names: Names) -> Text {
  locators = @type_locators(names)
  between = pick(edit @rng, [", ", ", ", ",", ",{@line_end}        "])
  pages = if locators.is_empty() { "" } else { "{@before_pages}{locators.join(between)}" }

  count = pick(edit @rng, [0, 0, 1, 2])
  targets = @rng.sample(@model.headings.keys(), count)
  for target in targets { @model.references.add((names, target)) }
  form = pick(edit @rng, if @layout == :run_in { run_in_references } else { line_references })
  titles = targets.map(target => target.join(": ")).join("; ")
  rest = if targets.is_empty() { pages } else { form.replace("#", pages).replace("@", titles) }
  "{names[names.size - 1]}{rest}".replace("..", ".")
}

// These come in the order of the book, and cluster where a range gains a digit.
fn Typist.type_locators(edit self, names: Names) -> List<Text> {
  var locators = List<Text>()
  if @rng.chance(0.2) {
    locators.push(@type_range(names, 1, ["#", "*#*"], is_roman: true))
  }

  for low in [1, 1, 92, 195, 992, 1095] {
    if (low < 900 or @is_long_book) and @rng.chance(0.3) {
      locators.push(@type_range(names, low, marks))
    }
  }

  // Where only a space comes before the pages, a bare "Apollo 11" would be read as citing page 11.
  if locators.is_empty() and @before_pages == " " { locators.push(@type_range(names, 1, marks)) }
  if @rng.chance(0.2) {
    locators.push(@type_range(names, 1, ["plate #", "*plate #*"]))
  }

  locators
}

fn Typist.type_range(
  edit self,
  names: Names,
  low: Int,
  choices: [Text],
  is_roman: Bool = false,
) -> Text {
  mark = pick(edit @rng, choices)
  (first, count) = (low + @rng.below(12), 1 + @rng.below(4))
  numbers = List.filled_by(count, at => if is_roman {
    front_matter[first + at - 1]
  } else {
    "{first + at}"
  })

  (from, to) = (numbers[0], numbers[count - 1])
  is_elided = @elides and not is_roman and from.size == to.size
  ending = to[if is_elided { from.common_prefix(to).size } else { 0 }..]
  typed = if count == 1 { from } else { "{from}{@dash}{ending}" }

  // With a hyphen, "plate 12-3" is one plate.
  cited: List<Text> = if mark.contains("plate") and @dash == "-" { [typed] } else { numbers }
  for number in cited { @model.citations.add((names, mark.replace("#", number))) }
  mark.replace("#", typed)
}
